// The nine sliders. Each sets the level of one of every key's contacts.
import ./keyboard { Contact, Key, contact_count }
import ./scale { Pitch, pitch_count }

pub type Position = u8 where it <= 8
pub type Sliders = [Position; contact_count]

// Semitones above the key's own pitch. They stand for the harmonics 1/2, 3/2, 1, 2, 3, 4, 5, 6
// and 8.
const intervals = [-12, 7, 0, 12, 19, 24, 28, 31, 36]

// Each step is 3 dB.
const gains: [F32; 9] = [0.0, 0.08838835, 0.125, 0.1767767, 0.25, 0.35355339, 0.5, 0.70710678, 1.0]

// The level of one contact whose slider is right out. It leaves room for two hands of chords.
pub const full_level: F32 = 0.03125

pub fn level(position: Position) -> F32 { full_level * gains[position] }

// The wheel that a contact is wired to. Above the top wheel, it borrows the same note from the top
// octave.
pub fn wheel_for(key: Key, contact: Contact) -> Pitch {
  wanted = key + 12 + intervals[contact]
  if wanted < pitch_count { wanted } else { pitch_count - 12 + wanted % 12 }
}

expect List.filled_by(9, contact => scale.name(wheel_for(0, contact))).join(" ")
  == "C1 G2 C2 C3 G3 C4 E4 G4 C5"

expect List.filled_by(9, contact => scale.name(wheel_for(60, contact))).join(" ")
  == "C6 G7 C7 C8 G8 C8 E8 G8 C8"
