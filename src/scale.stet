// The organ's pitches: eight octaves of equal semitones from C1, with a wheel for each.
import ./gearing { Microhertz }

pub const pitch_count = 96

// Semitones above C1.
pub type Pitch = Int where 0 <= it < pitch_count

// The frequency of A4, in microhertz. The limit keeps the top pitch within hearing.
pub type ConcertPitch = Int where 1_000_000 <= it <= 1_000_000_000

const a4 = 45
const note_names = ["C", "C#", "D", "D#", "E", "F", "F#", "G", "G#", "A", "A#", "B"]

pub fn name(pitch: Pitch) -> Text { "{note_names[pitch % 12]}{pitch / 12 + 1}" }

pub fn frequency(pitch: Pitch, concert_pitch: ConcertPitch) -> Microhertz {
  exact = F64(concert_pitch) * (F64(pitch - a4) / 12.0).exp2()
  exact.round().to_int() else panic("the scale is within five octaves of concert pitch")
}

expect name(0) == "C1" and name(a4) == "A4" and name(95) == "B8"
expect frequency(a4, 415_000_000) == 415_000_000
expect frequency(36, 440_000_000) == 261_625_565
expect frequency(0, 1_000_000) == 74_325
expect frequency(95, 1_000_000_000) == 17_959_392_773
