// The organ's pitches: eight octaves of equal semitones from C1, with a wheel for each.

pub const pitch_count = 96

// Semitones above C1.
pub type Pitch = Int where 0 <= it < pitch_count

// The frequency of A4, in microhertz. The limit keeps the top pitch within hearing.
pub type ConcertPitch = Int where 1_000_000 <= it <= 1_000_000_000

pub const a4 = 45
const note_names = ["C", "C#", "D", "D#", "E", "F", "F#", "G", "G#", "A", "A#", "B"]

pub fn name(pitch: Pitch) -> Text { "{note_names[pitch % 12]}{pitch / 12 + 1}" }

pub fn hertz(pitch: Pitch, concert_pitch: ConcertPitch) -> F64 {
  F64(concert_pitch) / 1e6 * (F64(pitch - a4) / 12.0).exp2()
}

expect name(0) == "C1" and name(a4) == "A4" and name(95) == "B8"
expect hertz(a4, 415_000_000) == 415.0
expect hertz(36, 440_000_000).to_fixed(9) == "261.625565301"
expect hertz(0, 1_000_000).to_fixed(9) == "0.074325445"
expect hertz(95, 1_000_000_000).to_fixed(6) == "17959.392773"
