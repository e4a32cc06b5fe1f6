// The proof of the closest gearing takes these targets as given.
const semitone = 1.0594630943592953

test "every target is its equal semitones from the A, to the nearest microhertz" (a: ConcertPitch) {
  for pitch in 0..pitch_count {
    expect (F64(frequency(pitch, a)) - F64(a) * semitone.powi(pitch - 45)).abs() < 0.501
  }
}
