// The report's figures are worked out from these.
const semitone = 1.0594630943592953

test "every target is its equal semitones from the A" (a: ConcertPitch) {
  for pitch in 0..pitch_count {
    expect (1e6 * hertz(pitch, a) / F64(a) / semitone.powi(pitch - 45)).is_near(1.0, 1e-14)
  }
}
