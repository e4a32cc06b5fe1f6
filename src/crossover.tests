import ./frames { block_size }

fn wave(frame: Int) -> F32 { F32((0.2 * F64(frame)).sin() + (1.3 * F64(frame)).cos()) }

fn plain_filter(weights: [F32], frame: Int) -> F32 {
  var sum = F32(0)
  for delay, weight in weights { sum = weight.mul_add(wave(frame - delay), sum) }
  sum
}

test "each filter is exactly its plain sum, and reaches back into the block before" {
  var input = Line(), bass = Line(), treble = Line()
  input.push(frames.block_of(at => wave(at - block_size)))
  input.push(frames.block_of(at => wave(at)))
  split(input, edit bass, edit treble)
  for at in 0..block_size {
    expect bass.samples[history + at] == plain_filter(bass_weights, at)
    expect treble.samples[history + at] == plain_filter(treble_weights, at)
  }
}
