// About 1,500 Hz.
fn wave(time: F64) -> F64 { (0.2 * time).sin() }

fn line_with_wave() -> Line {
  var line = Line()
  line.push(frames.block_of(at => F32(wave(F64(at - block_size)))))
  line.push(frames.block_of(at => F32(wave(F64(at)))))
  line
}

test "a gliding tap hears the wave as it was between samples" {
  row = each(0, 31)
  delay = each(2.0, 20.3, 20.9, 190.0)
  glide = each(-0.7, 0.0, 0.7)
  (from, to) = (Tap { delay: F32(delay), gain: 1.0 }, Tap { delay: F32(delay + glide), gain: 0.5 })
  tap = Glide.of(at => if at <= row { from } else { to }) else panic("it was refused")
  for k, sample in line_with_wave().heard(tap, row) {
    progress = F64(k) / 32.0
    heard = (1.0 - 0.5 * progress) * wave(F64(32 * row + k) - delay - glide * progress)
    expect F64(sample).is_near(heard, 1e-4)
  }
}

test "a tap that glides by a whole frame in any one row is refused" {
  (row, change) = (each(0..rows_per_block), each(F32(-1), 1.0))
  expect Glide.of(at => Tap { delay: if at <= row { 20.0 } else { 20.0 + change }, gain: 1.0 })
    is none
}

test "so is one that's off the line" {
  delay = each(F32(1), 191.5, F32.nan())
  expect Glide.of(_ => Tap { delay, gain: 1.0 }) is none
}
