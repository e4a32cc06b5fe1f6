// About 1,500 Hz.
fn wave(time: F64) -> F64 { (0.2 * time).sin() }

fn line_with_wave() -> Line {
  var line = Line()
  line.push(frames.block_of(at => F32(wave(F64(at - block_size)))))
  line.push(frames.block_of(at => F32(wave(F64(at)))))
  line
}

test "a gliding tap hears the wave as it was between samples" {
  row = each(0, 31)
  delay = each(2.0, 20.3, 20.9, 190.0)
  glide = each(-0.7, 0.0, 0.7)
  var out = frames.silence
  from = Tap { delay: F32(delay), gain: 1.0 }
  line_with_wave().add_row(row, from, Tap { delay: F32(delay + glide), gain: 0.5 }, edit out)
  for at, sample in out {
    progress = F64(at % 32) / 32.0
    heard = (1.0 - 0.5 * progress) * wave(F64(at) - delay - glide * progress)
    expect F64(sample).is_near(if at / 32 == row { heard } else { 0.0 }, 1e-4)
  }
}
