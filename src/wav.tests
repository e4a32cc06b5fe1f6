import codec
import ./plain

test "the header of one second" {
  expect codec.hex(header(48_000))
    == "5249464624ee020057415645666d7420100000000100020080bb000000ee0200040010006461746100ee0200"
}

test "the longest file's size fits its header" { expect header(max_frames).le32(4) == 0xffff_fffc }

test "a frame is the left sample and then the right" {
  var bytes = [u8(0); bytes_per_block]
  encode([0.5; block_size], [-0.25; block_size], edit bytes)
  expect bytes[..4] == [0x00, 0x40, 0x00, 0xe0]
}

test "a quiet level is only rounded, and a louder one never comes out lower" {
  var previous = -32767
  for step in -20_000..=20_000 {
    level = F32(step) / 1000.0
    sample = Int(i16.wrap(to_sample(level)))
    if level.abs() <= 0.75 { expect F32(sample).is_near(level * 32767.0, 0.5) }
    expect to_sample(level) == plain.to_sample(level)
    expect previous <= sample <= previous + 34
    previous = sample
  }

  expect previous == 32767
}
