import math { tau }
import ./frames { silence }

// A wheel's sound, straight from its gear ratio.
fn plain_sample(gearing: Gearing, rpm: Rpm, frame: Int) -> F64 {
  whole = 60 * 48_000 * gearing.driven
  passed = i128(frame) * rpm * gearing.driver * gearing.wheel
  (tau * F64(Int(passed % whole)) / F64(whole)).sin()
}

test "any wheel matches a plain sine, at any point in a day's playing" (
  gearing: Gearing,
  rpm: Rpm,
  start: u32,
  from: Offset,
) {
  tuning = Tuning { rpm, concert_pitch: 440_000_000, gearings: [gearing; pitch_count] }
  tables = Tables(tuning)
  var wheels = tables.wheels_at(start)
  wheels.next_block()

  var block = silence
  wheels.add(Tone { pitch: 5, gain: 0.5 }, from, edit block)
  for at, sample in block {
    wanted = if at < from { 0.0 } else { 0.5 * plain_sample(gearing, rpm, Int(start) + 1024 + at) }
    expect F64(sample).is_near(wanted, 1e-6)
  }
}
