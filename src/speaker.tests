import math { tau }
import ./frames { block_size }
import ./rotor { Rotors, Switch }

// A plain speaker, for a sine wave. It has no delay line: it works out the wave at the time when it
// left.
type PlainRotor { rpm: F64, turns: F64 = 0.0 }

fn PlainRotor.run_frame(edit self, wanted_rpm: F64, rpm_per_second: F64) {
  most = rpm_per_second / 48_000.0
  @rpm += (wanted_rpm - @rpm).clamp(-most, most)
  @turns += @rpm / 60.0 / 48_000.0
}

// How much of a sine wave a Hann window lets through.
fn passed(radians_per_frame: F64, radius: Int) -> F64 {
  var sum = 0.0
  for n in -radius..=radius {
    sum += (pi * F64(n) / F64(2 * radius)).cos().powi(2) * (radians_per_frame * F64(n)).cos()
  }

  sum / F64(radius)
}

// `side` is where the microphone stands, in turns.
fn plain_sound(hertz: F64, side: F64, fast_from: Int, frame_count: Int) -> List<F64> {
  rate = tau * hertz / 48_000.0
  low = passed(rate, 32)
  high = passed(rate, 3) - low
  var horn = PlainRotor { rpm: 48.0 }, drum = PlainRotor { rpm: 40.0 }, sound = List<F64>()
  for frame in 0..frame_count {
    time = F64(frame - 31)
    (h, d) = ((tau * (horn.turns - side)).cos(), (tau * (drum.turns - side)).cos())
    direct = (0.7 + 0.3 * h) * (rate * (time - 32.0 + 22.0 * h)).sin()
    echo = (0.2 - 0.1 * h) * (rate * (time - 130.0 - 22.0 * h)).sin()
    deep = (0.8 + 0.2 * d) * (rate * (time - 32.0 + 10.0 * d)).sin()
    sound.push(high * (direct + echo) + low * deep)
    horn.run_frame(if frame < fast_from { 48.0 } else { 400.0 }, 360.0)
    drum.run_frame(if frame < fast_from { 40.0 } else { 340.0 }, 72.0)
  }

  sound
}

test "a sine wave sounds as it does on a plain speaker, while the rotors speed up" {
  hertz = each(100.0, 750.0, 2500.0)
  fast_from = 3 * block_size + 640
  left = plain_sound(hertz, 0.125, fast_from, 60 * block_size)
  right = plain_sound(hertz, -0.125, fast_from, 60 * block_size)

  var speaker = Speaker(), rotors = Rotors(:slow), largest = 0.0, out = Stereo {}
  for start in 0..left.size by block_size {
    if start <= fast_from < start + block_size { rotors.move_switch(:fast, fast_from) }
    wave = frames.block_of(at => F32((tau * hertz * F64(start + at) / 48_000.0).sin()))
    speaker.play(wave, rotors.turn(), edit out)

    // The plain speaker's wave has no beginning.
    if start == 0 { continue }
    for at in 0..block_size {
      largest = max(largest, (F64(out.left[at]) - left[start + at]).abs())
      largest = max(largest, (F64(out.right[at]) - right[start + at]).abs())
    }
  }

  expect largest < 0.005
}

test "no tap's delay changes by as much as a frame in one row, even at full speed" {
  var rotors = Rotors(:fast)
  Sweep { horn, drum } = rotors.turn()
  expect each(Route.all).delay_swing.abs() * each(horn[1] - horn[0], drum[1] - drum[0]) < 1.0
}

test "nor does it at any angle, through any change of speed" {
  var rotors = Rotors(each(Switch.all))
  rotors.move_switch(each(Switch.all), 100)

  // In this time, the drum gets to its new speed and turns again at that.
  for _ in 0..300 {
    var facings = angles_to_microphones(rotors.turn())
    trig.to_cosines(edit facings)
    for edges in facings[..4 * edge_count].chunks(edge_count) {
      for row in 0..rows_per_block {
        change = (edges[row + 1] - edges[row]).abs()
        expect Route.all.all(route => route.delay_swing.abs() * change < 1.0)
      }
    }
  }
}
