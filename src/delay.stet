// A delay line, which holds the current block and a little of what came before it.
import ./frames { Block, Row, block_size, row_size, rows_per_block }

pub const history = 192

// It isn't a ring, so any row can be read from it in one piece.
pub data Line { samples: [F32; history + block_size] }

pub fn Line.new() -> Line { Line { samples: [0.0; history + block_size] } }

// Makes the end of the current block the history of the next.
pub inline fn Line.next_block(edit self) {
  for at in 0..history { @samples[at] = @samples[block_size + at] }
}

pub inline fn Line.push(edit self, block: Block) {
  @next_block()
  for at in 0..block_size { @samples[history + at] = block[at] }
}

// A place to listen to the line. The delay is in frames.
pub data Tap { delay: F32, gain: F32 }

// These leave a sample to each side for the cubic.
pub const min_delay = 2
pub const max_delay = history - 1

type WholeDelay = u32 where min_delay <= it <= max_delay

// A tap that glides from one place to another in each row of a block.
//
// Its delay has to change by less than a frame in a row. Then the whole row can interpolate between
// samples at the same four distances, which are plain vector loads.
pub type Glide {
  whole_delays: [WholeDelay; rows_per_block] = [min_delay; rows_per_block],
  fractions: PerRow = zeros,  // how much less than the whole delay each row starts with
  delay_changes: PerRow = zeros,
  gains: PerRow = zeros,
  gain_changes: PerRow = zeros,
}

type PerRow = [F32; rows_per_block]

const zeros: PerRow = [0.0; rows_per_block]

// `tap_at` gives the tap at the start of each row, and at the end of the last. Returns none if it
// moves too fast in any row, or leaves the line.
pub inline fn Glide.of(tap_at: fn(Int) -> Tap) -> Glide? {
  var glide = Glide {}, good_rows = u32(0)
  for row in 0..rows_per_block {
    (from, to) = (tap_at(row), tap_at(row + 1))
    whole = (0.5 * (from.delay + to.delay)).ceil()
    glide.whole_delays[row] = u32(whole.to_int_clamped(min_delay, max_delay))
    glide.fractions[row] = whole - from.delay
    glide.delay_changes[row] = to.delay - from.delay
    glide.gains[row] = from.gain
    glide.gain_changes[row] = to.gain - from.gain

    // Counting takes no branch, so the loop stays in vectors.
    is_on_line = (whole >= F32(min_delay)) & (whole <= F32(max_delay))
    good_rows +%= u32(is_on_line & ((to.delay - from.delay).abs() < 1.0))
  }

  if good_rows == rows_per_block { glide } else { none }
}

const progress: Row = frames.row_of(k => F32(k) / F32(row_size))

// One row of the current block, as the tap hears it.
pub inline fn Line.heard(self, glide: Glide, row: Size) -> Row {
  require row < rows_per_block

  near = @samples[history + row * row_size - Int(glide.whole_delays[row]) - 1..][..row_size + 3]
  (fraction, delay_change) = (glide.fractions[row], glide.delay_changes[row])
  (gain, gain_change) = (glide.gains[row], glide.gain_changes[row])
  var heard: Row = [0.0; row_size]
  for k in 0..row_size {
    x = fraction - progress[k] * delay_change
    heard[k] =
      (gain + progress[k] * gain_change) * cubic(near[k], near[k + 1], near[k + 2], near[k + 3], x)
  }

  heard
}

// The value at x of the cubic that passes through a, b, c and d at -1, 0, 1 and 2.
inline fn cubic(a: F32, b: F32, c: F32, d: F32, x: F32) -> F32 {
  rise = c - b
  squared = (a + c).mul_add(0.5, -b)
  cubed = rise.mul_add(-0.5, (d - a) * (1.0 / 6.0))
  linear = rise - squared - cubed
  cubed.mul_add(x, squared).mul_add(x, linear).mul_add(x, b)
}
