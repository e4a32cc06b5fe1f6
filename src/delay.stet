// A delay line, which holds the current block and a little of what came before it.
import ./frames { Block, block_size, row_size, rows_per_block }

pub const history = 192

// It isn't a ring, so any row can be read from it in one piece.
pub data Line { samples: [F32; history + block_size] }

pub fn Line.new() -> Line { Line { samples: [0.0; history + block_size] } }

// Makes the end of the current block the history of the next.
pub inline fn Line.next_block(edit self) {
  for at in 0..history { @samples[at] = @samples[block_size + at] }
}

pub inline fn Line.push(edit self, block: Block) {
  @next_block()
  for at in 0..block_size { @samples[history + at] = block[at] }
}

// A place to listen to the line. The delay is in frames.
pub data Tap { delay: F32, gain: F32 }

// Adds one row to `out`, as it's heard by a tap that glides between two places.
//
// The delay has to change by less than a frame. Then the whole row can interpolate between samples
// at the same four distances, which are plain vector loads.
pub simd fn Line.add_row(self, row: Size, from: Tap, to: Tap, edit out: Block) {
  require row < rows_per_block, (to.delay - from.delay).abs() < 1.0

  whole = (0.5 * (from.delay + to.delay)).ceil().to_int(2, history - 1)
    else panic("the tap is off the line")
  start = row * row_size
  near = @samples[history + start - whole - 1..][..row_size + 3]
  for k in 0..row_size {
    progress = F32(k) / F32(row_size)
    x = F32(whole) - from.delay - progress * (to.delay - from.delay)
    gain = from.gain + progress * (to.gain - from.gain)
    out[start + k] += gain * cubic(near[k], near[k + 1], near[k + 2], near[k + 3], x)
  }
}

// The value at x of the cubic that passes through a, b, c and d at -1, 0, 1 and 2.
inline fn cubic(a: F32, b: F32, c: F32, d: F32, x: F32) -> F32 {
  squared = 0.5 * (a + c) - b
  cubed = (d - a) * (1.0 / 6.0) + 0.5 * (b - c)
  linear = c - b - squared - cubed
  cubed.mul_add(x, squared).mul_add(x, linear).mul_add(x, b)
}
