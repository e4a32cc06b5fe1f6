// The tone wheels, each of which gives a sine wave.
//
// Every block starts afresh from the shaft's exact position. A frame's angle is then the sum of
// three: the block's, its row's in the block, and its own in the row. The last two never change, so
// with sin(a + b) = sin a cos b + cos a sin b, a sample costs two multiply-adds.
import ./frames { Block, Offset, block_size, row_size, rows_per_block }
import ./gearing { Gearing, Rpm }
import ./scale { Pitch }
import ./shaft { Shaft }
import ./tuning { Tuning }

data Angles<n> { sin: [F32; n], cos: [F32; n] }

type Wheel { gearing: Gearing, within_row: Angles<row_size>, within_block: Angles<rows_per_block> }

pub type Wheels {
  pub readonly shaft: Shaft,  // at the start of the current block
  wheels: List<Wheel>,
}

pub fn Wheels.new(tuning: Tuning) -> Wheels {
  wheels = tuning.gearings.map(gearing => Wheel {
    gearing,
    within_row: angles<row_size>(gearing, tuning.rpm, 1),
    within_block: angles<rows_per_block>(gearing, tuning.rpm, row_size),
  })

  Wheels { shaft: Shaft.at(0, tuning.rpm), wheels }
}

// The wheel's angles at n frames that are `stride` apart.
fn angles<n>(gearing: Gearing, rpm: Rpm, stride: Size) -> Angles<n> {
  var found = Angles<n> { sin: [0.0; n], cos: [0.0; n] }
  for i in 0..n {
    angle = Shaft.at(i * stride, rpm).angle(gearing)
    found.sin[i] = F32(angle.sin())
    found.cos[i] = F32(angle.cos())
  }

  found
}

pub fn Wheels.next_block(edit self) { @shaft.turn(block_size) }

// Adds one wheel's sound to the current block, from a frame to the block's end.
pub simd fn Wheels.add(self, pitch: Pitch, gain: F32, from: Offset, edit block: Block) {
  wheel = @wheels[pitch]
  angle = F32(@shaft.angle(wheel.gearing))
  (sin, cos) = (gain * angle.sin(), gain * angle.cos())
  var row_sin = [F32(0); rows_per_block], row_cos = [F32(0); rows_per_block]
  for row in 0..rows_per_block {
    row_sin[row] = sin * wheel.within_block.cos[row] + cos * wheel.within_block.sin[row]
    row_cos[row] = cos * wheel.within_block.cos[row] - sin * wheel.within_block.sin[row]
  }

  lanes = copy wheel.within_row
  first_whole_row = from.ceil_div(row_size)
  for at in from..first_whole_row * row_size {
    (row, k) = (at / row_size, at % row_size)
    block[at] += row_sin[row] * lanes.cos[k] + row_cos[row] * lanes.sin[k]
  }

  for row in first_whole_row..rows_per_block {
    for k in 0..row_size {
      at = row * row_size + k
      block[at] = row_sin[row].mul_add(lanes.cos[k], row_cos[row].mul_add(lanes.sin[k], block[at]))
    }
  }
}

pub spec fn Wheels.have_turned(self, before: Wheels, frame_count: Int) -> Bool {
  identical(@wheels, before.wheels)
    and @shaft.rpm == before.shaft.rpm
    and @shaft.ticks == before.shaft.ticks + frame_count * @shaft.rpm
}
