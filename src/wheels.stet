// The tone wheels, each of which gives a sine wave.
//
// Every block starts afresh from the wheels' exact phases. A frame's angle is then the sum of
// three: the block's, its row's in the block, and its own in the row. The last two never change, so
// with sin(a + b) = sin a cos b + cos a sin b, a sample costs two multiply-adds.
import ./frames { Block, Offset, block_size, row_size, rows_per_block }
import ./gearing { Gearing, Rpm }
import ./scale { Pitch, pitch_count }
import ./shaft { Phases }
import ./trig
import ./tuning { Tuning }

data Angles<n> { sin: [F32; n], cos: [F32; n] }

type Wheel { within_row: Angles<row_size>, within_block: Angles<rows_per_block> }

fn Wheel.new(gearing: Gearing, rpm: Rpm) -> Wheel {
  Wheel {
    within_row: angles<row_size>(gearing, rpm, 1),
    within_block: angles<rows_per_block>(gearing, rpm, row_size),
  }
}

spec fn are_geared(wheels: [Wheel], tuning: Tuning) -> Bool {
  wheels.size == pitch_count and every pitch in 0..pitch_count {
    identical(wheels[pitch], Wheel(tuning.gearings[pitch], tuning.rpm))
  }
}

// What never changes about the wheels. Every core reads the same one.
pub type Tables { pub readonly tuning: Tuning, wheels: List<Wheel> }
  claim are_geared(@wheels, @tuning)

pub fn Tables.new(tuning: Tuning) -> Tables {
  claim result.tuning == tuning

  Tables { tuning, wheels: tuning.gearings.map(gearing => Wheel(gearing, tuning.rpm)) }
}

// The wheels at the start of the current block.
pub type Wheels { wheels: [Wheel], phases: Phases, angles: Angles<pitch_count> }
  claim identical(@angles, angles_of(@phases))  // They're never stale.

// The wheels for a block that starts at this frame.
pub fn Tables.wheels_at(self, frame: Size) -> Wheels {
  claim result.are_at(frame, @tuning)

  phases = Phases.at(frame, @tuning)
  Wheels { wheels: @wheels, angles: angles_of(phases), phases }
}

// The wheel's angles at n frames that are `stride` apart.
fn angles<n>(gearing: Gearing, rpm: Rpm, stride: Size) -> Angles<n> {
  var found = Angles<n> { sin: [0.0; n], cos: [0.0; n] }
  for i in 0..n {
    angle = shaft.Shaft.at(i * stride, rpm).angle(gearing)
    found.sin[i] = F32(angle.sin())
    found.cos[i] = F32(angle.cos())
  }

  found
}

fn angles_of(phases: Phases) -> Angles<pitch_count> {
  radians = phases.angles()
  var found = Angles<pitch_count> { sin: radians, cos: radians }
  trig.to_sines(edit found.sin)
  trig.to_cosines(edit found.cos)
  found
}

pub fn Wheels.next_block(edit self) {
  claim @have_turned(old self, block_size)

  @phases.next_block()
  @angles = angles_of(@phases)
}

pub data Tone { pitch: Pitch, gain: F32 }

// Finds the wheel's sine and cosine at the start of each row, times the gain.
inline fn Wheels.find_rows(self, tone: Tone, edit rows: Angles<rows_per_block>) {
  (sin, cos) = (tone.gain * @angles.sin[tone.pitch], tone.gain * @angles.cos[tone.pitch])
  turn = @wheels[tone.pitch].within_block
  for row in 0..rows_per_block {
    rows.sin[row] = sin * turn.cos[row] + cos * turn.sin[row]
    rows.cos[row] = cos * turn.cos[row] - sin * turn.sin[row]
  }
}

const no_rows = Angles<rows_per_block> { sin: [0.0; rows_per_block], cos: [0.0; rows_per_block] }

// Adds one wheel's sound to the current block, from a frame to the block's end.
pub simd fn Wheels.add(self, tone: Tone, from: Offset, edit block: Block) {
  var starts = no_rows
  @find_rows(tone, edit starts)
  lanes = copy @wheels[tone.pitch].within_row
  (first_row, first_lane) = (from / row_size, u32(from % row_size))
  if first_lane > 0 {
    (sin, cos) = (starts.sin[first_row], starts.cos[first_row])
    edit row = block[first_row * row_size..][..row_size]
    for k in 0..row_size {
      sum = row[k] + (sin * lanes.cos[k] + cos * lanes.sin[k])
      row[k] = if u32(k) >= first_lane { sum } else { row[k] }
    }
  }

  for row in from.ceil_div(row_size)..rows_per_block {
    (sin, cos) = (starts.sin[row], starts.cos[row])
    for k in 0..row_size {
      at = row * row_size + k
      block[at] = sin.mul_add(lanes.cos[k], cos.mul_add(lanes.sin[k], block[at]))
    }
  }
}

const batch_size = 32
const rows_per_tile = 8

// Working space for `add_all`, which would take too long to clear in every call.
pub type Scratch { starts: [Angles<rows_per_block>; batch_size] }

pub fn Scratch.new() -> Scratch { Scratch { starts: [no_rows; batch_size] } }

// Adds the tones to the whole block, as `add` would in turn. It takes them in batches that fit in
// the processor's first cache.
pub fn Wheels.add_all(self, tones: [Tone], edit scratch: Scratch, edit block: Block) {
  for batch in tones.chunks(batch_size) {
    @add_batch(batch, edit scratch.starts[..batch.size], edit block)
  }
}

// A tile of the block stays in registers while every tone is added to it.
simd fn Wheels.add_batch(
  self,
  tones: [Tone],
  edit starts: [Angles<rows_per_block>],
  edit block: [F32],
) {
  require starts.size == tones.size

  for i, tone in tones { @find_rows(tone, edit starts[i]) }
  for top in 0..rows_per_block by rows_per_tile {
    edit tile = block[top * row_size..][..rows_per_tile * row_size]
    var sums = [[F32(0); row_size]; rows_per_tile]
    for row in 0..rows_per_tile {
      for k in 0..row_size { sums[row][k] = tile[row * row_size + k] }
    }

    for i, tone in tones {
      lanes = copy @wheels[tone.pitch].within_row
      sines = starts[i].sin[top..][..rows_per_tile]
      cosines = starts[i].cos[top..][..rows_per_tile]
      for row in 0..rows_per_tile {
        (sin, cos) = (sines[row], cosines[row])
        for k in 0..row_size {
          sums[row][k] = sin.mul_add(lanes.cos[k], cos.mul_add(lanes.sin[k], sums[row][k]))
        }
      }
    }

    for row in 0..rows_per_tile {
      for k in 0..row_size { tile[row * row_size + k] = sums[row][k] }
    }
  }
}

// They're just where they would be if they'd been turning since frame 0, with the tuning's gears.
pub spec fn Wheels.are_at(self, frame: Int, tuning: Tuning) -> Bool {
  are_geared(@wheels, tuning) and @phases.are_at(frame, tuning)
}

pub spec fn Wheels.have_turned(self, before: Wheels, frame_count: Int) -> Bool {
  identical(@wheels, before.wheels) and @phases.have_turned(before.phases, frame_count)
}
