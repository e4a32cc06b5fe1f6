// The rotating speaker. The treble leaves by a spinning horn, and the bass by a spinning drum. As
// each swings toward a microphone, its sound arrives sooner and louder, which bends the pitch.
import math { pi }
import ./crossover
import ./delay { Glide, Line, Tap }
import ./frames { Block, row_size, rows_per_block }
import ./rotor { Sweep, edge_count }
import ./trig

pub data Stereo { left: Block = frames.silence, right: Block = frames.silence }

// The ways that sound reaches a microphone. The swings are what's added when the rotor points
// straight at it. Sound travels 16 cm, the length of the horn, in 22 frames.
table Route     | delay: F32 | delay_swing: F32 | gain: F32 | gain_swing: F32 {
  from_horn     | 32.0       | -22.0            | 0.7       | 0.3
  off_back_wall | 130.0      | 22.0             | 0.2       | -0.1
  from_drum     | 32.0       | -10.0            | 0.8       | 0.2
}

expect Route.all.all(route => {
  swing = route.delay_swing.abs()
  F32(delay.min_delay) <= route.delay - swing and route.delay + swing <= F32(delay.max_delay)
})

// A cosine changes by no more than its angle, so no tap glides by as much as a frame in a row.
expect Route.all.all(route => route.delay_swing.abs() * rotor.max_angle_per_row < 1.0)

// `facing` is 1 when the rotor points at the microphone, and -1 when it points away.
inline fn Route.glide(self, facing: [F32]) -> Glide {
  require facing.size == edge_count

  Glide.of(at => Tap {
    delay: @delay + facing[at] * @delay_swing,
    gain: @gain + facing[at] * @gain_swing,
  }) else panic("a tap stays on its line, and glides by less than a frame in a row")
}

// The microphones stand 45 degrees to each side of the front.
const microphone_angle = F32(pi / 4.0)

const facings_size = (4 * edge_count / trig.lane_count + 1) * trig.lane_count

// How the horn and the drum face the left microphone, and then the right, at each edge of a row.
// The rest fills out a vector.
type Facings = [F32; facings_size]

// Returns the angles whose cosines are the block's facings.
simd fn angles_to_microphones(sweep: Sweep) -> Facings {
  Sweep { horn, drum } = sweep
  var angles: Facings = [0.0; facings_size]
  for at in 0..edge_count { angles[at] = horn[at] - microphone_angle }
  for at in 0..edge_count { angles[edge_count + at] = drum[at] - microphone_angle }
  for at in 0..edge_count { angles[2 * edge_count + at] = horn[at] + microphone_angle }
  for at in 0..edge_count { angles[3 * edge_count + at] = drum[at] + microphone_angle }
  angles
}

pub type Speaker {
  input: Line,
  treble: Line,  // on its way from the horn
  bass: Line,    // on its way from the drum
}

pub fn Speaker.new() -> Speaker { Speaker { input: Line(), treble: Line(), bass: Line() } }

pub fn Speaker.play(edit self, sound: Block, sweep: Sweep, edit out: Stereo) {
  var facings = angles_to_microphones(sweep)
  @push(sound)
  trig.to_cosines(edit facings)
  crossover.split(@input, edit @bass, edit @treble)
  @listen(facings[..2 * edge_count], edit out.left)
  @listen(facings[2 * edge_count..4 * edge_count], edit out.right)
}

simd fn Speaker.push(edit self, sound: Block) {
  @input.push(sound)
  @treble.next_block()
  @bass.next_block()
}

simd fn Speaker.listen(self, facings: [F32], edit out: Block) {
  require facings.size == 2 * edge_count

  from_horn = Route.from_horn.glide(facings[..edge_count])
  off_back_wall = Route.off_back_wall.glide(facings[..edge_count])
  from_drum = Route.from_drum.glide(facings[edge_count..])
  for row in 0..rows_per_block {
    direct = @treble.heard(from_horn, row)
    echo = @treble.heard(off_back_wall, row)
    deep = @bass.heard(from_drum, row)
    for k in 0..row_size { out[row * row_size + k] = direct[k] + echo[k] + deep[k] }
  }
}
