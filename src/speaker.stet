// The rotating speaker. The treble leaves by a spinning horn, and the bass by a spinning drum. As
// each swings toward a microphone, its sound arrives sooner and louder, which bends the pitch.
import math { pi }
import ./crossover
import ./delay { Glide, Line, Tap }
import ./frames { Block, row_size, rows_per_block }
import ./rotor { Edges, Rotors }

pub data Stereo { left: Block = frames.silence, right: Block = frames.silence }

// The ways that sound reaches a microphone. The swings are what's added when the rotor points
// straight at it. Sound travels 16 cm, the length of the horn, in 22 frames.
table Route     | delay: F32 | delay_swing: F32 | gain: F32 | gain_swing: F32 {
  from_horn     | 32.0       | -22.0            | 0.7       | 0.3
  off_back_wall | 130.0      | 22.0             | 0.2       | -0.1
  from_drum     | 32.0       | -10.0            | 0.8       | 0.2
}

expect Route.all.all(route => {
  swing = route.delay_swing.abs()
  F32(delay.min_delay) <= route.delay - swing and route.delay + swing <= F32(delay.max_delay)
})

// `facing` is 1 when the rotor points at the microphone, and -1 when it points away.
inline fn Route.glide(self, facing: Edges) -> Glide {
  Glide(at => Tap {
    delay: @delay + facing[at] * @delay_swing,
    gain: @gain + facing[at] * @gain_swing,
  })
}

// How each rotor faces one microphone.
data Facing { horn: Edges, drum: Edges }

// All of the angles are in radians from the front.
inline fn Facing.new(horn: Edges, drum: Edges, microphone: F32) -> Facing {
  var facing = Facing { horn, drum }
  for at in 0..horn.size { facing.horn[at] = (horn[at] - microphone).cos() }
  for at in 0..drum.size { facing.drum[at] = (drum[at] - microphone).cos() }
  facing
}

// The microphones stand 45 degrees to each side of the front.
const microphone_angle = F32(pi / 4.0)

pub type Speaker {
  input: Line,
  treble: Line,  // on its way from the horn
  bass: Line,    // on its way from the drum
}

pub fn Speaker.new() -> Speaker { Speaker { input: Line(), treble: Line(), bass: Line() } }

pub simd fn Speaker.play(edit self, sound: Block, edit rotors: Rotors, edit out: Stereo) {
  (horn, drum) = rotors.turn()
  @input.push(sound)
  (left, right) = (Facing(horn, drum, microphone_angle), Facing(horn, drum, -microphone_angle))
  @treble.next_block()
  @bass.next_block()
  crossover.split(@input, edit @bass, edit @treble)
  @listen(left, edit out.left)
  @listen(right, edit out.right)
}

simd fn Speaker.listen(self, facing: Facing, edit out: Block) {
  from_horn = Route.from_horn.glide(facing.horn)
  off_back_wall = Route.off_back_wall.glide(facing.horn)
  from_drum = Route.from_drum.glide(facing.drum)
  var row = 0
  while row < rows_per_block {
    direct = @treble.heard(from_horn, row)
    echo = @treble.heard(off_back_wall, row)
    deep = @bass.heard(from_drum, row)
    for k in 0..row_size { out[row * row_size + k] = direct[k] + echo[k] + deep[k] }
    row += 1
  }
}
