// The rotating speaker. The treble leaves by a spinning horn, and the bass by a spinning drum. As
// each swings toward a microphone, its sound arrives sooner and louder, which bends the pitch.
import math { pi }
import ./crossover
import ./delay { Line, Tap }
import ./frames { Block, row_size, rows_per_block, silence }
import ./rotor { Kind, Rotor, Switch }

pub data Stereo { left: Block, right: Block }

// The ways that sound reaches a microphone. The swings are what's added when the rotor points
// straight at it. Sound travels 16 cm, the length of the horn, in 22 frames.
table Route     | delay: F32 | delay_swing: F32 | gain: F32 | gain_swing: F32 {
  from_horn     | 32.0       | -22.0            | 0.7       | 0.3
  off_back_wall | 130.0      | 22.0             | 0.2       | -0.1
  from_drum     | 32.0       | -10.0            | 0.8       | 0.2
}

// `facing` is 1 when the rotor points at the microphone, and -1 when it points away.
fn Route.tap(self, facing: F32) -> Tap {
  Tap { delay: @delay + facing * @delay_swing, gain: @gain + facing * @gain_swing }
}

data Facing { left: F32, right: F32 }

// The microphones stand 45 degrees to each side of the front.
fn facing(rotor: Rotor) -> Facing {
  Facing {
    left: (rotor.angle() - F32(pi / 4.0)).cos(),
    right: (rotor.angle() + F32(pi / 4.0)).cos(),
  }
}

// A rotor, and the sound that's on its way from it.
type Outlet { rotor: Rotor, line: Line }

fn Outlet.new(kind: Kind, switch: Switch) -> Outlet {
  Outlet { rotor: Rotor(kind, switch), line: Line() }
}

fn Outlet.play(edit self, routes: [Route], switches: [Switch], edit out: Stereo) {
  var from = facing(@rotor)
  for row, switch in switches {
    @rotor.step(switch)
    to = facing(@rotor)
    for route in routes {
      @line.add_row(row, route.tap(from.left), route.tap(to.left), edit out.left)
      @line.add_row(row, route.tap(from.right), route.tap(to.right), edit out.right)
    }

    from = to
  }
}

pub type Speaker {
  input: Line,
  horn: Outlet,
  drum: Outlet,
  switches: [Switch; rows_per_block],  // where the switch is for each row of the next block
}

pub fn Speaker.new(switch: Switch) -> Speaker {
  Speaker {
    input: Line(),
    horn: Outlet(:horn, switch),
    drum: Outlet(:drum, switch),
    switches: [switch; rows_per_block],
  }
}

// Moves the switch at a frame of the next block. At frame 0, it counts as having been there all
// along.
pub fn Speaker.move_switch(edit self, switch: Switch, frame: Size) {
  if frame == 0 {
    self = Speaker(switch)
  } else {
    @switches[frames.offset(frame) / row_size..].fill(switch)
  }
}

pub fn Speaker.play(edit self, sound: Block) -> Stereo {
  var out = Stereo { left: silence, right: silence }
  @input.push(sound)
  @horn.line.next_block()
  @drum.line.next_block()
  crossover.split(@input, edit @drum.line, edit @horn.line)
  @horn.play([:from_horn, :off_back_wall], @switches, edit out)
  @drum.play([:from_drum], @switches, edit out)
  @switches.fill(@switches[rows_per_block - 1])
  out
}
