// The speaker's two spinning parts, which are too heavy to change speed at once.
import math { tau }
import ./frames { block_size, row_size, rows_per_block }

part proofs/rotor

// The positions of the player's switch.
pub type Switch = stop | slow | fast

pub table Kind | slow_rpm: Size | fast_rpm: Size | rpm_gained_per_second: Size {
  horn         | 48             | 400            | 360
  drum         | 40             | 340            | 72
}

// A rotor takes one step for each row of sound.
const steps_per_second = frames.per_second / row_size

// Speed is counted in 1500ths of an rpm, so each step changes it by `rpm_gained_per_second`, and
// moves the rotor on by `speed` ticks.
const speed_per_rpm = steps_per_second
const ticks_per_turn = 60 * steps_per_second * speed_per_rpm

fn Kind.speed_for(self, switch: Switch) -> Size {
  match switch {
    :stop => 0
    :slow => @slow_rpm * speed_per_rpm
    :fast => @fast_rpm * speed_per_rpm
  }
}

const top_speed = Kind.horn.speed_for(:fast)

// No rotor turns further than this in a row, as `Rotor.step` claims.
pub const max_angle_per_row: F32 = angle_at(u32(top_speed))

type Speed = Int where 0 <= it <= top_speed
type Ticks = Int where 0 <= it < ticks_per_turn

pub type Rotor { kind: Kind, speed: Speed, ticks: Ticks }

// A rotor that faces the front, and has already settled at the switch's speed.
pub fn Rotor.new(kind: Kind, switch: Switch) -> Rotor {
  Rotor { kind, speed: kind.speed_for(switch), ticks: 0 }
}

pub fn Rotor.step(edit self, switch: Switch) {
  // It never gains or loses as much as a quarter of an rpm in one step.
  claim 4 * (@speed - old @speed).abs() < speed_per_rpm

  // It gets nearer to the switch's speed until it's there, and never passes it.
  claim old @speed < @speed <= @kind.speed_for(switch)
    or old @speed > @speed >= @kind.speed_for(switch)
    or (@speed == old @speed and @speed == @kind.speed_for(switch))

  // It moves on by the mean of the two speeds, to the nearest tick, and so never skips.
  claim (2 * (@ticks - old @ticks).floor_mod(ticks_per_turn) - (old @speed + @speed)).abs() <= 1
  claim (@ticks - old @ticks).floor_mod(ticks_per_turn) <= top_speed
  claim @kind == old @kind

  most = @kind.rpm_gained_per_second
  change = (@kind.speed_for(switch) - @speed).clamp(-most, most)
  mean_speed = @speed + change / 2
  @ticks = (@ticks + mean_speed) % ticks_per_turn
  @speed += change
}

// A claim can't call `step`, which edits.
fn Rotor.stepped(self, switch: Switch) -> Rotor {
  var rotor = copy self
  rotor.step(switch)
  rotor
}

// The rotor after one step for each of a block's first rows.
spec fn Rotor.after_rows(self, switches: Switches, rows: Int) -> Rotor {
  require 0 <= rows <= rows_per_block
  claim 4 * (result.speed - @speed).abs() <= rows * speed_per_rpm

  if rows == 0 { self } else { @after_rows(switches, rows - 1).stepped(switches[rows - 1]) }
}

// Where the switch is for each row of a block.
type Switches = [Switch; rows_per_block]

// A value at the start of each row of a block, and at the end of the last.
pub const edge_count = rows_per_block + 1
pub type Edges = [F32; edge_count]

// Whether no step of the block would change the speed.
fn Rotor.is_steady(self, switches: Switches) -> Bool {
  @speed == @kind.speed_for(switches[0]) and switches == [switches[0]; rows_per_block]
}

// Takes a block's steps, and returns the rotor's angles, in radians from the front.
inline fn Rotor.turn(edit self, switches: Switches) -> Edges {
  claim self == (old self).after_rows(switches, rows_per_block)
  claim (old self).passes_through(result, switches)

  var angles = [angle_at(u32(@ticks)); rows_per_block + 1]
  var ticks = [u32(0); rows_per_block]
  if @is_steady(switches) {
    prove every rows in 0..edge_count { @after_rows(switches, rows) == @coasted(rows) }

    (start, speed) = (u32(@ticks), u32(@speed))
    for row in 0..rows_per_block {
      moved = start + speed * u32(row + 1)
      ticks[row] = if moved < ticks_per_turn { moved } else { moved - ticks_per_turn }
    }

    @ticks = (@ticks + rows_per_block * @speed) % ticks_per_turn
  } else {
    for row, switch in switches {
      invariant self == (old self).after_rows(switches, row)
      invariant every done in 0..row {
        ticks[done] == (old self).after_rows(switches, done + 1).ticks
      }

      @step(switch)
      ticks[row] = u32(@ticks)
    }
  }

  for row in 0..rows_per_block { angles[row + 1] = angle_at(ticks[row]) }
  angles
}

spec fn Rotor.passes_through(self, angles: Edges, switches: Switches) -> Bool {
  every edge in 0..edge_count {
    identical(angles[edge], angle_at(u32(@after_rows(switches, edge).ticks)))
  }
}

inline fn angle_at(ticks: u32) -> F32 { F32(F64(ticks) * (tau / F64(ticks_per_turn))) }

fn Rotor.skip_block(edit self, switches: Switches) {
  claim self == (old self).after_rows(switches, rows_per_block)

  if @is_steady(switches) {
    proof steady_rotor_coasts(self, switches, rows_per_block)
    @ticks = (@ticks + rows_per_block * @speed) % ticks_per_turn
  } else {
    for row, switch in switches {
      invariant self == (old self).after_rows(switches, row)

      @step(switch)
    }
  }
}

// Both rotors, and where their switch is for the next block, which starts at the frame `now`.
pub type Rotors { horn: Rotor, drum: Rotor, switches: Switches, pub readonly now: Size = 0 }
  // Once they've started, nothing but a block's steps can change them.
  claim every method { @have_waited(old self) or @have_stepped(old self) }

pub fn Rotors.new(switch: Switch) -> Rotors {
  Rotors {
    horn: Rotor(:horn, switch),
    drum: Rotor(:drum, switch),
    switches: [switch; rows_per_block],
  }
}

// Moves the switch at a frame of the next block. At frame 0, it counts as having been there all
// along.
pub fn Rotors.move_switch(edit self, switch: Switch, frame: Size) {
  require @now <= frame < @now + block_size
  claim @have_waited(old self)
  claim if frame > 0 { @horn == old @horn and @drum == old @drum }
  claim every row in 0..rows_per_block {
    @switches[row] == if frame < @now + (row + 1) * row_size { switch } else { old @switches[row] }
  }

  if frame == 0 {
    self = Rotors(switch)
  } else {
    @switches[(frame - @now) / row_size..].fill(switch)
  }
}

// The angles that the rotors pass through in a block.
pub data Sweep { horn: Edges, drum: Edges }

// Takes the next block's steps.
pub simd fn Rotors.turn(edit self) -> Sweep {
  claim @have_stepped(old self)
  claim (old @horn).passes_through(result.horn, old @switches)
  claim (old @drum).passes_through(result.drum, old @switches)

  sweep = Sweep { horn: @horn.turn(@switches), drum: @drum.turn(@switches) }
  @switches = [@switches[rows_per_block - 1]; rows_per_block]
  @now += block_size
  sweep
}

// Takes them without working out the angles.
pub fn Rotors.skip_block(edit self) {
  claim @have_stepped(old self)

  @horn.skip_block(@switches)
  @drum.skip_block(@switches)
  @switches = [@switches[rows_per_block - 1]; rows_per_block]
  @now += block_size
}

// No time has passed, and neither rotor has changed, unless they have yet to start.
pub spec fn Rotors.have_waited(self, before: Rotors) -> Bool {
  @now == before.now and (@now == 0 or (@horn == before.horn and @drum == before.drum))
}

// Each rotor has taken a step for each row of one block, and the switch stays where it was left.
pub spec fn Rotors.have_stepped(self, before: Rotors) -> Bool {
  @now == before.now + block_size
    and @horn == before.horn.after_rows(before.switches, rows_per_block)
    and @drum == before.drum.after_rows(before.switches, rows_per_block)
    and @switches == [before.switches[rows_per_block - 1]; rows_per_block]
}

// One block has passed, in which the switch may have moved, and the rotors have only taken steps.
pub spec fn Rotors.have_turned(self, before: Rotors) -> Bool {
  any switched: Rotors { switched.have_waited(before) and @have_stepped(switched) }
}
