// The speaker's two spinning parts, which are too heavy to change speed at once.
import math { tau }
import ./frames { row_size, rows_per_block }

part proofs/rotor

// The positions of the player's switch.
pub type Switch = stop | slow | fast

pub table Kind | slow_rpm: Size | fast_rpm: Size | rpm_gained_per_second: Size {
  horn         | 48             | 400            | 360
  drum         | 40             | 340            | 72
}

// A rotor takes one step for each row of sound.
const steps_per_second = frames.per_second / row_size

// Speed is counted in 1500ths of an rpm, so each step changes it by `rpm_gained_per_second`, and
// moves the rotor on by `speed` ticks.
const speed_per_rpm = steps_per_second
const ticks_per_turn = 60 * steps_per_second * speed_per_rpm

fn Kind.speed_for(self, switch: Switch) -> Size {
  match switch {
    :stop => 0
    :slow => @slow_rpm * speed_per_rpm
    :fast => @fast_rpm * speed_per_rpm
  }
}

const top_speed = Kind.horn.speed_for(:fast)

type Speed = Int where 0 <= it <= top_speed
type Ticks = Int where 0 <= it < ticks_per_turn

pub type Rotor { kind: Kind, speed: Speed, ticks: Ticks }

// A rotor that faces the front, and has already settled at the switch's speed.
pub fn Rotor.new(kind: Kind, switch: Switch) -> Rotor {
  Rotor { kind, speed: kind.speed_for(switch), ticks: 0 }
}

pub fn Rotor.step(edit self, switch: Switch) {
  // It never gains or loses as much as a quarter of an rpm in one step.
  claim 4 * (@speed - old @speed).abs() < speed_per_rpm

  // It gets nearer to the switch's speed until it's there, and never passes it.
  claim old @speed < @speed <= @kind.speed_for(switch)
    or old @speed > @speed >= @kind.speed_for(switch)
    or (@speed == old @speed and @speed == @kind.speed_for(switch))

  // It moves on by the mean of the two speeds, to the nearest tick, and so never skips.
  claim (2 * (@ticks - old @ticks).floor_mod(ticks_per_turn) - (old @speed + @speed)).abs() <= 1
  claim @kind == old @kind

  most = @kind.rpm_gained_per_second
  change = (@kind.speed_for(switch) - @speed).clamp(-most, most)
  mean_speed = @speed + change / 2
  @ticks = (@ticks + mean_speed) % ticks_per_turn
  @speed += change
}

// A claim can't call `step`, which edits.
fn Rotor.stepped(self, switch: Switch) -> Rotor {
  var rotor = copy self
  rotor.step(switch)
  rotor
}

// The rotor after one step for each of a block's first rows.
spec fn Rotor.after_rows(self, switches: Switches, rows: Int) -> Rotor {
  require 0 <= rows <= rows_per_block

  if rows == 0 { self } else { @after_rows(switches, rows - 1).stepped(switches[rows - 1]) }
}

// Where the switch is for each row of a block.
type Switches = [Switch; rows_per_block]

// A value at the start of each row of a block, and at the end of the last.
pub const edge_count = rows_per_block + 1
pub type Edges = [F32; edge_count]

// Whether no step of the block would change the speed.
fn Rotor.is_steady(self, switches: Switches) -> Bool {
  @speed == @kind.speed_for(switches[0]) and switches == [switches[0]; rows_per_block]
}

// Takes a block's steps, and returns the rotor's angles, in radians from the front.
inline fn Rotor.turn(edit self, switches: Switches) -> Edges {
  claim self == (old self).after_rows(switches, rows_per_block)
  claim every edge in 0..edge_count {
    identical(result[edge], angle_at(u32((old self).after_rows(switches, edge).ticks)))
  }

  var angles = [angle_at(u32(@ticks)); rows_per_block + 1]
  var ticks = [u32(0); rows_per_block]
  if @is_steady(switches) {
    prove every rows in 0..edge_count { @after_rows(switches, rows) == @coasted(rows) } by {
      steady_rotor_coasts(self, switches, rows)
    }

    (start, speed) = (u32(@ticks), u32(@speed))
    for row in 0..rows_per_block {
      moved = start + speed * u32(row + 1)
      ticks[row] = if moved < ticks_per_turn { moved } else { moved - ticks_per_turn }
    }

    @ticks = (@ticks + rows_per_block * @speed) % ticks_per_turn
  } else {
    for row, switch in switches {
      invariant self == (old self).after_rows(switches, row)
      invariant every done in 0..row {
        ticks[done] == (old self).after_rows(switches, done + 1).ticks
      }

      @step(switch)
      ticks[row] = u32(@ticks)
    }
  }

  for row in 0..rows_per_block { angles[row + 1] = angle_at(ticks[row]) }
  angles
}

inline fn angle_at(ticks: u32) -> F32 { F32(F64(ticks) * (tau / F64(ticks_per_turn))) }

fn Rotor.skip_block(edit self, switches: Switches) {
  claim self == (old self).after_rows(switches, rows_per_block)

  if @is_steady(switches) {
    proof steady_rotor_coasts(self, switches, rows_per_block)
    @ticks = (@ticks + rows_per_block * @speed) % ticks_per_turn
  } else {
    for row, switch in switches {
      invariant self == (old self).after_rows(switches, row)

      @step(switch)
    }
  }
}

// Both rotors, and where their switch is for the next block.
pub type Rotors { horn: Rotor, drum: Rotor, switches: Switches }

pub fn Rotors.new(switch: Switch) -> Rotors {
  Rotors {
    horn: Rotor(:horn, switch),
    drum: Rotor(:drum, switch),
    switches: [switch; rows_per_block],
  }
}

// Moves the switch at a frame of the next block. At frame 0, it counts as having been there all
// along.
pub fn Rotors.move_switch(edit self, switch: Switch, frame: Size) {
  if frame == 0 {
    self = Rotors(switch)
  } else {
    @switches[frames.offset(frame) / row_size..].fill(switch)
  }
}

// Takes the next block's steps, and returns the horn's angles and the drum's.
pub inline fn Rotors.turn(edit self) -> (Edges, Edges) {
  angles = (@horn.turn(@switches), @drum.turn(@switches))
  @switches = [@switches[rows_per_block - 1]; rows_per_block]
  angles
}

// Takes them without working out the angles.
pub fn Rotors.skip_block(edit self) {
  @horn.skip_block(@switches)
  @drum.skip_block(@switches)
  @switches = [@switches[rows_per_block - 1]; rows_per_block]
}
