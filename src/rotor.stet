// The speaker's two spinning parts, which are too heavy to change speed at once.
import math { tau }
import ./frames

// The positions of the player's switch.
pub type Switch = stop | slow | fast

pub table Kind | slow_rpm: Size | fast_rpm: Size | rpm_gained_per_second: Size {
  horn         | 48             | 400            | 360
  drum         | 40             | 340            | 72
}

// A rotor takes one step for each row of sound.
const steps_per_second = frames.per_second / frames.row_size

// Speed is counted in 1500ths of an rpm, so each step changes it by `rpm_gained_per_second`, and
// moves the rotor on by `speed` ticks.
const speed_per_rpm = steps_per_second
const ticks_per_turn = 60 * steps_per_second * speed_per_rpm

fn Kind.speed_for(self, switch: Switch) -> Size {
  match switch {
    :stop => 0
    :slow => @slow_rpm * speed_per_rpm
    :fast => @fast_rpm * speed_per_rpm
  }
}

pub type Rotor { kind: Kind, speed: Size, ticks: Size }

// A rotor that faces the front, and has already settled at the switch's speed.
pub fn Rotor.new(kind: Kind, switch: Switch) -> Rotor {
  Rotor { kind, speed: kind.speed_for(switch), ticks: 0 }
}

pub fn Rotor.step(edit self, switch: Switch) {
  // It never gains or loses as much as a quarter of an rpm in one step.
  claim 4 * (@speed - old @speed).abs() < speed_per_rpm

  // It gets nearer to the switch's speed until it's there, and never passes it.
  claim old @speed < @speed <= @kind.speed_for(switch)
    or old @speed > @speed >= @kind.speed_for(switch)
    or (@speed == old @speed and @speed == @kind.speed_for(switch))

  most = @kind.rpm_gained_per_second
  change = (@kind.speed_for(switch) - @speed).clamp(-most, most)
  mean_speed = @speed + change / 2
  @ticks = (@ticks + mean_speed) % ticks_per_turn
  @speed += change
}

// Radians from the front.
pub fn Rotor.angle(self) -> F32 { F32(F64(@ticks) * (tau / F64(ticks_per_turn))) }
