// The one shaft that turns every wheel. A wheel has no position of its own: it's worked out from
// the shaft's, in whole numbers, so it can't drift.
import math { tau }
import ./frames
import ./gearing { Gearing, Rpm }

// A turn has as many ticks as a minute has frames, so the shaft moves by `rpm` ticks in each frame.
const ticks_per_turn = 60 * frames.per_second

pub type Shaft { pub readonly rpm: Rpm, pub readonly ticks: Size }

// Where the shaft is after running for this many frames.
pub fn Shaft.at(frame: Size, rpm: Rpm) -> Shaft {
  claim result.rpm == rpm and result.ticks == frame * rpm

  Shaft { rpm, ticks: frame * rpm }
}

pub fn Shaft.turn(edit self, frame_count: Size) {
  claim @rpm == old @rpm and @ticks == old @ticks + frame_count * @rpm

  @ticks += frame_count * @rpm
}

// How far the wheel is from one tooth to the next, out of `ticks_per_turn * gearing.driven`.
fn Shaft.phase(self, gearing: Gearing) -> Int {
  claim result == @ticks * gearing.driver * gearing.wheel % (ticks_per_turn * gearing.driven)
  claim never panics

  // The gears are back where they began after `driven` turns. Dropping those keeps the product
  // small.
  period = ticks_per_turn * gearing.driven
  @ticks % period * (gearing.driver * gearing.wheel) % period
}

// The wheel's phase in radians.
pub fn Shaft.angle(self, gearing: Gearing) -> F64 {
  tau * F64(@phase(gearing)) / F64(ticks_per_turn * gearing.driven)
}
