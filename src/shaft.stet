// The one shaft that turns every wheel. Each wheel's position follows from the shaft's, in whole
// numbers, so it can't drift.
import math { tau }
import ./frames { block_size }
import ./gearing { Gearing, Rpm }
import ./scale { Pitch, pitch_count }
import ./tuning { Tuning }

// A turn has as many ticks as a minute has frames, so the shaft moves by `rpm` ticks in each frame.
const ticks_per_turn = 60 * frames.per_second

pub type Shaft { pub readonly rpm: Rpm, pub readonly ticks: Size }

// Where the shaft is after running for this many frames.
pub fn Shaft.at(frame: Size, rpm: Rpm) -> Shaft {
  claim result.rpm == rpm and result.ticks == frame * rpm

  Shaft { rpm, ticks: frame * rpm }
}

pub fn Shaft.turn(edit self, frame_count: Size) {
  claim @rpm == old @rpm and @ticks == old @ticks + frame_count * @rpm

  @ticks += frame_count * @rpm
}

// How far the wheel is from one tooth to the next, out of `ticks_per_turn * gearing.driven`.
fn Shaft.phase(self, gearing: Gearing) -> Int {
  claim result == @ticks * gearing.driver * gearing.wheel % (ticks_per_turn * gearing.driven)
  claim never panics

  // The gears are back where they began after `driven` turns. Dropping those keeps the product
  // small.
  period = ticks_per_turn * gearing.driven
  @ticks % period * (gearing.driver * gearing.wheel) % period
}

// The wheel's phase in radians.
pub fn Shaft.angle(self, gearing: Gearing) -> F64 {
  tau * F64(@phase(gearing)) / F64(ticks_per_turn * gearing.driven)
}

// The shaft at the start of a block, and each wheel's phase there. From one block to the next they
// are carried on by whole numbers, which is as exact as `Shaft.phase` and needs no division.
pub type Phases {
  shaft: Shaft,
  gearings: [Gearing; pitch_count],
  phases: [Phase; pitch_count],
  steps: [Phase; pitch_count],
  periods: [Phase; pitch_count],
}
  // Each wheel is exactly where its gear ratio puts it.
  claim every pitch in 0..pitch_count {
    @periods[pitch] == ticks_per_turn * @gearings[pitch].driven
      and @phases[pitch] == exact_phase(@shaft.ticks, @gearings[pitch])
      and @steps[pitch] == exact_phase(block_size * @shaft.rpm, @gearings[pitch])
  }

spec fn exact_phase(ticks: Int, gearing: Gearing) -> Int {
  ticks * gearing.driver * gearing.wheel % (ticks_per_turn * gearing.driven)
}

type Phase = Int where 0 <= it <= ticks_per_turn * gearing.max_teeth

pub fn Phases.at(frame: Size, tuning: Tuning) -> Phases {
  claim result.are_at(frame, tuning)

  shaft = Shaft.at(frame, tuning.rpm)
  var phases: [Phase; pitch_count] = [0; pitch_count]
  var steps = phases, periods = phases
  for pitch, gearing in tuning.gearings {
    phases[pitch] = shaft.phase(gearing)
    steps[pitch] = Shaft.at(block_size, tuning.rpm).phase(gearing)
    periods[pitch] = ticks_per_turn * gearing.driven
  }

  Phases { shaft, gearings: tuning.gearings, phases, steps, periods }
}

pub simd fn Phases.next_block(edit self) {
  claim @have_turned(old self, block_size)

  @shaft.turn(block_size)
  for pitch in 0..pitch_count {
    sum = @phases[pitch] + @steps[pitch]
    @phases[pitch] = if sum < @periods[pitch] { sum } else { sum - @periods[pitch] }
  }
}

// The phases in radians.
pub simd fn Phases.angles(self) -> [F32; pitch_count] {
  claim every pitch in 0..pitch_count {
    identical(result[pitch], F32(@shaft.angle(@gearings[pitch])))
  }

  var angles = [F32(0); pitch_count]
  for pitch in 0..pitch_count {
    angles[pitch] = F32(tau * F64(@phases[pitch]) / F64(@periods[pitch]))
  }

  angles
}

// The shaft has run since frame 0, at the tuning's speed and with its gears.
pub spec fn Phases.are_at(self, frame: Int, tuning: Tuning) -> Bool {
  @gearings == tuning.gearings and @shaft.rpm == tuning.rpm and @shaft.ticks == frame * tuning.rpm
}

pub spec fn Phases.have_turned(self, before: Phases, frame_count: Int) -> Bool {
  @gearings == before.gearings
    and @shaft.rpm == before.shaft.rpm
    and @shaft.ticks == before.shaft.ticks + frame_count * @shaft.rpm
}
