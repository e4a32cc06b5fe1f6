// Chooses the gears and the wheel that come closest to a pitch. It's all done in exact fractions,
// so rounding never decides between two gearings.
import ./target { Frequency, Target }

part proofs/gearing

// With these limits, a `Fraction`'s parts and a wheel's phase fit in 64 bits.
pub const max_teeth = 10_000
pub const max_rpm = 60_000

pub type Teeth = Int where 1 <= it <= max_teeth
pub type Rpm = Int where 1 <= it <= max_rpm
pub type Microhertz = Int where 1 <= it <= 1_000_000_000_000

// The sizes in which a part is available, smallest first.
pub type Sizes = List<Teeth> where it.size > 0 and it.is_sorted()

// What the builder has to work with. Any size can be used any number of times.
pub data Stock { rpm: Rpm, gears: Sizes, wheels: Sizes }

// The driver gear is on the shaft. It turns the driven gear, which is fixed to the tone wheel.
pub data Gearing { driver: Teeth, driven: Teeth, wheel: Teeth }

// How many of the wheel's teeth pass its pickup in a second.
pub fn Gearing.hertz(self, rpm: Rpm) -> F64 { F64(rpm * @driver * @wheel) / F64(60 * @driven) }

fn Gearing.frequency(self, rpm: Rpm) -> Frequency {
  // It's shaft / 60 × driver / driven × wheel hertz.
  claim result.over * 60 * @driven == rpm * @driver * @wheel * 1_000_000 * result.under

  Frequency { over: 1_000_000 * rpm * @wheel * @driver, under: 60 * @driven }
}

type Positive = Int where it > 0
data Fraction { over: Positive, under: Positive }

fn Fraction.is_at_most(self, other: Fraction) -> Bool {
  i128(@over) * other.under <= i128(other.over) * @under
}

// Turns a ratio of two frequencies into the interval between them, which is 1 or more.
fn Fraction.interval(self) -> Fraction {
  if @over < @under { Fraction { over: @under, under: @over } } else { self }
}

// The frequency that the gearing sounds, divided by the target.
fn Gearing.ratio_to(self, target: Microhertz, rpm: Rpm) -> Fraction {
  Fraction { over: 1_000_000 * rpm * @wheel * @driver, under: 60 * target * @driven }
}

// Returns the gearing whose pitch is the smallest interval from the target. A tie goes to the
// smallest wheel, and then to the smallest gears.
pub fn Stock.closest(self, target: Microhertz) -> Gearing {
  claim @is_closest_to_rounded(result, target)

  var best = Gearing { driver: @gears[0], driven: @gears[0], wheel: @wheels[0] }
  for at, wheel in @wheels {
    invariant every other: Gearing {
      if @has(other) and @wheels[..at].has(other.wheel) { is_as_close(best, other, target, @rpm) }
    }

    best = closer(best, @closest_with(wheel, target), target, @rpm)
  }

  best
}

// Walks along the border between the flat pairs of gears and the sharp ones, so that it tries 2n of
// the n² pairs. If a pair is flat, a larger driven gear would only be flatter, so its driver is
// done with. If it's sharp, the same goes for its driven gear.
fn Stock.closest_with(self, wheel: Teeth, target: Microhertz) -> Gearing {
  claim result.wheel == wheel and @gears.has(result.driver) and @gears.has(result.driven)
  claim every other: Gearing {
    if @has(other) and other.wheel == wheel { is_as_close(result, other, target, @rpm) }
  }

  var best = Gearing { driver: @gears[0], driven: @gears[0], wheel }
  var driver_at = 0, driven_at = 0
  while driver_at < @gears.size and driven_at < @gears.size {
    invariant best.wheel == wheel and @gears.has(best.driver) and @gears.has(best.driven)
    invariant every other: Gearing {
      if other.wheel == wheel and @is_passed(other, driver_at, driven_at) {
        is_as_close(best, other, target, @rpm)
      }
    }

    tried = Gearing { driver: @gears[driver_at], driven: @gears[driven_at], wheel }
    best = closer(best, tried, target, @rpm)
    prove every other: Gearing {
      if is_beyond(other, tried, target, @rpm) { is_as_close(tried, other, target, @rpm) }
    } by {
      beyond_is_no_closer(other, tried, target, @rpm)
    }

    ratio = tried.ratio_to(target, @rpm)
    if ratio.over < ratio.under { driver_at += 1 } else { driven_at += 1 }
  }

  best
}

// Returns the first if there's a tie.
fn closer(first: Gearing, second: Gearing, target: Microhertz, rpm: Rpm) -> Gearing {
  claim result == first or result == second
  claim every other: Gearing {
    if is_as_close(first, other, target, rpm) or is_as_close(second, other, target, rpm) {
      is_as_close(result, other, target, rpm)
    }
  }

  if is_as_close(first, second, target, rpm) { first } else { second }
}

fn is_as_close(first: Gearing, second: Gearing, target: Microhertz, rpm: Rpm) -> Bool {
  // The first has the smaller or equal `higher / lower`.
  claim result
    == (first.higher(target, rpm) * second.lower(target, rpm)
      <= second.higher(target, rpm) * first.lower(target, rpm))

  first.ratio_to(target, rpm).interval().is_at_most(second.ratio_to(target, rpm).interval())
}

pub spec fn Stock.is_closest(self, chosen: Gearing, target: Target) -> Bool {
  @has(chosen) and every other: Gearing {
    if @has(other) {
      target.is_as_close(chosen.frequency(@rpm), other.frequency(@rpm))
    }
  }
}

spec fn Stock.is_closest_to_rounded(self, chosen: Gearing, target: Microhertz) -> Bool {
  @has(chosen) and every other: Gearing {
    if @has(other) { is_as_close(chosen, other, target, @rpm) }
  }
}

spec fn Stock.has(self, gearing: Gearing) -> Bool {
  @gears.has(gearing.driver) and @gears.has(gearing.driven) and @wheels.has(gearing.wheel)
}

// The higher and the lower of the gearing's pitch and the target. Each is counted in cycles per
// `driven` million minutes, which makes both whole numbers.
spec fn Gearing.higher(self, target: Int, rpm: Int) -> Int {
  max(1_000_000 * rpm * @wheel * @driver, 60 * target * @driven)
}

spec fn Gearing.lower(self, target: Int, rpm: Int) -> Int {
  min(1_000_000 * rpm * @wheel * @driver, 60 * target * @driven)
}
