// Chooses the gears and the wheel that come closest to a pitch. It's all done in exact fractions,
// so rounding never decides between two gearings.

// With these limits, a `Fraction`'s parts and a wheel's phase fit in 64 bits.
pub const max_teeth = 10_000
pub const max_rpm = 60_000

pub type Teeth = Int where 1 <= it <= max_teeth
pub type Rpm = Int where 1 <= it <= max_rpm
pub type Microhertz = Int where 1 <= it <= 1_000_000_000_000

// The sizes in which a part is available, smallest first.
pub type Sizes = List<Teeth> where it.size > 0 and it.is_sorted()

// What the builder has to work with. Any size can be used any number of times.
pub data Stock { rpm: Rpm, gears: Sizes, wheels: Sizes }

// The driver gear is on the shaft. It turns the driven gear, which is fixed to the tone wheel.
pub data Gearing { driver: Teeth, driven: Teeth, wheel: Teeth }

type Positive = Int where it > 0
data Fraction { over: Positive, under: Positive }

fn Fraction.is_at_most(self, other: Fraction) -> Bool {
  i128(@over) * other.under <= i128(other.over) * @under
}

// Turns a ratio of two frequencies into the interval between them, which is 1 or more.
fn Fraction.interval(self) -> Fraction {
  if @over < @under { Fraction { over: @under, under: @over } } else { self }
}

// The frequency that the gearing sounds, divided by the target.
fn Gearing.ratio_to(self, target: Microhertz, rpm: Rpm) -> Fraction {
  Fraction { over: 1_000_000 * rpm * @wheel * @driver, under: 60 * target * @driven }
}

// Returns the gearing whose pitch is the smallest interval from the target. A tie goes to the
// smallest wheel, and then to the smallest gears.
pub fn Stock.closest(self, target: Microhertz) -> Gearing {
  var best = Gearing { driver: @gears[0], driven: @gears[0], wheel: @wheels[0] }
  for wheel in @wheels {
    found = @closest_with(wheel, target)
    if not is_as_close(best, found, target, @rpm) { best = found }
  }

  best
}

// Walks along the border between the flat pairs of gears and the sharp ones, so that it tries 2n of
// the n² pairs. If a pair is flat, a larger driven gear would only be flatter, so its driver is
// done with. If it's sharp, the same goes for its driven gear.
fn Stock.closest_with(self, wheel: Teeth, target: Microhertz) -> Gearing {
  var best = Gearing { driver: @gears[0], driven: @gears[0], wheel }
  var driver_at = 0, driven_at = 0
  while driver_at < @gears.size and driven_at < @gears.size {
    tried = Gearing { driver: @gears[driver_at], driven: @gears[driven_at], wheel }
    if not is_as_close(best, tried, target, @rpm) { best = tried }
    ratio = tried.ratio_to(target, @rpm)
    if ratio.over < ratio.under { driver_at += 1 } else { driven_at += 1 }
  }

  best
}

fn is_as_close(first: Gearing, second: Gearing, target: Microhertz, rpm: Rpm) -> Bool {
  first.ratio_to(target, rpm).interval().is_at_most(second.ratio_to(target, rpm).interval())
}
