// Chooses the gears and the wheel that come closest to a pitch. It's all done in exact fractions,
// so rounding never decides between two gearings.
import ./target { Bracket, Frequency, Target }

part proofs/gearing

// With these limits, a `Frequency`'s parts and a wheel's phase fit in 64 bits.
pub const max_teeth = 10_000
pub const max_rpm = 60_000

pub type Teeth = Int where 1 <= it <= max_teeth
pub type Rpm = Int where 1 <= it <= max_rpm

// The sizes in which a part is available, smallest first.
pub type Sizes = List<Teeth> where it.size > 0 and it.is_sorted()

// What the builder has to work with. Any size can be used any number of times.
pub data Stock { rpm: Rpm, gears: Sizes, wheels: Sizes }

// The driver gear is on the shaft. It turns the driven gear, which is fixed to the tone wheel.
pub data Gearing { driver: Teeth, driven: Teeth, wheel: Teeth }

// How many of the wheel's teeth pass its pickup in a second.
pub fn Gearing.hertz(self, rpm: Rpm) -> F64 { F64(rpm * @driver * @wheel) / F64(60 * @driven) }

fn Gearing.frequency(self, rpm: Rpm) -> Frequency {
  // It's shaft / 60 × driver / driven × wheel hertz.
  claim result.over * 60 * @driven == rpm * @driver * @wheel * 1_000_000 * result.under

  Frequency { over: 1_000_000 * rpm * @wheel * @driver, under: 60 * @driven }
}

// Whether it sounds no higher than the other, on the same shaft.
fn Gearing.is_at_most(self, other: Gearing) -> Bool {
  @wheel * @driver * other.driven <= other.wheel * other.driver * @driven
}

// In the order that settles a tie.
fn Gearing.sizes(self) -> (Teeth, Teeth, Teeth) { (@wheel, @driver, @driven) }

// Of the gearings that have been tried, the nearest on each side of the target.
type Nearest { flat: Gearing? = none, sharp: Gearing? = none }

// Returns the gearing whose pitch is the smallest interval from the target. A tie goes to the
// smallest wheel, and then to the smallest gears.
pub fn Stock.closest(self, target: Target) -> Gearing {
  claim @is_closest(result, target)

  bracket = Bracket(target)
  var nearest = Nearest {}
  for at, wheel in @wheels {
    invariant every other: Gearing {
      if @has(other) and @wheels[..at].has(other.wheel) { nearest.rules_out(other) }
    }

    @try_gears(wheel, bracket, edit nearest)
  }

  nearest.closer(self, target)
}

// Walks along the border between the flat pairs of gears and the sharp ones, so that it tries 2n of
// the n² pairs. If a pair is flat, a larger driven gear would only be flatter, so its driver is
// done with. If it's sharp, the same goes for its driven gear.
fn Stock.try_gears(self, wheel: Teeth, bracket: Bracket, edit nearest: Nearest) {
  proved require @wheels.has(wheel) and nearest.is_from(self, bracket.target)
  claim nearest.is_from(self, bracket.target)
  claim every other: Gearing {
    if (old nearest).rules_out(other) or (@has(other) and other.wheel == wheel) {
      nearest.rules_out(other)
    }
  }

  var driver_at = 0, driven_at = 0
  while driver_at < @gears.size and driven_at < @gears.size {
    invariant nearest.is_from(self, bracket.target)
    invariant every other: Gearing {
      if (old nearest).rules_out(other)
          or (other.wheel == wheel and @is_passed(other, driver_at, driven_at)) {
        nearest.rules_out(other)
      }
    }

    tried = Gearing { driver: @gears[driver_at], driven: @gears[driven_at], wheel }
    is_flat = bracket.is_above(tried.frequency(@rpm))
    nearest.add(tried, is_flat)
    prove every other: Gearing {
      if is_beyond(other, tried, is_flat) { nearest.rules_out(other) }
    } by {
      beyond_is_further(other, tried, is_flat)
    }

    if is_flat { driver_at += 1 } else { driven_at += 1 }
  }
}

// Of two gearings that sound the same, it keeps the first.
inline fn Nearest.add(edit self, tried: Gearing, is_flat: Bool) {
  claim @flat == old @flat or (is_flat and @flat == tried)
  claim @sharp == old @sharp or (not is_flat and @sharp == tried)
  claim every other: Gearing {
    if (old self).rules_out(other)
        or (if is_flat { other.is_at_most(tried) } else { tried.is_at_most(other) }) {
      @rules_out(other)
    }
  } by {
    if old @flat is some(kept) {
      order_is_transitive(other, tried, kept)
      order_is_transitive(other, kept, tried)
    }

    if old @sharp is some(kept) {
      order_is_transitive(kept, tried, other)
      order_is_transitive(tried, kept, other)
    }
  }

  if is_flat {
    if not (@flat is some(kept) and tried.is_at_most(kept)) { @flat = tried }
  } else {
    if not (@sharp is some(kept) and kept.is_at_most(tried)) { @sharp = tried }
  }
}

// Returns the closer of the two.
fn Nearest.closer(self, stock: Stock, target: Target) -> Gearing {
  proved require @is_from(stock, target)
  claim stock.has(result)
  claim every other: Gearing {
    if @rules_out(other) {
      target.is_as_close(result.frequency(stock.rpm), other.frequency(stock.rpm))
    }
  } by {
    ruled_out_is_no_closer(self, stock.rpm, target, result, other)
  }

  flat = @flat else return @sharp else panic("a stock has at least one gearing")
  sharp = @sharp else return flat
  order = target.compare(flat.frequency(stock.rpm), sharp.frequency(stock.rpm))
  if order < 0 or (order == 0 and flat.sizes() < sharp.sizes()) { flat } else { sharp }
}

pub spec fn Stock.is_closest(self, chosen: Gearing, target: Target) -> Bool {
  @has(chosen) and every other: Gearing {
    if @has(other) {
      target.is_as_close(chosen.frequency(@rpm), other.frequency(@rpm))
    }
  }
}

spec fn Stock.has(self, gearing: Gearing) -> Bool {
  @gears.has(gearing.driver) and @gears.has(gearing.driven) and @wheels.has(gearing.wheel)
}
