import big
import sim
import ./gearing { Stock, Teeth }

fn tune(text: Str) -> Tuning { Tuning(design.parse(text)) }

test "a tie goes to the smaller wheel in every octave" {
  // Each wheel sounds an A, so each D# is a tritone from two of them.
  tuning = tune("shaft 1650\ngears 1\nwheels 2 4 8 16 32 64 128 256")
  expect List.filled_by(7, octave => tuning.gearings[15 + 12 * octave].wheel)
    == [2, 4, 8, 16, 32, 64, 128]
}

test "less than a microhertz can decide between two gearings" {
  // D#1 is 0.08838834765 Hz here. 137/155 with a wheel of 6 is closer to 0.088388.
  tuning = tune("shaft 1\npitch 1\ngears 89 118 137 155\nwheels 4 6")
  expect tuning.gearings[3] == Gearing { driver: 118, driven: 89, wheel: 4 }
}

test "the report measures from the pitch itself" {
  // C1 is 0.07432544469 Hz here, and the wheel sounds at a twelfth of a hertz.
  row = copy tune("shaft 1\npitch 1\ngears 1\nwheels 5").report().lines()[1]
  expect row.ends_with("+198.045")
}

// The twelfth power of the interval from the pitch to the gearing, as a fraction of 1 or more.
fn plain_interval(gearing: Gearing, plan: Design, pitch: Pitch) -> (big.Integer, big.Integer) {
  over = big.Integer.from_int(1_000_000 * plan.stock.rpm * gearing.driver * gearing.wheel)
  under = big.Integer.from_int(60 * gearing.driven * plan.concert_pitch)
  (sounded, wanted) = (over.pow(12).shl(45), under.pow(12).shl(pitch))
  if sounded.compare(wanted) < 0 { (wanted, sounded) } else { (sounded, wanted) }
}

// In the order that settles a tie.
fn every_gearing(stock: Stock) -> List<Gearing> {
  var gearings = List<Gearing>()
  for wheel in stock.wheels {
    for driver in stock.gears {
      for driven in stock.gears { gearings.push(Gearing { driver, driven, wheel }) }
    }
  }

  gearings
}

fn plain_closest(plan: Design, pitch: Pitch) -> Gearing {
  gearings = every_gearing(plan.stock)
  var best = gearings[0]
  for gearing in gearings {
    (least, tried) = (plain_interval(best, plan, pitch), plain_interval(gearing, plan, pitch))
    if tried.0.mul(least.1).compare(least.0.mul(tried.1)) < 0 { best = gearing }
  }

  best
}

fn some_sizes() -> List<Teeth> {
  List.filled_by(1 + Sim.below(3), _ => Teeth(1 + Sim.below(sim.one_of([4, 100])))).sorted()
}

test "a pitch that's all but halfway between two gearings gets the closer" (pitch: Pitch) {
  stock = Stock { rpm: sim.one_of([1, 60, 1200]), gears: some_sizes(), wheels: some_sizes() }
  choices = every_gearing(stock).map(gearing => gearing.hertz(stock.rpm)).sorted_by(hertz => hertz)
  at = Sim.below(choices.size)
  halfway = (choices[at] * choices[min(at + 1, choices.size - 1)]).sqrt()
  nearest_a = (1e6 * halfway * (F64(45 - pitch) / 12.0).exp2()).round()
  for nudge in [-1.0, 0.0, 1.0] {
    plan = Design {
      stock,
      concert_pitch: (nearest_a + nudge).to_int_clamped(1_000_000, 1_000_000_000),
    }

    expect Tuning(plan).gearings[pitch] == plain_closest(plan, pitch)
  }
}
