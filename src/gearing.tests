import ./scale { ConcertPitch }

fn a4_at(concert_pitch: ConcertPitch) -> Target { Target { pitch: scale.a4, concert_pitch } }

test "an exact gearing is found" {
  stock = Stock { rpm: 1200, gears: [35, 64, 67, 88, 104], wheels: [8, 16, 32] }
  expect stock.closest(a4_at(440_000_000)) == Gearing { driver: 88, driven: 64, wheel: 16 }
}

test "closeness is an interval, and not a difference in hertz" {
  // The choice is 100 Hz or 400 Hz, and 200 Hz is an octave from each.
  stock = Stock { rpm: 60, gears: [1], wheels: [100, 400] }
  expect stock.closest(a4_at(199_999_999)).wheel == 100
  expect stock.closest(a4_at(200_000_001)).wheel == 400
}

test "a tie goes to the smallest wheel, and then the smallest gears" {
  stock = Stock { rpm: 60, gears: [10, 20, 40], wheels: [50, 100] }
  expect stock.closest(a4_at(100_000_000)) == Gearing { driver: 20, driven: 10, wheel: 50 }
}

test "the ends of every range" {
  stock = Stock { rpm: max_rpm, gears: [1, max_teeth], wheels: [1, max_teeth] }
  lowest = Target { pitch: 0, concert_pitch: 1_000_000 }
  highest = Target { pitch: 95, concert_pitch: 1_000_000_000 }
  expect stock.closest(lowest) == Gearing { driver: 1, driven: max_teeth, wheel: 1 }
  expect stock.closest(highest) == Gearing { driver: 1, driven: 1, wheel: 1 }
  expect Stock { ..stock, rpm: 1 }.closest(highest)
    == Gearing { driver: max_teeth, driven: 1, wheel: max_teeth }
}

type FewTeeth = Int where 1 <= it <= 120
type SomeSizes = List<FewTeeth> where 1 <= it.size <= 12

fn in_order(sizes: SomeSizes) -> Sizes { sizes.sorted().map(size => Teeth(size)) }

test "trying every gearing, in floats, finds none closer" (
  gears: SomeSizes,
  wheels: SomeSizes,
  target: Target,
) {
  hertz = scale.hertz(target.pitch, target.concert_pitch)
  stock = Stock { rpm: 1200, gears: in_order(gears), wheels: in_order(wheels) }
  chosen = stock.closest(target)
  least = octaves_off(chosen, hertz)
  for wheel in wheels {
    for driver in gears {
      for driven in gears {
        expect least <= octaves_off(Gearing { driver, driven, wheel }, hertz) + 1e-12
      }
    }
  }
}

fn octaves_off(gearing: Gearing, hertz: F64) -> F64 {
  (20.0 * F64(gearing.driver) / F64(gearing.driven) * F64(gearing.wheel) / hertz).log2().abs()
}
