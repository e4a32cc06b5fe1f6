// Why the walk in `Stock.try_gears` can't pass over the closest gearing.
part of gearing

// Whether the walk has left this pair of gears behind.
spec fn Stock.is_passed(self, gearing: Gearing, driver_at: Int, driven_at: Int) -> Bool {
  @has(gearing)
    and (@gears[..driver_at].has(gearing.driver) or @gears[..driven_at].has(gearing.driven))
}

// Whether `other` is `tried` with its gears changed in the direction that makes it worse.
spec fn is_beyond(other: Gearing, tried: Gearing, is_flat: Bool) -> Bool {
  other.wheel == tried.wheel
    and if is_flat {
      other.driver == tried.driver and other.driven >= tried.driven
    } else {
      other.driven == tried.driven and other.driver >= tried.driver
    }
}

proof fn beyond_is_further(other: Gearing, tried: Gearing, is_flat: Bool) {
  claim if is_beyond(other, tried, is_flat) {
    if is_flat { other.is_at_most(tried) } else { tried.is_at_most(other) }
  }
}

// Each is in stock, and on its own side of the target.
spec fn Nearest.is_from(self, stock: Stock, target: Target) -> Bool {
  (if @flat is some(flat) {
    stock.has(flat) and target.is_flat(flat.frequency(stock.rpm))
  })
    and (if @sharp is some(sharp) {
      stock.has(sharp) and not target.is_flat(sharp.frequency(stock.rpm))
    })
}

// The other gearing isn't between the two.
spec fn Nearest.rules_out(self, other: Gearing) -> Bool {
  (@flat is some(flat) and other.is_at_most(flat))
    or (@sharp is some(sharp) and sharp.is_at_most(other))
}

proof fn ruled_out_is_no_closer(
  nearest: Nearest,
  rpm: Rpm,
  aim: Target,
  chosen: Gearing,
  other: Gearing,
) {
  claim if nearest.rules_out(other) and nearest.is_beaten_by(chosen, rpm, aim) {
    aim.is_as_close(chosen.frequency(rpm), other.frequency(rpm))
  }

  if nearest.flat is some(flat) {
    frequencies_keep_order(other, flat, rpm)
    target.further_is_no_closer(aim, flat.frequency(rpm), other.frequency(rpm))
  }

  if nearest.sharp is some(sharp) {
    frequencies_keep_order(sharp, other, rpm)
    target.further_is_no_closer(aim, sharp.frequency(rpm), other.frequency(rpm))
  }
}

// Each is on its own side of the target, and no closer than the chosen gearing.
spec fn Nearest.is_beaten_by(self, chosen: Gearing, rpm: Rpm, aim: Target) -> Bool {
  (if @flat is some(flat) {
    aim.is_flat(flat.frequency(rpm)) and aim.is_as_close(chosen.frequency(rpm), flat.frequency(rpm))
  })
    and (if @sharp is some(sharp) {
      not aim.is_flat(sharp.frequency(rpm))
        and aim.is_as_close(chosen.frequency(rpm), sharp.frequency(rpm))
    })
}

proof fn frequencies_keep_order(low: Gearing, high: Gearing, rpm: Rpm) {
  claim if low.is_at_most(high) { low.frequency(rpm).is_at_most(high.frequency(rpm)) }
}

proof fn order_is_transitive(a: Gearing, b: Gearing, c: Gearing) {
  claim if a.is_at_most(b) and b.is_at_most(c) { a.is_at_most(c) }

  fractions_are_in_order(
    a.wheel * a.driver,
    a.driven,
    b.wheel * b.driver,
    b.driven,
    c.wheel * c.driver,
    c.driven,
  )
}

proof fn fractions_are_in_order(a: Int, x: Int, b: Int, y: Int, c: Int, z: Int) {
  require x > 0, y > 0, z > 0
  claim if a * y <= b * x and b * z <= c * y { a * z <= c * x }
}
