// Why the walk in `Stock.closest_with` can't pass over the closest gearing.
part of gearing

// Whether the walk has left this pair of gears behind.
spec fn Stock.is_passed(self, gearing: Gearing, driver_at: Int, driven_at: Int) -> Bool {
  @has(gearing)
    and (@gears[..driver_at].has(gearing.driver) or @gears[..driven_at].has(gearing.driven))
}

// Whether `other` is `tried` with its gears changed in the direction that makes it worse.
spec fn is_beyond(other: Gearing, tried: Gearing, target: Microhertz, rpm: Rpm) -> Bool {
  ratio = tried.ratio_to(target, rpm)
  other.wheel == tried.wheel
    and if ratio.over < ratio.under {
      other.driver == tried.driver and other.driven >= tried.driven
    } else {
      other.driven == tried.driven and other.driver >= tried.driver
    }
}

proof fn beyond_is_no_closer(other: Gearing, tried: Gearing, target: Microhertz, rpm: Rpm) {
  claim if is_beyond(other, tried, target, rpm) { is_as_close(tried, other, target, rpm) }
}

proof fn closeness_is_transitive(a: Gearing, b: Gearing, c: Gearing, target: Microhertz, rpm: Rpm) {
  claim if is_as_close(a, b, target, rpm) and is_as_close(b, c, target, rpm) {
    is_as_close(a, c, target, rpm)
  }

  order_is_transitive(
    a.ratio_to(target, rpm).interval(),
    b.ratio_to(target, rpm).interval(),
    c.ratio_to(target, rpm).interval(),
  )
}

proof fn order_is_transitive(a: Fraction, b: Fraction, c: Fraction) {
  claim if a.is_at_most(b) and b.is_at_most(c) { a.is_at_most(c) }
}
