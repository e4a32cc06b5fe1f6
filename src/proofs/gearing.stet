// Why the walk in `Stock.closest_with` can't pass over the closest gearing.
part of gearing

// Whether the walk has left this pair of gears behind.
spec fn Stock.is_passed(self, gearing: Gearing, driver_at: Int, driven_at: Int) -> Bool {
  @has(gearing)
    and (@gears[..driver_at].has(gearing.driver) or @gears[..driven_at].has(gearing.driven))
}

// Whether `other` is `tried` with its gears changed in the direction that makes it worse.
spec fn is_beyond(other: Gearing, tried: Gearing, target: Microhertz, rpm: Rpm) -> Bool {
  ratio = tried.ratio_to(target, rpm)
  other.wheel == tried.wheel
    and if ratio.over < ratio.under {
      other.driver == tried.driver and other.driven >= tried.driven
    } else {
      other.driven == tried.driven and other.driver >= tried.driver
    }
}

proof fn beyond_is_no_closer(other: Gearing, tried: Gearing, target: Microhertz, rpm: Rpm) {
  claim if is_beyond(other, tried, target, rpm) { is_as_close(tried, other, target, rpm) }
}
