// Why twelfth powers can stand for frequencies and intervals.
part of target

// A frequency that's beyond another, as seen from the target, is on the same side and no closer.
pub proof fn further_is_no_closer(target: Target, near: Frequency, far: Frequency) {
  claim if target.is_flat(near) and far.is_at_most(near) {
    target.is_flat(far) and target.is_as_close(near, far)
  }

  claim if not target.is_flat(near) and near.is_at_most(far) {
    not target.is_flat(far) and target.is_as_close(near, far)
  }

  // The flat side.
  if far.is_at_most(near) { powers_keep_order(target, far, near) }

  // The sharp side.
  if near.is_at_most(far) { powers_keep_order(target, near, far) }
}

proof fn powers_keep_order(target: Target, low: Frequency, high: Frequency) {
  require low.is_at_most(high)
  claim target.sounded(low) * target.wanted(high) <= target.sounded(high) * target.wanted(low)

  products_keep_order(low.over, high.under, high.over, low.under, 12)
  prove twelfth_power(low.over) * twelfth_power(high.under)
    <= twelfth_power(high.over) * twelfth_power(low.under)
}

proof fn products_keep_order(a: Int, b: Int, c: Int, d: Int, n: Int) {
  require a > 0, b > 0, c > 0, d > 0, a * b <= c * d
  claim big.power(a, n) * big.power(b, n) <= big.power(c, n) * big.power(d, n)

  if n > 0 {
    products_keep_order(a, b, c, d, n - 1)
    product_grows(
      a * b,
      big.power(a, n - 1) * big.power(b, n - 1),
      c * d,
      big.power(c, n - 1) * big.power(d, n - 1),
    )
  }
}
