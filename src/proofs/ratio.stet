// A fraction can stand in for any other that's the same number.

part of ratio

pub proof fn same_is_transitive(a: Fraction, b: Fraction, c: Fraction) {
  require a.is_same(b), b.is_same(c)

  claim a.is_same(c)
}

pub proof fn same_sum(a: Fraction, b: Fraction, c: Fraction, d: Fraction) {
  require a.is_same(b), c.is_same(d)

  claim a.plus(c).is_same(b.plus(d))
}

pub proof fn sum_regroups(a: Fraction, b: Fraction, c: Fraction, d: Fraction) {
  require a.bottom > 0, b.bottom > 0, c.bottom > 0, d.bottom > 0

  claim a.plus(b).plus(c.plus(d)).is_same(a.plus(c).plus(b.plus(d)))
}

pub proof fn same_order(a: Fraction, b: Fraction, c: Fraction, d: Fraction) {
  require a.is_same(b), c.is_same(d)

  claim (a.top * c.bottom <= c.top * a.bottom) == (b.top * d.bottom <= d.top * b.bottom)
}

pub proof fn order_is_transitive(a: Fraction, b: Fraction, c: Fraction) {
  require a.bottom > 0, b.bottom > 0, c.bottom > 0, a.is_at_most(b), b.is_at_most(c)

  claim a.is_at_most(c)
}

pub proof fn sum_keeps_order(a: Fraction, b: Fraction, c: Fraction, d: Fraction) {
  require a.bottom > 0, b.bottom > 0, c.bottom > 0, d.bottom > 0, a.is_at_most(b), c.is_at_most(d)

  claim a.plus(c).is_at_most(b.plus(d))
}

pub proof fn product_keeps_order(a: Fraction, b: Fraction, factor: Fraction) {
  require a.is_at_most(b), factor.top >= 0, factor.bottom > 0

  claim a.times(factor).is_at_most(b.times(factor))
}
