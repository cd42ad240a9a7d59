// A fraction can stand in for any other that's the same number.

part of ratio

pub proof fn same_is_transitive(a: Fraction, b: Fraction, c: Fraction) {
  require a.is_same(b), b.is_same(c)

  claim a.is_same(c)
}

pub proof fn same_sum(a: Fraction, b: Fraction, c: Fraction, d: Fraction) {
  require a.is_same(b), c.is_same(d)

  claim a.plus(c).is_same(b.plus(d))
}

pub proof fn same_order(a: Fraction, b: Fraction, c: Fraction, d: Fraction) {
  require a.is_same(b), c.is_same(d)

  claim (a.top * c.bottom <= c.top * a.bottom) == (b.top * d.bottom <= d.top * b.bottom)
}
