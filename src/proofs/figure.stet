// Why a figure is on the same side of a level as the plain total that stands for it.

part of figure

// Whether both have a meaning, and both are below the level, at it or above it.
pub spec fn are_on_same_side(first: Fraction, second: Fraction, level: Fraction) -> Bool {
  first.bottom > 0
    and second.bottom > 0
    and level.is_at_most(first) == level.is_at_most(second)
    and first.is_at_most(level) == second.is_at_most(level)
}

// Whether `filled` has the level in place of the 0 that each ingredient that's left out weighs.
spec fn is_filled(
  weights: [Fraction],
  is_kept: [Bool],
  level: Fraction,
  filled: [Fraction],
) -> Bool {
  level.bottom > 0
    and is_kept.size == weights.size
    and filled.size == weights.size
    and every at in 0..weights.size {
      weights[at].bottom > 0
        and if is_kept[at] {
          filled[at] == weights[at]
        } else {
          filled[at] == level and weights[at].top == 0
        }
    }
}

proof fn keeps_side(
  scenario: Scenario,
  weights: [Fraction],
  is_kept: [Bool],
  level: Fraction,
  filled: [Fraction],
) {
  require is_filled(weights, is_kept, level, filled)
  require scenario.is_whole(weights.size), scenario.kept_amount(is_kept) > 0

  claim are_on_same_side(scenario.figure(weights, is_kept), scenario.total(filled), level)

  filling_adds(scenario.batch(), scenario.unit, weights, is_kept, level, filled, weights.size)
  sides_agree(
    scenario.total(weights),
    scenario.total(filled),
    level,
    scenario.kept_amount(is_kept),
    scenario.unit,
  )
}

proof fn sides_agree(sum: Fraction, filled: Fraction, level: Fraction, kept: Int, unit: Int) {
  require sum.bottom > 0, level.bottom > 0, kept > 0, unit > 0
  require filled.is_same(sum.plus(level.times(Fraction { top: unit - kept, bottom: unit })))

  claim are_on_same_side(sum.times(Fraction { top: unit, bottom: kept }), filled, level)

  meant = sum.plus(level.times(Fraction { top: unit - kept, bottom: unit }))
  ratio.same_order(level, level, filled, meant)
  ratio.same_order(filled, meant, level, level)
}

// Filling in the weights adds the level times the share of what's left out.
proof fn filling_adds(
  batch: [Int],
  unit: Int,
  weights: [Fraction],
  is_kept: [Bool],
  level: Fraction,
  filled: [Fraction],
  count: Int,
) {
  require is_filled(weights, is_kept, level, filled)
  require unit > 0, batch.size == weights.size, 0 <= count <= batch.size
  decreases count

  spec kept = worth(batch, is_kept.map(flag => if flag { 1 } else { 0 }), count)
  spec left_out = Fraction { top: batch[..count].sum() - kept, bottom: unit }
  spec sum = weighted_sum(batch, unit, weights, count)
  claim sum.bottom > 0
  claim weighted_sum(batch, unit, filled, count).is_same(sum.plus(level.times(left_out)))

  if count > 0 {
    at = count - 1
    filling_adds(batch, unit, weights, is_kept, level, filled, at)
    kept_before = worth(batch, is_kept.map(flag => if flag { 1 } else { 0 }), at)
    left_before = batch[..at].sum() - kept_before
    left_here = if is_kept[at] { 0 } else { batch[at] }
    share = Fraction { top: batch[at], bottom: unit }
    prove share.times(filled[at]).is_same(share.times(weights[at])
      .plus(level.times(Fraction { top: left_here, bottom: unit })))
    fillings_add_up(
      weighted_sum(batch, unit, filled, at),
      weighted_sum(batch, unit, weights, at),
      left_before,
      share.times(filled[at]),
      share.times(weights[at]),
      left_here,
      level,
      unit,
    )
  }
}

// If a is b plus x parts of the level, and c is d plus y parts, then their sums differ by x + y.
proof fn fillings_add_up(
  a: Fraction,
  b: Fraction,
  x: Int,
  c: Fraction,
  d: Fraction,
  y: Int,
  level: Fraction,
  unit: Int,
) {
  require b.bottom > 0, d.bottom > 0, level.bottom > 0, unit > 0
  require a.is_same(b.plus(level.times(Fraction { top: x, bottom: unit })))
  require c.is_same(d.plus(level.times(Fraction { top: y, bottom: unit })))

  spec sum = b.plus(d).plus(level.times(Fraction { top: x + y, bottom: unit }))
  claim a.plus(c).is_same(sum)

  // The prover needs only some of these steps. In full, a + c is (b + p) + (d + q), which is
  // (b + d) + (p + q), which is the sum.
  p = level.times(Fraction { top: x, bottom: unit })
  q = level.times(Fraction { top: y, bottom: unit })
  ratio.same_sum(a, b.plus(p), c, d.plus(q))
  ratio.sum_regroups(b, p, d, q)
  ratio.same_is_transitive(a.plus(c), b.plus(p).plus(d.plus(q)), b.plus(d).plus(p.plus(q)))
  ratio.same_sum(
    b.plus(d),
    b.plus(d),
    p.plus(q),
    level.times(Fraction { top: x + y, bottom: unit }),
  )
  ratio.same_is_transitive(a.plus(c), b.plus(d).plus(p.plus(q)), sum)
}
