// Why no scenario's largest amount is outside the range that `Amounts` has.

part of largest

// The largest amount is at least 0 and at least each amount, and it's one of those.
pub proof fn is_largest(scenario: Scenario, weights: [Fraction], count: Int) {
  require scenario.unit > 0, 0 <= count <= weights.size
  require every weight in weights { weight.bottom > 0 }
  decreases count

  spec most = scenario.largest(weights, count)
  claim most.bottom > 0 and most.top >= 0
  claim every node in 0..count { scenario.amount(node, weights[node]).is_at_most(most) }
  claim most.top == 0 or any node in 0..count { most == scenario.amount(node, weights[node]) }

  if count > 0 { is_largest(scenario, weights, count - 1) }
}

// Whether the low end is 0 or one of the ranges', and the high end is at least 0 and all of theirs.
spec fn are_highest(ends: Interval, ranges: [Interval]) -> Bool {
  ends.low.value().top >= 0
    and ends.high.value().top >= 0
    and (ends.low.value().top == 0 or any range in ranges { range.low.value() == ends.low.value() })
    and every range in ranges { range.high.is_at_most(ends.high.value()) }
}

proof fn ends_hold(scenario: Scenario, weights: [Fraction], ranges: [Interval], ends: Interval) {
  require scenario.unit > 0, are_within(ranges, scenario, weights), are_highest(ends, ranges)
  require every weight in weights { weight.bottom > 0 }

  spec most = scenario.largest(weights, weights.size)
  claim ends.has(most)

  is_largest(scenario, weights, weights.size)
  prove every node in 0..weights.size {
    ranges[node].low.is_at_most(most)
      and ends.high.is_at_least(scenario.amount(node, weights[node]))
  }
}

// A total in which only one ingredient has a weight is that ingredient's amount.
proof fn total_of_one(scenario: Scenario, weights: [Fraction], node: Int, count: Int) {
  require scenario.unit > 0, scenario.shares.size == weights.size
  require 0 <= node < weights.size, 0 <= count <= weights.size
  require every at in 0..weights.size {
    weights[at].bottom > 0 and (at == node or weights[at].top == 0)
  }

  decreases count

  spec sum = weighted_sum(scenario.batch(), scenario.unit, weights, count)
  claim sum.bottom > 0
  claim if node < count { sum.is_same(scenario.amount(node, weights[node])) } else { sum.top == 0 }

  if count > 0 { total_of_one(scenario, weights, node, count - 1) }
}

// Whether each of the shrunk weights is `counts[at] / sum` of the full one.
spec fn are_shrunk(shrunk: [Fraction], weights: [Fraction], counts: [Int], sum: Int) -> Bool {
  counts.size == weights.size and shrunk.size == weights.size and every at in 0..weights.size {
    counts[at] >= 0
      and weights[at].bottom > 0
      and shrunk[at].is_same(weights[at].times(Fraction { top: counts[at], bottom: sum }))
  }
}

// If no amount is above `most`, then neither is their mean.
proof fn mean_is_no_more(
  scenario: Scenario,
  weights: [Fraction],
  counts: [Int],
  sum: Int,
  shrunk: [Fraction],
  most: Fraction,
  count: Int,
) {
  require scenario.unit > 0, sum > 0, most.bottom > 0, 0 <= count <= weights.size
  require scenario.shares.size == weights.size, are_shrunk(shrunk, weights, counts, sum)
  require every at in 0..weights.size { scenario.amount(at, weights[at]).is_at_most(most) }
  decreases count

  spec mean = weighted_sum(scenario.batch(), scenario.unit, shrunk, count)
  claim mean.bottom > 0
  claim mean.is_at_most(most.times(Fraction { top: counts[..count].sum(), bottom: sum }))

  if count > 0 {
    at = count - 1
    mean_is_no_more(scenario, weights, counts, sum, shrunk, most, at)
    before = weighted_sum(scenario.batch(), scenario.unit, shrunk, at)
    (done, part) =
      (Fraction { top: counts[..at].sum(), bottom: sum }, Fraction { top: counts[at], bottom: sum })
    (amount, term) = (scenario.amount(at, weights[at]), scenario.amount(at, shrunk[at]))
    prove term.is_same(amount.times(part))
    ratio.product_keeps_order(amount, most, part)
    ratio.sum_keeps_order(before, most.times(done), term, most.times(part))
    ratio.order_is_transitive(
      before.plus(term),
      most.times(done).plus(most.times(part)),
      most.times(Fraction { top: done.top + part.top, bottom: sum }),
    )
  }
}
