// Why a total that's worked out from weights in their lowest terms is the one that the spec means.

part of measurement

spec fn are_same(weights: [Ratio], exact: [Fraction]) -> Bool {
  weights.size == exact.size
    and every at in 0..exact.size { weights[at].value().is_same(exact[at]) }
}

proof fn same_total(scenario: Scenario, weights: [Ratio], exact: [Fraction], count: Int) {
  require scenario.unit > 0, are_same(weights, exact)
  require 0 <= count <= exact.size, exact.size == scenario.shares.size
  decreases count

  spec (batch, unit, reduced) = (scenario.batch(), scenario.unit, ratio.values_of(weights))
  claim weighted_sum(batch, unit, reduced, count).is_same(weighted_sum(batch, unit, exact, count))

  if count > 0 {
    same_total(scenario, weights, exact, count - 1)
    share = Fraction { top: batch[count - 1], bottom: unit }
    ratio.same_sum(
      weighted_sum(batch, unit, reduced, count - 1),
      weighted_sum(batch, unit, exact, count - 1),
      share.times(reduced[count - 1]),
      share.times(exact[count - 1]),
    )
  }
}

proof fn same_figure(scenario: Scenario, weights: [Ratio], exact: [Fraction], is_kept: [Bool]) {
  require scenario.is_whole(exact.size), are_same(weights, exact), scenario.kept_amount(is_kept) > 0

  claim scenario.figure(ratio.values_of(weights), is_kept).is_same(scenario.figure(exact, is_kept))

  same_total(scenario, weights, exact, exact.size)
}

// Whether the weights are the same, but for those below 0, which are taken as 0.
spec fn are_counted(weights: [Ratio], exact: [Fraction]) -> Bool {
  weights.size == exact.size and every at in 0..exact.size {
    exact[at].bottom > 0
      and if exact[at].top < 0 {
        weights[at].value().top == 0
      } else {
        weights[at].value().is_same(exact[at])
      }
  }
}

// No share is negative, so an ingredient whose weight is below 0 never adds more than 0.
proof fn same_largest(scenario: Scenario, weights: [Ratio], exact: [Fraction], count: Int) {
  require scenario.unit > 0, are_counted(weights, exact), 0 <= count <= exact.size
  require every share in scenario.batch() { share >= 0 }
  decreases count

  spec reduced = ratio.values_of(weights)
  claim scenario.largest(reduced, count).is_same(scenario.largest(exact, count))

  if count > 0 {
    at = count - 1
    same_largest(scenario, weights, exact, at)
    largest.is_largest(scenario, exact, at)
    (own, meant) = (scenario.amount(at, reduced[at]), scenario.amount(at, exact[at]))
    (own_before, meant_before) = (scenario.largest(reduced, at), scenario.largest(exact, at))
    if exact[at].top < 0 {
      prove own.top == 0 and meant.top <= 0 and own.bottom > 0 and meant.bottom > 0
    } else {
      ratio.same_order(own, meant, own_before, meant_before)
    }
  }
}

// A threshold that a largest amount may or may not be over is one that 0 isn't over.
proof fn zero_is_not_over(cutoff: Cutoff, range: Interval, value: Fraction) {
  require range.low.value().top >= 0, range.has(value), cutoff.verdict(range) == :uncertain

  claim cutoff.holds_at(Fraction { top: 0, bottom: 1 }) != cutoff.comparison.is_lower_limit()

  ratio.order_is_transitive(range.low.value(), value, range.high.value())
}
