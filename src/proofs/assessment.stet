// Why a total that's worked out from weights in their lowest terms is the one that the spec means.

part of assessment

spec fn are_same(weights: [Ratio], exact: [Fraction]) -> Bool {
  weights.size == exact.size
    and every at in 0..exact.size { weights[at].value().is_same(exact[at]) }
}

proof fn same_total(scenario: Scenario, weights: [Ratio], exact: [Fraction], count: Int) {
  require scenario.unit > 0, are_same(weights, exact)
  require 0 <= count <= exact.size, exact.size == scenario.shares.size
  decreases count

  spec (batch, unit, reduced) = (scenario.batch(), scenario.unit, ratio.values_of(weights))
  claim weighted_sum(batch, unit, reduced, count).is_same(weighted_sum(batch, unit, exact, count))

  if count > 0 {
    same_total(scenario, weights, exact, count - 1)
    share = Fraction { top: batch[count - 1], bottom: unit }
    ratio.same_sum(
      weighted_sum(batch, unit, reduced, count - 1),
      weighted_sum(batch, unit, exact, count - 1),
      share.times(reduced[count - 1]),
      share.times(exact[count - 1]),
    )
  }
}

proof fn same_answers(sample: Sample, condition: Condition, weights: [Ratio], range: Interval) {
  spec exact = meaning.exact_weights(sample.products, sample.product, condition.total)

  require sample.product.allows(sample.scenario), are_same(weights, exact)

  spec (reduced, meant) =
    (sample.scenario.total(ratio.values_of(weights)), sample.total(condition.total))
  claim condition.holds_at(reduced) == sample.meets(condition)
  claim range.has(reduced) == range.has(meant)

  same_total(sample.scenario, weights, exact, exact.size)
}

// Whether the findings are true of a sample, and the open requirements stand for the uncertain
// ones.
spec fn are_accounted_for(findings: [Finding], open: [Requirement], sample: Sample) -> Bool {
  (every finding in findings { finding.is_true_of(sample) })
    and all_hold(open, sample.scenario) == every finding in findings {
      finding.verdict != :uncertain or sample.meets(finding.condition)
    }
}
