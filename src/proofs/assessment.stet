// Why the findings on a way's conditions are true of every sample.

part of assessment

proof fn same_answers(reduced: Fraction, meant: Fraction, condition: Condition, range: Interval) {
  require reduced.is_same(meant)

  claim condition.holds_at(reduced) == condition.holds_at(meant)
  claim range.has(reduced) == range.has(meant)
}

// Equal totals may list what they leave out in different orders.
proof fn same_weights(catalog: Catalog, product: Composition, first: Total, second: Total) {
  require first == second

  claim meaning.exact_weights(catalog, product, first)
    == meaning.exact_weights(catalog, product, second)
}

// Whether a finding is true of a sample, and has a requirement that stands for it if it's
// uncertain.
spec fn stands_for(finding: Finding, requirement: Requirement?, sample: Sample) -> Bool {
  finding.is_true_of(sample) and match requirement {
    some(needed) => finding.verdict == :uncertain
      and needed.holds_in(sample.scenario) == sample.meets(finding.condition)
    none => finding.verdict != :uncertain
  }
}

// Whether the findings are true of a sample, and the requirements stand for the uncertain ones.
spec fn are_accounted_for(
  findings: [Finding],
  requirements: [Requirement],
  sample: Sample,
) -> Bool {
  (every finding in findings { finding.is_true_of(sample) })
    and all_hold(requirements, sample.scenario) == every finding in findings {
      finding.verdict != :uncertain or sample.meets(finding.condition)
    }
}
