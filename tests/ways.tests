// Rules that can be met in several ways.

import mixlabels { Assessment, Comparison, Condition, Rule, Rulebook, Total, assess, percent }

import /src/helpers { abc, mix }

// A yarn is 40% to 60% cotton (a) and the rest wool (b). Either fibre can be its main one.
fn yarn_report(comparison: Comparison, percentage: Int) -> Assessment {
  ways: List<List<Condition>> = [
    [Condition { total: Total.of("a"), comparison, threshold: percent(percentage) }],
    [Condition { total: Total.of("b"), comparison, threshold: percent(percentage) }],
  ]

  rulebook = Rulebook([
    Rule { label: "one main fibre", ways, replaces: ["blend"] },
    Rule { label: "blend", conditions: [] },
  ])

  assess(abc([mix("yarn", [("a", 40, 60), ("b", 0, 100)])]), "yarn", rulebook)
}

test "a label is earned if one way or another is always met, though neither always is" {
  report = yarn_report(:at_least, 50)
  [main, blend] = report.outcomes else panic("there are two rules")
  expect main.ways.map(way => way.verdict) == [:uncertain, :uncertain]
  expect main.verdict == :earned and main.on_its_own == :earned
  expect blend.verdict == :ruled_out and blend.replaced_by == ["one main fibre"]
  expect report.strongest_certain() == ["one main fibre"]
}

test "ways that leave out a single point make a label uncertain" {
  report = yarn_report(:more_than, 50)
  expect report.labels(:uncertain) == ["one main fibre", "blend"]
  expect report.outcomes[1].may_be_replaced_by == ["one main fibre"]
  expect report.strongest_certain() == ["blend"]
}

test "a label is ruled out if none of its ways can be met" {
  report = yarn_report(:at_least, 70)
  expect report.labels(:ruled_out) == ["one main fibre"] and report.labels(:earned) == ["blend"]
}

test "an outcome reports each way in order, and every way needs the rule's own conditions" {
  (a, b) = (Total.of("a"), Total.of("b"))
  (shared, clashing) = (a.at_least(percent(50)), b.more_than(percent(50)))
  rule = Rule { label: "label", conditions: [shared], ways: [[clashing], []] }
  catalog = abc([mix("yarn", [("a", 40, 60), ("b", 0, 100)])])

  outcome = assess(catalog, "yarn", Rulebook([rule])).outcomes[0]
  expect outcome.verdict == :uncertain
  expect outcome.ways.map(way => way.verdict) == [:ruled_out, :uncertain]
  expect outcome.ways.map(way => way.findings.map(each => each.condition))
    == [[shared, clashing], [shared]]
  expect outcome.findings.map(each => each.condition) == [shared, clashing, shared]
}
