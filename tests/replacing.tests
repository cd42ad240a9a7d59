// Stronger labels that replace weaker ones, and which labels are the strongest certain.

import mixlabels {
  Assessment, Condition, Rule, Rulebook, Total, Verdict, assess, fraction, percent,
}

import /src/helpers { abc, basics, mix }

// Each tier has a label and the least percentage of a, and replaces the tier before it.
fn tiers_for(low: Int, high: Int, tiers: [(Str, Int)]) -> Assessment {
  ladder = List.filled_by(tiers.size, index => {
    (label, least) = tiers[index]
    replaces: List<Text> = if index == 0 { [] } else { [tiers[index - 1].0] }
    Rule { label, conditions: [Total.of("a").at_least(percent(least))], replaces }
  })

  assess(abc([mix("top", [("a", low, high), ("b", 0, 100)])]), "top", Rulebook(ladder))
}

test "a stronger label replaces the weaker ones" {
  report = tiers_for(96, 100, [("some", 10), ("mostly", 50), ("all", 95)])
  expect report.labels(:earned) == ["all"] and report.labels(:ruled_out) == ["some", "mostly"]
  expect report.outcomes[0].on_its_own == :earned
  expect report.outcomes[0].replaced_by == ["mostly", "all"]
  expect report.strongest_certain() == ["all"]
}

test "a label that may be replaced isn't earned, but is still the strongest that's certain" {
  report = tiers_for(90, 100, [("some", 10), ("mostly", 50), ("all", 95)])
  expect report.labels(:uncertain) == ["mostly", "all"] and report.labels(:ruled_out) == ["some"]
  expect report.outcomes[1].may_be_replaced_by == ["all"]
  expect report.outcomes.map(each => each.on_its_own) == [:earned, :earned, :uncertain]
  expect report.strongest_certain() == ["mostly"]
}

test "a label is replaced even if the one between them isn't met" {
  expect tiers_for(60, 60, [("weak", 10), ("between", 90), ("strong", 50)]).labels(:earned)
    == ["strong"]
}

test "a label that's replaced whenever it's met is ruled out" {
  report = tiers_for(0, 100, [("weak", 50), ("strong", 50)])
  expect report.labels(:ruled_out) == ["weak"] and report.labels(:uncertain) == ["strong"]
  expect report.strongest_certain().is_empty()
}

test "a label that one stronger label or another always replaces is still the strongest certain" {
  (cotton, wool) = (Total.of("a"), Total.of("b"))
  rulebook = Rulebook([
    Rule { label: "blend", conditions: [] },
    Rule {
      label: "mostly cotton",
      conditions: [cotton.at_least(percent(50))],
      replaces: ["blend"],
    },
    Rule { label: "mostly wool", conditions: [wool.more_than(percent(50))], replaces: ["blend"] },
  ])

  report = assess(abc([mix("yarn", [("a", 40, 60), ("b", 0, 100)])]), "yarn", rulebook)
  expect report.labels(:ruled_out) == ["blend"]
  expect report.labels(:uncertain) == ["mostly cotton", "mostly wool"]

  blend = report.outcomes[0]
  expect blend.on_its_own == :earned and blend.replaced_by.is_empty()
  expect blend.may_be_replaced_by == ["mostly cotton", "mostly wool"]
  expect report.strongest_certain() == ["blend"]
}

test "a label survives wherever a stronger one misses any of its conditions" {
  // Wherever the weak label is met, so is one of the strong label's conditions.
  (implied, other) = (Total.of("a").at_least(percent(20)), Total.of("b").at_least(percent(10)))
  conditions = each([implied, other], [other, implied])
  rulebook = Rulebook([
    Rule { label: "weak", conditions: [Total.of("a").at_least(percent(30))] },
    Rule { label: "strong", conditions, replaces: ["weak"] },
  ])

  most_c = each(0, 50)
  top = mix("top", [("a", 0, 80), ("b", 0, 100), ("c", 0, most_c)])
  verdict = assess(abc([top]), "top", rulebook).outcomes[0].verdict
  expect verdict == if most_c == 0 { :ruled_out } else { :uncertain }
}

test "many stronger labels rule one out only if they leave it no gap" {
  // Six labels each take a tenth of the range. One may leave out the point where its tenth begins.
  (a, gap) = (Total.of("a"), each(0..=6))
  bands = List.filled_by(6, at => {
    start = if at == gap { a.more_than(percent(10 * at)) } else { a.at_least(percent(10 * at)) }
    conditions: List<Condition> = [start, a.less_than(percent(10 * at + 10))]
    Rule { label: "band {at}", conditions, replaces: ["other"] }
  })

  rulebook = Rulebook([Rule { label: "other", conditions: [] }] + bands)
  report = assess(abc([mix("top", [("a", 0, 59), ("b", 0, 100)])]), "top", rulebook)
  expect report.outcomes[0].verdict == if gap == 6 { :ruled_out } else { :uncertain }
}

test "a label may be replaced by one that's never met together with it" {
  cotton = Total.of("a")
  rulebook = Rulebook([
    Rule { label: "low", conditions: [cotton.at_most(percent(20))] },
    Rule { label: "high", conditions: [cotton.at_least(percent(80))], replaces: ["low"] },
  ])

  report = assess(abc([mix("yarn", [("a", 10, 90), ("b", 0, 100)])]), "yarn", rulebook)
  expect report.labels(:uncertain) == ["low", "high"]
  expect report.outcomes[0].may_be_replaced_by == ["high"]
  expect report.strongest_certain().is_empty()
}

// One of three things is always at least a third. It may be exactly 50%, with the others at 25%.
test "stronger labels on several totals rule one out only if they leave it no gap" {
  gap = each(0..=3)
  stronger = [0, 1, 2].flat_map(at => {
    (name, half) = (basics[at], percent(50))
    total = Total.of(name)
    lower: List<Condition> = [total.at_least(fraction(1, 3)), total.less_than(half)]
    upper: List<Condition> = [if at == gap { total.more_than(half) } else { total.at_least(half) }]
    [
      Rule { label: "much {name}", conditions: lower, replaces: ["default"] },
      Rule { label: "mostly {name}", conditions: upper, replaces: ["default"] },
    ]
  })

  top = mix("top", [("a", 0, 60), ("b", 0, 60), ("c", 0, 60)])
  report = assess(abc([top]), "top", Rulebook([Rule { label: "default" }] + stronger))
  expect report.outcomes[0].verdict == if gap == 3 { :ruled_out } else { :uncertain }
  expect report.outcomes[1..].map(each => each.verdict) == List.filled(6, Verdict.uncertain)
}
