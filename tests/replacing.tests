// Stronger labels that replace weaker ones, and which labels are the strongest certain.

import mixlabels { Assessment, Rule, Rulebook, Total, assess, fraction, percent }

import /src/helpers { abc, basics, mix }
import ./fixtures { bands, over_default, with_gap }

// Each tier has a label and the least percentage of a, and replaces the tier before it.
fn tiers_for(low: Int, high: Int, tiers: [(Str, Int)]) -> Assessment {
  ladder = List.filled_by(tiers.size, index => {
    (label, least) = tiers[index]
    replaces: List<Text> = if index == 0 { [] } else { [tiers[index - 1].0] }
    Rule { label, conditions: [Total.of("a").at_least(percent(least))], replaces }
  })

  assess(abc([mix("top", [("a", low, high), ("b", 0, 100)])]), "top", Rulebook(ladder))
}

test "a stronger label replaces the weaker ones" {
  report = tiers_for(96, 100, [("some", 10), ("mostly", 50), ("all", 95)])
  expect report.labels(:earned) == ["all"] and report.labels(:ruled_out) == ["some", "mostly"]
  expect report.outcomes[0].on_its_own == :earned
  expect report.outcomes[0].replaced_by == ["mostly", "all"]
  expect report.strongest_certain() == ["all"]
}

test "a label that may be replaced isn't earned, but is still the strongest that's certain" {
  report = tiers_for(90, 100, [("some", 10), ("mostly", 50), ("all", 95)])
  expect report.labels(:uncertain) == ["mostly", "all"] and report.labels(:ruled_out) == ["some"]
  expect report.outcomes[1].may_be_replaced_by == ["all"]
  expect report.outcomes.map(each => each.on_its_own) == [:earned, :earned, :uncertain]
  expect report.strongest_certain() == ["mostly"]
}

test "a label is replaced even if the one between them isn't met" {
  expect tiers_for(60, 60, [("weak", 10), ("between", 90), ("strong", 50)]).labels(:earned)
    == ["strong"]
}

test "a label that's replaced whenever it's met is ruled out" {
  report = tiers_for(0, 100, [("weak", 50), ("strong", 50)])
  expect report.labels(:ruled_out) == ["weak"] and report.labels(:uncertain) == ["strong"]
  expect report.strongest_certain().is_empty()
}

test "a label that one stronger label or another always replaces is still the strongest certain" {
  (cotton, wool) = (Total.of("a"), Total.of("b"))
  rulebook = over_default([[cotton.at_least(percent(50))], [wool.more_than(percent(50))]])

  report = assess(abc([mix("yarn", [("a", 40, 60), ("b", 0, 100)])]), "yarn", rulebook)
  expect report.labels(:ruled_out) == ["default"]
  expect report.labels(:uncertain) == ["label 0", "label 1"]

  default = report.outcomes[0]
  expect default.on_its_own == :earned and default.replaced_by.is_empty()
  expect default.may_be_replaced_by == ["label 0", "label 1"]
  expect report.strongest_certain() == ["default"]
}

test "a label survives wherever a stronger one misses any of its conditions" {
  // Wherever the weak label is met, so is one of the strong label's conditions.
  (implied, other) = (Total.of("a").at_least(percent(20)), Total.of("b").at_least(percent(10)))
  conditions = each([implied, other], [other, implied])
  rulebook = Rulebook([
    Rule { label: "weak", conditions: [Total.of("a").at_least(percent(30))] },
    Rule { label: "strong", conditions, replaces: ["weak"] },
  ])

  most_c = each(0, 50)
  top = mix("top", [("a", 0, 80), ("b", 0, 100), ("c", 0, most_c)])
  verdict = assess(abc([top]), "top", rulebook).outcomes[0].verdict
  expect verdict == if most_c == 0 { :ruled_out } else { :uncertain }
}

test "many stronger labels rule one out only if they leave it no gap" {
  // Six labels each take a tenth of the range.
  scale = bands([Total.of("a")], List.filled_by(7, at => percent(10 * at)))[..6]
  catalog = abc([mix("top", [("a", 0, 59), ("b", 0, 100)])])
  expect assess(catalog, "top", over_default(scale)).outcomes[0].verdict == :ruled_out

  gapped = over_default(with_gap(scale, each(0..6)))
  expect assess(catalog, "top", gapped).outcomes[0].verdict == :uncertain
}

test "a label may be replaced by one that's never met together with it" {
  cotton = Total.of("a")
  rulebook = Rulebook([
    Rule { label: "low", conditions: [cotton.at_most(percent(20))] },
    Rule { label: "high", conditions: [cotton.at_least(percent(80))], replaces: ["low"] },
  ])

  report = assess(abc([mix("yarn", [("a", 10, 90), ("b", 0, 100)])]), "yarn", rulebook)
  expect report.labels(:uncertain) == ["low", "high"]
  expect report.outcomes[0].may_be_replaced_by == ["high"]
  expect report.strongest_certain().is_empty()
}

// One of three things is always at least a third. It may be exactly 50%, with the others at 25%.
test "stronger labels on several totals rule one out only if they leave it no gap" {
  catalog = abc([mix("top", [("a", 0, 60), ("b", 0, 60), ("c", 0, 60)])])
  ways = bands(basics.map(name => Total.of(name)), [fraction(1, 3), percent(50)])
  report = assess(catalog, "top", over_default(ways))
  expect report.labels(:ruled_out) == ["default"] and report.labels(:uncertain).size == 6

  upper_band = each(3..6)
  gapped = over_default(with_gap(ways, upper_band))
  expect assess(catalog, "top", gapped).labels(:uncertain).size == 7
}
