// Totals that leave ingredients out, and the figures that they give.

import mixlabels {
  Comparison, Condition, Interval, Mixture, Part, Rule, Rulebook, Verdict, assess, fraction,
  percent, whole,
}

import /src/helpers { mix, percents }
import ./fixtures { bakery, finding_on, organic, organic_figure, per_mille, sourdough }

fn bread(name: Str = "top") -> Mixture {
  mix(name, [("flour", 57, 57), ("yeast", 3, 3), ("water", 38, 38), ("salt", 2, 2)])
}

fn bread_verdict(comparison: Comparison) -> Verdict {
  condition = Condition { total: organic_figure, comparison, threshold: percent(95) }
  finding_on(bakery([bread()]), condition).verdict
}

test bread_verdict {
  :at_least  => :earned
  :at_most   => :earned
  :more_than => :ruled_out
  :less_than => :ruled_out
}

test "a figure leaves out water and salt, while contributors are of the whole product" {
  finding = finding_on(bakery([bread()]), organic_figure.at_least(percent(95)))
  expect finding.total == percents(95, 95) and finding.contributor_count == 1
  expect finding.contributors.map(each => (each.ingredient, each.share, each.amount))
    == [("flour", percents(57, 57), percents(57, 57))]
  expect finding_on(bakery([bread()]), organic.at_least(percent(95))).total == percents(57, 57)
}

test "each total has its own list of what it leaves out" {
  salted = organic.leaving_out(["water"]).at_least(percent(95))
  rule = Rule { label: "organic", ways: [[salted], [organic_figure.at_least(percent(95))]] }
  outcome = assess(bakery([bread()]), "top", Rulebook([rule])).outcomes[0]
  expect outcome.verdict == :earned
  expect outcome.ways.map(way => "{way.verdict.name} {way.findings[0].total}")
    == ["ruled_out 57/62", "earned 19/20"]
}

test "an ingredient is left out wherever it enters" {
  finding = finding_on(sourdough(), organic_figure.at_least(percent(95)))
  expect finding.total == percents(95, 95)
  expect finding.contributors[0].routes.map(route => (route.path.join(" "), route.share))
    == [("top dough flour", percents(47, 47)), ("top starter flour", percents(10, 10))]
}

test "labels on a ranged figure replace one another" {
  parts: List<Part> = [
    Part.exactly("water", percent(38)),
    Part.exactly("salt", percent(2)),
    Part.between("flour", percent(54), per_mille(588)),
    Part.rest("yeast"),
  ]

  rulebook = Rulebook([
    Rule {
      label: "organic",
      conditions: [organic_figure.at_least(percent(95))],
      replaces: ["made with organic"],
    },
    Rule { label: "made with organic", conditions: [organic_figure.at_least(percent(70))] },
  ])

  report = assess(bakery([Mixture { name: "top", parts }]), "top", rulebook)
  expect report.outcomes[0].findings[0].total == percents(90, 98)
  expect report.labels(:uncertain) == ["organic", "made with organic"]
  expect report.strongest_certain() == ["made with organic"]
}

test "an ingredient that's left out adds nothing and isn't a contributor, whatever it has" {
  conditions = [organic, organic_figure].map(total => total.at_least(percent(95)))
  rulebook = Rulebook([Rule { label: "organic", conditions }])
  findings = assess(bakery([bread()], whole(1)), "top", rulebook).outcomes[0].findings
  expect findings.map(each => each.total) == [percents(59, 59), percents(95, 95)]
  expect findings.map(each => each.contributor_count) == [2, 1]
  expect findings.map(finding => finding.contributors.map(each => each.ingredient).join(" "))
    == ["flour salt", "flour"]
}

test "water, a repeated name and an ingredient that isn't there all leave a figure as it is" {
  batter = bakery([bread("bread"), mix("top", [("bread", 50, 50), ("water", 50, 50)])])
  expect finding_on(batter, organic.at_least(percent(95))).total == Interval.exactly(per_mille(285))

  total = each(
    organic_figure,
    organic.leaving_out(["water", "water", "salt", "vinegar"]),
    organic.leaving_out(["water"]).leaving_out(["salt"]),
  )

  expect finding_on(batter, total.at_least(percent(95))).total == percents(95, 95)
}

test "any trace of something else is enough for a figure, even if no one ingredient is certain" {
  hair = fraction(1, Int.max_value()).mul(fraction(1, Int.max_value()))
  parts: List<Part> = [
    Part.between("water", whole(0), whole(1).sub(hair)),
    Part.rest("flour"),
    Part.rest("yeast"),
  ]

  catalog = bakery([Mixture { name: "top", parts }])
  expect finding_on(catalog, organic_figure.at_least(percent(95))).total == percents(0, 100)
}

test "an empty list leaves nothing out" {
  total = each(organic, organic.largest_single())
  expect finding_on(sourdough(), total.leaving_out([]).at_least(percent(95)))
    == finding_on(sourdough(), total.at_least(percent(95)))
}
