// Limits on any one ingredient, which judge a total's largest single amount.

import mixlabels {
  Catalog, Comparison, Condition, Detail, Finding, Ingredient, Mixture, Part, Rule, Rulebook, Total,
  Verdict, assess, fraction, percent, whole,
}

import /src/helpers { mix }
import ./fixtures { bands, finding_on, over_default, per_mille, with_gap }

// Limonene and linalool are sensitizers, the preservative is a strong one, and the base is neither.
fn toiletries(mixtures: [Mixture]) -> Catalog {
  ingredients = [
    Ingredient { name: "linalool", attributes: [("sensitizer", whole(1))] },
    Ingredient { name: "limonene", attributes: [("sensitizer", whole(1)), ("limonene", whole(1))] },
    Ingredient { name: "preservative", attributes: [("strong", whole(1))] },
    Ingredient { name: "base" },
  ]

  Catalog(["sensitizer", "limonene", "strong"], ingredients, mixtures)
}

const any_one = Total.of("sensitizer").largest_single()

// The verdict, the range, and the ingredients that are always and sometimes over.
fn summary(finding: Finding) -> Text {
  ends = [finding.total.low, finding.total.high].map(end => "{end.mul(whole(1000))}")
  (always, sometimes) = (finding.always_over.join(" "), finding.sometimes_over.join(" "))
  "{finding.verdict.name}, {ends.join(" to ")} per mille, [{always}], [{sometimes}]"
}

test "a limit on any one ingredient goes by its combined share, and not by the total" {
  parts: List<Part> = [
    Part.exactly("limonene", per_mille(6)),
    Part.exactly("linalool", per_mille(6)),
    Part.rest("base"),
  ]

  plain = toiletries([Mixture { name: "top", parts }])
  expect summary(finding_on(plain, any_one.at_least(percent(1))))
    == "ruled_out, 6 to 6 per mille, [], []"
  expect summary(finding_on(plain, Total.of("sensitizer").at_least(percent(1))))
    == "earned, 12 to 12 per mille, [], []"

  oil = mix("oil", [("limonene", 50, 50), ("base", 50, 50)])
  oiled =
    toiletries([oil, Mixture { name: "top", parts: parts + [Part.exactly("oil", percent(1))] }])
  finding = finding_on(oiled, any_one.at_least(percent(1)))
  expect summary(finding) == "earned, 11 to 11 per mille, [limonene], []"
  expect finding.contributors.map(each => "{each.ingredient} {each.route_count}")
    == ["limonene 2", "linalool 1"]
  expect finding.contributors[0].routes.map(route => route.path.join(" "))
    == ["top limonene", "top oil limonene"]
}

fn perfumed_soap() -> Catalog {
  perfume = mix("perfume", [("linalool", 0, 100), ("limonene", 30, 70)])
  toiletries([perfume, mix("top", [("perfume", 2, 2), ("base", 0, 100)])])
}

fn soap_finding(comparison: Comparison, threshold: Int) -> Text {
  condition = Condition { total: any_one, comparison, threshold: per_mille(threshold) }
  summary(finding_on(perfumed_soap(), condition))
}

test soap_finding {
  :at_least, 10  => "earned, 10 to 14 per mille, [], [limonene linalool]"
  :more_than, 10 => "uncertain, 10 to 14 per mille, [], [limonene linalool]"
  :less_than, 10 => "ruled_out, 10 to 14 per mille, [], [limonene linalool]"
  :at_most, 14   => "earned, 10 to 14 per mille, [], []"
  :less_than, 14 => "uncertain, 10 to 14 per mille, [], [limonene linalool]"
  :at_most, 5    => "ruled_out, 10 to 14 per mille, [limonene linalool], []"
  :at_least, -1  => "earned, 10 to 14 per mille, [limonene linalool], []"
}

test "a limit on any one ingredient is judged together with plain totals" {
  rich = Total.of("limonene").at_least(per_mille(12))
  rulebook = Rulebook([
    Rule { label: "rich in limonene", conditions: [rich] },
    Rule {
      label: "sensitizing",
      conditions: [any_one.at_least(per_mille(12))],
      replaces: ["rich in limonene"],
    },
    Rule { label: "rich and mild", conditions: [any_one.at_most(per_mille(11)), rich] },
  ])

  outcomes = assess(perfumed_soap(), "top", rulebook).outcomes
  expect outcomes.map(each => each.verdict) == [:ruled_out, :uncertain, :ruled_out]
  expect outcomes[0].on_its_own == :uncertain
  expect outcomes[2].findings.map(each => each.verdict) == [:uncertain, :uncertain]
}

test "the largest single amount is weighted, and leaves out what takes from the total" {
  parts: List<Part> = [
    Part.between("preservative", fraction(2, 10_000), fraction(15, 10_000)),
    Part.exactly("limonene", per_mille(5)),
    Part.rest("base"),
  ]

  cream = toiletries([Mixture { name: "top", parts }])
  weighted = Total.weighted([("strong", whole(10)), ("sensitizer", whole(1))]).largest_single()
  expect summary(finding_on(cream, weighted.at_least(percent(1))))
    == "uncertain, 5 to 15 per mille, [], [preservative]"

  negative = Total.weighted([("sensitizer", whole(-1))]).largest_single()
  finding = finding_on(cream, negative.at_least(whole(0)))
  expect summary(finding) == "earned, 0 to 0 per mille, [], []"
  expect finding.contributors.is_empty() and finding.contributor_count == 0
  expect summary(finding_on(cream, negative.more_than(whole(0))))
    == "ruled_out, 0 to 0 per mille, [], []"
}

const sensitizers: List<Text> = List.filled_by(30, at => "sensitizer {at}")

// A soap that's 3% perfume, of which each sensitizer is up to a tenth.
fn soap_of_thirty() -> Catalog {
  ingredients = sensitizers.map(name => Ingredient { name, attributes: [("sensitizer", whole(1))] })
  mixtures = [
    mix("perfume", sensitizers.map(name => (name[..], 0, 10))),
    mix("top", [("perfume", 3, 3), ("base", 0, 100)]),
  ]

  Catalog(["sensitizer"], ingredients + [Ingredient { name: "base" }], mixtures)
}

test "all of the ingredients that may be over are named, even if no contributors are asked for" {
  finding = finding_on(soap_of_thirty(), any_one.at_least(per_mille(1)), Detail { contributors: 0 })
  expect summary(finding) == "earned, 1 to 3 per mille, [], [{sensitizers.sorted().join(" ")}]"
  expect finding.contributors.is_empty() and finding.contributor_count == 30
}

// A search that chose an ingredient for each grade in turn couldn't finish this.
test "grades on the largest of 30 amounts rule out the default unless there's a gap, promptly" {
  set_time_limit(120s)
  has_gap = each(true, false)
  scale = bands([any_one], List.filled_by(12, at => fraction(5 + at, 5000)))[..11]
  rulebook = over_default(if has_gap { with_gap(scale, 5) } else { scale })
  expect assess(soap_of_thirty(), "top", rulebook).outcomes[0].verdict
    == if has_gap { :uncertain } else { :ruled_out }
}

// The label holds only where both fruits are exactly 22.5%.
test "a total, a figure and a limit on any one ingredient are judged together" {
  ingredients = ["apple", "pear"].map(name => Ingredient {
    name,
    attributes: [("fruit", whole(1))],
  }) + ["water", "sugar"].map(name => Ingredient { name })

  juice = mix("juice", [("water", 50, 50), ("apple", 10, 30), ("pear", 10, 30), ("sugar", 0, 10)])

  (comparison, verdict) =
    each((Comparison.at_most, Verdict.uncertain), (Comparison.less_than, Verdict.ruled_out))
  fruit = Total.of("fruit")
  conditions: List<Condition> = [
    fruit.at_least(percent(45)),
    fruit.leaving_out(["water"]).at_most(percent(90)),
    Condition { total: fruit.largest_single(), comparison, threshold: per_mille(225) },
  ]

  rulebook = Rulebook([Rule { label: "label", conditions }])
  outcome = assess(Catalog(["fruit"], ingredients, [juice]), "juice", rulebook).outcomes[0]
  expect outcome.verdict == verdict
  expect outcome.findings.map(finding => summary(finding)) == [
    "uncertain, 400 to 500 per mille, [], []",
    "uncertain, 800 to 1000 per mille, [], []",
    "uncertain, 200 to 300 per mille, [], [apple pear]",
  ]
}
