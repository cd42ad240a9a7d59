// Compares whole assessments with the exact model in model.tests, which is the one to extend for a
// new rule.

import random

import ./catalog { Ingredient, Mixture, Part }
import ./helpers { Quarters, Sketch, basics }
import ./model { Case, Model, Ruling }
import ./plane
import ./ratio { fraction, whole }

test "a finding has the model's total and verdict, whatever the attributes are" (case: Case) {
  plain = Model(case)
  report = assess(plain.catalog(), "top", Rulebook(plain.rules))
  expect report.outcomes.map(each => each.label) == plain.rules.map(each => each.label)
  for index, rule in plain.rules {
    findings = report.outcomes[index].findings
    expect findings.map(each => each.condition) == model.conditions_of(rule)
    for finding in findings {
      expect finding.total == plain.range_of(finding.condition.total)
      makeups = plane.turning_points(plain.extremes, plain.weights(finding.condition.total))
      expect finding.verdict == model.verdict_of(plain.meets(makeups, finding.condition))
    }
  }
}

// Each contributor's name, share and amount, by the most that it can add or take and then by name.
fn modeled_contributors(plain: Model, total: Total) -> List<(Text, Interval, Interval)> {
  var found = List<(Text, Interval, Interval)>()
  for at, weight in plain.weights(total) {
    if total.measure == :largest_single and weight.sign() <= 0 { continue }
    if total.left_out.has(basics[at]) { continue }
    shares = plain.extremes.map(makeup => makeup.shares[at])
    amounts = shares.map(share => share.mul(weight))
    if amounts.any(amount => amount.sign() != 0) {
      found.push((basics[at], helpers.span(shares), helpers.span(amounts)))
    }
  }

  found.sort_with((a, b) => a.2.high.max(a.2.low.neg()).compare(b.2.high.max(b.2.low.neg())) > 0)
  found
}

type Listed = Int where 0 <= it <= 3

test "a finding lists and counts the model's contributors" (case: Case, limit: Listed) {
  plain = Model(case)
  report = assess(plain.catalog(), "top", Rulebook(plain.rules), Detail { contributors: limit })
  for finding in report.outcomes.flat_map(outcome => outcome.findings) {
    expected = modeled_contributors(plain, finding.condition.total)
    expect finding.contributor_count == expected.size
    expect finding.contributors.map(each => (each.ingredient, each.share, each.amount))
      == expected.first_items(limit)
  }
}

test "a finding names the model's ingredients that are over its limit" (case: Case, limit: Listed) {
  plain = Model(case)
  report = assess(plain.catalog(), "top", Rulebook(plain.rules), Detail { contributors: limit })
  for finding in report.outcomes.flat_map(outcome => outcome.findings) {
    condition = finding.condition
    var always = List<Text>(), sometimes = List<Text>()
    for at, weight in plain.weights(condition.total) {
      shares = plain.extremes.map(makeup => makeup.shares[at])
      is_in_product = shares.any(share => share.sign() > 0)
      if condition.total.measure == :sum or weight.sign() <= 0 or not is_in_product { continue }
      is_over = shares.map(share => match condition.comparison {
        :at_least | :more_than => model.passes(share.mul(weight), condition)
        :at_most | :less_than => not model.passes(share.mul(weight), condition)
      })

      if not is_over.has(false) {
        always.push(basics[at])
      } else if is_over.has(true) {
        sometimes.push(basics[at])
      }
    }

    expect (finding.always_over, finding.sometimes_over) == (always, sometimes)
  }
}

fn expect_modeled_outcomes(plain: Model) {
  expected = plain.rulings(plane.samples(plain))
  for book in [copy plain.rules, plain.rules.reversed()] {
    for outcome in assess(plain.catalog(), "top", Rulebook(book)).outcomes {
      found = Ruling {
        verdict: outcome.verdict,
        on_its_own: outcome.on_its_own,
        replaced_by: outcome.replaced_by.sorted(),
        may_be_replaced_by: outcome.may_be_replaced_by.sorted(),
        ways: outcome.ways.map(way => way.verdict),
      }

      expect found == expected[outcome.label]
    }
  }
}

test "every outcome is the model's, for nested mixtures and any weights" (case: Case) {
  expect_modeled_outcomes(Model(case))
}

test "reordering a rule's ways, or repeating one, never changes a label" (case: Case, seed: u16) {
  plain = Model(case)
  var rng = random.new(seed)
  shuffled = plain.rules.map(rule => {
    var ways = model.ways_of(rule)
    ways.push(ways[rng.below(ways.size)])
    rng.shuffle(edit ways)
    Rule { label: rule.label, ways, replaces: rule.replaces }
  })

  labels = [plain.rules, shuffled].map(book => {
    outcomes = assess(plain.catalog(), "top", Rulebook(book)).outcomes
    outcomes.map(outcome => Outcome { ..outcome, ways: [], findings: [] })
  })

  expect labels[1] == labels[0]
}

test "the strongest certain labels are all true, and lose no label that's certain" (case: Case) {
  plain = Model(case)
  rulings = plain.rulings(plane.samples(plain))
  certain = rulings.keys().filter(label => rulings[label].on_its_own == :earned)

  report = assess(plain.catalog(), "top", Rulebook(plain.rules))
  listed = report.strongest_certain()
  expect listed.all(label => certain.has(label))
  expect report.labels(:earned).all(label => listed.has(label))
  for label in certain {
    expect listed.has(label) != listed.any(other => plain.replaces(other, label))
  }
}

// The model and linear_program.stet both rely on this. It isn't obvious, since a mixture that's
// used twice has the same proportions in both places.
test "some proportions give any makeup that's between two others" (
  sketch: Sketch,
  picks: (u16, u16),
  quarters: Quarters,
) {
  versions = helpers.exact_versions(sketch.mixtures())
  (from, to) = (versions[picks.0 % versions.size], versions[picks.1 % versions.size])
  portion = fraction(quarters, 4)

  // Each mixture is as if what the two batches use of it were stirred together.
  between = List.filled_by(from.size, index => {
    name = from[index].name
    first = helpers.plain_share(from, "top", name).mul(whole(1).sub(portion))
    second = helpers.plain_share(to, "top", name).mul(portion)
    lean = if second.sign() == 0 { second } else { second.div(first.add(second)) }
    parts = List.filled_by(from[index].parts.size, at => {
      (start, end) = (from[index].parts[at].proportion.low, to[index].parts[at].proportion.low)
      Part.exactly(from[index].parts[at].name, start.add(end.sub(start).mul(lean)))
    })

    Mixture { name, parts }
  })

  expect model.makeup_of(between)
    == plane.toward(model.makeup_of(from), model.makeup_of(to), portion)
}

test "regrouping never changes a total or a label, whatever the attributes are" (
  case: Case,
  pick: u16,
) {
  plain = Model(case)
  versions = helpers.exact_versions(plain.mixtures)
  nested = versions[pick % versions.size]
  makeup = model.makeup_of(nested)
  parts = List.filled_by(3, at => Part.exactly(basics[at], makeup.shares[at]))
  flat: List<Mixture> = [Mixture { name: "top", parts }]

  reports = [nested, flat].map(mixtures => {
    assess(Model { ..plain, mixtures }.catalog(), "top", Rulebook(plain.rules))
  })

  expected = plain.rulings([makeup])
  for report in reports {
    expect report.outcomes.map(each => each.verdict) == expected.values().map(each => each.verdict)
    for finding in report.outcomes.flat_map(outcome => outcome.findings) {
      total = finding.condition.total
      expect finding.total == Interval.exactly(makeup.measured(total, plain.weights(total)))
    }
  }
}

test "regrouping exact ingredients changes nothing when other parts are ranged" (
  case: Case,
  amounts: [Quarters; 3],
) {
  plain = Model(case)
  counts = [amounts[0] + 1, amounts[1], amounts[2]]
  ranged: List<Part> = [Part.rest("top"), Part.between("inner", whole(0), fraction(1, 5))]
  loose = List.filled_by(3, at => Part.exactly(basics[at], fraction(counts[at], 40)))
  grouped = List.filled_by(3, at => Part.exactly(basics[at], fraction(counts[at], counts.sum())))
  group = Part.exactly("group", fraction(counts.sum(), 40))
  mixtures = plain.mixtures + [
    Mixture { name: "group", parts: grouped },
    Mixture { name: "before", parts: ranged + loose },
    Mixture { name: "after", parts: ranged + [group] },
  ]

  // The contributors are left out, since their routes differ.
  (catalog, detail) = (Model { ..plain, mixtures }.catalog(), Detail { contributors: 0 })
  expect assess(catalog, "after", Rulebook(plain.rules), detail)
    == assess(catalog, "before", Rulebook(plain.rules), detail)
}

test "a product is refused just if a total may leave out all of it" (case: Case, flags: [Bool; 3]) {
  plain = Model(case)
  total = Total { weights: [("nuts", whole(1))], left_out: model.names_flagged(flags) }
  rulebook = Rulebook(plain.rules + [Rule { label: "last", conditions: [total.at_most(whole(0))] }])
  if plain.always_keeps_some(total.left_out) {
    finding = assess(plain.catalog(), "top", rulebook).outcomes[4].findings[0]
    expect finding.total == plain.range_of(total)
  } else {
    expect assess(plain.catalog(), "top", rulebook) fails NothingLeft { label: "last" }
  }
}

// Has each plain total leave out water too, and keeps the conditions that then leave out `solvent`.
fn leaving_out(solvent: Str, rules: [Rule]) -> List<Rule> {
  rules.map(rule => {
    ways = model.ways_of(rule).map(way => {
      sums = way.filter(each => each.total.measure == :sum)
      dry = sums.map(each => Condition { ..each, total: each.total.leaving_out(["water"]) })
      dry.filter(each => each.total.left_out.has(solvent))
    })

    Rule { label: rule.label, ways, replaces: rule.replaces }
  })
}

// The solvent is either new to the product, or one of its own ingredients.
test "diluting never changes a figure that leaves out the solvent, or a label on those" (
  case: Case,
  fifths: Quarters,
  is_new: Bool,
) {
  plain = Model(case)
  solvent = if is_new { "water" } else { "c" }
  water = Ingredient { name: "water", attributes: [("sodium", whole(5))] }
  parts: List<Part> = [Part.exactly(solvent, fraction(fifths, 5)), Part.rest("top")]
  catalog = Model {
    ..plain,
    ingredients: plain.ingredients + [water],
    mixtures: plain.mixtures + [Mixture { name: "diluted", parts }],
  }.catalog()

  // The contributors are left out, since their shares are of the whole product.
  (rulebook, detail) = (Rulebook(leaving_out(solvent, plain.rules)), Detail { contributors: 0 })
  expect assess(catalog, "diluted", rulebook, detail) == assess(catalog, "top", rulebook, detail)
}

test "leaving out an ingredient that isn't in the product changes nothing" (case: Case) {
  plain = Model(case)
  catalog =
    Model { ..plain, ingredients: plain.ingredients + [Ingredient { name: "water" }] }.catalog()
  for condition in plain.rules.flat_map(rule => model.conditions_of(rule)) {
    if condition.total.measure != :sum { continue }
    dry = Condition { ..condition, total: condition.total.leaving_out(["water"]) }
    rule = Rule { label: "label", conditions: [condition, dry] }
    findings = assess(catalog, "top", Rulebook([rule])).outcomes[0].findings
    expect Finding { ..findings[1], condition } == findings[0]
  }
}
