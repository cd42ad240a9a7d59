// Applies a rulebook to a product, and reports on each label.

part proofs/assessment

import ./catalog { Catalog }
import ./composition { Composition, Scenario, UnknownProduct, weighted_sum }
import ./contributors { Detail, Explainer }
import ./figure { Figure, kept_by }
import ./ingredient_search { IngredientLimit, Requirement, all_hold }
import ./interval { Interval }
import ./largest { Amounts }
import ./linear_program { Demand }
import ./meaning { Sample }
import ./ratio { Fraction, Ratio }
import ./refusals { NotAnIngredient, NothingLeft, UndeclaredAttribute }
import ./report { Assessment, Finding, Outcome, Way, follows_from }
import ./rules { Condition, Cutoff, Rule, Rulebook, Total, Verdict }
import ./standing { Standing }

pub fn assess(
  catalog: Catalog,
  product_name: Str,
  rulebook: Rulebook,
  detail: Detail = Detail {},
) -> Assessment fails UnknownProduct | UndeclaredAttribute | NotAnIngredient | NothingLeft {
  // An unknown product, attribute or ingredient is refused, and so is a total that may have no
  // figure. Nothing else is.
  claim succeeds
    == (catalog.has(product_name)
      and refusals.are_declared(catalog, rulebook.rules)
      and refusals.leave_out_ingredients(catalog, rulebook.rules)
      and Composition(catalog, product_name) returns product
      and refusals.have_figures(product, rulebook.rules))

  claim if succeeds { result.outcomes.size == rulebook.rules.size }
  claim if succeeds {
    every index, outcome in result.outcomes { outcome.reports_on(rulebook.rules[index]) }
  }

  // An earned label is earned on its own, and no stronger label is earned with it.
  claim if succeeds {
    every index, outcome in result.outcomes {
      if outcome.verdict == :earned {
        outcome.on_its_own == :earned
          and every at in rulebook.stronger[index] { result.outcomes[at].verdict != :earned }
      }
    }
  }

  // No proportions within the ranges contradict anything that an outcome says.
  claim if succeeds and Composition(catalog, product_name) returns product {
    every scenario: Scenario {
      sample = Sample { catalog, product, scenario }
      if product.allows(scenario) {
        every index, outcome in result.outcomes {
          rule = rulebook.rules[index]
          outcome.label == rule.label
            and outcome.verdict.admits(sample.has_label(rulebook, index))
            and outcome.on_its_own.admits(sample.meets_rule(rule))
            and every at, way in outcome.ways {
              way.is_true_of(rule.conditions + rule.ways[at], sample)
            }
        }
      }
    }
  }

  refusals.check_attributes(catalog, rulebook)
  refusals.check_left_out(catalog, rulebook)
  product = Composition(catalog, product_name)
  refusals.check_figures(product, rulebook)
  totals = rulebook.rules.flat_map(rule => rule.totals())
  explainer = Explainer(product, weighted_ingredients(catalog, product, totals), detail)
  known = largest_amounts(catalog, product, totals)
  examined = rulebook.rules.map(rule => examine(catalog, product, explainer, known, rule))
  standings = examined.map(each => each.standing)

  outcomes = List.filled_by(rulebook.rules.size, index => {
    stronger = rulebook.stronger[index]
    Outcome {
      label: rulebook.rules[index].label,
      verdict: standing.verdict(product, standings, index, stronger),
      on_its_own: standings[index].verdict,
      replaced_by: labels_standing_at(:earned, stronger, rulebook, standings),
      may_be_replaced_by: labels_standing_at(:uncertain, stronger, rulebook, standings),
      ways: examined[index].ways,
      findings: examined[index].ways.flat_map(way => way.findings),
    }
  })

  Assessment { outcomes }
}

// Returns the nodes of the ingredients that contribute to any of the totals.
fn weighted_ingredients(catalog: Catalog, product: Composition, totals: [Total]) -> Set<Int> {
  product.ingredients().filter(node => {
    name = product.names[node]
    attributes = catalog.ingredients[name]
    totals.any(total => total.counted_weight(name, attributes).sign() != 0)
  })
}

data Known { total: Total, weights: List<Ratio>, amounts: Amounts }

// The range of a largest single amount is slow to find, so each is only worked out once.
fn largest_amounts(catalog: Catalog, product: Composition, totals: [Total]) -> List<Known> {
  claim are_right(result, catalog, product)

  var known = List<Known>()
  for total in totals {
    if total.measure == :sum or known.any(each => each.total == total) { continue }
    weights = weights_for(catalog, product, total)
    known.push(Known { total, amounts: Amounts(product, weights), weights })
  }

  known
}

data Examined { ways: List<Way>, standing: Standing }

fn examine(
  catalog: Catalog,
  product: Composition,
  explainer: Explainer,
  known: [Known],
  rule: Rule,
) -> Examined {
  proved require are_right(known, catalog, product)

  claim result.ways.size == rule.ways.size
  claim every at, way in result.ways { way.reports_on(rule.conditions + rule.ways[at]) }
  claim follows_from(result.standing.verdict, result.ways)
  claim every scenario: Scenario {
    sample = Sample { catalog, product, scenario }
    if product.allows(scenario) {
      result.standing.holds_in(scenario) == sample.meets_rule(rule)
        and every at, way in result.ways { way.is_true_of(rule.conditions + rule.ways[at], sample) }
    }
  }

  ways = rule.full_ways().map(way => examine_way(catalog, product, explainer, known, way))
  Examined {
    ways: ways.map(each => each.0),
    standing: Standing.of_rule(product, ways.map(each => each.1)),
  }
}

fn examine_way(
  catalog: Catalog,
  product: Composition,
  explainer: Explainer,
  known: [Known],
  conditions: [Condition],
) -> (Way, Standing) {
  proved require are_right(known, catalog, product)

  claim result.0.reports_on(conditions) and result.0.verdict == result.1.verdict
  claim every scenario: Scenario {
    sample = Sample { catalog, product, scenario }
    if product.allows(scenario) {
      result.1.holds_in(scenario) == sample.meets_all(conditions)
        and result.0.is_true_of(conditions, sample)
    }
  }

  var findings = List<Finding>(), open = List<Requirement>()
  for index, condition in conditions {
    invariant findings.size == index
      and every at in 0..index { identical(findings[at].condition, conditions[at]) }
    invariant every scenario: Scenario {
      if product.allows(scenario) {
        are_accounted_for(findings, open, Sample { catalog, product, scenario })
      }
    }

    (finding, requirement) = match condition.total.measure {
      :sum if condition.total.left_out.is_empty() =>
        judge_sum(catalog, product, explainer, condition)
      :sum => judge_figure(catalog, product, explainer, condition)
      :largest_single => judge_largest(catalog, product, explainer, known, condition)
    }

    if requirement is some(needed) { open.push(needed) }
    findings.push(finding)
  }

  own = Standing.of_way(product, findings.map(each => each.verdict), open)
  (Way { verdict: own.verdict, findings }, own)
}

// Returns the finding on a plain total, and what a batch needs if that's uncertain.
fn judge_sum(
  catalog: Catalog,
  product: Composition,
  explainer: Explainer,
  condition: Condition,
) -> (Finding, Requirement?) {
  proved require condition.total.measure == :sum, condition.total.left_out.is_empty()

  claim identical(result.0.condition, condition)
  claim every scenario: Scenario {
    if product.allows(scenario) {
      stands_for(result.0, result.1, Sample { catalog, product, scenario })
    }
  }

  weights = weights_for(catalog, product, condition.total)
  finding = finding_for(product, explainer, condition, weights, product.total(weights))

  prove every scenario: Scenario {
    sample = Sample { catalog, product, scenario }
    if product.allows(scenario) {
      scenario.is_whole(weights.size)
        and finding.is_true_of(sample)
        and condition.holds_at(scenario.total(ratio.values_of(weights))) == sample.meets(condition)
    }
  } by {
    exact = meaning.exact_weights(catalog, product, condition.total)
    composition.nothing_is_lost(product, scenario)
    same_total(scenario, weights, exact, exact.size)
    same_answers(
      scenario.total(ratio.values_of(weights)),
      scenario.total(exact),
      condition,
      finding.total,
    )
  }

  if finding.verdict != :uncertain { return (finding, none) }
  (finding, Requirement.on_total(Demand(condition.cutoff(), weights)))
}

// Does the same for a total that leaves ingredients out.
fn judge_figure(
  catalog: Catalog,
  product: Composition,
  explainer: Explainer,
  condition: Condition,
) -> (Finding, Requirement?) {
  proved require condition.total.measure == :sum, not condition.total.left_out.is_empty()

  claim identical(result.0.condition, condition)
  claim every scenario: Scenario {
    if product.allows(scenario) {
      stands_for(result.0, result.1, Sample { catalog, product, scenario })
    }
  }

  weights = weights_for(catalog, product, condition.total)
  judged = Figure { weights, is_kept: kept_by(condition.total, product) }
  finding = finding_for(product, explainer, condition, weights, judged.range(product))

  prove every scenario: Scenario {
    sample = Sample { catalog, product, scenario }
    if product.allows(scenario) {
      scenario.is_whole(weights.size)
        and finding.is_true_of(sample)
        and condition.holds_at(judged.value_in(scenario)) == sample.meets(condition)
    }
  } by {
    exact = meaning.exact_weights(catalog, product, condition.total)
    composition.nothing_is_lost(product, scenario)
    same_figure(scenario, weights, exact, judged.is_kept)
    same_answers(
      judged.value_in(scenario),
      scenario.figure(exact, judged.is_kept),
      condition,
      finding.total,
    )
  }

  if finding.verdict != :uncertain { return (finding, none) }
  (
    finding,
    Requirement.on_total(Demand(condition.cutoff(), judged.weights_at(condition.threshold))),
  )
}

// Does the same for a largest single amount.
fn judge_largest(
  catalog: Catalog,
  product: Composition,
  explainer: Explainer,
  known: [Known],
  condition: Condition,
) -> (Finding, Requirement?) {
  proved require condition.total.measure == :largest_single, are_right(known, catalog, product)

  claim identical(result.0.condition, condition)
  claim every scenario: Scenario {
    if product.allows(scenario) {
      stands_for(result.0, result.1, Sample { catalog, product, scenario })
    }
  }

  Known { total, weights, amounts } = known.first_where(each => each.total == condition.total)
    else panic("every largest amount has been worked out")
  proof same_weights(catalog, product, total, condition.total)

  over = condition.cutoff().over()
  finding = Finding {
    ..finding_for(product, explainer, condition, weights, amounts.largest),
    always_over: names_standing_at(:earned, over, product, weights, amounts),
    sometimes_over: names_standing_at(:uncertain, over, product, weights, amounts),
  }

  prove every scenario: Scenario {
    sample = Sample { catalog, product, scenario }
    most = scenario.largest(ratio.values_of(weights), weights.size)
    if product.allows(scenario) {
      finding.is_true_of(sample) and condition.holds_at(most) == sample.meets(condition)
    }
  } by {
    exact = meaning.exact_weights(catalog, product, condition.total)
    composition.no_share_is_negative(product, scenario)
    same_largest(scenario, weights, exact, exact.size)
    most = scenario.largest(ratio.values_of(weights), weights.size)
    same_answers(most, scenario.largest(exact, exact.size), condition, finding.total)
  }

  if finding.verdict != :uncertain { return (finding, none) }
  limit = IngredientLimit { weights, over, must_be_exceeded: condition.comparison.is_lower_limit() }

  prove every scenario: Scenario {
    most = scenario.largest(ratio.values_of(weights), weights.size)
    if product.allows(scenario) { limit.holds_in(scenario) == condition.holds_at(most) }
  } by {
    zero_is_not_over(
      condition,
      amounts.largest,
      scenario.largest(ratio.values_of(weights), weights.size),
    )
    ingredient_search.follows_largest(limit, scenario)
  }

  (finding, Requirement.on_largest(limit))
}

// Returns the ingredients that have a weight, and whose own amounts get this verdict.
fn names_standing_at(
  verdict: Verdict,
  over: Cutoff,
  product: Composition,
  weights: [Ratio],
  amounts: Amounts,
) -> List<Text> {
  var names = List<Text>()
  for node, amount in amounts.each {
    if weights[node].sign() > 0 and over.verdict(amount) == verdict {
      names.push(product.names[node])
    }
  }

  names.sorted()
}

fn weights_for(catalog: Catalog, product: Composition, total: Total) -> List<Ratio> {
  spec exact = meaning.exact_weights(catalog, product, total)
  claim if total.measure == :sum { are_same(result, exact) } else { are_counted(result, exact) }

  product.names[..product.ingredient_count].map(
    name => total.counted_weight(name, catalog.ingredients[name])
  )
}

fn finding_for(
  product: Composition,
  explainer: Explainer,
  condition: Condition,
  weights: [Ratio],
  total: Interval,
) -> Finding {
  claim identical(result.condition, condition) and result.total == total
  claim result.verdict == condition.verdict(total)

  // No value in the range contradicts a verdict of earned or ruled out.
  claim every value: Fraction {
    if total.has(value) { result.verdict.admits(condition.holds_at(value)) }
  }

  Finding {
    condition,
    total,
    verdict: condition.verdict(total),
    contributors: explainer.contributors(product, weights),
    contributor_count: weights.count(weight => weight.sign() != 0),
  }
}

fn labels_standing_at(
  verdict: Verdict,
  among: [Int],
  rulebook: Rulebook,
  standings: [Standing],
) -> List<Text> {
  among.filter(at => standings[at].verdict == verdict).map(at => rulebook.rules[at].label)
}
