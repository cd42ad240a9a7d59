// Applies a rulebook to a product. It judges each condition, then each way and each rule, and last
// each label among those that may replace it.

part proofs/assessment

import ./catalog { Catalog }
import ./composition { Composition, Scenario, UnknownProduct }
import ./contributors { Detail, Explainer }
import ./ingredient_search { Requirement, all_hold }
import ./interval { Interval }
import ./meaning { Sample }
import ./measurement { Measurement }
import ./ratio { Fraction }
import ./refusals { NotAnIngredient, NothingLeft, UndeclaredAttribute }
import ./report { Assessment, Finding, Outcome, Way, follows_from }
import ./rules { Condition, Rule, Rulebook, Total, Verdict }
import ./standing { Standing }

pub fn assess(
  catalog: Catalog,
  product_name: Str,
  rulebook: Rulebook,
  detail: Detail = Detail {},
) -> Assessment fails UnknownProduct | UndeclaredAttribute | NotAnIngredient | NothingLeft {
  // An unknown product, attribute or ingredient is refused, and so is a total that may have no
  // figure. Nothing else is.
  claim succeeds
    == (catalog.has(product_name)
      and refusals.are_declared(catalog, rulebook.rules)
      and refusals.leave_out_ingredients(catalog, rulebook.rules)
      and Composition(catalog, product_name) returns product
      and refusals.have_figures(product, rulebook.rules))

  claim if succeeds { result.outcomes.size == rulebook.rules.size }
  claim if succeeds {
    every index, outcome in result.outcomes { outcome.reports_on(rulebook.rules[index]) }
  }

  // An earned label is earned on its own, and no stronger label is earned with it.
  claim if succeeds {
    every index, outcome in result.outcomes {
      if outcome.verdict == :earned {
        outcome.on_its_own == :earned
          and every at in rulebook.stronger[index] { result.outcomes[at].verdict != :earned }
      }
    }
  }

  // No proportions within the ranges contradict anything that an outcome says.
  claim if succeeds and Composition(catalog, product_name) returns product {
    every scenario: Scenario {
      sample = Sample { catalog, product, scenario }
      if product.allows(scenario) {
        every index, outcome in result.outcomes {
          rule = rulebook.rules[index]
          outcome.label == rule.label
            and outcome.verdict.admits(sample.has_label(rulebook, index))
            and outcome.on_its_own.admits(sample.meets_rule(rule))
            and every at, way in outcome.ways {
              way.is_true_of(rule.conditions + rule.ways[at], sample)
            }
        }
      }
    }
  }

  refusals.check_attributes(catalog, rulebook)
  refusals.check_left_out(catalog, rulebook)
  product = Composition(catalog, product_name)
  refusals.check_figures(product, rulebook)

  judge = Judge(catalog, product, rulebook.rules.flat_map(rule => rule.totals()), detail)
  examined = rulebook.rules.map(rule => judge.examine_rule(rule))
  standings = examined.map(each => each.standing)

  outcomes = List.filled_by(rulebook.rules.size, index => {
    stronger = rulebook.stronger[index]
    Outcome {
      label: rulebook.rules[index].label,
      verdict: standing.verdict(product, standings, index, stronger),
      on_its_own: standings[index].verdict,
      replaced_by: labels_standing_at(:earned, stronger, rulebook, standings),
      may_be_replaced_by: labels_standing_at(:uncertain, stronger, rulebook, standings),
      ways: examined[index].ways,
      findings: examined[index].ways.flat_map(way => way.findings),
    }
  })

  Assessment { outcomes }
}

fn labels_standing_at(
  verdict: Verdict,
  among: [Int],
  rulebook: Rulebook,
  standings: [Standing],
) -> List<Text> {
  among.filter(at => standings[at].verdict == verdict).map(at => rulebook.rules[at].label)
}

// What all of the conditions of one assessment are judged with.
type Judge {
  catalog: read Catalog,
  product: read Composition,
  explainer: Explainer,
  // The range of a largest single amount is slow to find, so each is only measured once.
  largest_amounts: List<LargestAmount>,
}
  claim every each in @largest_amounts {
    each.total.measure == :largest_single and each.measured.is_of(@catalog, @product, each.total)
  }

data LargestAmount { total: Total, measured: Measurement }

// `totals` has those of all of the conditions that it will judge.
fn Judge.new(catalog: Catalog, product: Composition, totals: [Total], detail: Detail) -> Judge {
  claim identical(result.catalog, catalog) and identical(result.product, product)

  explainer = Explainer(product, weighted_ingredients(catalog, product, totals), detail)
  var largest_amounts = List<LargestAmount>()
  for total in totals {
    if total.measure == :sum or largest_amounts.any(each => each.total == total) { continue }
    largest_amounts.push(LargestAmount { total, measured: Measurement(catalog, product, total) })
  }

  Judge { catalog, product, explainer, largest_amounts }
}

// Returns the nodes of the ingredients that contribute to any of the totals.
fn weighted_ingredients(catalog: Catalog, product: Composition, totals: [Total]) -> Set<Int> {
  product.ingredients().filter(node => {
    name = product.names[node]
    attributes = catalog.ingredients[name]
    totals.any(total => total.counted_weight(name, attributes).sign() != 0)
  })
}

spec fn Judge.sample(self, scenario: Scenario) -> Sample {
  Sample { catalog: @catalog, product: @product, scenario }
}

data Examined { ways: List<Way>, standing: Standing }

fn Judge.examine_rule(self, rule: Rule) -> Examined {
  claim result.ways.size == rule.ways.size
  claim every at, way in result.ways { way.reports_on(rule.conditions + rule.ways[at]) }
  claim follows_from(result.standing.verdict, result.ways)
  claim every scenario: Scenario {
    sample = @sample(scenario)
    if @product.allows(scenario) {
      result.standing.holds_in(scenario) == sample.meets_rule(rule)
        and every at, way in result.ways { way.is_true_of(rule.conditions + rule.ways[at], sample) }
    }
  }

  ways = rule.full_ways().map(way => @examine_way(way))
  Examined {
    ways: ways.map(each => each.0),
    standing: Standing.of_rule(@product, ways.map(each => each.1)),
  }
}

fn Judge.examine_way(self, conditions: [Condition]) -> (Way, Standing) {
  claim result.0.reports_on(conditions) and result.0.verdict == result.1.verdict
  claim every scenario: Scenario {
    sample = @sample(scenario)
    if @product.allows(scenario) {
      result.1.holds_in(scenario) == sample.meets_all(conditions)
        and result.0.is_true_of(conditions, sample)
    }
  }

  var findings = List<Finding>(), requirements = List<Requirement>()
  for index, condition in conditions {
    invariant findings.size == index
      and every at in 0..index { identical(findings[at].condition, conditions[at]) }
    invariant every scenario: Scenario {
      if @product.allows(scenario) { are_accounted_for(findings, requirements, @sample(scenario)) }
    }

    (finding, requirement) = @examine_condition(condition)
    if requirement is some(needed) { requirements.push(needed) }
    findings.push(finding)
  }

  own = Standing.of_way(@product, findings.map(each => each.verdict), requirements)
  (Way { verdict: own.verdict, findings }, own)
}

// Returns the finding on a condition, and what a batch needs if that's uncertain.
fn Judge.examine_condition(self, condition: Condition) -> (Finding, Requirement?) {
  claim identical(result.0.condition, condition)
  claim every scenario: Scenario {
    if @product.allows(scenario) { stands_for(result.0, result.1, @sample(scenario)) }
  }

  total = condition.total
  if total.measure == :sum {
    return @examine_measured(condition, Measurement(@catalog, @product, total))
  }

  amount = @largest_amounts.first_where(each => each.total == total)
    else panic("every largest amount has been measured")
  proof same_weights(@catalog, @product, amount.total, total)
  @examine_measured(condition, amount.measured)
}

// Does the same, given the measurement of the condition's total.
fn Judge.examine_measured(
  self,
  condition: Condition,
  measured: Measurement,
) -> (Finding, Requirement?) {
  proved require measured.is_of(@catalog, @product, condition.total)

  claim identical(result.0.condition, condition)
  claim result.0.total == measured.range and result.0.verdict == condition.verdict(measured.range)
  claim every scenario: Scenario {
    if @product.allows(scenario) { stands_for(result.0, result.1, @sample(scenario)) }
  }

  cutoff = condition.cutoff()
  finding = Finding {
    condition,
    total: measured.range,
    verdict: cutoff.verdict(measured.range),
    contributors: @explainer.contributors(@product, measured.weights),
    contributor_count: measured.weights.count(weight => weight.sign() != 0),
    always_over: measured.names_over(@product, cutoff, :earned),
    sometimes_over: measured.names_over(@product, cutoff, :uncertain),
  }

  prove every scenario: Scenario {
    sample = @sample(scenario)
    if @product.allows(scenario) {
      finding.is_true_of(sample)
        and cutoff.holds_at(measured.value_in(scenario)) == sample.meets(condition)
    }
  } by {
    meant = @sample(scenario).total(condition.total)
    same_answers(measured.value_in(scenario), meant, condition, measured.range)
  }

  if finding.verdict != :uncertain { return (finding, none) }
  (finding, measured.requirement(@product, cutoff))
}
