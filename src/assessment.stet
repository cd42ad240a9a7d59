// Applies a rulebook to a product, and reports on each label.

part proofs/assessment

import ./catalog { Catalog }
import ./composition { Composition, Scenario, UnknownProduct, weighted_sum }
import ./contributors { Contributor, Detail, Explainer }
import ./interval { Interval }
import ./joint { Demand, all_hold }
import ./meaning { Sample }
import ./ratio { Fraction, Ratio }
import ./rules { Condition, Rule, Rulebook, Total, Verdict }
import ./standing { Standing }

// How a product stands against one condition, taken by itself.
pub data Finding {
  condition: Condition,
  total: Interval,
  verdict: Verdict,
  // The ingredients that can move the total most, and how many move it at all.
  contributors: List<Contributor>,
  contributor_count: Size,
}

// Whether a sample's total is in the finding's range, and agrees with its verdict.
spec fn Finding.is_true_of(self, sample: Sample) -> Bool {
  @total.has(sample.total(@condition.total)) and @verdict.admits(sample.meets(@condition))
}

pub data Outcome {
  label: Text,
  verdict: Verdict,
  // What the verdict would be if no stronger label could replace this one.
  on_its_own: Verdict,
  // The stronger labels whose conditions are met for all proportions, and those met for only some.
  replaced_by: List<Text>,
  may_be_replaced_by: List<Text>,
  // There's one for each of the rule's conditions, in order.
  findings: List<Finding>,
}

// There's an outcome for each rule, in the rulebook's order.
pub data Assessment { outcomes: List<Outcome> }

pub fn Assessment.outcome(self, label: Str) -> read Outcome? {
  @outcomes.first_where(outcome => outcome.label == label)
}

// Returns the labels that have this verdict.
pub fn Assessment.labels(self, verdict: Verdict) -> List<Text> {
  @outcomes.filter_map(outcome => if outcome.verdict == verdict { outcome.label } else { none })
}

// Returns the strongest labels whose conditions are met for all proportions. Those are the earned
// labels, and also any that miss being earned only because a stronger one may apply. So a product
// that's certainly either "irritant" or "corrosive" gets "irritant" here, though neither is earned.
// A label here can even be ruled out, if one stronger label or another always applies but none of
// them is certain. Leaving it out would leave the product with no warning at all.
pub fn Assessment.strongest_certain(self) -> List<Text> {
  @outcomes.filter_map(outcome => {
    if outcome.on_its_own == :earned and outcome.replaced_by.is_empty() {
      outcome.label
    } else {
      none
    }
  })
}

pub data UndeclaredAttribute { label: Text, attribute: Text }

pub UndeclaredAttribute is Shown {
  fn text(self) -> Text {
    "{@label} depends on {@attribute}, which the catalog doesn't declare"
  }
}

pub fn assess(
  products: Catalog,
  product: Str,
  rulebook: Rulebook,
  detail: Detail = Detail {},
) -> Assessment fails UnknownProduct | UndeclaredAttribute {
  // An unknown product or attribute is refused, and nothing else is.
  claim succeeds == (products.has(product) and are_declared(products, rulebook.rules))

  claim if succeeds { result.outcomes.size == rulebook.rules.size }
  claim if succeeds {
    every index, outcome in result.outcomes {
      outcome.findings.map(each => each.condition) == rulebook.rules[index].conditions
    }
  }

  // An earned label has earned each of its conditions, and no stronger label is earned with it.
  claim if succeeds {
    every index, outcome in result.outcomes {
      if outcome.verdict == :earned {
        outcome.findings.all(each => each.verdict == :earned)
          and outcome.findings.map(each => each.condition) == rulebook.rules[index].conditions
          and every at in rulebook.stronger[index] { result.outcomes[at].verdict != :earned }
      }
    }
  }

  // No proportions within the ranges contradict anything that an outcome says.
  claim if succeeds and Composition(products, product) returns made {
    every scenario: Scenario {
      sample = Sample { products, product: made, scenario }
      if made.allows(scenario) {
        every index, outcome in result.outcomes {
          outcome.label == rulebook.rules[index].label
            and outcome.verdict.admits(sample.has_label(rulebook, index))
            and outcome.on_its_own.admits(sample.meets_rule(rulebook.rules[index]))
            and every finding in outcome.findings { finding.is_true_of(sample) }
        }
      }
    }
  }

  check_attributes(products, rulebook)
  nested = Composition(products, product)
  explainer = Explainer(nested, weighted_ingredients(products, nested, rulebook), detail)
  examined = rulebook.rules.map(rule => examine(products, nested, explainer, rule))
  standings = examined.map(each => each.standing)

  outcomes = List.filled_by(rulebook.rules.size, index => {
    stronger = rulebook.stronger[index]
    Outcome {
      label: rulebook.rules[index].label,
      verdict: standing.verdict(nested, standings, index, stronger),
      on_its_own: standings[index].verdict,
      replaced_by: labels_standing_at(:earned, stronger, rulebook, standings),
      may_be_replaced_by: labels_standing_at(:uncertain, stronger, rulebook, standings),
      findings: examined[index].findings,
    }
  })

  Assessment { outcomes }
}

// Returns the nodes of the ingredients whose weight isn't 0 in some condition.
fn weighted_ingredients(products: Catalog, product: Composition, rulebook: Rulebook) -> Set<Int> {
  product.ingredients().filter(node => {
    attributes = products.ingredients[product.names[node]]
    rulebook.rules.any(rule => {
      rule.conditions.any(condition => condition.total.weight_of(attributes).sign() != 0)
    })
  })
}

data Examined { findings: List<Finding>, standing: Standing }

fn examine(products: Catalog, product: Composition, explainer: Explainer, rule: Rule) -> Examined {
  claim result.findings.map(each => each.condition) == rule.conditions
  claim (result.standing.verdict == :earned) == result.findings.all(each => each.verdict == :earned)
  claim every scenario: Scenario {
    sample = Sample { products, product, scenario }
    if product.allows(scenario) {
      result.standing.holds_in(scenario) == sample.meets_rule(rule)
        and every finding in result.findings { finding.is_true_of(sample) }
    }
  }

  var findings = List<Finding>(), open = List<Demand>()
  for index, condition in rule.conditions {
    invariant findings.size == index
      and every at in 0..index { findings[at].condition == rule.conditions[at] }
    invariant every scenario: Scenario {
      if product.allows(scenario) {
        are_accounted_for(findings, open, Sample { products, product, scenario })
      }
    }

    weights = weights_for(products, product, condition.total)
    finding = measure(product, explainer, condition, weights)
    spec latest = finding
    if finding.verdict == :uncertain { open.push(Demand(condition, weights)) }
    findings.push(finding)

    prove every scenario: Scenario {
      if product.allows(scenario) {
        are_accounted_for(findings, open, Sample { products, product, scenario })
      }
    } by {
      sample = Sample { products, product, scenario }
      composition.nothing_is_lost(product, scenario)
      same_answers(sample, condition, weights, latest.total)
    }
  }

  Examined { standing: Standing(product, findings.map(each => each.verdict), open), findings }
}

fn weights_for(products: Catalog, product: Composition, total: Total) -> List<Ratio> {
  claim are_same(result, meaning.exact_weights(products, product, total))

  product.names[..product.ingredient_count].map(name => total.weight_of(products.ingredients[name]))
}

fn measure(
  product: Composition,
  explainer: Explainer,
  condition: Condition,
  weights: [Ratio],
) -> Finding {
  // No proportions within the ranges contradict the range, or a verdict of earned or ruled out.
  claim every scenario: Scenario {
    value = scenario.total(ratio.values_of(weights))
    if product.allows(scenario) {
      result.total.has(value) and result.verdict.admits(condition.holds_at(value))
    }
  }

  claim result.condition == condition

  total = product.total(weights)
  Finding {
    condition,
    total,
    verdict: condition.verdict(total),
    contributors: explainer.contributors(product, weights),
    contributor_count: weights.count(weight => weight.sign() != 0),
  }
}

fn labels_standing_at(
  verdict: Verdict,
  among: [Int],
  rulebook: Rulebook,
  standings: [Standing],
) -> List<Text> {
  among.filter(at => standings[at].verdict == verdict).map(at => rulebook.rules[at].label)
}

// Whether the catalog declares every attribute that the rules name.
spec fn are_declared(products: Catalog, rules: [Rule]) -> Bool {
  every rule in rules {
    every condition in rule.conditions {
      every weight in condition.total.weights { products.attributes.has(weight.0) }
    }
  }
}

fn check_attributes(products: Catalog, rulebook: Rulebook) fails UndeclaredAttribute {
  claim succeeds == are_declared(products, rulebook.rules)

  for rule in rulebook.rules {
    for condition in rule.conditions {
      weights = condition.total.weights
      if weights.first_where(weight => not products.attributes.has(weight.0)) is some(weight) {
        fail UndeclaredAttribute { label: rule.label, attribute: weight.0 }
      }
    }
  }
}
