// Applies a rulebook to a product, and reports on each label.

part proofs/assessment

import ./catalog { Catalog }
import ./composition { Composition, Scenario, UnknownProduct, weighted_sum }
import ./contributors { Contributor, Detail, Explainer }
import ./figure { Figure }
import ./interval { Interval }
import ./linear_program { Demand }
import ./largest { Amounts }
import ./meaning { Sample }
import ./ratio { Fraction, Ratio }
import ./ingredient_search { IngredientLimit, Requirement, all_hold }
import ./rules { Condition, Cutoff, Rule, Rulebook, Total, Verdict }
import ./standing { Standing }

// How a product stands against one condition, taken by itself.
pub data Finding {
  condition: Condition,
  // The range of what the condition judges, which is the total, its figure if it leaves ingredients
  // out, or its largest single amount.
  total: Interval,
  verdict: Verdict,
  // The ingredients that can move the total most, and how many move it at all.
  contributors: List<Contributor>,
  contributor_count: Size,
  // For a largest single amount, all of the ingredients that are over the limit for all
  // proportions, and all that are over it for only some, by name. For a plain total these are
  // empty.
  always_over: List<Text> = [],
  sometimes_over: List<Text> = [],
}

// Whether a sample's total is in the finding's range, and agrees with its verdict.
spec fn Finding.is_true_of(self, sample: Sample) -> Bool {
  @total.has(sample.total(@condition.total)) and @verdict.admits(sample.meets(@condition))
}

// How a product stands against one of a rule's ways.
pub data Way {
  // What the label's verdict would be if this were its only way, and nothing could replace it.
  verdict: Verdict,
  // There's one for each of the way's conditions, in order.
  findings: List<Finding>,
}

// Whether a sample agrees with the way's verdict on these conditions, and with all of its findings.
spec fn Way.is_true_of(self, conditions: [Condition], sample: Sample) -> Bool {
  @verdict.admits(sample.meets_all(conditions))
    and every finding in @findings { finding.is_true_of(sample) }
}

// Whether there's a finding for each condition, and the way is earned just if all of those are.
spec fn Way.reports_on(self, conditions: [Condition]) -> Bool {
  @findings.map(each => each.condition) == conditions
    and (@verdict == :earned) == @findings.all(each => each.verdict == :earned)
}

pub data Outcome {
  label: Text,
  verdict: Verdict,
  // What the verdict would be if no stronger label could replace this one.
  on_its_own: Verdict,
  // The stronger labels whose rules are met for all proportions, and those met for only some.
  replaced_by: List<Text>,
  may_be_replaced_by: List<Text>,
  // There's one for each of the rule's ways, in order.
  ways: List<Way>,
  // The findings of all of the ways, one way after another.
  findings: List<Finding>,
}

// Whether it reports on each of the rule's ways, and its own verdict follows from theirs.
spec fn Outcome.reports_on(self, rule: Rule) -> Bool {
  @ways.size == rule.ways.size
    and (every at, way in @ways { way.reports_on(rule.conditions + rule.ways[at]) })
    and @findings == @ways.flat_map(way => way.findings)
    and follows_from(@on_its_own, @ways)
}

// A rule is earned if any way is, ruled out just if all are, and the same as its way if it has one.
spec fn follows_from(verdict: Verdict, ways: [Way]) -> Bool {
  (if ways.any(way => way.verdict == :earned) { verdict == :earned })
    and (verdict == :ruled_out) == ways.all(way => way.verdict == :ruled_out)
    and (if ways.size == 1 { verdict == ways[0].verdict })
}

// There's an outcome for each rule, in the rulebook's order.
pub data Assessment { outcomes: List<Outcome> }

pub fn Assessment.outcome(self, label: Str) -> read Outcome? {
  @outcomes.first_where(outcome => outcome.label == label)
}

// Returns the labels that have this verdict.
pub fn Assessment.labels(self, verdict: Verdict) -> List<Text> {
  @outcomes.filter_map(outcome => if outcome.verdict == verdict { outcome.label } else { none })
}

// Returns the strongest labels whose rules are met for all proportions. Those are the earned
// labels, and also any that miss being earned only because a stronger one may apply. So a product
// that's certainly either "irritant" or "corrosive" gets "irritant" here, though neither is earned.
// A label here can even be ruled out, if one stronger label or another always applies but none of
// them is certain. Leaving it out would leave the product with no warning at all.
pub fn Assessment.strongest_certain(self) -> List<Text> {
  @outcomes.filter_map(outcome => {
    if outcome.on_its_own == :earned and outcome.replaced_by.is_empty() {
      outcome.label
    } else {
      none
    }
  })
}

pub data UndeclaredAttribute { label: Text, attribute: Text }

pub UndeclaredAttribute is Shown {
  fn text(self) -> Text {
    "{@label} depends on {@attribute}, which the catalog doesn't declare"
  }
}

// The label leaves out this name, which is a mixture's or isn't in the catalog.
pub data NotAnIngredient { label: Text, name: Text }

pub NotAnIngredient is Shown {
  fn text(self) -> Text {
    "{@label} leaves out {@name}, which isn't one of the catalog's basic ingredients"
  }
}

// The label depends on a total that may leave out all of the product, and would then be 0 over 0.
pub data NothingLeft { label: Text }

pub NothingLeft is Shown {
  fn text(self) -> Text {
    "{@label} leaves out ingredients that may be all of the product"
  }
}

pub fn assess(
  products: Catalog,
  product: Str,
  rulebook: Rulebook,
  detail: Detail = Detail {},
) -> Assessment fails UnknownProduct | UndeclaredAttribute | NotAnIngredient | NothingLeft {
  // An unknown product, attribute or ingredient is refused, and so is a total that may have no
  // figure. Nothing else is.
  claim succeeds
    == (products.has(product)
      and are_declared(products, rulebook.rules)
      and leave_out_ingredients(products, rulebook.rules)
      and Composition(products, product) returns made
      and have_figures(made, rulebook.rules))

  claim if succeeds { result.outcomes.size == rulebook.rules.size }
  claim if succeeds {
    every index, outcome in result.outcomes { outcome.reports_on(rulebook.rules[index]) }
  }

  // An earned label is earned on its own, and no stronger label is earned with it.
  claim if succeeds {
    every index, outcome in result.outcomes {
      if outcome.verdict == :earned {
        outcome.on_its_own == :earned
          and every at in rulebook.stronger[index] { result.outcomes[at].verdict != :earned }
      }
    }
  }

  // No proportions within the ranges contradict anything that an outcome says.
  claim if succeeds and Composition(products, product) returns made {
    every scenario: Scenario {
      sample = Sample { products, product: made, scenario }
      if made.allows(scenario) {
        every index, outcome in result.outcomes {
          rule = rulebook.rules[index]
          outcome.label == rule.label
            and outcome.verdict.admits(sample.has_label(rulebook, index))
            and outcome.on_its_own.admits(sample.meets_rule(rule))
            and every at, way in outcome.ways {
              way.is_true_of(rule.conditions + rule.ways[at], sample)
            }
        }
      }
    }
  }

  check_attributes(products, rulebook)
  check_left_out(products, rulebook)
  nested = Composition(products, product)
  check_figures(nested, rulebook)
  totals = rulebook.rules.flat_map(rule => rule.totals())
  explainer = Explainer(nested, weighted_ingredients(products, nested, totals), detail)
  known = largest_amounts(products, nested, totals)
  examined = rulebook.rules.map(rule => examine(products, nested, explainer, known, rule))
  standings = examined.map(each => each.standing)

  outcomes = List.filled_by(rulebook.rules.size, index => {
    stronger = rulebook.stronger[index]
    Outcome {
      label: rulebook.rules[index].label,
      verdict: standing.verdict(nested, standings, index, stronger),
      on_its_own: standings[index].verdict,
      replaced_by: labels_standing_at(:earned, stronger, rulebook, standings),
      may_be_replaced_by: labels_standing_at(:uncertain, stronger, rulebook, standings),
      ways: examined[index].ways,
      findings: examined[index].ways.flat_map(way => way.findings),
    }
  })

  Assessment { outcomes }
}

// Returns the nodes of the ingredients that contribute to any of the totals.
fn weighted_ingredients(products: Catalog, product: Composition, totals: [Total]) -> Set<Int> {
  product.ingredients().filter(node => {
    name = product.names[node]
    attributes = products.ingredients[name]
    totals.any(total => total.counted_weight(name, attributes).sign() != 0)
  })
}

data Known { total: Total, weights: List<Ratio>, amounts: Amounts }

// The range of a largest single amount is slow to find, so each is only worked out once.
fn largest_amounts(products: Catalog, product: Composition, totals: [Total]) -> List<Known> {
  claim are_right(result, products, product)

  var known = List<Known>()
  for total in totals {
    if total.measure == :sum or known.any(each => each.total == total) { continue }
    weights = weights_for(products, product, total)
    known.push(Known { total, amounts: Amounts(product, weights), weights })
  }

  known
}

data Examined { ways: List<Way>, standing: Standing }

fn examine(
  products: Catalog,
  product: Composition,
  explainer: Explainer,
  known: [Known],
  rule: Rule,
) -> Examined {
  proved require are_right(known, products, product)

  claim result.ways.size == rule.ways.size
  claim every at, way in result.ways { way.reports_on(rule.conditions + rule.ways[at]) }
  claim follows_from(result.standing.verdict, result.ways)
  claim every scenario: Scenario {
    sample = Sample { products, product, scenario }
    if product.allows(scenario) {
      result.standing.holds_in(scenario) == sample.meets_rule(rule)
        and every at, way in result.ways { way.is_true_of(rule.conditions + rule.ways[at], sample) }
    }
  }

  ways = rule.full_ways().map(way => examine_way(products, product, explainer, known, way))
  Examined {
    ways: ways.map(each => each.0),
    standing: Standing.of_rule(product, ways.map(each => each.1)),
  }
}

fn examine_way(
  products: Catalog,
  product: Composition,
  explainer: Explainer,
  known: [Known],
  conditions: [Condition],
) -> (Way, Standing) {
  proved require are_right(known, products, product)

  claim result.0.reports_on(conditions) and result.0.verdict == result.1.verdict
  claim every scenario: Scenario {
    sample = Sample { products, product, scenario }
    if product.allows(scenario) {
      result.1.holds_in(scenario) == sample.meets_all(conditions)
        and result.0.is_true_of(conditions, sample)
    }
  }

  var findings = List<Finding>(), open = List<Requirement>()
  for index, condition in conditions {
    invariant findings.size == index
      and every at in 0..index { identical(findings[at].condition, conditions[at]) }
    invariant every scenario: Scenario {
      if product.allows(scenario) {
        are_accounted_for(findings, open, Sample { products, product, scenario })
      }
    }

    (finding, requirement) = match condition.total.measure {
      :sum if condition.total.left_out.is_empty() =>
        judge_sum(products, product, explainer, condition)
      :sum => judge_figure(products, product, explainer, condition)
      :largest_single => judge_largest(products, product, explainer, known, condition)
    }

    if requirement is some(needed) { open.push(needed) }
    findings.push(finding)
  }

  own = Standing.of_way(product, findings.map(each => each.verdict), open)
  (Way { verdict: own.verdict, findings }, own)
}

// Returns the finding on a plain total, and what a batch needs if that's uncertain.
fn judge_sum(
  products: Catalog,
  product: Composition,
  explainer: Explainer,
  condition: Condition,
) -> (Finding, Requirement?) {
  proved require condition.total.measure == :sum, condition.total.left_out.is_empty()

  claim identical(result.0.condition, condition)
  claim every scenario: Scenario {
    if product.allows(scenario) {
      stands_for(result.0, result.1, Sample { products, product, scenario })
    }
  }

  weights = weights_for(products, product, condition.total)
  finding = finding_for(product, explainer, condition, weights, product.total(weights))

  prove every scenario: Scenario {
    sample = Sample { products, product, scenario }
    if product.allows(scenario) {
      scenario.is_whole(weights.size)
        and finding.is_true_of(sample)
        and condition.holds_at(scenario.total(ratio.values_of(weights))) == sample.meets(condition)
    }
  } by {
    exact = meaning.exact_weights(products, product, condition.total)
    composition.nothing_is_lost(product, scenario)
    same_total(scenario, weights, exact, exact.size)
    same_answers(
      scenario.total(ratio.values_of(weights)),
      scenario.total(exact),
      condition,
      finding.total,
    )
  }

  if finding.verdict != :uncertain { return (finding, none) }
  (finding, Requirement.on_total(Demand(condition.cutoff(), weights)))
}

// Does the same for a total that leaves ingredients out.
fn judge_figure(
  products: Catalog,
  product: Composition,
  explainer: Explainer,
  condition: Condition,
) -> (Finding, Requirement?) {
  proved require condition.total.measure == :sum, not condition.total.left_out.is_empty()

  claim identical(result.0.condition, condition)
  claim every scenario: Scenario {
    if product.allows(scenario) {
      stands_for(result.0, result.1, Sample { products, product, scenario })
    }
  }

  weights = weights_for(products, product, condition.total)
  judged = Figure { weights, is_kept: kept_by(condition.total, product) }
  finding = finding_for(product, explainer, condition, weights, judged.range(product))

  prove every scenario: Scenario {
    sample = Sample { products, product, scenario }
    if product.allows(scenario) {
      scenario.is_whole(weights.size)
        and finding.is_true_of(sample)
        and condition.holds_at(judged.value_in(scenario)) == sample.meets(condition)
    }
  } by {
    exact = meaning.exact_weights(products, product, condition.total)
    composition.nothing_is_lost(product, scenario)
    same_figure(scenario, weights, exact, judged.is_kept)
    same_answers(
      judged.value_in(scenario),
      scenario.figure(exact, judged.is_kept),
      condition,
      finding.total,
    )
  }

  if finding.verdict != :uncertain { return (finding, none) }
  (
    finding,
    Requirement.on_total(Demand(condition.cutoff(), judged.weights_at(condition.threshold))),
  )
}

// Does the same for a largest single amount.
fn judge_largest(
  products: Catalog,
  product: Composition,
  explainer: Explainer,
  known: [Known],
  condition: Condition,
) -> (Finding, Requirement?) {
  proved require condition.total.measure == :largest_single, are_right(known, products, product)

  claim identical(result.0.condition, condition)
  claim every scenario: Scenario {
    if product.allows(scenario) {
      stands_for(result.0, result.1, Sample { products, product, scenario })
    }
  }

  Known { total, weights, amounts } = known.first_where(each => each.total == condition.total)
    else panic("every largest amount has been worked out")
  proof same_weights(products, product, total, condition.total)

  over = condition.cutoff().over()
  finding = Finding {
    ..finding_for(product, explainer, condition, weights, amounts.largest),
    always_over: names_standing_at(:earned, over, product, weights, amounts),
    sometimes_over: names_standing_at(:uncertain, over, product, weights, amounts),
  }

  prove every scenario: Scenario {
    sample = Sample { products, product, scenario }
    most = scenario.largest(ratio.values_of(weights), weights.size)
    if product.allows(scenario) {
      finding.is_true_of(sample) and condition.holds_at(most) == sample.meets(condition)
    }
  } by {
    exact = meaning.exact_weights(products, product, condition.total)
    composition.no_share_is_negative(product, scenario)
    same_largest(scenario, weights, exact, exact.size)
    most = scenario.largest(ratio.values_of(weights), weights.size)
    same_answers(most, scenario.largest(exact, exact.size), condition, finding.total)
  }

  if finding.verdict != :uncertain { return (finding, none) }
  limit = IngredientLimit { weights, over, must_be_exceeded: condition.comparison.is_lower_limit() }

  prove every scenario: Scenario {
    most = scenario.largest(ratio.values_of(weights), weights.size)
    if product.allows(scenario) { limit.holds_in(scenario) == condition.holds_at(most) }
  } by {
    zero_is_not_over(
      condition,
      amounts.largest,
      scenario.largest(ratio.values_of(weights), weights.size),
    )
    ingredient_search.follows_largest(limit, scenario)
  }

  (finding, Requirement.on_largest(limit))
}

// Returns the ingredients that have a weight, and whose own amounts get this verdict.
fn names_standing_at(
  verdict: Verdict,
  over: Cutoff,
  product: Composition,
  weights: [Ratio],
  amounts: Amounts,
) -> List<Text> {
  var names = List<Text>()
  for node, amount in amounts.each {
    if weights[node].sign() > 0 and over.verdict(amount) == verdict {
      names.push(product.names[node])
    }
  }

  names.sorted()
}

fn weights_for(products: Catalog, product: Composition, total: Total) -> List<Ratio> {
  spec exact = meaning.exact_weights(products, product, total)
  claim if total.measure == :sum { are_same(result, exact) } else { are_counted(result, exact) }

  product.names[..product.ingredient_count].map(
    name => total.counted_weight(name, products.ingredients[name])
  )
}

// Says whether the total keeps each of the product's ingredients, by its node.
fn kept_by(total: Total, product: Composition) -> List<Bool> {
  claim result == meaning.kept(product, total)

  product.names[..product.ingredient_count].map(name => not total.left_out.has(name))
}

fn finding_for(
  product: Composition,
  explainer: Explainer,
  condition: Condition,
  weights: [Ratio],
  total: Interval,
) -> Finding {
  claim identical(result.condition, condition) and result.total == total
  claim result.verdict == condition.verdict(total)

  // No value in the range contradicts a verdict of earned or ruled out.
  claim every value: Fraction {
    if total.has(value) { result.verdict.admits(condition.holds_at(value)) }
  }

  Finding {
    condition,
    total,
    verdict: condition.verdict(total),
    contributors: explainer.contributors(product, weights),
    contributor_count: weights.count(weight => weight.sign() != 0),
  }
}

fn labels_standing_at(
  verdict: Verdict,
  among: [Int],
  rulebook: Rulebook,
  standings: [Standing],
) -> List<Text> {
  among.filter(at => standings[at].verdict == verdict).map(at => rulebook.rules[at].label)
}

// Whether the catalog declares every attribute that the rules name.
spec fn are_declared(products: Catalog, rules: [Rule]) -> Bool {
  every rule in rules {
    every way in rule.ways {
      every condition in rule.conditions + way {
        every weight in condition.total.weights { products.attributes.has(weight.0) }
      }
    }
  }
}

fn check_attributes(products: Catalog, rulebook: Rulebook) fails UndeclaredAttribute {
  claim succeeds == are_declared(products, rulebook.rules)

  for rule in rulebook.rules {
    for way in rule.full_ways() {
      for condition in way {
        weights = condition.total.weights
        if weights.first_where(weight => not products.attributes.has(weight.0)) is some(weight) {
          fail UndeclaredAttribute { label: rule.label, attribute: weight.0 }
        }
      }
    }
  }
}

// Whether every name that the rules leave out is that of a basic ingredient.
spec fn leave_out_ingredients(products: Catalog, rules: [Rule]) -> Bool {
  every rule in rules {
    every way in rule.ways {
      every condition in rule.conditions + way {
        condition.total.left_out.keys().all(name => products.ingredients.has(name))
      }
    }
  }
}

fn check_left_out(products: Catalog, rulebook: Rulebook) fails NotAnIngredient {
  claim succeeds == leave_out_ingredients(products, rulebook.rules)

  for rule in rulebook.rules {
    for total in rule.totals() {
      names = total.left_out.keys()
      if names.first_where(name => not products.ingredients.has(name)) is some(name) {
        fail NotAnIngredient { label: rule.label, name }
      }
    }
  }
}

// Whether each total either leaves nothing out, or is found to keep some of the product.
spec fn have_figures(product: Composition, rules: [Rule]) -> Bool {
  every rule in rules {
    every way in rule.ways {
      every condition in rule.conditions + way {
        condition.total.left_out.is_empty()
          or figure.always_keeps_some(product, kept_by(condition.total, product))
      }
    }
  }
}

// Where nothing is left there's no figure, so no verdict could be true of all proportions.
fn check_figures(product: Composition, rulebook: Rulebook) fails NothingLeft {
  claim succeeds == have_figures(product, rulebook.rules)

  for rule in rulebook.rules {
    if not rule.totals().all(total => has_figure(total, product)) {
      fail NothingLeft { label: rule.label }
    }
  }
}

fn has_figure(total: Total, product: Composition) -> Bool {
  total.left_out.is_empty() or figure.always_keeps_some(product, kept_by(total, product))
}
