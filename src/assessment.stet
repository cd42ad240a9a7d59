// Applies a rulebook to a product, and reports on each label.

import ./catalog { Catalog }
import ./composition { Composition, UnknownProduct }
import ./interval { Interval }
import ./joint { Demand }
import ./rules { Condition, Rulebook, Verdict }

// How a product stands against one condition, taken by itself.
pub data Finding { condition: Condition, total: Interval, verdict: Verdict }

pub data Outcome { label: Text, verdict: Verdict, findings: List<Finding> }

// There's an outcome for each rule, in the rulebook's order.
pub data Assessment { outcomes: List<Outcome> }

pub fn Assessment.outcome(self, label: Str) -> read Outcome? {
  @outcomes.first_where(outcome => outcome.label == label)
}

// Returns the labels that have this verdict.
pub fn Assessment.labels(self, verdict: Verdict) -> List<Text> {
  @outcomes.filter_map(outcome => if outcome.verdict == verdict { outcome.label } else { none })
}

pub data UndeclaredAttribute { label: Text, attribute: Text }

pub UndeclaredAttribute is Shown {
  fn text(self) -> Text {
    "{@label} depends on {@attribute}, which the catalog doesn't declare"
  }
}

pub fn assess(products: Catalog, product: Str, rulebook: Rulebook) -> Assessment
    fails UnknownProduct | UndeclaredAttribute {
  check_attributes(products, rulebook)
  nested = Composition(products, product)
  ingredients = nested.names[..nested.ingredient_count]

  outcomes = rulebook.rules.map(rule => {
    var findings = List<Finding>(), open = List<Demand>()
    for condition in rule.conditions {
      weights = ingredients.map(name => condition.total.weight_of(products.ingredients[name]))
      total = nested.total(weights)
      verdict = condition.verdict(total)
      findings.push(Finding { condition, total, verdict })
      if verdict == :uncertain { open.push(Demand(condition, weights)) }
    }

    Outcome { label: rule.label, verdict: verdict_of(nested, findings, open), findings }
  })

  Assessment { outcomes }
}

fn check_attributes(products: Catalog, rulebook: Rulebook) fails UndeclaredAttribute {
  for rule in rulebook.rules {
    for (attribute, _) in rule.conditions.flat_map(condition => condition.total.weights) {
      if not products.attributes.has(attribute) {
        fail UndeclaredAttribute { label: rule.label, attribute }
      }
    }
  }
}

// `open` has the conditions that are uncertain by themselves.
fn verdict_of(product: Composition, findings: [Finding], open: [Demand]) -> Verdict {
  if findings.all(finding => finding.verdict == :earned) { return :earned }
  if findings.any(finding => finding.verdict == :ruled_out) { return :ruled_out }
  if open.size > 1 and joint.find_batch(product, open) is none { :ruled_out } else { :uncertain }
}
