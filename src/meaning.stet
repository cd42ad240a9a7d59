// What it means for a label to hold, in the spec's terms. Only claims use this, and it calls none
// of the code that they judge.

import ./catalog { Catalog }
import ./composition { Composition, Scenario }
import ./ratio { Fraction }
import ./rules { Condition, Rule, Rulebook, Total }

// A product of the catalog, at one choice of proportions.
pub spec data Sample { catalog: Catalog, product: Composition, scenario: Scenario }

// A label holds if its rule is met, and that of no stronger label is.
pub spec fn Sample.has_label(self, rulebook: Rulebook, index: Int) -> Bool {
  @meets_rule(rulebook.rules[index])
    and every at in rulebook.stronger[index] { not @meets_rule(rulebook.rules[at]) }
}

pub spec fn Sample.meets_rule(self, rule: Rule) -> Bool {
  any way in rule.ways { @meets_all(rule.conditions) and @meets_all(way) }
}

pub spec fn Sample.meets_all(self, conditions: [Condition]) -> Bool {
  every condition in conditions { @meets(condition) }
}

pub spec fn Sample.meets(self, condition: Condition) -> Bool {
  condition.holds_at(@total(condition.total))
}

pub spec fn Sample.total(self, total: Total) -> Fraction {
  weights = exact_weights(@catalog, @product, total)
  match total.measure {
    :sum if total.left_out.is_empty() => @scenario.total(weights)
    :sum => @scenario.figure(weights, kept(@product, total))
    :largest_single => @scenario.largest(weights, weights.size)
  }
}

// Whether the total keeps each of the product's ingredients.
pub spec fn kept(product: Composition, total: Total) -> [Bool] {
  product.names[..product.ingredient_count].map(name => not total.left_out.has(name))
}

// What each of the product's ingredients would total by itself. One that's left out adds nothing.
pub spec fn exact_weights(catalog: Catalog, product: Composition, total: Total) -> [Fraction] {
  product.names[..product.ingredient_count].map(name => match catalog.ingredients.get(name) {
    some(attributes) if not total.left_out.has(name) =>
      total.exact_weight(attributes, total.weights.size)
    else => Fraction { top: 0, bottom: 1 }
  })
}
