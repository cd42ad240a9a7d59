// What `assess` and a rulebook refuse, and what they say. A catalog's refusals are tested in
// src/catalog.tests, and faults in a rulebook's labels in src/rules.tests.

import mixlabels {
  Catalog, CatalogError, Comparison, Condition, Ingredient, NotAnIngredient, NothingLeft, Ratio,
  Rule, RuleError, Rulebook, Total, UndeclaredAttribute, UnknownProduct, assess, flatten, percent,
  whole,
}

import /src/helpers { abc, mix }
import ./fixtures { bakery, organic, organic_figure, sourdough, verdict_for }

test "a misspelled attribute doesn't earn a label" {
  expect verdict_for(
    [mix("top", [("a", 100, 100)])],
    [Total.of("A").at_most(whole(0))],
  ) fails UndeclaredAttribute { label: "label", attribute: "A" }
}

test "a misspelled attribute is refused wherever it is in the rulebook" {
  (rule, condition, weight) = (each(0..3), each(0..3), each(0..3))
  factor = whole(each(0, 1))
  book = List.filled_by(3, rule_at => {
    conditions = List.filled_by(3, condition_at => {
      weights: List<(Text, Ratio)> = List.filled_by(3, weight_at => {
        is_misspelled = (rule_at, condition_at, weight_at) == (rule, condition, weight)
        (Text(if is_misspelled { "nust" } else { "b" }), factor)
      })

      Total.weighted(weights).at_most(whole(0))
    })

    Rule { label: "free {rule_at}", conditions }
  })

  _ = assess(abc([]), "a", Rulebook(book)) catch e {
    expect "{e}" == "free {rule} depends on nust, which the catalog doesn't declare"
    return
  }

  panic("the misspelling was accepted")
}

test "a misspelled attribute is refused even after a way that's always met" {
  rule = Rule { label: "label", ways: [[], [Total.of("nust").more_than(whole(0))]] }
  expect assess(abc([]), "a", Rulebook([rule])) fails UndeclaredAttribute {
    label: "label",
    attribute: "nust",
  }
}

// Puts the condition in one of the places that a rulebook has for it.
fn rules_with(condition: Condition, is_in_way: Bool) -> List<Rule> {
  conditions: List<Condition> = [organic_figure.at_least(percent(95)), condition]
  label: Text = "organic"
  [
    Rule { label: "plain" },
    if is_in_way { Rule { label, ways: [[], conditions] } } else { Rule { label, conditions } },
  ]
}

test "only a basic ingredient of the catalog can be left out" {
  name: Text = each("watr", "starter", "top", "organic", "Water", "")
  condition = organic.leaving_out(["salt", name, "water"]).at_least(percent(95))
  rulebook = Rulebook(rules_with(condition, each(true, false)))
  _ = assess(sourdough(), "top", rulebook) catch NotAnIngredient(refusal) {
    expect refusal == NotAnIngredient { label: "organic", name }
    return
  }

  panic("the name was accepted")
}

test "a largest single amount can't leave anything out" {
  total = each(
    organic.largest_single().leaving_out(["water"]),
    organic.leaving_out(["water"]).largest_single(),
    organic.leaving_out(["vinegar"]).largest_single(),
  )

  rules = rules_with(total.at_least(percent(95)), each(true, false))
  expect Rulebook(rules) fails :largest_leaves_out("organic")
}

test "a product that isn't in the catalog gets no labels and no contents" {
  catalog = abc([mix("top", [("a", 100, 100)])])
  name = each("Top", "top ", "")
  expect assess(catalog, name, Rulebook([])) fails UnknownProduct { .. }
  expect flatten(catalog, name) fails UnknownProduct { .. }
}

test "a product that may be nothing but what's left out is refused" {
  top = each(
    mix("top", [("water", 97, 97), ("salt", 3, 3)]),
    mix("top", [("flour", 0, 2), ("water", 0, 100)]),
  )

  comparison = each(Comparison.all)
  condition = Condition { total: organic_figure, comparison, threshold: whole(0) }
  rulebook = Rulebook([Rule { label: "plain" }, Rule { label: "organic", ways: [[], [condition]] }])
  expect assess(bakery([top]), "top", rulebook) fails NothingLeft { label: "organic" }
  expect assess(bakery([]), "salt", rulebook) fails NothingLeft { label: "organic" }
}

test "a label that has no figure costs a product its other labels too" {
  ingredients = [
    Ingredient { name: "nuts", attributes: [("nuts", whole(1)), ("organic", whole(1))] },
    Ingredient { name: "water" },
  ]

  drink = mix("drink", [("nuts", 0, 2), ("water", 0, 100)])
  catalog = Catalog(["nuts", "organic"], ingredients, [drink])
  nuts = Rule { label: "contains nuts", conditions: [Total.of("nuts").more_than(whole(0))] }
  expect assess(catalog, "drink", Rulebook([nuts])).labels(:uncertain) == ["contains nuts"]

  conditions: List<Condition> = [organic.leaving_out(["water"]).at_least(percent(95))]
  rulebook = Rulebook([nuts, Rule { label: "organic", conditions }])
  expect assess(catalog, "drink", rulebook) fails NothingLeft { label: "organic" }
}

test "a refusal says what's wrong" {
  expect "{UnknownProduct { name: "bar" }}" == "bar isn't in the catalog"
  expect "{UndeclaredAttribute { label: "nut free", attribute: "nut" }}"
    == "nut free depends on nut, which the catalog doesn't declare"
  expect "{NotAnIngredient { label: "organic", name: "watr" }}"
    == "organic leaves out watr, which isn't one of the catalog's basic ingredients"
  expect "{RuleError.largest_leaves_out("mild")}"
    == "mild leaves ingredients out of a largest single amount"
  expect "{NothingLeft { label: "organic" }}"
    == "organic leaves out ingredients that may be all of the product"
  expect "{RuleError.unknown_label("gold", "sliver")}" == "gold replaces sliver, which has no rule"
  expect "{RuleError.repeated_label("gold")}" == "gold has two rules"
  expect "{RuleError.no_ways("gold")}" == "gold has no way to be earned"
  expect "{RuleError.cycle(["gold", "silver"])}" == "these labels replace themselves: gold, silver"
  expect "{CatalogError.repeated_attribute("almond", "nuts")}" == "almond has nuts twice"
  expect "{CatalogError.undeclared_attribute("almond", "nut")}"
    == "almond has nut, which isn't declared"
}

// Three labels that each need 95% organic. Only the second and third can be misspelled.
fn paste_rules(left_out: Text, attribute: Str) -> Rulebook {
  Rulebook([
    Rule { label: "first", conditions: [organic.leaving_out(["water"]).at_least(percent(95))] },
    Rule { label: "second", conditions: [organic.leaving_out([left_out]).at_least(percent(95))] },
    Rule { label: "third", conditions: [Total.of(attribute).at_least(percent(95))] },
  ])
}

test "an attribute is refused first, then a name that's left out, the product and a figure" {
  catalog = bakery([mix("paste", [("flour", 0, 2), ("water", 0, 100)])])
  expect assess(catalog, "past", paste_rules("watr", "orgnic")) fails UndeclaredAttribute {
    label: "third",
    attribute: "orgnic",
  }

  expect assess(catalog, "past", paste_rules("watr", "organic")) fails NotAnIngredient {
    label: "second",
    name: "watr",
  }

  mended = paste_rules("water", "organic")
  expect assess(catalog, "past", mended) fails UnknownProduct { name: "past" }
  expect assess(catalog, "paste", mended) fails NothingLeft { label: "first" }
}

test "a rule with no ways is refused first, then a largest amount, and then a repeated label" {
  gold = Rule { label: "gold" }
  largest = organic.largest_single().leaving_out(["water"])
  mild = Rule { label: "mild", conditions: [largest.at_most(percent(1))] }
  expect Rulebook([gold, gold, mild, Rule { label: "never", ways: [] }]) fails :no_ways("never")
  expect Rulebook([gold, gold, mild]) fails :largest_leaves_out("mild")
  expect Rulebook([gold, gold]) fails :repeated_label("gold")
}
