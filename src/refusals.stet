// Refuses a rulebook that has no meaning for a catalog or for a product. Each refusal is followed
// by what it takes to avoid it, and by the check.

import ./catalog { Catalog }
import ./composition { Composition }
import ./figure { kept_by }
import ./rules { Rule, Rulebook, Total }

// The label weighs this attribute, which is likely misspelled.
pub data UndeclaredAttribute { label: Text, attribute: Text }

pub UndeclaredAttribute is Shown {
  fn text(self) -> Text {
    "{@label} depends on {@attribute}, which the catalog doesn't declare"
  }
}

// Whether the catalog declares every attribute that the rules name.
pub spec fn are_declared(catalog: Catalog, rules: [Rule]) -> Bool {
  every rule in rules {
    every way in rule.ways {
      every condition in rule.conditions + way {
        every weight in condition.total.weights { catalog.attributes.has(weight.0) }
      }
    }
  }
}

pub fn check_attributes(catalog: Catalog, rulebook: Rulebook) fails UndeclaredAttribute {
  claim succeeds == are_declared(catalog, rulebook.rules)

  for rule in rulebook.rules {
    for total in rule.totals() {
      if total.weights.first_where(weight => not catalog.attributes.has(weight.0)) is some(weight) {
        fail UndeclaredAttribute { label: rule.label, attribute: weight.0 }
      }
    }
  }
}

// The label leaves out this name, which is a mixture's or isn't in the catalog.
pub data NotAnIngredient { label: Text, name: Text }

pub NotAnIngredient is Shown {
  fn text(self) -> Text {
    "{@label} leaves out {@name}, which isn't one of the catalog's basic ingredients"
  }
}

// Whether every name that the rules leave out is that of a basic ingredient.
pub spec fn leave_out_ingredients(catalog: Catalog, rules: [Rule]) -> Bool {
  every rule in rules {
    every way in rule.ways {
      every condition in rule.conditions + way {
        condition.total.left_out.keys().all(name => catalog.ingredients.has(name))
      }
    }
  }
}

pub fn check_left_out(catalog: Catalog, rulebook: Rulebook) fails NotAnIngredient {
  claim succeeds == leave_out_ingredients(catalog, rulebook.rules)

  for rule in rulebook.rules {
    for total in rule.totals() {
      names = total.left_out.keys()
      if names.first_where(name => not catalog.ingredients.has(name)) is some(name) {
        fail NotAnIngredient { label: rule.label, name }
      }
    }
  }
}

// The label depends on a total that may leave out all of the product, and would then be 0 over 0.
pub data NothingLeft { label: Text }

pub NothingLeft is Shown {
  fn text(self) -> Text {
    "{@label} leaves out ingredients that may be all of the product"
  }
}

// Whether each total either leaves nothing out, or is found to keep some of the product.
pub spec fn have_figures(product: Composition, rules: [Rule]) -> Bool {
  every rule in rules {
    every way in rule.ways {
      every condition in rule.conditions + way {
        condition.total.left_out.is_empty()
          or figure.always_keeps_some(product, kept_by(condition.total, product))
      }
    }
  }
}

// Where nothing is left there's no figure, so no verdict could be true of all proportions.
pub fn check_figures(product: Composition, rulebook: Rulebook) fails NothingLeft {
  claim succeeds == have_figures(product, rulebook.rules)

  for rule in rulebook.rules {
    if not rule.totals().all(total => has_figure(total, product)) {
      fail NothingLeft { label: rule.label }
    }
  }
}

fn has_figure(total: Total, product: Composition) -> Bool {
  total.left_out.is_empty() or figure.always_keeps_some(product, kept_by(total, product))
}
