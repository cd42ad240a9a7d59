// Decides which labels a nested composition earns, from threshold rules over its ingredients'
// shares.

pub module

import ./src/assessment
import ./src/catalog
import ./src/composition { Composition }
import ./src/contributors
import ./src/interval
import ./src/ratio
import ./src/refusals
import ./src/report
import ./src/routes
import ./src/rules
import ./src/shares

// Numbers.
pub type Ratio = ratio.Ratio
pub type Interval = interval.Interval
pub type Fraction = ratio.Fraction  // Only claims use this.

// What things are made of.
pub type Ingredient = catalog.Ingredient
pub type Mixture = catalog.Mixture
pub type Part = catalog.Part
pub type Catalog = catalog.Catalog
pub type CatalogError = catalog.CatalogError
pub type UnknownProduct = composition.UnknownProduct

// When labels apply.
pub type Total = rules.Total
pub type Measure = rules.Measure
pub type Comparison = rules.Comparison
pub type Condition = rules.Condition
pub type Rule = rules.Rule
pub type Rulebook = rules.Rulebook
pub type RuleError = rules.RuleError
pub type UndeclaredAttribute = refusals.UndeclaredAttribute
pub type NotAnIngredient = refusals.NotAnIngredient
pub type NothingLeft = refusals.NothingLeft

// The answers.
pub type Verdict = rules.Verdict
pub type Assessment = report.Assessment
pub type Outcome = report.Outcome
pub type Way = report.Way
pub type Finding = report.Finding
pub type Contributor = contributors.Contributor
pub type Route = routes.Route
pub type Detail = contributors.Detail

// Decides each of the rulebook's labels for a product. `products` is the catalog, and `product` is
// the name of one of its mixtures or ingredients.
pub fn assess(
  products: Catalog,
  product: Str,
  rulebook: Rulebook,
  detail: Detail = Detail {},
) -> Assessment fails UnknownProduct | UndeclaredAttribute | NotAnIngredient | NothingLeft {
  // Callers get the answer that the claims in src/assessment.stet are about, and it's unchanged.
  claim succeeds == (assessment.assess(products, product, rulebook, detail) returns _)
  claim if succeeds and assessment.assess(products, product, rulebook, detail) returns proved {
    identical(result, proved)
  }

  assessment.assess(products, product, rulebook, detail)
}

// Returns n hundredths.
pub fn percent(n: Int) -> Ratio { ratio.percent(n) }

// Returns a whole number as a Ratio.
pub fn whole(n: Int) -> Ratio { ratio.whole(n) }

pub fn fraction(numerator: Int, denominator: Int) -> Ratio {
  require denominator > 0

  ratio.fraction(numerator, denominator)
}

// A basic ingredient, and its share of a product over all of its routes.
pub data Content { ingredient: Text, share: Interval }

// Lists the basic ingredients that a product can contain, by their greatest share and then by name.
pub fn flatten(products: Catalog, product: Str) -> List<Content> fails UnknownProduct {
  nested = Composition(products, product)
  all = shares.of_ingredients(nested, nested.ingredients())
  var contents = all.map((node, share) => Content { ingredient: nested.names[node], share })
  contents.sort_by(content => content.ingredient[..])
  contents.sort_with((a, b) => a.share.high.compare(b.share.high) > 0)
  contents
}
