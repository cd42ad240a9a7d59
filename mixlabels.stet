// Decides which labels a nested composition earns, from threshold rules over its ingredients'
// shares.

pub module

import ./src/catalog
import ./src/composition { Composition }
import ./src/interval
import ./src/ratio
import ./src/shares

// Numbers.
pub type Ratio = ratio.Ratio
pub type Interval = interval.Interval

// What things are made of.
pub type Ingredient = catalog.Ingredient
pub type Mixture = catalog.Mixture
pub type Part = catalog.Part
pub type Catalog = catalog.Catalog
pub type CatalogError = catalog.CatalogError
pub type UnknownProduct = composition.UnknownProduct

// Returns n hundredths.
pub fn percent(n: Int) -> Ratio { ratio.percent(n) }

// Returns a whole number as a Ratio.
pub fn whole(n: Int) -> Ratio { ratio.whole(n) }

pub fn fraction(numerator: Int, denominator: Int) -> Ratio {
  require denominator > 0

  ratio.fraction(numerator, denominator)
}

// A basic ingredient, and its share of a product over all of its routes.
pub data Content { ingredient: Text, share: Interval }

// Lists the basic ingredients that a product can contain, by their greatest share and then by name.
pub fn flatten(products: Catalog, product: Str) -> List<Content> fails UnknownProduct {
  nested = Composition(products, product)
  all = shares.of_nodes(nested)
  var contents = List.filled_by(nested.ingredient_count, node => {
    Content { ingredient: nested.names[node], share: all[node] }
  })

  contents.sort_by(content => content.ingredient[..])
  contents.sort_with((a, b) => a.share.high.compare(b.share.high) > 0)
  contents
}
