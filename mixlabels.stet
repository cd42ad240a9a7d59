// Decides which labels a nested composition earns, from threshold rules over its ingredients'
// shares.

pub module

import ./src/catalog
import ./src/interval
import ./src/ratio

// Numbers.
pub type Ratio = ratio.Ratio
pub type Interval = interval.Interval

// What things are made of.
pub type Ingredient = catalog.Ingredient
pub type Mixture = catalog.Mixture
pub type Part = catalog.Part
pub type Catalog = catalog.Catalog
pub type CatalogError = catalog.CatalogError

// Returns n hundredths.
pub fn percent(n: Int) -> Ratio { ratio.percent(n) }

// Returns a whole number as a Ratio.
pub fn whole(n: Int) -> Ratio { ratio.whole(n) }

pub fn fraction(numerator: Int, denominator: Int) -> Ratio {
  require denominator > 0

  ratio.fraction(numerator, denominator)
}
