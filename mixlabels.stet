// Decides which labels a nested composition earns, from threshold rules over its ingredients'
// shares.

pub module

import ./src/ratio

pub type Ratio = ratio.Ratio

// Returns n hundredths.
pub fn percent(n: Int) -> Ratio { ratio.percent(n) }

// Returns a whole number as a Ratio.
pub fn whole(n: Int) -> Ratio { ratio.whole(n) }

pub fn fraction(numerator: Int, denominator: Int) -> Ratio {
  require denominator > 0

  ratio.fraction(numerator, denominator)
}
