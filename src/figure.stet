// The figure of a total that leaves some ingredients out: what the others add, divided by their
// combined share.
//
// Blending in something whose weight is t moves a total toward t, and never past it. So a figure is
// on the same side of t as the plain total in which each ingredient that's left out has the weight
// t. That turns each question about a figure into one about a plain total.

part proofs/figure

import big { Integer }

import ./composition { Composition, Scenario, weighted_sum }
import ./interval { Interval }
import ./meaning
import ./ratio { Fraction, Ratio, whole }
import ./recipe { worth }
import ./rules { Total }
import ./simplex { dot }

// Each ingredient's weight and whether it's kept, by its node. One that's left out weighs 0.
pub data Figure { weights: List<Ratio>, is_kept: List<Bool> }
  where weights.size == is_kept.size
    and every node in 0..weights.size { is_kept[node] or weights[node].sign() == 0 }

pub spec fn Figure.value_in(self, scenario: Scenario) -> Fraction {
  scenario.figure(ratio.values_of(@weights), @is_kept)
}

// Says whether the total keeps each of the product's ingredients, by its node.
pub fn kept_by(total: Total, product: Composition) -> List<Bool> {
  claim result == meaning.kept(product, total)

  product.names[..product.ingredient_count].map(name => not total.left_out.has(name))
}

// Whether all proportions have some of the ingredients that are kept, and so have a figure.
pub fn always_keeps_some(product: Composition, is_kept: [Bool]) -> Bool {
  claim every scenario: Scenario {
    if result and product.allows(scenario) { scenario.kept_amount(is_kept) > 0 }
  }

  product.least_worth(ones_where(is_kept)).sign() > 0
}

fn ones_where(flags: [Bool]) -> List<Integer> {
  flags.map(flag => Integer.from_int(if flag { 1 } else { 0 }))
}

// Returns the weights of a plain total that's on the same side of `level` as the figure is.
pub fn Figure.weights_at(self, level: Ratio) -> List<Ratio> {
  claim result.size == @weights.size
  claim every scenario: Scenario {
    if scenario.is_whole(@weights.size) and scenario.kept_amount(@is_kept) > 0 {
      are_on_same_side(@value_in(scenario), scenario.total(ratio.values_of(result)), level.value())
    }
  }

  weights =
    List.filled_by(@weights.size, node => if @is_kept[node] { @weights[node] } else { level })

  prove every scenario: Scenario {
    if scenario.is_whole(@weights.size) and scenario.kept_amount(@is_kept) > 0 {
      are_on_same_side(@value_in(scenario), scenario.total(ratio.values_of(weights)), level.value())
    }
  } by {
    keeps_side(
      scenario,
      ratio.values_of(@weights),
      @is_kept,
      level.value(),
      ratio.values_of(weights),
    )
  }

  weights
}

// Returns the least and the most that the figure can be. Some proportions reach each end. Dividing
// the range of the total by that of the share would give a wider one, since they vary together.
pub fn Figure.range(self, product: Composition) -> Interval {
  require @weights.size == product.ingredient_count, always_keeps_some(product, @is_kept)

  claim every scenario: Scenario {
    if product.allows(scenario) {
      scenario.kept_amount(@is_kept) > 0 and result.has(@value_in(scenario))
    }
  }

  negated = Figure { ..self, weights: @weights.map(weight => weight.neg()) }
  (low, high) = (@least(product), negated.least(product).neg())

  // The search isn't proved, so each end has to pass this check, which is.
  if product.total(@weights_at(low)).low != low or product.total(@weights_at(high)).high != high {
    panic("no batch's figure is past the ends that were found")
  }

  prove every scenario: Scenario {
    if product.allows(scenario) { scenario.is_whole(@weights.size) }
  } by {
    composition.nothing_is_lost(product, scenario)
  }

  Interval { low, high }
}

// This is Dinkelbach's method. If any batch's figure is below a level, then so is that of the batch
// that's cheapest at that level's weights, which gives the next level to try.
fn Figure.least(self, product: Composition) -> Ratio {
  var level = @of_cheapest_at(product, whole(0))

  // allow(may-not-terminate): each pass finds a lower one of the product's extreme batches.
  loop {
    next = @of_cheapest_at(product, level)
    if next.compare(level) >= 0 { return level }
    level = next
  }
}

// Returns the figure of the batch whose total is least at this level's weights.
fn Figure.of_cheapest_at(self, product: Composition, level: Ratio) -> Ratio {
  batch = product.cheapest_batch(ratio.over_one_denominator(@weights_at(level)).numerators)
  scaled = ratio.over_one_denominator(@weights)
  Ratio(dot(scaled.numerators, batch), dot(ones_where(@is_kept), batch).mul(scaled.denominator))
}
