// Why no scenario's total is outside the range that `Composition.total` returns.

part of composition

spec fn is_same_range(proportion: Interval, limits: Limits, whole: Int) -> Bool {
  proportion.low.equals(limits.low.value(), whole)
    and proportion.high.equals(limits.high.value(), whole)
}

// Whether a mixture's whole numbers stand for its proportions, given the earlier denominators.
spec fn Blend.fits(self, earlier: [Integer], denominator: Int) -> Bool {
  whole = @recipe.whole.value()
  whole > 0
    and denominator > 0
    and @recipe.parts.size == @links.size
    and every at in 0..@links.size {
      link = @links[at]
      link.node < earlier.size
        and link.scale.value() > 0
        and whole * link.scale.value() * earlier[link.node].value() == denominator
        and is_same_range(link.proportion, @recipe.parts[at], whole)
    }
}

spec fn are_consistent(blends: [Blend], denominators: [Integer], first: Int) -> Bool {
  first >= 0
    and denominators.size == first + blends.size
    and (every each in denominators { each.value() > 0 })
    and (every node in 0..first { denominators[node].value() == 1 })
    and every at in 0..blends.size {
      blends[at].fits(denominators[..first + at], denominators[first + at].value())
    }
}

spec fn Blend.scaled(self, earlier: [Integer]) -> [Int] {
  @links.map(link => if link.node < earlier.size {
    earlier[link.node].value() * link.scale.value()
  } else {
    0
  })
}

spec fn Blend.has_floor(self, earlier: [Integer], floor: Int) -> Bool {
  @recipe.has_floor(@scaled(earlier), floor)
}

// Whether the value of each of the first `count` mixtures is a floor, given the values before it.
spec fn are_floors(blends: [Blend], values: [Integer], first: Int, count: Int) -> Bool {
  first >= 0 and count <= blends.size and first + count <= values.size and every at in 0..count {
    blends[at].has_floor(values[..first + at], values[first + at].value())
  }
}

// Each node's total, times the scenario's unit, if only the first `count` ingredients have weights.
spec fn node_totals(scenario: Scenario, weights: [Int], count: Int, size: Size) -> [Int] {
  claim result.size == size

  if count <= 0 or count > weights.size or count > scenario.shares.size {
    return range_list(0, size).map(_ => 0)
  }

  before = node_totals(scenario, weights, count - 1, size)
  range_list(0, size).map(node => {
    (before.get(node) else 0) + weights[count - 1] * (scenario.shares[count - 1].get(node) else 0)
  })
}

// Totals mix as shares do, from the ingredients' weights up to what the product's batch is worth.
proof fn totals_mix(product: Composition, scenario: Scenario, weights: [Int], count: Int) {
  require product.allows(scenario), weights.size == product.ingredient_count
  require 0 <= count <= weights.size
  decreases count

  spec totals = node_totals(scenario, weights, count, product.names.size)
  claim product.mixes(scenario.pours, totals)
  claim every node in 0..weights.size {
    totals[node] == if node < count { weights[node] * scenario.unit } else { 0 }
  }

  claim totals[totals.size - 1] == worth(scenario.batch(), weights, count)

  if count == 0 {
    // With no weights every total is 0, which mixes in any proportions.
    prove every node in 0..totals.size { totals[node] == 0 }
  } else {
    totals_mix(product, scenario, weights, count - 1)
    before = node_totals(scenario, weights, count - 1, product.names.size)
    shares = scenario.shares[count - 1]

    prove every at in 0..product.blends.size {
      product.blends[at].gives(scenario.pours[at], totals, totals[weights.size + at])
    } by {
      mixing_is_linear(
        product.blends[at],
        scenario.pours[at],
        before,
        weights[count - 1],
        shares,
        totals,
        weights.size + at,
      )
    }
  }
}

proof fn mixing_is_linear(
  blend: Blend,
  pour: Pour,
  first: [Int],
  factor: Int,
  second: [Int],
  levels: [Int],
  node: Int,
) {
  require pour.amounts.size == blend.links.size, 0 <= node < levels.size
  require first.size == levels.size, second.size == levels.size
  require every at in 0..levels.size { levels[at] == first[at] + factor * second[at] }
  require blend.gives(pour, first, first[node]), blend.gives(pour, second, second[node])

  claim blend.gives(pour, levels, levels[node])

  recipe.worth_is_linear(
    pour.amounts,
    blend.part_levels(first),
    factor,
    blend.part_levels(second),
    blend.part_levels(levels),
    blend.links.size,
  )
}

// In any scenario, the ingredients' combined shares make up the whole product.
pub proof fn nothing_is_lost(product: Composition, scenario: Scenario) {
  require product.allows(scenario)

  claim scenario.is_whole(product.ingredient_count)

  ones = scenario.batch().map(_ => 1)
  totals_mix(product, scenario, ones, ones.size)
  totals = node_totals(scenario, ones, ones.size, product.names.size)
  level_is_even(product, scenario.pours, totals, scenario.unit, totals.size - 1)
}

// If all of the ingredients have the same level, so does each mixture.
proof fn level_is_even(product: Composition, pours: [Pour], levels: [Int], level: Int, node: Int) {
  require product.mixes(pours, levels), 0 <= node < levels.size
  require every at in 0..pours.size { product.blends[at].allows(pours[at]) }
  require every at in 0..product.ingredient_count { levels[at] == level }
  decreases node

  claim levels[node] == level

  if node >= product.ingredient_count {
    at = node - product.ingredient_count
    blend = product.blends[at]
    prove every inner in 0..node { levels[inner] == level } by {
      level_is_even(product, pours, levels, level, inner)
    }

    recipe.worth_at_one_value(pours[at].amounts, blend.part_levels(levels), level, blend.links.size)
  }
}

// In any scenario, no ingredient has less than none of the product.
pub proof fn no_share_is_negative(product: Composition, scenario: Scenario) {
  require product.allows(scenario)

  claim every share in scenario.batch() { share >= 0 }

  prove every node in 0..product.ingredient_count { scenario.batch()[node] >= 0 } by {
    no_level_is_negative(product, scenario.pours, scenario.shares[node], product.names.size - 1)
  }
}

proof fn no_level_is_negative(product: Composition, pours: [Pour], levels: [Int], node: Int) {
  require product.mixes(pours, levels), 0 <= node < levels.size
  require every at in 0..pours.size { product.blends[at].allows(pours[at]) }
  require every at in 0..product.ingredient_count { levels[at] >= 0 }
  decreases node

  claim levels[node] >= 0

  if node >= product.ingredient_count {
    prove every inner in 0..node { levels[inner] >= 0 } by {
      no_level_is_negative(product, pours, levels, inner)
    }
  }
}

// A sum of fractions can be worked out in whole numbers, once its weights have one denominator.
pub proof fn sum_is_worth(
  batch: [Int],
  unit: Int,
  weights: [Fraction],
  numerators: [Int],
  denominator: Int,
  count: Int,
) {
  require unit > 0, denominator > 0
  require 0 <= count <= batch.size, weights.size == batch.size, numerators.size == batch.size
  require every at in 0..batch.size {
    weights[at].is_same(Fraction { top: numerators[at], bottom: denominator })
  }

  decreases count

  spec sum = Fraction { top: worth(batch, numerators, count), bottom: unit * denominator }
  claim weighted_sum(batch, unit, weights, count).is_same(sum)

  if count > 0 {
    sum_is_worth(batch, unit, weights, numerators, denominator, count - 1)
  }
}

// If the ingredients' values are their totals, then no node's value is more than its total.
proof fn floor_holds(
  product: Composition,
  pours: [Pour],
  totals: [Int],
  unit: Int,
  values: [Integer],
  node: Int,
) {
  require unit > 0, 0 <= node < values.size, values.size == product.names.size
  require product.mixes(pours, totals)
  require every at in 0..pours.size { product.blends[at].allows(pours[at]) }
  require are_floors(product.blends, values, product.ingredient_count, product.blends.size)
  require every at in 0..product.ingredient_count { totals[at] == values[at].value() * unit }
  decreases node

  claim values[node].value() * unit <= totals[node] * product.denominators[node].value()

  if node >= product.ingredient_count {
    at = node - product.ingredient_count
    prove every inner in 0..node {
      values[inner].value() * unit <= totals[inner] * product.denominators[inner].value()
    } by {
      floor_holds(product, pours, totals, unit, values, inner)
    }

    mixture_keeps_floor(
      product.blends[at],
      pours[at],
      totals,
      unit,
      values[..node],
      product.denominators[..node],
      values[node].value(),
      product.denominators[node].value(),
      totals[node],
    )
  }
}

// One step of that: a mixture keeps the bound if all of the nodes before it do.
proof fn mixture_keeps_floor(
  blend: Blend,
  pour: Pour,
  totals: [Int],
  unit: Int,
  values: [Integer],
  denominators: [Integer],
  floor: Int,
  denominator: Int,
  total: Int,
) {
  require unit > 0, values.size == denominators.size, values.size <= totals.size
  require blend.fits(denominators, denominator),
    blend.has_floor(values, floor),
    blend.allows(pour),
    blend.gives(pour, totals, total)
  require every inner in 0..values.size {
    values[inner].value() * unit <= totals[inner] * denominators[inner].value()
  }

  claim floor * unit <= total * denominator

  whole = blend.recipe.whole.value()
  count = blend.links.size
  floors = blend.scaled(values)
  part_totals = blend.part_levels(totals)

  prove blend.recipe.allows(pour)
  prove every at in 0..count { floors[at] * (whole * unit) <= part_totals[at] * denominator } by {
    node = blend.links[at].node
    mul_monotonic(
      values[node].value() * unit,
      totals[node] * denominators[node].value(),
      whole * blend.links[at].scale.value(),
    )
  }

  worth_grows(pour.amounts, floors, whole * unit, part_totals, denominator, count)
}

// Amounts are worth no less if no value is less. `x` and `y` bring the values to the same unit.
proof fn worth_grows(amounts: [Int], lesser: [Int], x: Int, greater: [Int], y: Int, count: Int) {
  require 0 <= count <= amounts.size, lesser.size == amounts.size, greater.size == amounts.size
  require every at in 0..amounts.size { amounts[at] >= 0 and lesser[at] * x <= greater[at] * y }
  decreases count

  claim worth(amounts, lesser, count) * x <= worth(amounts, greater, count) * y

  if count > 0 { worth_grows(amounts, lesser, x, greater, y, count - 1) }
}
