// Why no scenario's total is outside the range that `Composition.total` returns.

part of composition

spec fn is_same_range(proportion: Interval, limits: Limits, whole: Int) -> Bool {
  proportion.low.equals(limits.low.value(), whole)
    and proportion.high.equals(limits.high.value(), whole)
}

// Whether a mixture's whole numbers stand for its proportions, given the earlier denominators.
spec fn Blend.fits(self, earlier: [Integer], denominator: Int) -> Bool {
  whole = @recipe.whole.value()
  whole > 0
    and denominator > 0
    and @recipe.parts.size == @links.size
    and every at in 0..@links.size {
      link = @links[at]
      link.node < earlier.size
        and link.scale.value() > 0
        and whole * link.scale.value() * earlier[link.node].value() == denominator
        and is_same_range(link.proportion, @recipe.parts[at], whole)
    }
}

spec fn are_consistent(blends: [Blend], denominators: [Integer], first: Int) -> Bool {
  first >= 0
    and denominators.size == first + blends.size
    and (every each in denominators { each.value() > 0 })
    and (every node in 0..first { denominators[node].value() == 1 })
    and every at in 0..blends.size {
      blends[at].fits(denominators[..first + at], denominators[first + at].value())
    }
}

spec fn Blend.scaled(self, earlier: [Integer]) -> [Int] {
  @links.map(link => if link.node < earlier.size {
    earlier[link.node].value() * link.scale.value()
  } else {
    0
  })
}

spec fn Blend.has_floor(self, earlier: [Integer], floor: Int) -> Bool {
  @recipe.has_floor(@scaled(earlier), floor)
}

// Whether the value of each of the first `count` mixtures is a floor, given the values before it.
spec fn are_floors(blends: [Blend], values: [Integer], first: Int, count: Int) -> Bool {
  first >= 0 and count <= blends.size and first + count <= values.size and every at in 0..count {
    blends[at].has_floor(values[..first + at], values[first + at].value())
  }
}

// If the ingredients' values are their weights times a factor, then no node's value is more than
// its total times that factor.
proof fn floor_holds(
  product: Composition,
  scenario: Scenario,
  weights: [Ratio],
  values: [Integer],
  factor: Int,
  node: Int,
) {
  require product.allows(scenario, weights),
    0 <= node < values.size,
    values.size == product.names.size
  require are_floors(product.blends, values, product.ingredient_count, product.blends.size)
  require every at in 0..weights.size { weights[at].equals(values[at].value(), factor) }
  decreases node

  claim values[node].value() * scenario.unit
    <= factor * scenario.totals[node] * product.denominators[node].value()

  if node >= product.ingredient_count {
    at = node - product.ingredient_count
    prove every inner in 0..node {
      values[inner].value() * scenario.unit
        <= factor * scenario.totals[inner] * product.denominators[inner].value()
    } by {
      floor_holds(product, scenario, weights, values, factor, inner)
    }

    mixture_keeps_floor(
      product.blends[at],
      scenario.pours[at],
      scenario.totals,
      scenario.unit,
      factor,
      values[..node],
      product.denominators[..node],
      values[node].value(),
      product.denominators[node].value(),
      scenario.totals[node],
    )
  }
}

// One step of that: a mixture keeps the bound if all of the nodes before it do.
proof fn mixture_keeps_floor(
  blend: Blend,
  pour: Pour,
  totals: [Int],
  unit: Int,
  factor: Int,
  values: [Integer],
  denominators: [Integer],
  floor: Int,
  denominator: Int,
  total: Int,
) {
  require unit > 0, values.size == denominators.size, values.size <= totals.size
  require blend.fits(denominators, denominator),
    blend.has_floor(values, floor),
    blend.gives(pour, totals, total)
  require every inner in 0..values.size {
    values[inner].value() * unit <= factor * totals[inner] * denominators[inner].value()
  }

  claim floor * unit <= factor * total * denominator

  whole = blend.recipe.whole.value()
  count = blend.links.size
  floors = blend.scaled(values)
  part_totals = blend.links.map(link => totals.get(link.node) else 0)

  prove blend.recipe.allows(pour)
  prove every at in 0..count {
    floors[at] * (whole * unit) <= part_totals[at] * (factor * denominator)
  }

  worth_grows(pour.amounts, floors, whole * unit, part_totals, factor * denominator, count)
}

// Amounts are worth no less if no value is less. `x` and `y` bring the values to the same unit.
proof fn worth_grows(amounts: [Int], lesser: [Int], x: Int, greater: [Int], y: Int, count: Int) {
  require 0 <= count <= amounts.size, lesser.size == amounts.size, greater.size == amounts.size
  require every at in 0..amounts.size { amounts[at] >= 0 and lesser[at] * x <= greater[at] * y }
  decreases count

  claim worth(amounts, lesser, count) * x <= worth(amounts, greater, count) * y

  if count > 0 { worth_grows(amounts, lesser, x, greater, y, count - 1) }
}
