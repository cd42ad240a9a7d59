// One product and everything inside it, as a graph whose arithmetic is all in whole numbers.
//
// The nodes are numbered with the basic ingredients first, and then the mixtures from the inside
// out, so the product is last. What a unit of a node is worth is kept as a numerator over that
// node's fixed denominator, so that a pass over the graph never has to reduce a fraction.

part proofs/composition

import big { Integer }
import graph

import ./catalog { Catalog, Part }
import ./interval { Interval }
import ./ratio { Fraction, Ratio }
import ./recipe { Limits, Pour, Recipe, worth }

// One part of a mixture. `scale` brings that node's numerator to the denominator that all of the
// mixture's parts share.
pub data Link { node: Size, proportion: Interval, scale: Integer }

// A mixture. Its links and its recipe's parts are in the same order, and `total` is the sum of
// those parts' limits.
pub data Blend { links: List<Link>, recipe: Recipe, total: Limits }

// Where a node is used: a mixture's node, and a position among that mixture's parts.
pub data Place { mixture: Size, part: Size }

pub type Composition {
  pub readonly names: List<Text>,
  pub readonly denominators: List<Integer>,
  pub readonly ingredient_count: Size,
  // The nodes that come after the ingredients.
  pub readonly blends: List<Blend>,
  // Where each node is used.
  pub readonly places: List<List<Place>>,
} where names.size > 0
  claim @names.size == @denominators.size
    and are_consistent(@blends, @denominators, @ingredient_count)

// One choice of proportions for every mixture. An ingredient's combined share of a node is then
// `shares[ingredient][node] / unit`.
pub spec data Scenario { pours: List<Pour>, shares: List<List<Int>>, unit: Int }

// The amount of each ingredient in `unit` of the product.
pub spec fn Scenario.batch(self) -> [Int] { @shares.map(each => each.last() else 0) }

// Whether the batch has this many ingredients, and their shares add up to 1.
pub spec fn Scenario.is_whole(self, count: Int) -> Bool {
  @unit > 0 and @shares.size == count and @batch().sum() == @unit
}

// Each ingredient's share of the product times its weight, added up.
pub spec fn Scenario.total(self, weights: [Fraction]) -> Fraction {
  weighted_sum(@batch(), @unit, weights, weights.size)
}

// The combined amount of the ingredients that are kept, in `unit` of the product.
pub spec fn Scenario.kept_amount(self, is_kept: [Bool]) -> Int {
  worth(@batch(), is_kept.map(flag => if flag { 1 } else { 0 }), is_kept.size)
}

// A total divided by the combined share of the ingredients that are kept. It has no meaning if
// there's none of those.
pub spec fn Scenario.figure(self, weights: [Fraction], is_kept: [Bool]) -> Fraction {
  @total(weights).times(Fraction { top: @unit, bottom: @kept_amount(is_kept) })
}

// What one ingredient adds to a total: its share of the product times its weight.
pub spec fn Scenario.amount(self, node: Int, weight: Fraction) -> Fraction {
  Fraction { top: @batch().get(node) else 0, bottom: @unit }.times(weight)
}

// The most that any one of the first `count` ingredients adds, or 0 if none adds more than 0.
pub spec fn Scenario.largest(self, weights: [Fraction], count: Int) -> Fraction {
  if count <= 0 or count > weights.size { return Fraction { top: 0, bottom: 1 } }
  (before, last) = (@largest(weights, count - 1), @amount(count - 1, weights[count - 1]))
  if last.is_at_most(before) { before } else { last }
}

pub spec fn weighted_sum(batch: [Int], unit: Int, weights: [Fraction], count: Int) -> Fraction {
  if count <= 0 or count > batch.size or count > weights.size {
    return Fraction { top: 0, bottom: 1 }
  }

  share = Fraction { top: batch[count - 1], bottom: unit }
  weighted_sum(batch, unit, weights, count - 1).plus(share.times(weights[count - 1]))
}

// Whether a scenario can happen. Each mixture's proportions are within their ranges and make up the
// whole. An ingredient is all of itself and none of any other, and the rest follows from mixing.
pub spec fn Composition.allows(self, scenario: Scenario) -> Bool {
  Scenario { pours, shares, unit } = scenario
  unit > 0
    and pours.size == @blends.size
    and (every at in 0..@blends.size { @blends[at].allows(pours[at]) })
    and shares.size == @ingredient_count
    and every ingredient in 0..@ingredient_count {
      @mixes(pours, shares[ingredient]) and every node in 0..@ingredient_count {
        shares[ingredient][node] == if node == ingredient { unit } else { 0 }
      }
    }
}

spec fn Blend.allows(self, pour: Pour) -> Bool {
  pour.size > 0
    and pour.amounts.size == @links.size
    and pour.amounts.sum() == pour.size
    and every at in 0..@links.size {
      pour.amounts[at] >= 0
        and @links[at].proportion.has(Fraction { top: pour.amounts[at], bottom: pour.size })
    }
}

// Whether each mixture's level of something is the mean of its parts' levels, in these proportions.
spec fn Composition.mixes(self, pours: [Pour], levels: [Int]) -> Bool {
  pours.size == @blends.size
    and levels.size == @ingredient_count + @blends.size
    and every at in 0..@blends.size {
      @blends[at].gives(pours[at], levels, levels[@ingredient_count + at])
    }
}

spec fn Blend.gives(self, pour: Pour, levels: [Int], level: Int) -> Bool {
  level * pour.size == worth(pour.amounts, @part_levels(levels), @links.size)
}

spec fn Blend.part_levels(self, levels: [Int]) -> [Int] {
  @links.map(link => levels.get(link.node) else 0)
}

// Whether the last node is the product, and each mixture has the catalog's parts and ranges.
spec fn Composition.describes(self, catalog: Catalog, product_name: Str) -> Bool {
  @names[@names.size - 1] == product_name and every at in 0..@blends.size {
    catalog.mixtures.get(@names[@ingredient_count + at]) is some(parts)
      and @blends[at].lists(parts, @names)
  }
}

spec fn Blend.lists(self, parts: [Part], names: [Text]) -> Bool {
  @links.size == parts.size and every at in 0..parts.size {
    @links[at].node < names.size
      and names[@links[at].node] == parts[at].name
      and @links[at].proportion == parts[at].proportion
  }
}

pub data UnknownProduct { name: Text }

pub UnknownProduct is Shown {
  fn text(self) -> Text { "{@name} isn't in the catalog" }
}

pub fn Composition.new(catalog: Catalog, product_name: Str) -> Composition fails UnknownProduct {
  claim succeeds == catalog.has(product_name)
  claim if succeeds { result.describes(catalog, product_name) }

  names = contents(catalog, product_name)
  if names[names.size - 1] != product_name { panic("a product comes after all that it contains") }
  nodes = Map.of(List.filled_by(names.size, node => node), node => (names[node], node))
  prove every name, node in nodes { 0 <= node < names.size and names[node] == name }
  ingredient_count = names.count(name => catalog.ingredients.has(name))

  var denominators = List.filled(ingredient_count, Integer.from_int(1)), blends = List<Blend>()
  for index, name in names[ingredient_count..] {
    invariant blends.size == index and every at in 0..index {
      catalog.mixtures.get(names[ingredient_count + at]) is some(parts)
        and blends[at].lists(parts, names)
    }

    invariant are_consistent(blends, denominators, ingredient_count)

    (blend, denominator) = blend_of(catalog.mixtures[name], nodes, denominators)
    blends.push(blend)
    denominators.push(denominator)
  }

  places = places_in(blends, ingredient_count)
  Composition { names, denominators, ingredient_count, blends, places }
}

// Returns a mixture's node and its denominator, given the denominators of the nodes before it.
fn blend_of(parts: [Part], nodes: Map<Text, Int>, denominators: [Integer]) -> (Blend, Integer) {
  claim if every each in denominators { each.value() > 0 } {
    result.0.fits(denominators, result.1.value())
  }

  claim result.0.links.size == parts.size and every at in 0..parts.size {
    nodes.get(parts[at].name) == result.0.links[at].node
      and result.0.links[at].proportion == parts[at].proportion
  }

  var common = Integer.from_int(1)
  for part in parts { common = ratio.lcm(common, denominators[nodes[part.name]]) }

  links = parts.map(part => {
    node = nodes[part.name]
    Link { node, proportion: part.proportion, scale: ratio.divide(common, denominators[node]) }
  })

  amounts = recipe_of(parts)
  denominator = common.mul(amounts.whole)
  (Blend { links, total: recipe.sum_of(amounts.parts), recipe: amounts }, denominator)
}

fn places_in(blends: [Blend], ingredient_count: Size) -> List<List<Place>> {
  var places = List.filled(ingredient_count + blends.size, List<Place>())
  for index, blend in blends {
    for part, link in blend.links {
      places[link.node].push(Place { mixture: ingredient_count + index, part })
    }
  }

  places
}

// Returns the product and all that it contains, in the order of their nodes.
fn contents(catalog: Catalog, product_name: Str) -> List<Text> fails UnknownProduct {
  if not catalog.ingredients.has(product_name) and not catalog.mixtures.has(product_name) {
    fail UnknownProduct { name: product_name }
  }

  starts: List<Text> = [product_name]
  names = graph.reachable(starts, name => {
    if catalog.mixtures.get(name) is some(parts) { parts.map(part => part.name) } else { [] }
  })

  // An ingredient has no position among the mixtures, and comes before them all.
  names.keys().sorted_by(name => catalog.mixtures.position(name) else -1)
}

fn recipe_of(parts: [Part]) -> Recipe {
  claim result.whole.value() > 0 and result.parts.size == parts.size
  claim every at in 0..parts.size {
    is_same_range(parts[at].proportion, result.parts[at], result.whole.value())
  }

  ends = parts.map(part => part.proportion.low) + parts.map(part => part.proportion.high)
  scaled = ratio.over_one_denominator(ends)
  limits = List.filled_by(parts.size, index => {
    Limits { low: scaled.numerators[index], high: scaled.numerators[parts.size + index] }
  })

  Recipe { whole: scaled.denominator, parts: limits }
}

pub fn Composition.product(self) -> Size { @names.size - 1 }

// The nodes of all of the basic ingredients.
pub fn Composition.ingredients(self) -> Set<Int> {
  Set.of(List.filled_by(@ingredient_count, node => node))
}

pub fn Composition.blend_at(self, node: Size) -> read Blend { @blends[node - @ingredient_count] }

pub fn Composition.link_at(self, place: Place) -> read Link {
  @blend_at(place.mixture).links[place.part]
}

// Returns the least and the most that the ingredients' shares can total, with a weight for each.
// Some proportions reach each end. Taking each ingredient's share by itself would give a wider
// range, since one can only rise if another falls.
pub fn Composition.total(self, weights: [Ratio]) -> Interval {
  require weights.size == @ingredient_count

  spec exact = ratio.values_of(weights)
  claim every scenario: Scenario {
    if @allows(scenario) { result.has(scenario.total(exact)) }
  }

  scaled = ratio.over_one_denominator(weights)
  negated = scaled.numerators.map(each => each.neg())
  denominator = scaled.denominator.mul(@denominators[@product()])
  least = @least_worth(scaled.numerators)
  most = @least_worth(negated).neg()
  low = Ratio(least, denominator)
  high = Ratio(most, denominator)

  prove every scenario: Scenario {
    if @allows(scenario) { Interval { low, high }.has(scenario.total(exact)) }
  } by {
    numerators = recipe.values_of(scaled.numerators)
    batch = scenario.batch()
    sum_is_worth(batch, scenario.unit, exact, numerators, scaled.denominator.value(), exact.size)
    recipe.worth_is_linear(batch, numerators, -2, numerators, recipe.values_of(negated), batch.size)
    sum = Fraction {
      top: worth(batch, numerators, batch.size),
      bottom: scenario.unit * scaled.denominator.value(),
    }

    lower = Fraction { top: least.value(), bottom: denominator.value() }
    upper = Fraction { top: most.value(), bottom: denominator.value() }
    mul_monotonic(
      least.value() * scenario.unit,
      sum.top * @denominators[@product()].value(),
      scaled.denominator.value(),
    )
    mul_monotonic(
      sum.top * @denominators[@product()].value(),
      most.value() * scenario.unit,
      scaled.denominator.value(),
    )
    ratio.same_order(low.value(), lower, scenario.total(exact), sum)
    ratio.same_order(scenario.total(exact), sum, high.value(), upper)
  }

  Interval { low, high }
}

// Returns the least that a batch can be worth, if its size is the product's denominator.
pub fn Composition.least_worth(self, weights: [Integer]) -> Integer {
  require weights.size == @ingredient_count

  spec exact = recipe.values_of(weights)
  spec size = @denominators[@names.size - 1].value()
  claim every scenario: Scenario {
    if @allows(scenario) {
      result.value() * scenario.unit <= worth(scenario.batch(), exact, exact.size) * size
    }
  }

  values = @least_values(weights)

  prove every scenario: Scenario {
    if @allows(scenario) {
      values[@names.size - 1].value() * scenario.unit
        <= worth(scenario.batch(), exact, exact.size) * size
    }
  } by {
    totals_mix(self, scenario, exact, exact.size)
    totals = node_totals(scenario, exact, exact.size, @names.size)
    floor_holds(self, scenario.pours, totals, scenario.unit, values, @names.size - 1)
  }

  values[@product()]
}

// Returns the amount of each ingredient in a batch of the product whose weighted total is least.
// The amounts add up to the product's denominator.
pub fn Composition.cheapest_batch(self, weights: [Integer]) -> List<Integer> {
  require weights.size == @ingredient_count

  values = @least_values(weights)

  // Each node's amount, divided by its denominator.
  var amounts = List.filled(@names.size, Integer.from_int(0))
  amounts[@product()] = Integer.from_int(1)
  for index, blend in reverse @blends {
    batches = amounts[@ingredient_count + index]
    if batches.is_zero() { continue }
    for part, amount in blend.recipe.cheapest(blend.part_values(values)).amounts {
      link = blend.links[part]
      amounts[link.node] = amounts[link.node].add(batches.mul(amount).mul(link.scale))
    }
  }

  amounts.truncate(@ingredient_count)
  amounts
}

// Returns the least that a unit of each node can be worth. No share is negative, so a mixture is
// worth least when each of its parts is, even if another mixture contains that part too.
fn Composition.least_values(self, weights: [Integer]) -> List<Integer> {
  require weights.size == @ingredient_count

  claim result.size == @names.size and result[..weights.size] == weights
  claim are_floors(@blends, result, @ingredient_count, @blends.size)

  var values = copy weights
  for blend in @blends { values.push(blend.least(values)) }

  values
}

fn Blend.least(self, values: [Integer]) -> Integer {
  claim @has_floor(values, result.value())

  @recipe.least(@part_values(values))
}

fn Blend.part_values(self, values: [Integer]) -> List<Integer> {
  @links.map(link => values[link.node].mul(link.scale))
}
