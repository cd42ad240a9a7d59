// One product and everything inside it, as a graph whose arithmetic is all in whole numbers.
//
// The nodes are numbered with the basic ingredients first, and then the mixtures from the inside
// out, so the product is last. What a unit of a node is worth is kept as a numerator over that
// node's fixed denominator, so that a pass over the graph never has to reduce a fraction.

import big { Integer }
import graph

import ./catalog { Catalog, Part }
import ./interval { Interval }
import ./ratio { Ratio }
import ./recipe { Limits, Recipe }

// One part of a mixture. `scale` brings that node's numerator to the denominator that all of the
// mixture's parts share.
pub data Link { node: Size, proportion: Interval, scale: Integer }

// A mixture. Its links and its recipe's parts are in the same order, and `total` is the sum of
// those parts' limits.
pub data Blend { links: List<Link>, recipe: Recipe, total: Limits }

// Where a node is used: a mixture's node, and a position among that mixture's parts.
pub data Place { mixture: Size, part: Size }

pub type Composition {
  pub readonly names: List<Text>,
  pub readonly denominators: List<Integer>,
  pub readonly ingredient_count: Size,
  // The nodes that come after the ingredients.
  pub readonly blends: List<Blend>,
  // Where each node is used.
  pub readonly places: List<List<Place>>,
}

pub data UnknownProduct { name: Text }

pub UnknownProduct is Shown {
  fn text(self) -> Text { "{@name} isn't in the catalog" }
}

pub fn Composition.new(catalog: Catalog, product: Str) -> Composition fails UnknownProduct {
  names = contents(catalog, product)
  nodes = Map.of(List.filled_by(names.size, node => node), node => (names[node], node))
  ingredient_count = names.count(name => catalog.ingredients.has(name))

  var denominators = List.filled(ingredient_count, Integer.from_int(1)), blends = List<Blend>()
  for name in names[ingredient_count..] {
    parts = catalog.mixtures[name]
    var common = Integer.from_int(1)
    for part in parts { common = ratio.lcm(common, denominators[nodes[part.name]]) }

    links = parts.map(part => {
      node = nodes[part.name]
      Link { node, proportion: part.proportion, scale: ratio.divide(common, denominators[node]) }
    })

    amounts = recipe_of(parts)
    denominators.push(common.mul(amounts.whole))
    blends.push(Blend { links, recipe: amounts, total: recipe.sum_of(amounts.parts) })
  }

  places = places_in(blends, ingredient_count)
  Composition { names, denominators, ingredient_count, blends, places }
}

fn places_in(blends: [Blend], ingredient_count: Size) -> List<List<Place>> {
  var places = List.filled(ingredient_count + blends.size, List<Place>())
  for index, blend in blends {
    for part, link in blend.links {
      places[link.node].push(Place { mixture: ingredient_count + index, part })
    }
  }

  places
}

// Returns the product and all that it contains, in the order of their nodes.
fn contents(catalog: Catalog, product: Str) -> List<Text> fails UnknownProduct {
  if not catalog.ingredients.has(product) and not catalog.mixtures.has(product) {
    fail UnknownProduct { name: product }
  }

  starts: List<Text> = [product]
  names = graph.reachable(starts, name => {
    if catalog.mixtures.get(name) is some(parts) { parts.map(part => part.name) } else { [] }
  })

  // An ingredient has no position among the mixtures, and comes before them all.
  names.keys().sorted_by(name => catalog.mixtures.position(name) else -1)
}

fn recipe_of(parts: [Part]) -> Recipe {
  ends = parts.map(part => part.proportion.low) + parts.map(part => part.proportion.high)
  scaled = ratio.over_one_denominator(ends)
  limits = List.filled_by(parts.size, index => {
    Limits { low: scaled.numerators[index], high: scaled.numerators[parts.size + index] }
  })

  Recipe { whole: scaled.denominator, parts: limits }
}

pub fn Composition.product(self) -> Size { @names.size - 1 }

pub fn Composition.blend_at(self, node: Size) -> read Blend { @blends[node - @ingredient_count] }

pub fn Composition.link_at(self, place: Place) -> read Link {
  @blend_at(place.mixture).links[place.part]
}

// Returns the least and the most that the ingredients' shares can total, with a weight for each.
// Some proportions reach each end. Taking each ingredient's share by itself would give a wider
// range, since one can only rise if another falls.
pub fn Composition.total(self, weights: [Ratio]) -> Interval {
  require weights.size == @ingredient_count

  Interval { low: @least_total(weights), high: @least_total(weights.map(each => each.neg())).neg() }
}

fn Composition.least_total(self, weights: [Ratio]) -> Ratio {
  scaled = ratio.over_one_denominator(weights)
  least = @least_values(scaled.numerators)[@product()]
  Ratio.new(least, scaled.denominator.mul(@denominators[@product()]))
}

// Returns the amount of each ingredient in a batch of the product whose weighted total is least.
// The amounts add up to the product's denominator.
pub fn Composition.cheapest_batch(self, weights: [Integer]) -> List<Integer> {
  require weights.size == @ingredient_count

  values = @least_values(weights)

  // Each node's amount, divided by its denominator.
  var amounts = List.filled(@names.size, Integer.from_int(0))
  amounts[@product()] = Integer.from_int(1)
  for index, blend in reverse @blends {
    batches = amounts[@ingredient_count + index]
    if batches.is_zero() { continue }
    for part, amount in blend.recipe.cheapest(blend.part_values(values)).amounts {
      link = blend.links[part]
      amounts[link.node] = amounts[link.node].add(batches.mul(amount).mul(link.scale))
    }
  }

  amounts.truncate(@ingredient_count)
  amounts
}

// Returns the least that a unit of each node can be worth. No share is negative, so a mixture is
// worth least when each of its parts is, even if another mixture contains that part too.
fn Composition.least_values(self, weights: [Integer]) -> List<Integer> {
  var values = copy weights
  for blend in @blends { values.push(blend.recipe.least(blend.part_values(values))) }
  values
}

fn Blend.part_values(self, values: [Integer]) -> List<Integer> {
  @links.map(link => values[link.node].mul(link.scale))
}
