// Flattens a composition: the share of the product that each ingredient has, over all of its
// routes.

import big { Integer }

import ./composition { Composition }
import ./interval { Interval }
import ./ratio { Ratio, whole }
import ./recipe { Limits, Recipe }

// Returns the least and the greatest share of each ingredient that's wanted, by its node. Some
// proportions reach each end.
pub fn of_ingredients(composition: Composition, wanted: Set<Int>) -> Map<Int, Interval> {
  var shares = List.filled(composition.names.size, Interval.exactly(whole(0)))
  shares[composition.product()] = Interval.exactly(whole(1))
  methods = plan(composition, wanted)
  for node in reverse 0..composition.product() {
    match methods[node] {
      :not_needed => {}
      :combine => shares[node] = combined_share(composition, node)
      :add_up => for place in composition.places[node] {
        portion = shares[place.mixture].mul(composition.link_at(place).proportion)
        shares[node] = shares[node].add(portion)
      }
    }
  }

  Map.of(wanted.keys(), node => (node, shares[node]))
}

// A node's share is the sum of the portions that it has through each mixture that uses it. If two
// of those vary, they may not be able to reach their ends together, which takes a slower method.
type Method = add_up | combine | not_needed

fn plan(composition: Composition, wanted: Set<Int>) -> List<Method> {
  var varying_portions = List.filled(composition.names.size, 0)
  for node in reverse 0..composition.product() {
    varying_portions[node] = composition.places[node].count(place => {
      varying_portions[place.mixture] > 0 or not composition.link_at(place).proportion.is_exact()
    })
  }

  // A mixture's own share is only needed to add up that of one of its parts.
  var methods = List<Method>()
  for node, count in varying_portions {
    is_needed = if node < composition.ingredient_count {
      wanted.has(node)
    } else {
      composition.blend_at(node).links.any(link => methods[link.node] == :add_up)
    }

    methods.push(if not is_needed { :not_needed } else if count > 1 { :combine } else { :add_up })
  }

  methods
}

// How much of the target a unit of one of a mixture's parts can hold.
data Holding { part: Size, amount: Limits }

// Works outward from the target to the product. It's the same as a total in which only the target
// has a weight, but it visits only the mixtures that contain the target, and only those of their
// parts that do.
fn combined_share(composition: Composition, target: Size) -> Interval {
  var holdings = Map<Int, List<Holding>>(), waiting = Heap<Size>()
  var node = target
  var amount = Limits { low: composition.denominators[node], high: composition.denominators[node] }
  loop {
    for place in composition.places[node] {
      if not holdings.has(place.mixture) { waiting.push(place.mixture, (a, b) => a < b) }
      scale = composition.link_at(place).scale
      scaled = Limits { low: amount.low.mul(scale), high: amount.high.mul(scale) }
      holdings.get_or_insert(place.mixture, []).push(Holding { part: place.part, amount: scaled })
    }

    node = waiting.pop((a, b) => a < b) else break
    held = holdings.swap_remove(node) else panic("a waiting mixture holds the target")
    amount = amount_held(composition.blend_at(node), held)
  }

  denominator = composition.denominators[composition.product()]
  Interval { low: Ratio(amount.low, denominator), high: Ratio(amount.high, denominator) }
}

// The parts that hold none of the target are all worth 0, so they're treated as one.
fn amount_held(blend: composition.Blend, holdings: [Holding]) -> Limits {
  parts = holdings.map(holding => blend.recipe.parts[holding.part])
  listed = recipe.sum_of(parts)
  others = Limits { low: blend.total.low.sub(listed.low), high: blend.total.high.sub(listed.high) }
  reduced = Recipe { whole: blend.recipe.whole, parts: parts + [others] }

  zero = Integer.from_int(0)
  Limits {
    low: reduced.least(holdings.map(holding => holding.amount.low) + [zero]),
    high: reduced.least(holdings.map(holding => holding.amount.high.neg()) + [zero]).neg(),
  }
}
