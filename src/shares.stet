// Flattens a composition: the share of the product that each node has, over all of its routes.

import big { Integer }

import ./composition { Composition }
import ./interval { Interval }
import ./ratio { Ratio, whole }
import ./recipe { Limits, Recipe }

// Returns the least and the greatest share of each node. Some proportions reach each end.
pub fn of_nodes(composition: Composition) -> List<Interval> {
  var shares = List.filled(composition.names.size, Interval.exactly(whole(0)))
  shares[composition.product()] = Interval.exactly(whole(1))
  for node in reverse 0..composition.product() {
    portions = composition.places[node].map(place => {
      shares[place.mixture].mul(composition.link_at(place).proportion)
    })

    // Two portions that both vary may not be able to reach their ends together.
    if portions.count(portion => not portion.is_exact()) > 1 {
      shares[node] = combined_share(composition, node)
    } else {
      for portion in portions { shares[node] = shares[node].add(portion) }
    }
  }

  shares
}

// How much of the target a unit of one of a mixture's parts can hold.
data Holding { part: Size, amount: Limits }

// Works outward from the target to the product. It's the same as a total in which only the target
// has a weight, but it visits only the mixtures that contain the target, and only those of their
// parts that do.
fn combined_share(composition: Composition, target: Size) -> Interval {
  var holdings = Map<Int, List<Holding>>(), waiting = Heap<Size>()
  var node = target
  var amount = Limits { low: composition.denominators[node], high: composition.denominators[node] }
  loop {
    for place in composition.places[node] {
      if not holdings.has(place.mixture) { waiting.push(place.mixture, (a, b) => a < b) }
      scale = composition.link_at(place).scale
      scaled = Limits { low: amount.low.mul(scale), high: amount.high.mul(scale) }
      holdings.get_or_insert(place.mixture, []).push(Holding { part: place.part, amount: scaled })
    }

    node = waiting.pop((a, b) => a < b) else break
    held = holdings.swap_remove(node) else panic("a waiting mixture holds the target")
    amount = amount_held(composition.blend_at(node), held)
  }

  denominator = composition.denominators[composition.product()]
  Interval { low: Ratio(amount.low, denominator), high: Ratio(amount.high, denominator) }
}

// The parts that hold none of the target are all worth 0, so they're treated as one.
fn amount_held(blend: composition.Blend, holdings: [Holding]) -> Limits {
  parts = holdings.map(holding => blend.recipe.parts[holding.part])
  listed = recipe.sum_of(parts)
  others = Limits { low: blend.total.low.sub(listed.low), high: blend.total.high.sub(listed.high) }
  reduced = Recipe { whole: blend.recipe.whole, parts: parts + [others] }

  zero = Integer.from_int(0)
  Limits {
    low: reduced.least(holdings.map(holding => holding.amount.low) + [zero]),
    high: reduced.least(holdings.map(holding => holding.amount.high.neg()) + [zero]).neg(),
  }
}
