// Explains a total: which ingredients moved it most, and how they got into the product.

import big { Nat }

import ./composition { Composition }
import ./interval { Interval }
import ./ratio { Ratio }
import ./routes { Route, Routes }
import ./shares

// How many contributors to list for each condition, and how many routes for each of those. It has
// no effect on a verdict.
pub data Detail { contributors: Size = 5, routes: Size = 3 }

pub data Contributor {
  ingredient: Text,
  // Its share of the product, over all of its routes.
  share: Interval,
  // What it adds to the total: its share times its weight, which may be negative.
  amount: Interval,
  // Its largest routes, and how many it has in all.
  routes: List<Route>,
  route_count: Nat,
}

// What all of a product's explanations have in common.
pub type Explainer { shares: Map<Int, Interval>, routes: Routes, limit: Size }

// `weighted` has the ingredients that have a weight in any of the totals. Shares and routes can
// take far longer than a verdict, so they're only worked out for ingredients that might be listed.
pub fn Explainer.new(product: Composition, weighted: Set<Int>, detail: Detail) -> Explainer {
  wanted = if detail.contributors > 0 { weighted } else { Set<Int>() }
  Explainer {
    shares: shares.of_ingredients(product, wanted),
    routes: Routes(product, wanted, detail.routes),
    limit: detail.contributors,
  }
}

// `effect` is the most that an ingredient can add to the total or take from it.
data Candidate { node: Size, effect: Ratio }

// Returns the ingredients that can move the total most, by that and then by name.
pub fn Explainer.contributors(self, product: Composition, weights: [Ratio]) -> List<Contributor> {
  if @limit == 0 { return [] }

  var candidates = Heap<Candidate>()
  for node, weight in weights {
    if weight.sign() == 0 { continue }
    effect = @shares[node].high.mul(weight.max(weight.neg()))
    candidates.push(Candidate { node, effect }, (a, b) => ranks_before(product, a, b))
  }

  var listed = List<Contributor>()
  while listed.size < @limit {
    Candidate { node, .. } = candidates.pop((a, b) => ranks_before(product, a, b)) else break
    listed.push(Contributor {
      ingredient: product.names[node],
      share: @shares[node],
      amount: @shares[node].times(weights[node]),
      routes: @routes.to(product, node),
      route_count: @routes.counts[node],
    })
  }

  listed
}

fn ranks_before(product: Composition, a: Candidate, b: Candidate) -> Bool {
  order = a.effect.compare(b.effect)
  if order == 0 { product.names[a.node] < product.names[b.node] } else { order > 0 }
}
