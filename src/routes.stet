// Finds the largest routes from a product to each thing inside it.
//
// Forty levels of shared mixtures can give a trillion routes, so they're counted and never listed
// in full. A node's largest routes can only continue the largest routes to the mixtures that use
// it.

import big { Nat }

import ./composition { Composition }
import ./interval { Interval }
import ./ratio { whole }

// `path` leads from the product to the ingredient, and `share` is how much of the product enters
// that way.
pub data Route { path: List<Text>, share: Interval }

// A route, as the route that it continues. The product's own continues none.
data Trail { share: Interval, previous: TrailId? }
data TrailId { node: Size, rank: Size }

pub type Routes { largest: List<List<Trail>>, pub readonly counts: List<Nat> }

// Keeps up to `limit` routes to each ingredient that's wanted, by their greatest share.
pub fn Routes.new(product: Composition, wanted: Set<Int>, limit: Size) -> Routes {
  var is_on_the_way = List.filled_by(product.ingredient_count, node => wanted.has(node))
  for blend in product.blends {
    is_on_the_way.push(blend.links.any(link => is_on_the_way[link.node]))
  }

  var largest = List.filled(product.names.size, List<Trail>())
  var counts = List.filled(product.names.size, Nat.zero())
  if limit > 0 {
    largest[product.product()].push(Trail { share: Interval.exactly(whole(1)), previous: none })
  }

  counts[product.product()] = Nat.from_u64(1)
  for node in reverse 0..product.product() {
    if not is_on_the_way[node] { continue }
    var trails = List<Trail>()
    for place in product.places[node] {
      counts[node] = counts[node].add(counts[place.mixture])
      for rank, trail in largest[place.mixture] {
        share = trail.share.mul(product.link_at(place).proportion)
        trails.push(Trail { share, previous: TrailId { node: place.mixture, rank } })
      }
    }

    trails.sort_with((a, b) => a.share.high.compare(b.share.high) > 0)
    trails.truncate(limit)
    largest[node] = trails
  }

  Routes { largest, counts }
}

// Returns the routes that were kept for a wanted ingredient, largest first.
pub fn Routes.to(self, product: Composition, node: Size) -> List<Route> {
  @largest[node].map(trail => {
    var path: List<Text> = [product.names[node]]
    var previous = trail.previous
    while previous is some(id) {
      path.push(product.names[id.node])
      previous = @largest[id.node][id.rank].previous
    }

    path.reverse()
    Route { path, share: trail.share }
  })
}
