import ./catalog { Mixture }
import ./helpers { Sketch, Small, abc, by_node, mix }

fn explain(mixtures: [Mixture], weights: [Small; 3], detail: Detail) -> List<Contributor> {
  product = Composition(abc(mixtures), "top")
  ratios = by_node(product, weights).map(weight => ratio.whole(weight))
  Explainer(product, product.ingredients(), detail).contributors(product, ratios)
}

fn ranking(weights: [Small; 3], limit: Size) -> Text {
  top = mix("top", [("c", 20, 20), ("b", 10, 30), ("a", 0, 100)])
  listed = explain([top], weights, Detail { contributors: limit })
  listed.map(each => "{each.ingredient} {each.amount}").join(", ")
}

test ranking {
  [1, 1, 1], 5  => "a 1/2 to 7/10, b 1/10 to 3/10, c 1/5"
  [1, 1, 1], 1  => "a 1/2 to 7/10"
  [1, 1, 1], 0  => ""
  [1, -3, 0], 5 => "b -9/10 to -3/10, a 1/2 to 7/10"
  [0, 2, 3], 5  => "b 1/5 to 3/5, c 3/5"
  [0, 0, 0], 5  => ""
}

test "exact routes add up to a share, and amounts to the total" (
  sketch: Sketch,
  weights: [Small; 3],
) {
  exact = helpers.exact_versions(sketch.mixtures())[0]
  var total = Interval.exactly(ratio.whole(0))
  for contributor in explain(exact, weights, Detail { routes: 4 }) {
    var share = Interval.exactly(ratio.whole(0))
    for route in contributor.routes { share = share.add(route.share) }
    expect share == contributor.share
    total = total.add(contributor.amount)
  }

  expect total == Interval.exactly(helpers.plain_total(exact, weights))
}
