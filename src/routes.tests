import ./catalog { Mixture }
import ./helpers { Sketch, abc, mix }

fn routes_to_a(mixtures: [Mixture], limit: Size) -> (List<Route>, Text) {
  product = Composition(abc(mixtures), "top")
  node = product.names.find_where(name => name == "a") else return ([], "0")
  routes = Routes(product, Set.of([node]), limit)
  (routes.to(product, node), "{routes.counts[node]}")
}

test "routes are listed largest first, and all are counted" {
  inner = mix("inner", [("a", 40, 60), ("b", 0, 100)])
  top = mix("top", [("a", 10, 10), ("inner", 50, 50), ("c", 40, 40)])
  limit = each(0, 1, 2, 3)
  (routes, count) = routes_to_a([top, inner], limit)
  expect count == "2"
  all: List<Text> = ["top > inner > a: 1/5 to 3/10", "top > a: 1/10"]
  expect routes.map(route => "{route.path.join(" > ")}: {route.share}") == all.first_items(limit)
}

test "too many routes to list are still counted" {
  var mixtures: List<Mixture> = [mix("top", [("L70", 60, 60), ("R70", 40, 40)])]
  for level in 1..=70 {
    for side in ["L", "R"] {
      mixtures.push(mix("{side}{level}", [("L{level - 1}", 60, 60), ("R{level - 1}", 40, 40)]))
    }
  }

  mixtures += [mix("L0", [("a", 100, 100)]), mix("R0", [("a", 100, 100)])]
  (routes, count) = routes_to_a(mixtures, 1)
  expect count == "2361183241434822606848"
  expect routes[0].path.count(name => name.starts_with("L")) == 71
}

// The share that takes this path through exact mixtures. A part may be listed twice.
fn share_along(exact: [Mixture], path: [Text]) -> ratio.Ratio {
  var share = whole(1)
  for at in 1..path.size {
    mixture = exact.first_where(each => each.name == path[at - 1]) else return whole(0)
    var step = whole(0)
    for part in mixture.parts {
      if part.name == path[at] { step = step.add(part.proportion.low) }
    }

    share = share.mul(step)
  }

  share
}

test "routes agree with trying every path" (sketch: Sketch) {
  versions = helpers.exact_versions(sketch.mixtures())
  paths = ["top a", "top inner a", "top middle a", "top middle inner a"]
  expected = paths.filter_map(words => {
    path = words.words().map(word => Text(word))
    share = helpers.span(versions.map(exact => share_along(exact, path)))
    if share.high.sign() > 0 { Route { path, share } } else { none }
  })

  (all, count) = routes_to_a(sketch.mixtures(), 4)
  expect count == "{expected.size}" and all.size == expected.size
  expect expected.all(route => all.has(route))
  for at in 1..all.size {
    expect all[at - 1].share.high.compare(all[at].share.high) >= 0
  }

  expect routes_to_a(sketch.mixtures(), 2).0 == all.first_items(2)
}
