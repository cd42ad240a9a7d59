import ./catalog { Mixture }
import ./helpers { Sketch, Small, abc, by_node, mix, percents }

fn total_of(mixtures: [Mixture], weights: [Small; 3]) -> Interval {
  composition = Composition(abc(mixtures), "top")
  composition.total(by_node(composition, weights).map(weight => ratio.whole(weight)))
}

test "parts that vary against each other still have an exact total" {
  top = mix("top", [("a", 10, 50), ("b", 10, 50), ("c", 40, 40)])
  expect total_of([top], [1, 0, 0]) == percents(10, 50)
  expect total_of([top], [1, 1, 0]) == percents(60, 60)
  expect total_of([top], [3, -1, 0]) == percents(-20, 140)
}

test "a mixture that's used twice counts twice" {
  inner = mix("inner", [("a", 20, 40), ("b", 0, 100)])
  middle = mix("middle", [("inner", 50, 50), ("c", 50, 50)])
  top = mix("top", [("inner", 50, 50), ("middle", 50, 50)])
  expect total_of([top, middle, inner], [1, 0, 0]) == percents(15, 30)
}

test "a basic ingredient can be the product" {
  expect Composition(abc([]), "b").total([ratio.percent(7)]) == percents(7, 7)
  expect Composition(abc([]), "d") fails UnknownProduct { name: "d" }
}

test "a total's ends are the extremes over all proportions" (sketch: Sketch, weights: [Small; 3]) {
  versions = helpers.exact_versions(sketch.mixtures())
  expect total_of(sketch.mixtures(), weights)
    == helpers.span(versions.map(version => helpers.plain_total(version, weights)))
}

test "the cheapest batch can be made, and has the least total" (
  sketch: Sketch,
  weights: [Small; 3],
) {
  composition = Composition(abc(sketch.mixtures()), "top")
  names = composition.names[..composition.ingredient_count]
  costs = by_node(composition, weights).map(weight => Integer.from_int(weight))
  batch = composition.cheapest_batch(costs)
  shares = batch.map(amount => Ratio(amount, composition.denominators[composition.product()]))

  version = helpers.exact_versions(sketch.mixtures()).first_where(version => {
    names.map(name => helpers.plain_share(version, "top", name)) == shares
  })

  expect version is some(exact)
    and helpers.plain_total(exact, weights) == total_of(sketch.mixtures(), weights).low
}
