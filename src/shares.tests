import ./catalog { Mixture }
import ./helpers { Sketch, abc, mix, percents }

fn share_of(mixtures: [Mixture], name: Str) -> Interval {
  composition = Composition(abc(mixtures), "top")
  node = composition.names.find_where(each => each == name) else return percents(0, 0)
  share = of_ingredients(composition, Set.of([node]))[node]
  expect share == of_ingredients(composition, composition.ingredients())[node]
  share
}

test "routes that vary against each other combine into an exact share" {
  left = mix("left", [("a", 10, 10), ("b", 90, 90)])
  right = mix("right", [("a", 10, 10), ("c", 90, 90)])
  top = mix("top", [("left", 0, 100), ("right", 0, 100)])
  expect share_of([top, left, right], "a") == percents(10, 10)
  expect share_of([top, left, right], "b") == percents(0, 90)
}

test "each share's ends are the extremes over all proportions" (sketch: Sketch) {
  versions = helpers.exact_versions(sketch.mixtures())
  for name in helpers.basics {
    expect share_of(sketch.mixtures(), name)
      == helpers.span(versions.map(version => helpers.plain_share(version, "top", name)))
  }
}
