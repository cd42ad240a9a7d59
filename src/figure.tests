import ./catalog { Catalog, Ingredient, Mixture }
import ./helpers { Sketch, Small, abc, basics, by_node, mix, percents }
import ./ratio { fraction }

// The range for a, b and c with these weights, where none leaves an ingredient out. It's none if
// there may be nothing left.
fn range_of(mixtures: [Mixture], weights: [Small?; 3]) -> Interval? {
  product = Composition(abc(mixtures), "top")
  present = by_node(product, weights)
  is_kept = present.map(weight => weight is not none)
  if not always_keeps_some(product, is_kept) { return none }
  Figure { weights: present.map(weight => whole(weight else 0)), is_kept }.range(product)
}

test "a figure is exact if only what's left out varies against the rest" {
  dry = mix("dry", [("a", 95, 95), ("b", 5, 5)])
  top = mix("top", [("dry", 10, 90), ("c", 0, 100)])
  expect range_of([dry, top], [1, 0, none]) == percents(95, 95)
}

test "a figure can be greatest where its total is least" {
  // With the most of c, there's no room for b.
  top = mix("top", [("wet", 0, 100), ("dry", 0, 100)])
  wet = mix("wet", [("a", 10, 10), ("c", 90, 90)])
  dry = mix("dry", [("a", 50, 50), ("b", 50, 50)])
  expect range_of([top, wet, dry], [1, 0, none]) == percents(50, 100)
}

test "a figure's ends are the extremes over all proportions, if each of those has one" (
  sketch: Sketch,
  weights: [Small?; 3],
) {
  found = range_of(sketch.mixtures(), weights)
  var figures = List<Ratio>()
  for exact in helpers.exact_versions(sketch.mixtures()) {
    var added = whole(0), kept = whole(0)
    for at, name in basics {
      weight = weights[at] else continue
      share = helpers.plain_share(exact, "top", name)
      added = added.add(share.mul(whole(weight)))
      kept = kept.add(share)
    }

    if kept.sign() == 0 {
      expect found is none
      return
    }

    figures.push(added.div(kept))
  }

  expect found == helpers.span(figures)
}

// Each of six ingredients is up to 16% of the product, a base is 1%, and a filler that's left out
// makes up the rest. Three ingredients seldom make the search take more than a step or two.
test "a figure's ends are the extremes among many ingredients" (weights: [i8; 6]) {
  names = List.filled_by(6, at => "{at}")
  parts = names.map(name => (name[..], 0, 16)) + [("base", 1, 1), ("filler", 0, 100)]
  ingredients = parts.map(part => Ingredient { name: part.0 })
  product = Composition(Catalog([], ingredients, [mix("top", parts)]), "top")
  expect product.names[..8] == names + ["base", "filler"]

  figures = List.filled_by(64, choice => {
    present = List.filled_by(6, at => at).filter(at => ((choice >> at) & 1) == 1)
    fraction(16 * present.sum(at => Int(weights[at])), 16 * present.size + 1)
  })

  figure = Figure {
    weights: weights.map(weight => whole(weight)) + [whole(0), whole(0)],
    is_kept: List.filled_by(8, node => node < 7),
  }

  expect figure.range(product) == helpers.span(figures)
}
