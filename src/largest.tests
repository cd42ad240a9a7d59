import random

import ./catalog { Catalog, Ingredient, Mixture, Part }
import ./helpers { Sketch, abc, by_node, mix, percents }
import ./ingredient_search { IngredientLimit }
import ./model { Makeup }
import ./plane
import ./ratio { fraction }
import ./rules { Cutoff }

type Weight = Int where 0 <= it <= 4

fn largest_of(mixtures: [Mixture], weights: [Weight; 3]) -> Interval {
  product = Composition(abc(mixtures), "top")
  Amounts(product, by_node(product, weights).map(weight => whole(weight))).largest
}

test "the largest amount stays up if one ingredient can only fall as another rises" {
  top = mix("top", [("a", 0, 60), ("b", 0, 60), ("c", 40, 40)])
  expect largest_of([top], [1, 0, 0]) == percents(0, 60)
  expect largest_of([top], [1, 1, 0]) == percents(30, 60)
  expect largest_of([top], [1, 3, 0]) == percents(45, 180)
  expect largest_of([top], [1, 1, 1]) == percents(40, 60)
  expect largest_of([top], [0, 0, 0]) == percents(0, 0)
}

test "the largest amount's ends are the extremes over all proportions" (
  sketch: Sketch,
  weights: [Weight; 3],
) {
  var extremes = List<Makeup>()
  for exact in helpers.exact_versions(sketch.mixtures()) {
    extremes.push_unique(model.makeup_of(exact))
  }

  ratios = weights.map(weight => whole(weight))
  expect largest_of(sketch.mixtures(), weights)
    == helpers.span(plane.turning_points(extremes, ratios).map(each => each.largest(ratios)))
}

data PartSketch { weight: Weight, low: Weight, room: Weight }

// The plane has three ingredients, and this has eight. In one mixture, no amount has to pass a
// level if the parts can make up the whole while each stays within it.
test "the least of the largest amount is the lowest level that a whole fits under" (
  sketches: [PartSketch; 8],
) {
  unit = sketches.sum(each => 2 * each.low + each.room) + 2
  parts = List.filled_by(8, at => {
    PartSketch { low, room, .. } = sketches[at]
    Part.between("{at}", fraction(2 * low, unit), fraction(min(2 * (low + room) + 1, unit), unit))
  })

  ingredients = parts.map(part => Ingredient { name: part.name })
  product = Composition(Catalog([], ingredients, [Mixture { name: "top", parts }]), "top")
  weight_of = Map.of(List.filled_by(8, at => at), at => ("{at}", whole(sketches[at].weight)))
  least = Amounts(product, product.names[..8].map(name => weight_of[name])).largest.low

  for level in [least, least.sub(fraction(1, 1_000_000_000))] {
    var fits = level.sign() >= 0, most = whole(0)
    for Part { name, proportion } in parts {
      weight = weight_of[name]
      fits = fits and proportion.low.mul(weight).compare(level) <= 0
      most = most.add(
        if weight.sign() == 0 { proportion.high } else { proportion.high.min(level.div(weight)) }
      )
    }

    expect (fits and most.compare(whole(1)) >= 0) == (level == least)
  }
}

// It's proved that no batch is below the least. This finds one that's at it, by another search.
test "some batch reaches the least of the largest amount, when mixtures share their parts" (
  seed: u16,
) {
  var rng = random.new(seed), mixtures = List<Mixture>()
  var names = List.filled_by(7, at => "{at}")
  ingredients = names.map(name => Ingredient { name })
  for name in ["first", "second", "third", "top"] {
    picks = [names.size - 1] + List.filled_by(3, _ => rng.below(names.size))
    mixtures.push(mix(name, picks.map(at => (names[at][..], rng.below(20), 25 + rng.below(50)))))
    names.push(name)
  }

  product = Composition(Catalog([], ingredients, mixtures), "top")
  weights = List.filled_by(product.ingredient_count, _ => fraction(rng.below(5), 1 + rng.below(3)))
  over = Cutoff { comparison: :more_than, threshold: Amounts(product, weights).largest.low }
  cap = IngredientLimit { weights, over, must_be_exceeded: false }
  expect ingredient_search.find_batch(product, [:on_largest(cap)]) is not none
}
