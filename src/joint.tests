// The model of whole assessments has three ingredients. These cases have more.

import ./catalog { Catalog, Ingredient }
import ./helpers { Small, mix }
import ./ratio { percent, whole }
import ./rules { Total }

type Slack = Int where 0 <= it <= 2

// Its range reaches `below` and `above` its share of a batch that's known to be possible.
data PartSketch { below: Slack, above: Slack }

// The known batch meets it, with `slack` to spare.
data DemandSketch { weights: [Small; 6], slack: Slack, is_strict: Bool }

type Demands = List<DemandSketch> where it.size <= 8

const known = [5, 10, 15, 20, 20, 30]

test "a batch is found if there is one, and it's within the ranges" (
  parts: [PartSketch; 6],
  sketches: Demands,
) {
  names = List.filled_by(6, at => "{at}")
  ranges = List.filled_by(6, at => {
    (names[at][..], known[at] - 2 * parts[at].below, known[at] + 7 * parts[at].above)
  })

  products = Catalog([], names.map(name => Ingredient { name }), [mix("top", ranges)])
  product = Composition(products, "top")
  expect product.names[..6] == names

  demands = sketches.map(each => {
    total = List.filled_by(6, at => known[at] * each.weights[at]).sum()
    (unused, threshold) = (Total.weighted([]), percent(total - each.slack))
    is_strict = each.is_strict and each.slack > 0
    condition = if is_strict { unused.more_than(threshold) } else { unused.at_least(threshold) }
    Demand(condition, each.weights.map(weight => whole(weight)))
  })

  batch = find_batch(product, demands) else panic("the known batch meets every demand")
  var size = Integer.from_int(0)
  for amount in batch { size = size.add(amount) }
  for at, (_, low, high) in ranges {
    share = Ratio(batch[at], size)
    expect share.compare(percent(low)) >= 0 and share.compare(percent(high)) <= 0
  }

  for each in sketches {
    var excess = percent(each.slack)
    for at, weight in each.weights {
      excess = excess.add(Ratio(batch[at], size).sub(percent(known[at])).mul(whole(weight)))
    }

    expect excess.sign() >= if each.is_strict and each.slack > 0 { 1 } else { 0 }
  }
}
