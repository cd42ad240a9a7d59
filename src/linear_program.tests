// The model of whole assessments has three ingredients. These cases have more.

import ./catalog { Catalog, Ingredient }
import ./figure { Figure }
import ./helpers { Small, mix }
import ./ratio { percent, whole }
import ./rules { Comparison }

type Slack = Int where 0 <= it <= 2

// Its range reaches `below` and `above` its share of a batch that's known to be possible.
data PartSketch { below: Slack, above: Slack }

// The known batch meets it, with `slack` to spare.
data DemandSketch { weights: [Small; 6], slack: Slack, is_strict: Bool }

type Demands = List<DemandSketch> where it.size <= 8

const known = [5, 10, 15, 20, 20, 30]

test "a batch is found if there is one, and it's within the ranges" (
  parts: [PartSketch; 6],
  sketches: Demands,
) {
  names = List.filled_by(6, at => "{at}")
  ranges = List.filled_by(6, at => {
    (names[at][..], known[at] - 2 * parts[at].below, known[at] + 7 * parts[at].above)
  })

  catalog = Catalog([], names.map(name => Ingredient { name }), [mix("top", ranges)])
  product = Composition(catalog, "top")
  expect product.names[..6] == names

  demands = sketches.map(each => {
    total = List.filled_by(6, at => known[at] * each.weights[at]).sum()
    comparison: Comparison = if each.is_strict and each.slack > 0 { :more_than } else { :at_least }
    cutoff = Cutoff { comparison, threshold: percent(total - each.slack) }
    Demand(cutoff, each.weights.map(weight => whole(weight)))
  })

  batch = solve(product, demands) else panic("the known batch meets every demand")
  var size = Integer.from_int(0)
  for amount in batch { size = size.add(amount) }
  for at, (_, low, high) in ranges {
    share = Ratio(batch[at], size)
    expect share.compare(percent(low)) >= 0 and share.compare(percent(high)) <= 0
  }

  for each in sketches {
    var excess = percent(each.slack)
    for at, weight in each.weights {
      excess = excess.add(Ratio(batch[at], size).sub(percent(known[at])).mul(whole(weight)))
    }

    expect excess.sign() >= if each.is_strict and each.slack > 0 { 1 } else { 0 }
  }
}

test "a limit on a figure implies a looser one, wherever the ingredient that's left out is" {
  top = mix("top", [("0", 10, 70), ("1", 10, 70), ("2", 10, 70), ("3", 10, 70)])
  product =
    Composition(Catalog([], top.parts.map(part => Ingredient { name: part.name }), [top]), "top")

  left_out = each(0..4)
  var weights: List<Ratio> = [percent(0), percent(50), percent(100)]
  weights.insert(left_out, whole(0))
  judged = Figure { weights, is_kept: List.filled_by(4, node => node != left_out) }
  [loose, tight] = [percent(40), percent(60)].map(threshold => {
    Demand(Cutoff { comparison: :at_least, threshold }, judged.weights_at(threshold))
  }) else panic("there are two")

  expect tight.implies(loose, product) and not loose.implies(tight, product)
}

// Which of two substances an ingredient has. Water has neither, and a figure leaves it out.
type Role = first | second | plain | water

type Roles = List<Role> where it.size <= 4

data LimitSketch { comparison: Comparison, percentage: Slack, is_figure: Bool }

// Whether some blends of a substance and a plain ingredient meet it, and some don't.
fn LimitSketch.is_uncertain(self) -> Bool {
  @percentage > 0 or @comparison is :more_than | :at_most
}

fn LimitSketch.demand(self, substance: Role, roles: [Role]) -> Demand {
  threshold = percent(@percentage)
  judged = Figure {
    weights: roles.map(role => whole(if role == substance { 1 } else { 0 })),
    is_kept: roles.map(role => role != :water or not @is_figure),
  }

  Demand(Cutoff { comparison: @comparison, threshold }, judged.weights_at(threshold))
}

// A rulebook has thousands of such pairs, so even a quick search for each would take seconds.
test "limits on different substances are told apart without a search" (others: Roles) {
  roles: List<Role> = others + [:first, :plain, :second]
  [first, second] = [0, 1].map(_ => LimitSketch {
    comparison: each(Comparison.all),
    percentage: each(0, 1),
    is_figure: each(true, false),
  }) else panic("there are two")

  if not first.is_uncertain() or not second.is_uncertain() { return }

  // This has too few ingredients for the demands, so any search of it would panic.
  unsearchable = Composition(helpers.abc([]), "a")
  expect not first.demand(:first, roles).implies(second.demand(:second, roles), unsearchable)
}

test "a limit implies a looser one on the same total, and no other" (
  others: Roles,
  first: LimitSketch,
  sketch: LimitSketch,
) {
  roles: List<Role> = others + [:first, :plain]
  second = LimitSketch { ..sketch, is_figure: first.is_figure }
  if not first.is_uncertain() or not second.is_uncertain() { return }

  // It can't be all water, so it always has a figure.
  names = List.filled_by(roles.size, at => "{at}")
  parts = List.filled_by(roles.size, at => {
    (names[at][..], 0, if roles[at] == :water { 20 } else { 100 })
  })

  product =
    Composition(Catalog([], names.map(name => Ingredient { name }), [mix("top", parts)]), "top")
  (own, other) = (first.demand(:first, roles), second.demand(:first, roles))
  expect own.implies(other, product) == (solve(product, [own, other.opposite()]) is none)
}
