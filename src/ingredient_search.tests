// The model of whole assessments has three ingredients. These cases have more.

import ./catalog { Catalog, Ingredient }
import ./helpers { mix }
import ./ratio { percent, whole }
import ./rules { Comparison }

type Weight = Int where 0 <= it <= 2
type Tenths = Int where 0 <= it <= 6

data LimitSketch {
  weights: [Weight; 4],
  threshold: Tenths,
  is_strict: Bool,
  must_be_exceeded: Bool,
}

type Sketches = List<LimitSketch> where it.size <= 4

fn four_parts() -> Composition {
  top = mix("top", [("0", 0, 60), ("1", 0, 40), ("2", 10, 30), ("3", 0, 50)])
  Composition(Catalog([], top.parts.map(part => Ingredient { name: part.name }), [top]), "top")
}

fn LimitSketch.limit(self) -> IngredientLimit {
  comparison: Comparison = if @is_strict { :more_than } else { :at_least }
  over = Cutoff { comparison, threshold: percent(10 * @threshold) }
  IngredientLimit {
    weights: @weights.map(weight => whole(weight)),
    over,
    must_be_exceeded: @must_be_exceeded,
  }
}

fn LimitSketch.demand(self, node: Size) -> Demand {
  weights = List.filled_by(4, at => whole(if at == node { @weights[at] } else { 0 }))
  Demand(@limit().over, weights)
}

// Tries every choice of which ingredients are over, with all of the demands there from the start.
fn is_possible(sketches: [LimitSketch]) -> Bool {
  var choices: List<List<Demand>> = [[]]
  for sketch in sketches {
    each_over =
      [0, 1, 2, 3].filter(node => sketch.weights[node] > 0).map(node => sketch.demand(node))
    choices = if sketch.must_be_exceeded {
      choices.flat_map(choice => each_over.map(demand => choice + [demand]))
    } else {
      choices.map(choice => choice + each_over.map(demand => demand.opposite()))
    }
  }

  choices.any(choice => linear_program.solve(four_parts(), choice) is not none)
}

test "a batch is found just if some choice of ingredients meets the limits" (sketches: Sketches) {
  wanted = sketches.map(sketch => Requirement.on_largest(sketch.limit()))
  found = find_batch(four_parts(), wanted)
  expect (found is not none) == is_possible(sketches)
  if found is some(batch) {
    expect wanted.all(requirement => requirement.is_met_by(batch))
  }
}

test "a limit implies a looser one on the same amounts, and no other" {
  [first, second] = [0, 1].map(_ => LimitSketch {
    weights: [1, 1, 0, 1],
    threshold: each(3, 4),
    is_strict: each(true, false),
    must_be_exceeded: each(true, false),
  }) else panic("there are two")

  has_exception =
    is_possible([first, LimitSketch { ..second, must_be_exceeded: not second.must_be_exceeded }])
  expect first.limit().implies(second.limit()) == not has_exception
  expect not first.limit().implies(LimitSketch { ..second, weights: [1, 1, 0, 2] }.limit())
}
