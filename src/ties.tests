// Compares verdicts with the model where many thresholds and ends of ranges coincide.
//
// This adds two things to assessment.tests. Its thresholds are in quarters whatever the total's
// range is, so different conditions often tie. And it gives the model every point of a grid, so it
// would catch a mistake that plane.tests and the search had in common.

import ./assessment { assess }
import ./catalog { Mixture, Part }
import ./helpers { Quarters, abc, basics }
import ./model { Model }
import ./ratio { fraction, whole }
import ./rules { Comparison, Condition, Rule, Rulebook, Total }

// A condition on the combined share of some of a, b and c.
data QuarterCondition { is_counted: [Bool; 3], comparison: Comparison, threshold: Quarters }

// `replaces` has a flag for each earlier rule.
data QuarterRule { first: QuarterCondition, others: List<QuarterCondition>, replaces: [Bool; 3] }
  where others.size <= 2

type QuarterRules = List<QuarterRule> where 1 <= it.size <= 4

fn QuarterCondition.condition(self) -> Condition {
  weights = List.filled_by(3, at => (basics[at], whole(if @is_counted[at] { 1 } else { 0 })))
  threshold = fraction(@threshold, 4)
  Condition { total: Total.weighted(weights), comparison: @comparison, threshold }
}

fn QuarterRule.rule(self, index: Int) -> Rule {
  conditions = ([@first] + @others).map(each => each.condition())
  weaker = List.filled_by(index, at => at).filter(at => @replaces[at])
  Rule { label: "{index}", conditions, replaces: weaker.map(at => "{at}") }
}

// With weights of 0 or 1 and limits in quarters, the lines that matter cut the possible proportions
// into triangles whose corners, sides and insides each have a point in twelfths. So the grid is
// exact.
test "a label is uncertain only if it can go either way" (
  limits: [Quarters; 3],
  sketches: QuarterRules,
) {
  parts: List<Part> = [
    Part.between("a", fraction(limits[0] / 2, 4), whole(1)),
    Part.between("b", whole(0), fraction(4 - limits[1], 4)),
    Part.between("c", whole(0), fraction(4 - limits[2], 4)),
  ]

  mixtures: List<Mixture> = [Mixture { name: "top", parts }]
  book = List.filled_by(sketches.size, index => sketches[index].rule(index))
  grid = helpers.exact_versions(mixtures, 12).map(exact => model.makeup_of(exact))
  plain = Model { ingredients: helpers.abc_ingredients(), mixtures, extremes: grid, rules: book }

  expect assess(abc(mixtures), "top", Rulebook(book)).outcomes.map(each => each.verdict)
    == plain.rulings(grid).values().map(each => each.verdict)
}
