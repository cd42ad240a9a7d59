// Why a limit says the same as a condition on the largest amount, and why the search loses no
// batch.

part of ingredient_search

// Whether a scenario has no ingredient over any of the caps.
spec fn stays_under(caps: [IngredientLimit], scenario: Scenario) -> Bool {
  every cap in caps {
    scenario.is_whole(cap.weights.size) and not cap.is_exceeded_in(scenario)
  }
}

// Whether a scenario has some ingredient over each of the limits.
spec fn exceeds(limits: [IngredientLimit], scenario: Scenario) -> Bool {
  every limit in limits {
    scenario.is_whole(limit.weights.size) and limit.is_exceeded_in(scenario)
  }
}

// What meets a lower limit goes on meeting it as it rises.
proof fn stays_over(over: Cutoff, lesser: Fraction, greater: Fraction) {
  require over.comparison.is_lower_limit(), lesser.bottom > 0, greater.bottom > 0
  require lesser.is_at_most(greater)

  claim if over.holds_at(lesser) { over.holds_at(greater) }
}

// Unless 0 is over the limit, the largest amount is over it just if some ingredient's is.
pub proof fn follows_largest(limit: IngredientLimit, scenario: Scenario) {
  require scenario.unit > 0, not limit.over.holds_at(Fraction { top: 0, bottom: 1 })

  spec weights = ratio.values_of(limit.weights)
  spec most = scenario.largest(weights, weights.size)
  claim limit.is_exceeded_in(scenario) == limit.over.holds_at(most)

  largest.is_largest(scenario, weights, weights.size)
}

// If no share or weight is negative, then a total is at least each of its amounts.
proof fn total_is_no_less(scenario: Scenario, weights: [Fraction], count: Int) {
  require scenario.is_whole(weights.size), 0 <= count <= weights.size
  require every share in scenario.batch() { share >= 0 }
  require every weight in weights { weight.top >= 0 and weight.bottom > 0 }
  decreases count

  spec sum = composition.weighted_sum(scenario.batch(), scenario.unit, weights, count)
  claim sum.top >= 0 and sum.bottom > 0
  claim every node in 0..count { scenario.amount(node, weights[node]).is_at_most(sum) }

  if count > 0 {
    total_is_no_less(scenario, weights, count - 1)
    before = composition.weighted_sum(scenario.batch(), scenario.unit, weights, count - 1)
    last = scenario.amount(count - 1, weights[count - 1])
    prove last.top >= 0 and last.bottom > 0 and sum == before.plus(last)
    prove before.is_at_most(sum) and last.is_at_most(sum)
  }
}
