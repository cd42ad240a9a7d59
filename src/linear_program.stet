// The bottom layer of the search for a batch, which only knows demands on weighted sums. Each may
// be possible by itself when they aren't together, as with "over 60% cotton" and "over 60% wool".
//
// The batches that a composition allows are exactly the blends of its extreme batches, so this is a
// linear program. There are too many extreme batches to list, so the simplex method asks the
// composition for the most useful one at each step, which is known as column generation.
//
// The search isn't proved. When it finds no batch, its prices have to pass `rules_out`, which is.

part proofs/linear_program

import big { Integer }

import ./composition { Composition, Scenario }
import ./ratio { Fraction, Ratio }
import ./recipe { worth }
import ./rules { Cutoff }
import ./simplex { Basis, Column, Sum, dot }

// A condition, as a test of a batch: an amount of each ingredient, in any unit. Each amount times
// its margin has to total at least 0, or more than 0 if the demand is strict.
pub data Demand { margins: List<Integer>, is_strict: Bool }

pub spec fn Demand.holds_in(self, scenario: Scenario) -> Bool {
  if @is_strict { @margin_in(scenario) > 0 } else { @margin_in(scenario) >= 0 }
}

pub spec fn Demand.margin_in(self, scenario: Scenario) -> Int {
  worth(scenario.batch(), recipe.values_of(@margins), @margins.size)
}

pub spec fn meets_demands(demands: [Demand], scenario: Scenario) -> Bool {
  every demand in demands { demand.holds_in(scenario) }
}

pub fn Demand.new(cutoff: Cutoff, weights: [Ratio]) -> Demand {
  spec exact = ratio.values_of(weights)
  claim every scenario: Scenario {
    if scenario.is_whole(weights.size) {
      result.holds_in(scenario) == cutoff.holds_at(scenario.total(exact))
    }
  }

  threshold = cutoff.threshold
  margins = weights.map(weight => match cutoff.comparison {
    :at_least | :more_than => weight.sub(threshold)
    :at_most | :less_than => threshold.sub(weight)
  })

  scaled = ratio.over_one_denominator(margins)
  spec (numerators, denominator) = (recipe.values_of(scaled.numerators), scaled.denominator.value())
  spec direction = if cutoff.comparison is :at_least | :more_than { 1 } else { -1 }
  demand = Demand {
    margins: scaled.numerators,
    is_strict: cutoff.comparison is :more_than | :less_than,
  }

  prove every at in 0..weights.size {
    is_past(exact[at], threshold.value(), direction * numerators[at], denominator)
  } by {
    margin = Fraction { top: numerators[at], bottom: denominator }
    if direction == 1 {
      ratio.same_is_transitive(exact[at].minus(threshold.value()), margins[at].value(), margin)
    } else {
      ratio.same_is_transitive(threshold.value().minus(exact[at]), margins[at].value(), margin)
    }
  }

  prove every scenario: Scenario {
    if scenario.is_whole(weights.size) {
      demand.holds_in(scenario) == cutoff.holds_at(scenario.total(exact))
    }
  } by {
    margins_follow_total(scenario, exact, threshold.value(), direction, numerators, denominator)
  }

  demand
}

// Returns the demand that a batch meets exactly when it misses this one.
pub fn Demand.opposite(self) -> Demand {
  claim every scenario: Scenario { result.holds_in(scenario) != @holds_in(scenario) }

  opposite = Demand { margins: @margins.map(margin => margin.neg()), is_strict: not @is_strict }

  prove every scenario: Scenario { opposite.holds_in(scenario) != @holds_in(scenario) } by {
    own = recipe.values_of(@margins)
    if own.size <= scenario.batch().size {
      recipe.worth_is_linear(
        scenario.batch(),
        own,
        -2,
        own,
        recipe.values_of(opposite.margins),
        own.size,
      )
    }
  }

  opposite
}

// Returns true only if every batch that meets this demand meets the other. It notices that if they
// limit the same side of the same total, unless their thresholds are at its two very ends, as those
// of "all organic" and "some organic" are.
pub fn Demand.implies(self, other: Demand, product: Composition) -> Bool {
  claim every scenario: Scenario {
    if result and product.allows(scenario) and @holds_in(scenario) { other.holds_in(scenario) }
  }

  // Most pairs have nothing to do with each other, and a search is far too slow a way to see that.
  is_tighter(@margins, other.margins) and solve(product, [self, other.opposite()]) is none
}

// Whether the first margins, times some positive factor, are nowhere above the second. Then no
// batch does worse on the second, whatever the product's ranges are.
fn is_tighter(first: [Integer], second: [Integer]) -> Bool {
  if any at in 0..first.size { first[at].sign() > second[at].sign() } { return false }

  // The greatest factor is set by the positive margin that has the least room to grow.
  var closest: Int? = none
  for at, margin in first {
    if margin.sign() <= 0 { continue }
    if closest is some(index) and stays_below(first, second, index, at) { continue }
    closest = at
  }

  // With none, any factor will do. But "free of" would then pass against every "contains", whose
  // margins are never negative, though a batch that has neither substance meets only the first.
  index = closest else return second.any(margin => margin.sign() < 0)
  every at in 0..first.size { stays_below(first, second, index, at) }
}

// Whether the factor that makes the margins equal at `index` leaves the first no higher at `at`.
fn stays_below(first: [Integer], second: [Integer], index: Int, at: Int) -> Bool {
  first[at].mul(second[index]).compare(second[at].mul(first[index])) <= 0
}

pub fn Demand.is_met_by(self, batch: [Integer]) -> Bool {
  sign = @margin_of(batch).sign()
  if @is_strict { sign > 0 } else { sign >= 0 }
}

fn Demand.margin_of(self, batch: [Integer]) -> Integer { dot(@margins, batch) }

// Returns a batch of the product that meets all of the demands, if there is one.
pub fn solve(product: Composition, wanted: [Demand]) -> List<Integer>? {
  claim every scenario: Scenario {
    if product.allows(scenario) and meets_demands(wanted, scenario) { result is not none }
  }

  // An empty batch would meet every demand that isn't strict.
  ones = List.filled(product.ingredient_count, Integer.from_int(1))
  demands = wanted + [Demand { margins: ones, is_strict: true }]

  prove every scenario: Scenario {
    if product.allows(scenario) and meets_demands(wanted, scenario) {
      meets_demands(demands, scenario)
    }
  } by {
    composition.nothing_is_lost(product, scenario)
    recipe.worth_at_one_value(
      scenario.batch(),
      recipe.values_of(demands[wanted.size].margins),
      1,
      product.ingredient_count,
    )
  }

  // Each demand's margin, less a surplus and plus a shortfall, has to equal its goal, and the
  // method drives the shortfalls to 0. A batch can be scaled up, so a margin that can be above 0
  // can also reach a goal of 1.
  var basis = Basis(demands.map(demand => if demand.is_strict { 1 } else { 0 }))
  loop {
    Sum { value, prices } = basis.sum(unknown => unknown is :shortfall)
    if value.is_zero() { break }
    column = helpful_column(product, demands, prices) else {
      if not rules_out(product, demands, prices) {
        panic("every batch falls short at these prices")
      }

      return none
    }

    basis.pivot(column)
  }

  batch = basis.blend(product.ingredient_count)
  if not demands.all(demand => demand.is_met_by(batch)) { panic("no shortfall is left") }
  batch
}

// Returns an unknown that would lessen the total shortfall, given what each demand's margin is
// worth. If there's none, then every batch falls short on this weighted sum of the demands.
fn helpful_column(product: Composition, demands: [Demand], prices: [Integer]) -> Column? {
  if simplex.most_negative(prices) is some(index) {
    return Column { unknown: :surplus, effects: simplex.only_at(index, -1, demands.size) }
  }

  batch = product.cheapest_batch(costs_at(prices, demands, product.ingredient_count))
  effects = demands.map(demand => demand.margin_of(batch))
  if dot(prices, effects).sign() <= 0 { return none }
  Column { unknown: :batch(batch), effects }
}

// Whether these prices show that no batch meets all of the demands. One that did would cost less
// than nothing at them, so it's enough that even the cheapest batch doesn't.
fn rules_out(product: Composition, demands: [Demand], prices: [Integer]) -> Bool {
  claim every scenario: Scenario {
    if result and product.allows(scenario) { not meets_demands(demands, scenario) }
  }

  if not are_fair(prices, demands) { return false }
  costs = costs_at(prices, demands, product.ingredient_count)
  prove every scenario: Scenario {
    if meets_demands(demands, scenario) { earnings(prices, demands, scenario, prices.size) > 0 }
  } by {
    demands_pay(prices, demands, scenario, prices.size)
  }

  product.least_worth(costs).sign() >= 0
}

// Whether no price is negative, and some strict demand's is positive.
fn are_fair(prices: [Integer], demands: [Demand]) -> Bool {
  prices.size == demands.size
    and prices.all(price => price.sign() >= 0)
    and any at in 0..prices.size { demands[at].is_strict and prices[at].sign() > 0 }
}

// Returns what each ingredient costs, if it's paid each demand's price for its margin there.
fn costs_at(prices: [Integer], demands: [Demand], count: Size) -> List<Integer> {
  require prices.size == demands.size, demands.all(demand => demand.margins.size == count)

  claim result.size == count
  claim every scenario: Scenario {
    if scenario.shares.size == count {
      worth(scenario.batch(), recipe.values_of(result), count)
        == -earnings(prices, demands, scenario, prices.size)
    }
  }

  var costs = List.filled(count, Integer.from_int(0))
  for index, price in prices {
    invariant every scenario: Scenario {
      if scenario.shares.size == count {
        worth(scenario.batch(), recipe.values_of(costs), count)
          == -earnings(prices, demands, scenario, index)
      }
    }

    spec before = recipe.values_of(costs)
    margins = demands[index].margins
    costs = List.filled_by(count, at => costs[at].sub(price.mul(margins[at])))

    prove every scenario: Scenario {
      if scenario.shares.size == count {
        worth(scenario.batch(), recipe.values_of(costs), count)
          == -earnings(prices, demands, scenario, index + 1)
      }
    } by {
      recipe.worth_is_linear(
        scenario.batch(),
        before,
        -price.value(),
        recipe.values_of(margins),
        recipe.values_of(costs),
        count,
      )
    }
  }

  costs
}
