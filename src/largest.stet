// The most that any one basic ingredient adds to a total.
//
// It's greatest when some ingredient's own amount is. Its least can be more than that of any one
// amount, since ingredients may only be able to fall if others rise, so that takes a linear
// program.

part proofs/largest

import big { Integer }

import ./composition { Composition, Scenario, weighted_sum }
import ./interval { Interval }
import ./ratio { Fraction, Ratio, whole }
import ./simplex { Basis, Column, dot }
import ./recipe

// `each` has what each ingredient adds, by its node, and `largest` has the most that any one does.
// Some proportions reach each end of those.
pub data Amounts { each: List<Interval>, largest: Interval }

// Whether a scenario's amounts are all within their ranges.
pub spec fn Amounts.has(self, scenario: Scenario, weights: [Fraction]) -> Bool {
  are_within(@each, scenario, weights) and @largest.has(scenario.largest(weights, weights.size))
}

spec fn are_within(ranges: [Interval], scenario: Scenario, weights: [Fraction]) -> Bool {
  ranges.size == weights.size
    and every node in 0..weights.size { ranges[node].has(scenario.amount(node, weights[node])) }
}

pub fn Amounts.new(product: Composition, weights: [Ratio]) -> Amounts {
  require weights.size == product.ingredient_count, weights.all(weight => weight.sign() >= 0)

  claim result.largest.low.value().top >= 0
  claim every scenario: Scenario {
    if product.allows(scenario) { result.has(scenario, ratio.values_of(weights)) }
  }

  each = List.filled_by(weights.size, node => amount_of(product, weights, node))
  Interval { low: floor, high } = highest_ends(each)

  // Only these can be the reason that the largest amount has to be above the floor.
  nodes = List.filled_by(each.size, node => node)
  contenders = nodes.filter(node => each[node].high.compare(floor) > 0)
  low = floor.max(least_mean(product, weights, emphasis(product, weights, contenders)))

  prove every scenario: Scenario {
    exact = ratio.values_of(weights)
    if product.allows(scenario) {
      are_within(each, scenario, exact)
        and Interval { low: floor, high }.has(scenario.largest(exact, exact.size))
    }
  } by {
    ends_hold(scenario, ratio.values_of(weights), each, Interval { low: floor, high })
  }

  Amounts { each, largest: Interval { low, high } }
}

fn amount_of(product: Composition, weights: [Ratio], node: Size) -> Interval {
  require weights.size == product.ingredient_count

  claim every scenario: Scenario {
    if product.allows(scenario) { result.has(scenario.amount(node, weights[node].value())) }
  }

  if weights[node].sign() == 0 { return Interval.exactly(whole(0)) }
  product.total(only(weights, node))
}

// Returns the weights of a total that's just what one ingredient adds.
pub fn only(weights: [Ratio], node: Size) -> List<Ratio> {
  claim result.size == weights.size
  claim every scenario: Scenario {
    if scenario.unit > 0 and scenario.shares.size == weights.size {
      scenario.total(ratio.values_of(result)).is_same(scenario.amount(node, weights[node].value()))
    }
  }

  var alone = List.filled(weights.size, whole(0))
  alone[node] = weights[node]

  prove every scenario: Scenario {
    if scenario.unit > 0 and scenario.shares.size == weights.size {
      scenario.total(ratio.values_of(alone)).is_same(scenario.amount(node, weights[node].value()))
    }
  } by {
    total_of_one(scenario, ratio.values_of(alone), node, weights.size)
  }

  alone
}

// Returns the highest of the low ends and the highest of the high ends, or 0 if that's higher.
fn highest_ends(ranges: [Interval]) -> Interval {
  claim are_highest(result, ranges)

  var low = whole(0), high = whole(0)
  for index, range in ranges {
    invariant are_highest(Interval { low, high }, ranges[..index])

    spec before = high
    low = low.max(range.low)
    high = high.max(range.high)

    prove every at in 0..index { ranges[at].high.is_at_most(high.value()) } by {
      ratio.order_is_transitive(ranges[at].high.value(), before.value(), high.value())
    }
  }

  Interval { low, high }
}

// Returns the least that a mean of the amounts can be, if each counts this many times. The largest
// amount is never below a mean, so a slip in `emphasis` could loosen this bound but never make it
// false.
fn least_mean(product: Composition, weights: [Ratio], counts: [Integer]) -> Ratio {
  require weights.size == product.ingredient_count, counts.size == weights.size
  require counts.all(count => count.sign() >= 0)

  spec exact = ratio.values_of(weights)
  claim every scenario: Scenario {
    if product.allows(scenario) { result.is_at_most(scenario.largest(exact, exact.size)) }
  }

  var sum = Integer.from_int(0)
  for index, count in counts {
    invariant sum.value() >= 0 and sum.value() == recipe.values_of(counts)[..index].sum()

    sum = sum.add(count)
  }

  prove every scenario: Scenario {
    if product.allows(scenario) { scenario.largest(exact, exact.size).top >= 0 }
  } by {
    is_largest(scenario, exact, exact.size)
  }

  if sum.is_zero() { return whole(0) }
  shrunk = List.filled_by(weights.size, node => part_of(weights[node], counts[node], sum))
  least = product.total(shrunk).low
  prove are_shrunk(ratio.values_of(shrunk), exact, recipe.values_of(counts), sum.value())

  prove every scenario: Scenario {
    if product.allows(scenario) { least.is_at_most(scenario.largest(exact, exact.size)) }
  } by {
    is_largest(scenario, exact, exact.size)
    (most, mean) = (scenario.largest(exact, exact.size), scenario.total(ratio.values_of(shrunk)))
    mean_is_no_more(
      scenario,
      exact,
      recipe.values_of(counts),
      sum.value(),
      ratio.values_of(shrunk),
      most,
      exact.size,
    )
    ratio.order_is_transitive(
      mean,
      most.times(Fraction { top: sum.value(), bottom: sum.value() }),
      most,
    )
  }

  least
}

fn part_of(weight: Ratio, count: Integer, sum: Integer) -> Ratio {
  claim result.value()
    .is_same(weight.value().times(Fraction { top: count.value(), bottom: sum.value() }))

  Ratio(weight.numerator.mul(count), weight.denominator.mul(sum))
}

// Returns how much each ingredient has to count, for the least mean of the contenders' amounts to
// be the least that their largest can be. Those are the prices of another problem: to make as much
// of the product as possible, if no contender may add more than 1.
fn emphasis(product: Composition, weights: [Ratio], contenders: [Int]) -> List<Integer> {
  claim result.size == weights.size

  scaled = ratio.over_one_denominator(contenders.map(node => weights[node])).numerators
  var counts = List.filled(weights.size, Integer.from_int(0))
  var basis = Basis(contenders.map(_ => 1))
  loop {
    prices = basis.sum(unknown => unknown is :batch(_)).prices
    if simplex.most_negative(prices) is some(index) {
      basis.pivot(Column { unknown: :shortfall, effects: simplex.only_at(index, 1, prices.size) })
      continue
    }

    column = cheapest_column(product, contenders, scaled, prices)

    // If a batch can do without all of the contenders, then the least is 0.
    if column.effects.all(effect => effect.is_zero()) { return counts }
    if dot(prices, column.effects).compare(basis.denominator) >= 0 {
      for index, node in contenders { counts[node] = prices[index] }
      return counts
    }

    basis.pivot(column)
  }
}

// Returns a batch whose contenders cost least at these prices. A tie goes to the one in which they
// add least. Otherwise each batch would fill up with whichever are free just then, and the search
// would take thousands of steps to find room that the other ingredients always had.
fn cheapest_column(
  product: Composition,
  contenders: [Int],
  weights: [Integer],
  prices: [Integer],
) -> Column {
  // The amounts in a batch add up to less than `most`, so a tie's cost can't outweigh a price.
  size = product.denominators[product.product()]
  most = dot(weights, weights.map(_ => size)).add_int(1)

  var costs = List.filled(product.ingredient_count, Integer.from_int(0))
  for index, node in contenders {
    costs[node] = prices[index].mul(most).add_int(1).mul(weights[index])
  }

  batch = product.cheapest_batch(costs)
  effects = List.filled_by(weights.size, index => batch[contenders[index]].mul(weights[index]))
  Column { unknown: :batch(batch), effects }
}
