// The most that any one basic ingredient adds to a total.
//
// It's greatest when some ingredient's own amount is. Its least can be more than that of any one
// amount, since ingredients may only be able to fall if others rise, so that takes a linear
// program.

import big { Integer }

import ./composition { Composition, Scenario }
import ./interval { Interval }
import ./ratio { Ratio, whole }
import ./simplex { Basis, Column, dot }

// `each` has what each ingredient adds, by its node, and `largest` has the most that any one does.
// Some proportions reach each end of those.
pub data Amounts { each: List<Interval>, largest: Interval }

pub fn Amounts.new(product: Composition, weights: [Ratio]) -> Amounts {
  require weights.size == product.ingredient_count, weights.all(weight => weight.sign() >= 0)

  each = List.filled_by(weights.size, node => {
    if weights[node].sign() == 0 { return Interval.exactly(whole(0)) }
    product.total(only(weights, node))
  })

  var floor = whole(0), high = whole(0)
  for amount in each {
    floor = floor.max(amount.low)
    high = high.max(amount.high)
  }

  // Only these can be the reason that the largest amount has to be above the floor.
  contenders =
    List.filled_by(each.size, node => node).filter(node => each[node].high.compare(floor) > 0)
  low = floor.max(least_mean(product, weights, emphasis(product, weights, contenders)))
  Amounts { each, largest: Interval { low, high } }
}

// Returns the weights of a total that's just what one ingredient adds.
pub fn only(weights: [Ratio], node: Size) -> List<Ratio> {
  var alone = List.filled(weights.size, whole(0))
  alone[node] = weights[node]
  alone
}

// Returns the least that a mean of the amounts can be, if each counts this many times. The largest
// amount is never below a mean, so a slip in `emphasis` could loosen this bound but not make it
// false.
fn least_mean(product: Composition, weights: [Ratio], counts: [Integer]) -> Ratio {
  var sum = Integer.from_int(0)
  for count in counts { sum = sum.add(count) }
  if sum.is_zero() { return whole(0) }
  product.total(
    List.filled_by(weights.size, node => weights[node].mul(Ratio(counts[node], sum)))
  ).low
}

// Returns how much each ingredient has to count, for the least mean of the contenders' amounts to
// be the least that their largest can be. Those are the prices of another problem: to make as much
// of the product as possible, if no contender may add more than 1.
fn emphasis(product: Composition, weights: [Ratio], contenders: [Int]) -> List<Integer> {
  scaled = ratio.over_one_denominator(contenders.map(node => weights[node])).numerators
  var counts = List.filled(weights.size, Integer.from_int(0))
  var basis = Basis(contenders.map(_ => 1))
  loop {
    prices = basis.sum(unknown => unknown is :batch(_)).prices
    if prices.find_where(price => price.sign() < 0) is some(index) {
      basis.pivot(Column { unknown: :shortfall, effects: simplex.only_at(index, 1, prices.size) })
      continue
    }

    column = cheapest_column(product, contenders, scaled, prices)

    // If a batch can do without all of the contenders, then the least is 0.
    if column.effects.all(effect => effect.is_zero()) { return counts }
    if dot(prices, column.effects).compare(basis.denominator) >= 0 {
      for index, node in contenders { counts[node] = prices[index] }
      return counts
    }

    basis.pivot(column)
  }
}

// Returns a batch whose contenders cost least at these prices. A tie goes to the one in which they
// add least. Otherwise each batch would fill up with whichever are free just then, and the search
// would take thousands of steps to find room that the other ingredients always had.
fn cheapest_column(
  product: Composition,
  contenders: [Int],
  weights: [Integer],
  prices: [Integer],
) -> Column {
  // The amounts in a batch add up to less than `most`, so a tie's cost can't outweigh a price.
  size = product.denominators[product.product()]
  most = dot(weights, weights.map(_ => size)).add_int(1)

  var costs = List.filled(product.ingredient_count, Integer.from_int(0))
  for index, node in contenders {
    costs[node] = prices[index].mul(most).add_int(1).mul(weights[index])
  }

  batch = product.cheapest_batch(costs)
  effects = List.filled_by(weights.size, index => batch[contenders[index]].mul(weights[index]))
  Column { unknown: :batch(batch), effects }
}
