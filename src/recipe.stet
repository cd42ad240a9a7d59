// One mixture's ranges in whole numbers, and the least that its parts can be worth within them.

import big { Integer }

pub data Limits { low: Integer, high: Integer }

pub fn sum_of(parts: [Limits]) -> Limits {
  var sum = Limits { low: Integer.from_int(0), high: Integer.from_int(0) }
  for part in parts {
    sum = Limits { low: sum.low.add(part.low), high: sum.high.add(part.high) }
  }

  sum
}

// Each part has an amount within its limits, and the amounts add up to `whole`.
pub data Recipe { whole: Integer, parts: List<Limits> }

// `marginal` is the value of the last part that was raised above its low limit.
pub data Filling { amounts: List<Integer>, marginal: Integer }

// Returns the amounts that are worth least, given what a unit of each part is worth. Each part
// starts at its low limit, and what's left goes to the cheapest parts first.
pub fn Recipe.cheapest(self, values: [Integer]) -> Filling {
  require values.size == @parts.size

  var amounts = @parts.map(part => part.low), left = copy @whole, marginal = Integer.from_int(0)
  for amount in amounts { left = left.sub(amount) }
  if left.is_zero() { return Filling { amounts, marginal } }

  var order = List.filled_by(values.size, index => index)
  order.sort_with((a, b) => values[a].compare(values[b]) < 0)
  for index in order {
    room = @parts[index].high.sub(@parts[index].low)
    extra = if room.compare(left) < 0 { room } else { left }
    amounts[index] = amounts[index].add(extra)
    left = left.sub(extra)
    if left.is_zero() { return Filling { amounts, marginal: values[index] } }
  }

  panic("a catalog's parts can make up a whole")
}

// Returns what the cheapest amounts are worth. It prices the whole at the marginal value, and then
// corrects for each part that's cheaper or dearer. That's a lower bound for any marginal value, so
// a slip in `cheapest` could loosen the bound but never make it false.
pub fn Recipe.least(self, values: [Integer]) -> Integer {
  require values.size == @parts.size

  marginal = @cheapest(values).marginal
  var total = marginal.mul(@whole)
  for index, part in @parts {
    excess = values[index].sub(marginal)
    total = total.add(excess.mul(if excess.negative { part.high } else { part.low }))
  }

  total
}
