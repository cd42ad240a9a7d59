// One mixture's ranges in whole numbers, and the least that its parts can be worth within them.

import big { Integer }

pub data Limits { low: Integer, high: Integer }

pub fn sum_of(parts: [Limits]) -> Limits {
  var sum = Limits { low: Integer.from_int(0), high: Integer.from_int(0) }
  for part in parts {
    sum = Limits { low: sum.low.add(part.low), high: sum.high.add(part.high) }
  }

  sum
}

// Each part has an amount within its limits, and the amounts add up to `whole`.
pub data Recipe { whole: Integer, parts: List<Limits> }

// One way to mix some parts: each has the proportion `amount / size`.
pub spec data Pour { amounts: List<Int>, size: Int }

pub spec fn values_of(numbers: [Integer]) -> [Int] { numbers.map(each => each.value()) }

// What the first `count` amounts are worth.
pub spec fn worth(amounts: [Int], values: [Int], count: Int) -> Int {
  if count <= 0 or count > amounts.size or count > values.size { return 0 }
  worth(amounts, values, count - 1) + amounts[count - 1] * values[count - 1]
}

pub spec fn Recipe.allows(self, pour: Pour) -> Bool {
  pour.size > 0
    and pour.amounts.size == @parts.size
    and pour.amounts.sum() == pour.size
    and every at in 0..@parts.size {
      @parts[at].low.value() * pour.size <= pour.amounts[at] * @whole.value()
        and pour.amounts[at] * @whole.value() <= @parts[at].high.value() * pour.size
    }
}

// Whether a whole is worth at least `floor`, however it's mixed.
pub spec fn Recipe.has_floor(self, values: [Int], floor: Int) -> Bool {
  every pour: Pour {
    if @allows(pour) {
      floor * pour.size <= @whole.value() * worth(pour.amounts, values, @parts.size)
    }
  }
}

// `marginal` is the value of the last part that was raised above its low limit.
pub data Filling { amounts: List<Integer>, marginal: Integer }

// Returns the amounts that are worth least, given what a unit of each part is worth. Each part
// starts at its low limit, and what's left goes to the cheapest parts first.
pub fn Recipe.cheapest(self, values: [Integer]) -> Filling {
  require values.size == @parts.size

  var amounts = @parts.map(part => part.low), left = copy @whole, marginal = Integer.from_int(0)
  for amount in amounts { left = left.sub(amount) }
  if left.is_zero() { return Filling { amounts, marginal } }

  var order = List.filled_by(values.size, index => index)
  order.sort_with((a, b) => values[a].compare(values[b]) < 0)
  for index in order {
    room = @parts[index].high.sub(@parts[index].low)
    extra = if room.compare(left) < 0 { room } else { left }
    amounts[index] = amounts[index].add(extra)
    left = left.sub(extra)
    if left.is_zero() { return Filling { amounts, marginal: values[index] } }
  }

  panic("a catalog's parts can make up a whole")
}

// Returns what the cheapest amounts are worth. It prices the whole at the marginal value, and then
// corrects for each part that's cheaper or dearer. That's a lower bound for any marginal value, so
// a slip in `cheapest` could loosen the bound but never make it false.
pub fn Recipe.least(self, values: [Integer]) -> Integer {
  require values.size == @parts.size

  spec exact = values_of(values)
  claim @has_floor(exact, result.value())

  marginal = @cheapest(values).marginal
  var total = marginal.mul(@whole)
  for index, part in @parts {
    invariant total.value() == @bound(exact, marginal.value(), index)

    excess = values[index].sub(marginal)
    total = total.add(excess.mul(if excess.negative { part.high } else { part.low }))
  }

  prove every pour: Pour {
    if @allows(pour) {
      total.value() * pour.size <= @whole.value() * worth(pour.amounts, exact, @parts.size)
    }
  } by {
    bound_is_low(self, exact, marginal.value(), pour, @parts.size)
  }

  total
}

// What `least` has added up after `count` parts.
spec fn Recipe.bound(self, values: [Int], marginal: Int, count: Int) -> Int {
  if count <= 0 or count > @parts.size or count > values.size { return marginal * @whole.value() }
  excess = values[count - 1] - marginal
  part = @parts[count - 1]
  @bound(values, marginal, count - 1)
    + excess * if excess < 0 { part.high.value() } else { part.low.value() }
}

// The bound holds if the parts after the first `count` are priced at the marginal value.
proof fn bound_is_low(recipe: Recipe, values: [Int], marginal: Int, pour: Pour, count: Int) {
  require recipe.allows(pour), values.size == recipe.parts.size, 0 <= count <= values.size
  decreases count

  spec rest = pour.size - pour.amounts[..count].sum()
  claim recipe.bound(values, marginal, count) * pour.size
    <= recipe.whole.value() * (worth(pour.amounts, values, count) + marginal * rest)

  if count > 0 {
    bound_is_low(recipe, values, marginal, pour, count - 1)
    excess = values[count - 1] - marginal
    part = recipe.parts[count - 1]
    poured = pour.amounts[count - 1] * recipe.whole.value()
    if excess < 0 {
      mul_monotonic(poured, part.high.value() * pour.size, -excess)
    } else {
      mul_monotonic(part.low.value() * pour.size, poured, excess)
    }
  }
}

// If each value is `first + factor * second`, so is what some amounts are worth.
pub proof fn worth_is_linear(
  amounts: [Int],
  first: [Int],
  factor: Int,
  second: [Int],
  values: [Int],
  count: Int,
) {
  require 0 <= count <= amounts.size,
    count <= first.size,
    count <= second.size,
    count <= values.size
  require every at in 0..count { values[at] == first[at] + factor * second[at] }
  decreases count

  claim worth(amounts, values, count)
    == worth(amounts, first, count) + factor * worth(amounts, second, count)

  if count > 0 {
    worth_is_linear(amounts, first, factor, second, values, count - 1)
  }
}

pub proof fn worth_at_one_value(amounts: [Int], values: [Int], value: Int, count: Int) {
  require 0 <= count <= amounts.size, count <= values.size
  require every at in 0..count { values[at] == value }
  decreases count

  claim worth(amounts, values, count) == value * amounts[..count].sum()

  if count > 0 { worth_at_one_value(amounts, values, value, count - 1) }
}
