// The bookkeeping of the simplex method: a solution to some equations, and how to improve on it.
//
// All of its numbers share one denominator. Reducing each fraction by itself would take several
// times as long. Where most equations have room to spare, most numbers are 0, and are passed over.

import big { Integer }

import ./ratio

// What makes up an equation's goal. A shortfall adds to it, a surplus takes from it, and a batch
// has an amount of each ingredient.
pub type Unknown = shortfall | surplus | batch(List<Integer>)

// An unknown, and what one unit of it adds to each equation.
pub data Column { unknown: Unknown, effects: List<Integer> }

// `cells` has the unknown's value, and then its row of the basis's inverse.
data Row { unknown: Unknown, cells: List<Integer> }

pub type Basis { rows: List<Row>, pub readonly denominator: Integer }

// At first each equation falls short by all of its goal, which can't be negative.
pub fn Basis.new(goals: [Int]) -> Basis {
  rows = List.filled_by(goals.size, index => {
    goal = Integer.from_int(goals[index])
    Row { unknown: :shortfall, cells: [goal] + only_at(index, 1, goals.size) }
  })

  Basis { rows, denominator: Integer.from_int(1) }
}

// Returns the effects of an unknown that's in just one of the equations.
pub fn only_at(index: Int, effect: Int, size: Size) -> List<Integer> {
  List.filled_by(size, at => Integer.from_int(if at == index { effect } else { 0 }))
}

// What some unknowns add up to, and how fast that rises with each goal.
pub data Sum { value: Integer, prices: List<Integer> }

pub fn Basis.sum(self, is_counted: fn(Unknown) -> Bool) -> Sum {
  var cells = List.filled(@rows.size + 1, Integer.from_int(0))
  for row in @rows {
    if not is_counted(row.unknown) { continue }
    for at, cell in row.cells {
      if not cell.is_zero() { cells[at] = cells[at].add(cell) }
    }
  }

  Sum { value: cells[0], prices: cells[1..] }
}

// Returns where the lowest price is, if it's negative. Going by just any negative price would also
// reach the answer, but in up to twice as many steps.
pub fn most_negative(prices: [Integer]) -> Int? {
  var lowest: Int? = none
  for index, price in prices {
    if price.sign() >= 0 { continue }
    if lowest is some(at) and price.compare(prices[at]) >= 0 { continue }
    lowest = index
  }

  lowest
}

// Brings a column into the basis, in place of the unknown that reaches 0 first as it grows. Ties
// go by the rest of the row, which keeps the method from going around in circles.
pub fn Basis.pivot(edit self, take column: Column) {
  rates = @rows.map(row => dot(row.cells[1..], column.effects))
  var best: Int? = none
  for index, rate in rates {
    if rate.sign() <= 0 { continue }
    if best is some(at) and not is_before(@rows[index], rate, @rows[at], rates[at]) { continue }
    best = index
  }

  leaving = best else panic("a helpful column can't grow forever")
  cells = copy @rows[leaving].cells
  for index, edit row in @rows {
    for at, edit cell in row.cells {
      if cell.is_zero() and cells[at].is_zero() { continue }
      cell = if index == leaving {
        cell.mul(@denominator)
      } else {
        cell.mul(rates[leaving]).sub(cells[at].mul(rates[index]))
      }
    }
  }

  @rows[leaving].unknown = take column.unknown
  @denominator = @denominator.mul(rates[leaving])
  @reduce()
}

fn Basis.reduce(edit self) {
  var common = copy @denominator
  for row in @rows {
    for cell in row.cells {
      if not cell.is_zero() { common = ratio.gcd(cell, common) }
    }
  }

  for edit row in @rows {
    for edit cell in row.cells {
      if not cell.is_zero() { cell = ratio.divide(cell, common) }
    }
  }

  @denominator = ratio.divide(@denominator, common)
}

// Compares two rows in dictionary order, once each is divided by its rate.
fn is_before(row: Row, rate: Integer, other: Row, other_rate: Integer) -> Bool {
  for index, cell in row.cells {
    order = cell.mul(other_rate).compare(other.cells[index].mul(rate))
    if order != 0 { return order < 0 }
  }

  false
}

// Returns the amount of each ingredient in all of the solution's batches together.
pub fn Basis.blend(self, ingredient_count: Size) -> List<Integer> {
  var blend = List.filled(ingredient_count, Integer.from_int(0))
  for row in @rows {
    :batch(amounts) = row.unknown else continue
    for at, amount in amounts { blend[at] = blend[at].add(amount.mul(row.cells[0])) }
  }

  blend
}

pub fn dot(a: [Integer], b: [Integer]) -> Integer {
  var sum = Integer.from_int(0)
  for index, cell in a {
    if not cell.is_zero() and not b[index].is_zero() { sum = sum.add(cell.mul(b[index])) }
  }

  sum
}
