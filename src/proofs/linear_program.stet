// Why a demand says the same as its condition, and why some prices can rule demands out.

part of linear_program

// Whether a weight is `top / bottom` above the threshold.
spec fn is_past(weight: Fraction, threshold: Fraction, top: Int, bottom: Int) -> Bool {
  weight.minus(threshold).is_same(Fraction { top, bottom })
}

// If each margin is `direction * (weight - threshold)`, then a batch is worth more than nothing at
// those margins exactly when its total is past the threshold in that direction.
proof fn margins_follow_total(
  scenario: Scenario,
  weights: [Fraction],
  threshold: Fraction,
  direction: Int,
  margins: [Int],
  denominator: Int,
) {
  require direction == 1 or direction == -1, threshold.bottom > 0, denominator > 0
  require scenario.is_whole(weights.size), margins.size == weights.size
  require every at in 0..weights.size {
    is_past(weights[at], threshold, direction * margins[at], denominator)
  }

  spec total = scenario.total(weights)
  spec excess = direction * worth(scenario.batch(), margins, margins.size)
  claim (threshold.top * total.bottom <= total.top * threshold.bottom) == (excess >= 0)
  claim (threshold.top * total.bottom >= total.top * threshold.bottom) == (excess <= 0)

  (batch, count) = (scenario.batch(), weights.size)
  base = threshold.top * denominator
  bases = margins.map(_ => base)
  numerators = margins.map(margin => base + direction * threshold.bottom * margin)
  bottom = threshold.bottom * denominator

  composition.sum_is_worth(batch, scenario.unit, weights, numerators, bottom, count)
  recipe.worth_is_linear(batch, bases, direction * threshold.bottom, margins, numerators, count)
  recipe.worth_at_one_value(batch, bases, base, count)
  sum = Fraction { top: worth(batch, numerators, count), bottom: scenario.unit * bottom }
  prove sum.top * threshold.bottom - threshold.top * sum.bottom
    == threshold.bottom * threshold.bottom * excess
  ratio.same_order(threshold, threshold, total, sum)
  ratio.same_order(total, sum, threshold, threshold)
}

// What a batch is paid for its margins on the first `count` demands.
spec fn earnings(prices: [Integer], demands: [Demand], scenario: Scenario, count: Int) -> Int {
  if count <= 0 or count > prices.size or count > demands.size { return 0 }
  earnings(prices, demands, scenario, count - 1)
    + prices[count - 1].value() * demands[count - 1].margin_in(scenario)
}

proof fn demands_pay(prices: [Integer], demands: [Demand], scenario: Scenario, count: Int) {
  require 0 <= count <= prices.size, prices.size == demands.size, meets_demands(demands, scenario)
  require every price in prices { price.value() >= 0 }
  decreases count

  claim earnings(prices, demands, scenario, count) >= 0
  claim every at in 0..count {
    if demands[at].is_strict and prices[at].value() > 0 {
      earnings(prices, demands, scenario, count) > 0
    }
  }

  if count > 0 { demands_pay(prices, demands, scenario, count - 1) }
}
