// Measures one total in one product. This is where plain totals, figures and largest single amounts
// differ, so that a condition can be judged in the same way on any of them.

part proofs/measurement

import ./catalog { Catalog }
import ./composition { Composition, Scenario, weighted_sum }
import ./figure { Figure }
import ./ingredient_search { IngredientLimit, Requirement }
import ./interval { Interval }
import ./largest { Amounts }
import ./linear_program { Demand }
import ./meaning { Sample }
import ./ratio { Fraction, Ratio }
import ./rules { Cutoff, Total, Verdict }

pub type Measurement {
  // Each ingredient's weight, by its node.
  pub readonly weights: List<Ratio>,
  // The least and the most that the measured number can be.
  pub readonly range: Interval,
  kind: Kind,
}

// A largest single amount keeps the range of each ingredient's own amount, by its node.
type Kind = plain | figure(Figure) | largest(List<Interval>)

// The measured number, at one choice of proportions.
pub spec fn Measurement.value_in(self, scenario: Scenario) -> Fraction {
  match @kind {
    :plain => scenario.total(ratio.values_of(@weights))
    :figure(judged) => judged.value_in(scenario)
    :largest(_) => scenario.largest(ratio.values_of(@weights), @weights.size)
  }
}

// Whether the measured number always has a meaning in this product, and is within the range.
pub spec fn Measurement.fits(self, product: Composition) -> Bool {
  every scenario: Scenario {
    if product.allows(scenario) {
      @range.has(@value_in(scenario)) and match @kind {
        :plain => scenario.is_whole(@weights.size)
        :figure(judged) =>
          scenario.is_whole(judged.weights.size) and scenario.kept_amount(judged.is_kept) > 0
        :largest(_) => scenario.unit > 0 and @range.low.value().top >= 0
      }
    }
  }
}

// Whether it fits the product, and the measured number is always the total that the spec means.
pub spec fn Measurement.is_of(self, catalog: Catalog, product: Composition, total: Total) -> Bool {
  @fits(product) and every scenario: Scenario {
    if product.allows(scenario) {
      @value_in(scenario).is_same(Sample { catalog, product, scenario }.total(total))
    }
  }
}

pub fn Measurement.new(catalog: Catalog, product: Composition, total: Total) -> Measurement {
  claim result.is_of(catalog, product, total)

  weights = weights_for(catalog, product, total)
  (range, kind) = match total.measure {
    :sum if total.left_out.is_empty() => (product.total(weights), Kind.plain)
    :sum => {
      judged = Figure { weights, is_kept: figure.kept_by(total, product) }
      (judged.range(product), Kind.figure(judged))
    }
    :largest_single => {
      amounts = Amounts(product, weights)
      (amounts.largest, Kind.largest(amounts.each))
    }
  }

  measured = Measurement { weights, range, kind }

  prove every scenario: Scenario {
    if product.allows(scenario) {
      scenario.is_whole(measured.weights.size)
        and measured.value_in(scenario).is_same(Sample { catalog, product, scenario }.total(total))
    }
  } by {
    exact = meaning.exact_weights(catalog, product, total)
    composition.nothing_is_lost(product, scenario)
    composition.no_share_is_negative(product, scenario)
    match measured.kind {
      :plain => same_total(scenario, measured.weights, exact, exact.size)
      :figure(judged) => same_figure(scenario, measured.weights, exact, judged.is_kept)
      :largest(_) => same_largest(scenario, measured.weights, exact, exact.size)
    }
  }

  measured
}

fn weights_for(catalog: Catalog, product: Composition, total: Total) -> List<Ratio> {
  spec exact = meaning.exact_weights(catalog, product, total)
  claim if total.measure == :sum { are_same(result, exact) } else { are_counted(result, exact) }

  product.names[..product.ingredient_count].map(
    name => total.counted_weight(name, catalog.ingredients[name])
  )
}

// Returns what a batch needs for the measured number to meet a cutoff that's uncertain.
pub fn Measurement.requirement(self, product: Composition, cutoff: Cutoff) -> Requirement {
  proved require @fits(product), cutoff.verdict(@range) == :uncertain

  claim every scenario: Scenario {
    if product.allows(scenario) {
      result.holds_in(scenario) == cutoff.holds_at(@value_in(scenario))
    }
  }

  match @kind {
    :plain => :on_total(Demand(cutoff, @weights))
    :figure(judged) => :on_total(Demand(cutoff, judged.weights_at(cutoff.threshold)))
    :largest(_) => {
      must_be_exceeded = cutoff.comparison.is_lower_limit()
      limit = IngredientLimit { weights: @weights, over: cutoff.over(), must_be_exceeded }

      prove every scenario: Scenario {
        if product.allows(scenario) {
          limit.holds_in(scenario) == cutoff.holds_at(@value_in(scenario))
        }
      } by {
        zero_is_not_over(cutoff, @range, @value_in(scenario))
        ingredient_search.follows_largest(limit, scenario)
      }

      :on_largest(limit)
    }
  }
}

// Names the ingredients that have a weight, and that get this verdict on being over the cutoff by
// themselves. Only a largest single amount has any.
pub fn Measurement.names_over(
  self,
  product: Composition,
  cutoff: Cutoff,
  verdict: Verdict,
) -> List<Text> {
  :largest(amounts) = @kind else return []

  over = cutoff.over()
  var names = List<Text>()
  for node, amount in amounts {
    if @weights[node].sign() > 0 and over.verdict(amount) == verdict {
      names.push(product.names[node])
    }
  }

  names.sorted()
}
