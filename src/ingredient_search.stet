// The middle layer of the search for a batch. It adds limits on any one ingredient to what
// linear_program.stet can solve, by choosing which ingredients to make demands on.
//
// That no ingredient is over a limit is a demand on each of them, and that some ingredient is over
// is a choice among such demands. Either would make for a large search, so an ingredient only gets
// a demand once a batch has shown the need for it.

part proofs/ingredient_search

import big { Integer }

import ./composition { Composition, Scenario }
import ./largest
import ./linear_program { Demand }
import ./ratio { Fraction, Ratio }
import ./rules { Cutoff }

// An uncertain condition, as a test of a batch.
pub type Requirement = on_total(Demand) | on_largest(IngredientLimit)

// An ingredient is over if it has a weight, and what it adds meets `over`. Either some ingredient
// has to be, or none may be, and then the limit is called a cap.
pub data IngredientLimit { weights: List<Ratio>, over: Cutoff, must_be_exceeded: Bool }
  where weights.all(weight => weight.sign() >= 0) and over.comparison.is_lower_limit()

pub spec fn Requirement.holds_in(self, scenario: Scenario) -> Bool {
  match self {
    :on_total(demand) => demand.holds_in(scenario)
    :on_largest(limit) => limit.holds_in(scenario)
  }
}

pub spec fn all_hold(requirements: [Requirement], scenario: Scenario) -> Bool {
  every requirement in requirements { requirement.holds_in(scenario) }
}

pub spec fn IngredientLimit.holds_in(self, scenario: Scenario) -> Bool {
  @must_be_exceeded == @is_exceeded_in(scenario)
}

pub spec fn IngredientLimit.is_exceeded_in(self, scenario: Scenario) -> Bool {
  any node in 0..@weights.size { @is_over_in(scenario, node) }
}

pub spec fn IngredientLimit.is_over_in(self, scenario: Scenario, node: Int) -> Bool {
  @weights[node].sign() > 0 and @over.holds_at(scenario.amount(node, @weights[node].value()))
}

// Returns the requirement that a batch meets exactly when it misses this one.
pub fn Requirement.opposite(self) -> Requirement {
  claim every scenario: Scenario { result.holds_in(scenario) != @holds_in(scenario) }

  match self {
    :on_total(demand) => :on_total(demand.opposite())
    :on_largest(limit) =>
      :on_largest(IngredientLimit { ..limit, must_be_exceeded: not limit.must_be_exceeded })
  }
}

// Returns true only if every batch that meets this requirement meets the other. It nearly always
// notices that if they limit the same side of the same total, and may not if they don't.
pub fn Requirement.implies(self, other: Requirement, product: Composition) -> Bool {
  claim every scenario: Scenario {
    if result and product.allows(scenario) and @holds_in(scenario) { other.holds_in(scenario) }
  }

  match self {
    :on_total(demand) => other is :on_total(weaker) and demand.implies(weaker, product)
    :on_largest(limit) => other is :on_largest(weaker) and limit.implies(weaker)
  }
}

fn IngredientLimit.implies(self, other: IngredientLimit) -> Bool {
  claim every scenario: Scenario {
    if result and scenario.unit > 0 and @holds_in(scenario) { other.holds_in(scenario) }
  }

  if @must_be_exceeded != other.must_be_exceeded { return false }
  if @must_be_exceeded { @is_no_lower_than(other) } else { other.is_no_lower_than(self) }
}

fn IngredientLimit.is_no_lower_than(self, other: IngredientLimit) -> Bool {
  claim every scenario: Scenario {
    if result and scenario.unit > 0 and @is_exceeded_in(scenario) { other.is_exceeded_in(scenario) }
  }

  @weights == other.weights and is_as_high(@over, other.over)
}

// Whether an amount that meets the first lower limit always meets the second.
fn is_as_high(first: Cutoff, second: Cutoff) -> Bool {
  require first.comparison.is_lower_limit(), second.comparison.is_lower_limit()

  claim every value: Fraction {
    if result and value.bottom > 0 and first.holds_at(value) { second.holds_at(value) }
  }

  order = first.threshold.compare(second.threshold)
  order > 0 or (order == 0 and (first.comparison == :more_than or second.comparison == :at_least))
}

pub fn Requirement.is_met_by(self, batch: [Integer]) -> Bool {
  match self {
    :on_total(demand) => demand.is_met_by(batch)
    :on_largest(limit) => limit.must_be_exceeded != limit.nodes_over(batch).is_empty()
  }
}

fn IngredientLimit.nodes_over(self, batch: [Integer]) -> List<Int> {
  amounts = @amounts_in(batch)
  @nodes().filter(node => @over.is_met_by(amounts[node]))
}

fn IngredientLimit.amounts_in(self, batch: [Integer]) -> List<Ratio> {
  var size = Integer.from_int(0)
  for amount in batch { size = size.add(amount) }

  var amounts = copy @weights
  for node in @nodes() { amounts[node] = amounts[node].mul(Ratio(batch[node], size)) }
  amounts
}

// The ingredients that have a weight.
fn IngredientLimit.nodes(self) -> List<Int> {
  claim every node in 0..@weights.size {
    if @weights[node].sign() > 0 { result.has(node) }
  }

  List.filled_by(@weights.size, node => node).filter(node => @weights[node].sign() > 0)
}

// Returns the demand that this ingredient is over the limit.
fn IngredientLimit.demand_over(self, node: Size) -> Demand {
  require @weights[node].sign() > 0

  claim every scenario: Scenario {
    if scenario.is_whole(@weights.size) { result.holds_in(scenario) == @is_over_in(scenario, node) }
  }

  Demand(@over, largest.only(@weights, node))
}

// Returns the demand that the whole total is over the limit, as it is if any one ingredient is.
// That can rule out every choice of ingredient at once.
fn IngredientLimit.demand_on_total(self, product: Composition) -> Demand {
  require @weights.size == product.ingredient_count

  claim every scenario: Scenario {
    if product.allows(scenario) and @is_exceeded_in(scenario) { result.holds_in(scenario) }
  }

  prove every scenario: Scenario {
    exact = ratio.values_of(@weights)
    if product.allows(scenario) and @is_exceeded_in(scenario) {
      scenario.is_whole(exact.size) and @over.holds_at(scenario.total(exact))
    }
  } by {
    weights = ratio.values_of(@weights)
    composition.nothing_is_lost(product, scenario)
    composition.no_share_is_negative(product, scenario)
    total_is_no_less(scenario, weights, weights.size)
    prove every node in 0..weights.size {
      if @is_over_in(scenario, node) { @over.holds_at(scenario.total(weights)) }
    } by {
      stays_over(@over, scenario.amount(node, weights[node]), scenario.total(weights))
    }
  }

  Demand(@over, @weights)
}

// Returns a batch of the product that meets all of the requirements, if there is one.
pub fn find_batch(product: Composition, wanted: [Requirement]) -> List<Integer>? {
  claim every scenario: Scenario {
    if product.allows(scenario) and all_hold(wanted, scenario) { result is not none }
  }

  var demands = List<Demand>(), caps = List<IngredientLimit>(), exceeded = List<IngredientLimit>()
  for requirement in wanted {
    invariant every scenario: Scenario {
      if product.allows(scenario) and all_hold(wanted, scenario) {
        linear_program.meets_demands(demands, scenario)
          and stays_under(caps, scenario)
          and exceeds(exceeded, scenario)
      }
    }

    prove every scenario: Scenario {
      if product.allows(scenario) { scenario.is_whole(product.ingredient_count) }
    } by {
      composition.nothing_is_lost(product, scenario)
    }

    match requirement {
      :on_total(demand) => demands.push(demand)
      :on_largest(limit) => {
        if limit.weights.size != product.ingredient_count { panic("each ingredient has a weight") }
        if limit.must_be_exceeded {
          demands.push(limit.demand_on_total(product))
          exceeded.push(limit)
        } else {
          caps.push(limit)
        }
      }
    }
  }

  // This is quick, and spares a search among the choices for all of the other limits.
  if exceeded.any(limit => is_out_of_reach(product, demands, caps, limit)) { return none }
  exceed_all(product, demands, caps, exceeded)
}

// Returns true if no ingredient can be over the limit, even when only its own caps are heeded.
fn is_out_of_reach(
  product: Composition,
  demands: [Demand],
  caps: [IngredientLimit],
  limit: IngredientLimit,
) -> Bool {
  claim every scenario: Scenario {
    if result
        and product.allows(scenario)
        and scenario.is_whole(limit.weights.size)
        and linear_program.meets_demands(demands, scenario)
        and stays_under(caps, scenario) {
      not limit.is_exceeded_in(scenario)
    }
  }

  for node in limit.nodes() {
    if linear_program.solve(product, put_over(demands, caps, limit, node)) is not none {
      return false
    }
  }

  true
}

// Returns a batch that meets the demands and the caps, and has an ingredient over each other limit.
fn exceed_all(
  product: Composition,
  demands: [Demand],
  caps: [IngredientLimit],
  exceeded: [IngredientLimit],
) -> List<Integer>? {
  claim every scenario: Scenario {
    if product.allows(scenario)
        and linear_program.meets_demands(demands, scenario)
        and stays_under(caps, scenario)
        and exceeds(exceeded, scenario) {
      result is not none
    }
  }

  batch = try stay_under(product, demands, caps)
  limit = exceeded.first_where(each => each.nodes_over(batch).is_empty()) else return batch

  nodes = limit.nearest_first(batch)
  for index, node in nodes {
    invariant every scenario: Scenario {
      if product.allows(scenario)
          and linear_program.meets_demands(demands, scenario)
          and stays_under(caps, scenario)
          and exceeds(exceeded, scenario) {
        every at in 0..index { not limit.is_over_in(scenario, nodes[at]) }
      }
    }

    chosen = put_over(demands, caps, limit, node)

    // allow(may-not-terminate): every later batch exceeds this limit, so each level has one fewer.
    if exceed_all(product, chosen, caps, exceeded) is some(found) { return found }
  }

  none
}

// Returns the ingredients that have a weight, starting with those that add most in this batch.
fn IngredientLimit.nearest_first(self, batch: [Integer]) -> List<Int> {
  claim every node in 0..@weights.size {
    if @weights[node].sign() > 0 { result.has(node) }
  }

  claim every node in result { 0 <= node < @weights.size }

  amounts = @amounts_in(batch)
  var nodes = @nodes()
  nodes.sort_with((a, b) => amounts[a].compare(amounts[b]) > 0)
  nodes
}

// Adds the demands that put an ingredient over a limit, and keep it under its caps.
fn put_over(
  demands: [Demand],
  caps: [IngredientLimit],
  limit: IngredientLimit,
  node: Size,
) -> List<Demand> {
  claim every scenario: Scenario {
    if scenario.is_whole(limit.weights.size)
        and linear_program.meets_demands(demands, scenario)
        and stays_under(caps, scenario)
        and limit.is_over_in(scenario, node) {
      linear_program.meets_demands(result, scenario)
    }
  }

  var chosen = demands + [limit.demand_over(node)]
  if tightest_cap(caps, node) is some(cap) { chosen.push(cap) }
  chosen
}

// Returns the demand that keeps an ingredient under all of the caps, if any of them weighs it.
fn tightest_cap(caps: [IngredientLimit], node: Size) -> Demand? {
  claim every scenario: Scenario {
    if stays_under(caps, scenario) and result is some(demand) { demand.holds_in(scenario) }
  }

  var tightest: Int? = none
  for index, cap in caps {
    if cap.weights[node].sign() == 0 { continue }
    if tightest is some(at) and is_as_high(cap.over_share(node), caps[at].over_share(node)) {
      continue
    }

    tightest = index
  }

  caps[try tightest].demand_over(node).opposite()
}

// Returns what an ingredient's share has to meet for it to be over.
fn IngredientLimit.over_share(self, node: Size) -> Cutoff {
  Cutoff { ..@over, threshold: @over.threshold.div(@weights[node]) }
}

// Returns a batch that meets the demands, and has no ingredient over any of the caps.
fn stay_under(product: Composition, wanted: [Demand], caps: [IngredientLimit]) -> List<Integer>? {
  claim every scenario: Scenario {
    if product.allows(scenario)
        and linear_program.meets_demands(wanted, scenario)
        and stays_under(caps, scenario) {
      result is not none
    }
  }

  var demands = copy wanted

  // allow(may-not-terminate): each pass caps another ingredient, which no later batch has over.
  loop {
    invariant every scenario: Scenario {
      if linear_program.meets_demands(wanted, scenario) and stays_under(caps, scenario) {
        linear_program.meets_demands(demands, scenario)
      }
    }

    batch = try linear_program.solve(product, demands)
    over = Set.of(caps.flat_map(cap => cap.nodes_over(batch)))
    if over.is_empty() { return batch }
    demands += over.keys().filter_map(node => tightest_cap(caps, node))
  }
}
