// Decides whether any one set of proportions meets several conditions at once, when some of them
// may be limits on any one ingredient.
//
// That no ingredient is over a limit is a demand on each of them, and that some ingredient is over
// is a choice among such demands. Either would make for a large search, so an ingredient only gets
// a demand once a batch has shown the need for it.

import big { Integer }

import ./composition { Composition, Scenario }
import ./joint { Demand }
import ./largest
import ./ratio { Ratio }
import ./rules { Condition }

// An uncertain condition, as a test of a batch.
pub type Requirement = on_total(Demand) | on_largest(Limit)

// An ingredient is over if it has a weight, and what it adds meets `over`. Either some ingredient
// has to be, or none may be.
pub data Limit { weights: List<Ratio>, over: Condition, is_exceeded: Bool }
  where weights.all(weight => weight.sign() >= 0) and over.comparison.is_lower_limit()

pub spec fn Requirement.holds_in(self, scenario: Scenario) -> Bool {
  match self {
    :on_total(demand) => demand.holds_in(scenario)
    :on_largest(limit) => limit.holds_in(scenario)
  }
}

pub spec fn all_hold(requirements: [Requirement], scenario: Scenario) -> Bool {
  every requirement in requirements { requirement.holds_in(scenario) }
}

pub spec fn Limit.holds_in(self, scenario: Scenario) -> Bool {
  @is_exceeded == any node in 0..@weights.size { @is_over_in(scenario, node) }
}

pub spec fn Limit.is_over_in(self, scenario: Scenario, node: Int) -> Bool {
  @weights[node].sign() > 0 and @over.holds_at(scenario.amount(node, @weights[node].value()))
}

// Returns the requirement that a batch meets exactly when it misses this one.
pub fn Requirement.opposite(self) -> Requirement {
  claim every scenario: Scenario { result.holds_in(scenario) != @holds_in(scenario) }

  match self {
    :on_total(demand) => :on_total(demand.opposite())
    :on_largest(limit) => :on_largest(Limit { ..limit, is_exceeded: not limit.is_exceeded })
  }
}

// Returns true only if every batch that meets this requirement meets the other. It always notices
// that if they limit the same side of the same total, and may not if they don't.
pub fn Requirement.implies(self, other: Requirement, product: Composition) -> Bool {
  claim every scenario: Scenario {
    if result and product.allows(scenario) and @holds_in(scenario) { other.holds_in(scenario) }
  }

  match self {
    :on_total(demand) => other is :on_total(weaker) and demand.implies(weaker, product)
    :on_largest(limit) => other is :on_largest(weaker) and limit.implies(weaker)
  }
}

fn Limit.implies(self, other: Limit) -> Bool {
  if @is_exceeded != other.is_exceeded or @weights != other.weights { return false }
  if @is_exceeded { is_as_high(@over, other.over) } else { is_as_high(other.over, @over) }
}

// Whether an amount that's over the first limit is always over the second.
fn is_as_high(first: Condition, second: Condition) -> Bool {
  order = first.threshold.compare(second.threshold)
  order > 0 or (order == 0 and (first.comparison == :more_than or second.comparison == :at_least))
}

pub fn Requirement.is_met_by(self, batch: [Integer]) -> Bool {
  match self {
    :on_total(demand) => demand.is_met_by(batch)
    :on_largest(limit) => limit.is_exceeded != limit.nodes_over(batch).is_empty()
  }
}

fn Limit.nodes_over(self, batch: [Integer]) -> List<Int> {
  var size = Integer.from_int(0)
  for amount in batch { size = size.add(amount) }
  @nodes().filter(node => @over.is_met_by(Ratio(batch[node], size).mul(@weights[node])))
}

// The ingredients that have a weight.
fn Limit.nodes(self) -> List<Int> {
  List.filled_by(@weights.size, node => node).filter(node => @weights[node].sign() > 0)
}

// Returns the demand that this ingredient is over the limit.
fn Limit.is_over(self, node: Size) -> Demand { Demand(@over, largest.only(@weights, node)) }

// Returns a batch of the product that meets all of the requirements, if there is one.
pub fn find_batch(product: Composition, wanted: [Requirement]) -> List<Integer>? {
  claim every scenario: Scenario {
    if product.allows(scenario) and all_hold(wanted, scenario) { result is not none }
  }

  var demands = List<Demand>(), caps = List<Limit>(), exceeded = List<Limit>()
  for requirement in wanted {
    match requirement {
      :on_total(demand) => demands.push(demand)
      :on_largest(limit) if limit.is_exceeded => {
        // If one ingredient is over, so is the whole total. That can rule out every choice at once.
        demands.push(Demand(limit.over, limit.weights))
        exceeded.push(limit)
      }
      :on_largest(limit) => caps.push(limit)
    }
  }

  exceed_all(product, demands, caps, exceeded)
}

// Returns a batch that meets the demands and the caps, and has an ingredient over each other limit.
fn exceed_all(
  product: Composition,
  demands: [Demand],
  caps: [Limit],
  exceeded: [Limit],
) -> List<Integer>? {
  batch = try stay_under(product, demands, caps)
  limit = exceeded.first_where(each => each.nodes_over(batch).is_empty()) else return batch

  for node in limit.nodes() {
    // An ingredient's own caps are the likeliest to stop it, so they're there from the start.
    own_caps =
      caps.filter(cap => cap.weights[node].sign() > 0).map(cap => cap.is_over(node).opposite())
    chosen = demands + own_caps + [limit.is_over(node)]

    // allow(may-not-terminate): every later batch exceeds this limit, so each level has one fewer.
    if exceed_all(product, chosen, caps, exceeded) is some(found) { return found }
  }

  none
}

// Returns a batch that meets the demands, and has no ingredient over any of the caps.
fn stay_under(product: Composition, wanted: [Demand], caps: [Limit]) -> List<Integer>? {
  var demands = copy wanted

  // allow(may-not-terminate): no later batch breaks a demand that's been added, and there's only
  // one to add for each cap and ingredient.
  loop {
    batch = try joint.find_batch(product, demands)
    broken = caps.flat_map(cap => cap.nodes_over(batch).map(node => cap.is_over(node).opposite()))
    if broken.is_empty() { return batch }
    demands += broken
  }
}
