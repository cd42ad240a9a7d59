// Turns the verdicts on single conditions into a verdict on a label.
//
// For any one set of proportions, a label holds if its rule is met and that of no stronger label
// is. Its verdict says whether that's so for all of the possible proportions, or for none.

import ./composition { Composition, Scenario }
import ./ingredient_search { Requirement, all_hold }
import ./rules { Verdict }

// How a rule or one of its ways stands, whatever may replace it. If it's uncertain, `ways` has the
// ways that can be met, each with just the conditions that are uncertain by themselves.
pub data Standing { verdict: Verdict, ways: List<List<Requirement>> = [] }

// Whether it's met in a scenario.
pub spec fn Standing.holds_in(self, scenario: Scenario) -> Bool {
  match @verdict {
    :earned => true
    :ruled_out => false
    :uncertain => any way in @ways { all_hold(way, scenario) }
  }
}

// `verdicts` has one for each of the way's conditions, and `open` has those that are uncertain.
pub fn Standing.of_way(
  product: Composition,
  verdicts: [Verdict],
  take open: List<Requirement>,
) -> Standing {
  claim (result.verdict == :earned) == verdicts.all(each => each == :earned)
  claim if verdicts.has(:ruled_out) { result.verdict == :ruled_out }
  claim every scenario: Scenario {
    if product.allows(scenario) and result.verdict != :earned {
      result.holds_in(scenario) == (not verdicts.has(:ruled_out) and all_hold(old open, scenario))
    }
  }

  if verdicts.all(each => each == :earned) { return Standing { verdict: :earned } }

  is_impossible = verdicts.has(:ruled_out)
    or (open.size > 1 and ingredient_search.find_batch(product, open) is none)

  if is_impossible { return Standing { verdict: :ruled_out } }
  Standing { verdict: :uncertain, ways: [open] }
}

// A rule is earned if no batch avoids all of its ways, even if each by itself can be avoided.
pub fn Standing.of_rule(product: Composition, ways: [Standing]) -> Standing {
  claim if ways.any(way => way.verdict == :earned) { result.verdict == :earned }
  claim (result.verdict == :ruled_out) == ways.all(way => way.verdict == :ruled_out)
  claim if ways.size == 1 { result.verdict == ways[0].verdict }
  claim every scenario: Scenario {
    if product.allows(scenario) {
      result.holds_in(scenario) == any way in ways { way.holds_in(scenario) }
    }
  }

  if ways.any(way => way.verdict == :earned) { return Standing { verdict: :earned } }
  if ways.all(way => way.verdict == :ruled_out) { return Standing { verdict: :ruled_out } }

  open = open_ways(ways, List.filled_by(ways.size, at => at))
  if ways.size > 1 and not can_avoid(product, [], open) { return Standing { verdict: :earned } }
  Standing { verdict: :uncertain, ways: open }
}

// Returns the ways of the uncertain standings at these positions.
fn open_ways(standings: [Standing], among: [Int]) -> List<List<Requirement>> {
  among.filter(at => standings[at].verdict == :uncertain).flat_map(at => standings[at].ways)
}

// Returns the verdict on one label, given the positions of those that are stronger.
pub fn verdict(
  product: Composition,
  standings: [Standing],
  label: Int,
  stronger: [Int],
) -> Verdict {
  require stronger.all(at => 0 <= at < standings.size)

  claim (result == :earned)
    == (standings[label].verdict == :earned
      and every at in stronger { standings[at].verdict == :ruled_out })

  claim every scenario: Scenario {
    if product.allows(scenario) and result != :uncertain {
      (result == :earned)
        == (standings[label].holds_in(scenario)
          and every at in stronger { not standings[at].holds_in(scenario) })
    }
  }

  own = standings[label]
  is_replaced = stronger.any(at => standings[at].verdict == :earned)
  if own.verdict == :ruled_out or is_replaced { return :ruled_out }
  if stronger.all(at => standings[at].verdict == :ruled_out) { return own.verdict }

  rivals = open_ways(standings, stronger)
  can_hold = if own.verdict == :earned {
    can_avoid(product, [], rivals)
  } else {
    own.ways.any(way => can_avoid(product, way, rivals))
  }

  if can_hold { :uncertain } else { :ruled_out }
}

// Returns whether some batch meets the requirements while it misses a condition of each rival.
fn can_avoid(product: Composition, wanted: [Requirement], rivals: [List<Requirement>]) -> Bool {
  claim every scenario: Scenario {
    if product.allows(scenario) and all_hold(wanted, scenario) and not result {
      any rival in rivals { all_hold(rival, scenario) }
    }
  }

  var effort = Effort {}
  search(product, wanted, rivals, List.filled_by(rivals.size, at => at), edit effort)
}

// How many steps a search has taken. For each rival whose choices have all failed somewhere,
// `to_fail` has how many that took the last time. It only steers the search.
data Effort { steps: Int = 0, to_fail: Map<Int, Int> = Map() }

// `among` has the positions of the rivals, less some that what's wanted is already known to miss. A
// rival seldom adds a requirement until a batch has met it, which keeps the search small.
fn search(
  product: Composition,
  wanted: [Requirement],
  rivals: [List<Requirement>],
  among: [Int],
  edit effort: Effort,
) -> Bool {
  claim every scenario: Scenario {
    if product.allows(scenario) and all_hold(wanted, scenario) and not result {
      any rival in rivals { all_hold(rival, scenario) }
    }
  }

  // The first batch often misses every rival by itself, and is found sooner without their help.
  (narrowed, open) = if effort.steps == 0 {
    (copy wanted, copy among)
  } else {
    with_all_forced(product, wanted, rivals, among)
  }

  effort.steps += 1
  var left = narrowed
  batch = ingredient_search.find_batch(product, left) else return false

  var forced = List<Requirement>(), choices = List<Int>()
  for at in open {
    if not rivals[at].all(requirement => requirement.is_met_by(batch)) { continue }
    match only_way_out(product, left, rivals[at]) {
      some(needed) => forced.push(needed)
      none => choices.push(at)
    }

    // Each batch is found afresh, so steps should be few, but no larger than they have to be.
    if forced.size >= max(left.size / 2, 1) { break }
  }

  // Rivals that leave no choice go first, wherever they're listed. Otherwise each combination of
  // choices among the others would have to find out by itself that it leads nowhere.
  if not forced.is_empty() {
    for needed in forced {
      invariant every scenario: Scenario {
        if product.allows(scenario) and all_hold(wanted, scenario) {
          (all_hold(left, scenario) and all_hold(forced, scenario))
            or any rival in rivals { all_hold(rival, scenario) }
        }
      }

      left = tightened(product, left, needed)
    }

    // allow(may-not-terminate): no later batch meets these rivals, so each level has fewer left.
    return search(product, left, rivals, open, edit effort)
  }

  // A rival that failed quickly will likely do so again, whatever was chosen before it.
  chosen = choices.min_by(at => effort.to_fail.get(at) else Int.max_value()) else return true
  (rival, start) = (rivals[chosen], effort.steps)

  // Each branch takes the batches that first miss the rival at one requirement, so that no batch is
  // searched twice. `left` stands for those that haven't missed it yet.
  for index, requirement in rival {
    invariant every scenario: Scenario {
      if product.allows(scenario) and all_hold(wanted, scenario) {
        (all_hold(rival[..index], scenario) and all_hold(left, scenario))
          or any other in rivals { all_hold(other, scenario) }
      }
    }

    missing = tightened(product, copy left, requirement.opposite())

    // allow(may-not-terminate): no later batch meets this rival, so each level has one fewer left.
    if search(product, missing, rivals, open, edit effort) { return true }
    left = tightened(product, left, requirement)
  }

  effort.to_fail[chosen] = effort.steps - start
  false
}

// Returns what a batch needs in order to miss the rival, if what's wanted leaves it no choice.
fn only_way_out(product: Composition, wanted: [Requirement], rival: [Requirement]) -> Requirement? {
  claim every scenario: Scenario {
    if product.allows(scenario) and all_hold(wanted, scenario) and result is some(needed) {
      needed.holds_in(scenario) or all_hold(rival, scenario)
    }
  }

  open = rival.filter(requirement => not wanted.any(each => each.implies(requirement, product)))
  if open.size > 1 { return none }

  // If none is open then the rival can't be missed, and the opposite of any of them shows that.
  (open.first() else rival[0]).opposite()
}

// Adds the way out of each rival that has only one, whether or not a batch has met it, and returns
// the positions of the others too. It does nothing if that would more than triple the requirements.
// Short of that the rest are likely needed, and a batch is slowest to find with nearly all of them.
fn with_all_forced(
  product: Composition,
  wanted: [Requirement],
  rivals: [List<Requirement>],
  among: [Int],
) -> (List<Requirement>, List<Int>) {
  claim every scenario: Scenario {
    if product.allows(scenario) and all_hold(wanted, scenario) {
      all_hold(result.0, scenario) or any rival in rivals { all_hold(rival, scenario) }
    }
  }

  // Looking at this many would take longer than finding the batch.
  if among.size > wanted.size * wanted.size { return (wanted, among) }

  // One rival's way out can leave another with no choice, as a top band's does for the one below.
  var all = copy wanted, open = copy among
  loop {
    decreases open.size

    var others = List<Int>()
    for at in open {
      match only_way_out(product, all, rivals[at]) {
        some(needed) => all = tightened(product, all, needed)
        none => others.push(at)
      }

      if all.size > 3 * wanted.size { return (wanted, among) }
    }

    if others.size >= open.size { return (all, others) }
    open = others
  }
}

// Adds a requirement, and keeps only the tighter of two limits on the same side of a total.
// Otherwise a scale of grades would pile up a requirement for each, and a search's time grows
// steeply with those.
fn tightened(
  product: Composition,
  take wanted: List<Requirement>,
  added: Requirement,
) -> List<Requirement> {
  claim every scenario: Scenario {
    if product.allows(scenario) {
      all_hold(result, scenario) == (all_hold(old wanted, scenario) and added.holds_in(scenario))
    }
  }

  if wanted.any(each => each.implies(added, product)) { return wanted }
  wanted.retain(each => not added.implies(each, product))
  wanted.push(added)
  wanted
}
