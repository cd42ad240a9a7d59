// The top layer of the search for a batch. It looks for one that meets some requirements and misses
// every rival, where a rival is a way of some rule, and is missed if any of its requirements is.
//
// ingredient_search.stet finds a batch for the requirements alone. If that batch meets a rival, the
// search adds a way out, which is the opposite of one of the rival's requirements, and tries again.
// A rival seldom adds anything until a batch has met it, which keeps the search small. The
// exception is `look_ahead`, without which a long list of rivals that can't all be missed takes
// minutes.

import big { Integer }

import ./composition { Composition, Scenario }
import ./ingredient_search { Requirement, all_hold }

// Returns whether some batch meets the requirements while it misses a condition of each rival.
pub fn can_avoid(product: Composition, wanted: [Requirement], rivals: [List<Requirement>]) -> Bool {
  claim every scenario: Scenario {
    if product.allows(scenario) and all_hold(wanted, scenario) and not result {
      any rival in rivals { all_hold(rival, scenario) }
    }
  }

  // The first batch often misses every rival by itself, and is found sooner with no way out added.
  start = Branch { wanted, unsettled: List.filled_by(rivals.size, at => at) }
  var effort = Effort {}
  Search { product, rivals }.explore(start, edit effort)
}

data Search { product: read Composition, rivals: [List<Requirement>] }

// The batches that meet all that's `wanted`. `unsettled` has the positions of the rivals, less some
// that those batches are already known to miss.
data Branch { wanted: List<Requirement>, unsettled: List<Int> }

// How many steps a search has taken. For each rival whose choices have all failed somewhere,
// `to_fail` has how many that took the last time. It only steers the search.
data Effort { steps: Int = 0, to_fail: Map<Int, Int> = Map() }

// These three sizes are tuned, and affect only the time. Each goes by how many
// requirements a branch has.

// Each batch is found afresh, so steps should be few, but no larger than they have to be.
fn most_forced_by_one_batch(wanted_count: Size) -> Int { max(wanted_count / 2, 1) }

// Looking at more rivals than this would take longer than finding the batch.
fn most_rivals_to_look_ahead_at(wanted_count: Size) -> Int { wanted_count * wanted_count }

// Up to this many requirements, the ways out that no batch has forced yet are likely needed too.
fn most_wanted_after_looking_ahead(wanted_count: Size) -> Int { 3 * wanted_count }

// Whether a scenario is one that the search is for: it meets what's wanted, and misses every rival.
spec fn Search.accepts(self, wanted: [Requirement], scenario: Scenario) -> Bool {
  @product.allows(scenario)
    and all_hold(wanted, scenario)
    and every rival in @rivals { not all_hold(rival, scenario) }
}

// Returns whether some batch of the branch misses every rival.
fn Search.explore(self, take branch: Branch, edit effort: Effort) -> Bool {
  claim every scenario: Scenario {
    if @accepts(old branch.wanted, scenario) { result }
  }

  effort.steps += 1
  batch = ingredient_search.find_batch(@product, branch.wanted) else return false
  Obstacles { forced, with_choices } = @obstacles_to(batch, branch)

  // Rivals that leave no choice go first, wherever they're listed. Otherwise each combination of
  // choices among the others would have to find out by itself that it leads nowhere.
  if not forced.is_empty() {
    // allow(may-not-terminate): no later batch meets these rivals, so each level has fewer left.
    return @explore(@taking(forced, branch), edit effort)
  }

  // A rival that failed quickly will likely do so again, whatever was chosen before it.
  chosen = with_choices.min_by(at => effort.to_fail.get(at) else Int.max_value()) else return true
  steps_before = effort.steps

  // allow(may-not-terminate): no later batch meets this rival, so each level has one fewer left.
  if @explore_each_way_out(chosen, branch, edit effort) { return true }
  effort.to_fail[chosen] = effort.steps - steps_before
  false
}

// Splits the branch by the requirement at which a batch first misses the chosen rival, so that no
// batch is searched twice.
fn Search.explore_each_way_out(
  self,
  chosen: Int,
  take branch: Branch,
  edit effort: Effort,
) -> Bool {
  claim every scenario: Scenario {
    if @accepts(old branch.wanted, scenario) { result }
  }

  rival = @rivals[chosen]
  var not_yet_missed = branch
  for index, requirement in rival {
    invariant every scenario: Scenario {
      if @accepts(old branch.wanted, scenario) {
        all_hold(rival[..index], scenario) and all_hold(not_yet_missed.wanted, scenario)
      }
    }

    // allow(may-not-terminate): no later batch meets this rival, so each level has one fewer left.
    if @explore(@taking([requirement.opposite()], copy not_yet_missed), edit effort) { return true }
    not_yet_missed.require_too(requirement, @product)
  }

  false
}

// The rivals that a batch meets: the way out of each that has only one, and the others' positions.
data Obstacles { forced: List<Requirement>, with_choices: List<Int> }

// It stops early once it has enough that are forced.
fn Search.obstacles_to(self, batch: [Integer], branch: Branch) -> Obstacles {
  claim every scenario: Scenario {
    if @accepts(branch.wanted, scenario) { all_hold(result.forced, scenario) }
  }

  var forced = List<Requirement>(), with_choices = List<Int>()
  for at in branch.unsettled {
    if not @rivals[at].all(requirement => requirement.is_met_by(batch)) { continue }
    match @only_way_out(at, branch.wanted) {
      some(way_out) => forced.push(way_out)
      none => with_choices.push(at)
    }

    if forced.size >= most_forced_by_one_batch(branch.wanted.size) { break }
  }

  Obstacles { forced, with_choices }
}

// Returns what a batch needs in order to miss this rival, if what's wanted leaves it no choice.
fn Search.only_way_out(self, at: Int, wanted: [Requirement]) -> Requirement? {
  claim every scenario: Scenario {
    if @accepts(wanted, scenario) and result is some(way_out) { way_out.holds_in(scenario) }
  }

  rival = @rivals[at]
  missable =
    rival.filter(requirement => not wanted.any(each => each.implies(requirement, @product)))
  if missable.size > 1 { return none }

  // If there's none then the rival can't be missed, and the opposite of any of them shows that.
  (missable.first() else rival[0]).opposite()
}

// Takes one step down, whether it was forced or chosen. It adds these ways out to the branch, and
// then all that they force in turn if that's worthwhile.
fn Search.taking(self, ways_out: [Requirement], take branch: Branch) -> Branch {
  claim every scenario: Scenario {
    if @accepts(old branch.wanted, scenario) and all_hold(ways_out, scenario) {
      all_hold(result.wanted, scenario)
    }
  }

  var narrowed = branch
  for way_out in ways_out { narrowed.require_too(way_out, @product) }
  @look_ahead(narrowed) else narrowed
}

// Settles every rival that has only one way out, whether or not a batch has met it. It adds all of
// those or else returns none, since a batch is slowest to find with nearly all of them.
fn Search.look_ahead(self, branch: Branch) -> Branch? {
  claim every scenario: Scenario {
    if @accepts(branch.wanted, scenario) and result is some(ahead) {
      all_hold(ahead.wanted, scenario)
    }
  }

  if branch.unsettled.size > most_rivals_to_look_ahead_at(branch.wanted.size) { return none }

  // One rival's way out can leave another with no choice, as a top band's does for the one below.
  var ahead = copy branch
  loop {
    decreases ahead.unsettled.size

    var with_choices = List<Int>()
    for at in copy ahead.unsettled {
      match @only_way_out(at, ahead.wanted) {
        some(way_out) => ahead.require_too(way_out, @product)
        none => with_choices.push(at)
      }

      if ahead.wanted.size > most_wanted_after_looking_ahead(branch.wanted.size) { return none }
    }

    if with_choices.size >= ahead.unsettled.size { return ahead }
    ahead.unsettled = with_choices
  }
}

// Adds a requirement, and keeps only the tighter of two limits on the same side of a total.
// Otherwise a scale of grades would pile up a requirement for each, and a search's time grows
// steeply with those.
fn Branch.require_too(edit self, added: Requirement, product: Composition) {
  claim every scenario: Scenario {
    if product.allows(scenario) {
      all_hold(@wanted, scenario) == (all_hold(old @wanted, scenario) and added.holds_in(scenario))
    }
  }

  if @wanted.any(each => each.implies(added, product)) { return }
  @wanted.retain(each => not added.implies(each, product))
  @wanted.push(added)
}
