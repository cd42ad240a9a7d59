// Turns the verdicts on single conditions into a verdict on a label.
//
// For any one set of proportions, a label holds if its rule is met and that of no stronger label
// is. Its verdict says whether that's so for all of the possible proportions, or for none. Where
// that depends on several uncertain conditions together, it takes a search for a batch.

import ./composition { Composition, Scenario }
import ./ingredient_search { Requirement, all_hold }
import ./rival_search { can_avoid }
import ./rules { Verdict }

// How a rule or one of its ways stands, whatever may replace it. If it's uncertain, `ways` has the
// ways that can be met, each with just the conditions that are uncertain by themselves.
pub data Standing { verdict: Verdict, ways: List<List<Requirement>> = [] }

// Whether it's met in a scenario.
pub spec fn Standing.holds_in(self, scenario: Scenario) -> Bool {
  match @verdict {
    :earned => true
    :ruled_out => false
    :uncertain => any way in @ways { all_hold(way, scenario) }
  }
}

// `verdicts` has one for each of the way's conditions, and `needed` has those that are uncertain.
pub fn Standing.of_way(
  product: Composition,
  verdicts: [Verdict],
  take needed: List<Requirement>,
) -> Standing {
  claim (result.verdict == :earned) == verdicts.all(each => each == :earned)
  claim if verdicts.has(:ruled_out) { result.verdict == :ruled_out }
  claim every scenario: Scenario {
    if product.allows(scenario) and result.verdict != :earned {
      result.holds_in(scenario) == (not verdicts.has(:ruled_out) and all_hold(old needed, scenario))
    }
  }

  if verdicts.all(each => each == :earned) { return Standing { verdict: :earned } }

  is_impossible = verdicts.has(:ruled_out)
    or (needed.size > 1 and ingredient_search.find_batch(product, needed) is none)

  if is_impossible { return Standing { verdict: :ruled_out } }
  Standing { verdict: :uncertain, ways: [needed] }
}

// A rule is earned if no batch avoids all of its ways, even if each by itself can be avoided.
pub fn Standing.of_rule(product: Composition, ways: [Standing]) -> Standing {
  claim if ways.any(way => way.verdict == :earned) { result.verdict == :earned }
  claim (result.verdict == :ruled_out) == ways.all(way => way.verdict == :ruled_out)
  claim if ways.size == 1 { result.verdict == ways[0].verdict }
  claim every scenario: Scenario {
    if product.allows(scenario) {
      result.holds_in(scenario) == any way in ways { way.holds_in(scenario) }
    }
  }

  if ways.any(way => way.verdict == :earned) { return Standing { verdict: :earned } }
  if ways.all(way => way.verdict == :ruled_out) { return Standing { verdict: :ruled_out } }

  possible = uncertain_ways(ways, List.filled_by(ways.size, at => at))
  if ways.size > 1 and not can_avoid(product, [], possible) { return Standing { verdict: :earned } }
  Standing { verdict: :uncertain, ways: possible }
}

// Returns the ways of the uncertain standings at these positions.
fn uncertain_ways(standings: [Standing], among: [Int]) -> List<List<Requirement>> {
  among.filter(at => standings[at].verdict == :uncertain).flat_map(at => standings[at].ways)
}

// Returns the verdict on one label, given the positions of those that are stronger.
pub fn verdict(
  product: Composition,
  standings: [Standing],
  label: Int,
  stronger: [Int],
) -> Verdict {
  require stronger.all(at => 0 <= at < standings.size)

  claim (result == :earned)
    == (standings[label].verdict == :earned
      and every at in stronger { standings[at].verdict == :ruled_out })

  claim every scenario: Scenario {
    if product.allows(scenario) and result != :uncertain {
      (result == :earned)
        == (standings[label].holds_in(scenario)
          and every at in stronger { not standings[at].holds_in(scenario) })
    }
  }

  own = standings[label]
  is_replaced = stronger.any(at => standings[at].verdict == :earned)
  if own.verdict == :ruled_out or is_replaced { return :ruled_out }
  if stronger.all(at => standings[at].verdict == :ruled_out) { return own.verdict }

  rivals = uncertain_ways(standings, stronger)
  can_hold = if own.verdict == :earned {
    can_avoid(product, [], rivals)
  } else {
    own.ways.any(way => can_avoid(product, way, rivals))
  }

  if can_hold { :uncertain } else { :ruled_out }
}
