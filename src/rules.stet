// The rules that say when a label applies.

import graph

import ./interval { Interval }
import ./ratio { Fraction, Ratio, whole }

// A weighted sum over a product's basic ingredients. Each adds its share of the product, times
// each of these attributes of it, times that attribute's weight. If some ingredients are left out,
// they add nothing, and the sum is divided by the combined share of the others.
pub data Total {
  weights: List<(Text, Ratio)>,
  measure: Measure = :sum,
  left_out: Set<Text> = Set(),
}

// What a condition judges: all that the ingredients add, or the most that any one of them does.
pub type Measure = sum | largest_single

pub fn Total.of(attribute: Str) -> Total { Total { weights: [(attribute, whole(1))] } }

pub fn Total.weighted(weights: [(Text, Ratio)]) -> Total { Total { weights } }

// Stands for the most that any one basic ingredient adds to this total, or 0 if none adds more.
pub fn Total.largest_single(self) -> Total { Total { ..self, measure: :largest_single } }

// Leaves these basic ingredients out of the total, as well as any that it leaves out already. A
// rulebook refuses a largest single amount that leaves any out.
pub fn Total.leaving_out(self, ingredients: [Text]) -> Total {
  Total { ..self, left_out: @left_out.union(Set.of(ingredients)) }
}

// Returns an ingredient's weight, or 0 if it has no part in what's measured.
internal fn Total.counted_weight(self, name: Str, attributes: Map<Text, Ratio>) -> Ratio {
  spec exact = @exact_weight(attributes, @weights.size)
  claim if @left_out.has(name) or (@measure == :largest_single and exact.top < 0) {
    result.value().top == 0
  } else {
    result.value().is_same(exact)
  }

  if @left_out.has(name) { return whole(0) }
  weight = @weight_of(attributes)
  if @measure == :largest_single and weight.sign() < 0 { whole(0) } else { weight }
}

// Returns what the sum would be for a product that's nothing but this ingredient.
pub fn Total.weight_of(self, attributes: Map<Text, Ratio>) -> Ratio {
  claim result.value().is_same(@exact_weight(attributes, @weights.size))

  var sum = whole(0)
  for at, (attribute, weight) in @weights {
    // The reduced sum is the same number as the unreduced one that the claim is about.
    invariant sum.value().is_same(@exact_weight(attributes, at))

    value = attributes.get(attribute) else continue
    term = value.mul(weight)
    spec before = sum
    sum = sum.add(term)

    spec exact_term = value.value().times(weight.value())
    proof ratio.same_sum(before.value(), @exact_weight(attributes, at), term.value(), exact_term)
  }

  sum
}

// The first `count` weights, each times its attribute's value, added up.
pub spec fn Total.exact_weight(self, attributes: Map<Text, Ratio>, count: Int) -> Fraction {
  claim result.bottom > 0

  if count <= 0 or count > @weights.size { return Fraction { top: 0, bottom: 1 } }
  (attribute, weight) = @weights[count - 1]
  before = @exact_weight(attributes, count - 1)
  value = attributes.get(attribute) else return before
  before.plus(value.value().times(weight.value()))
}

pub type Comparison = at_least | more_than | at_most | less_than

internal fn Comparison.is_lower_limit(self) -> Bool { self is :at_least | :more_than }

pub data Condition { total: Total, comparison: Comparison, threshold: Ratio }

pub fn Total.at_least(self, threshold: Ratio) -> Condition {
  Condition { total: self, comparison: :at_least, threshold }
}

pub fn Total.more_than(self, threshold: Ratio) -> Condition {
  Condition { total: self, comparison: :more_than, threshold }
}

pub fn Total.at_most(self, threshold: Ratio) -> Condition {
  Condition { total: self, comparison: :at_most, threshold }
}

pub fn Total.less_than(self, threshold: Ratio) -> Condition {
  Condition { total: self, comparison: :less_than, threshold }
}

// Whether something is true for all of the possible proportions, for none, or only for some.
pub type Verdict = earned | ruled_out | uncertain

// Whether some proportions may give this answer.
pub spec fn Verdict.admits(self, holds: Bool) -> Bool {
  match self {
    :earned => holds
    :ruled_out => not holds
    :uncertain => true
  }
}

pub fn Condition.verdict(self, total: Interval) -> Verdict {
  claim every value: Fraction {
    if total.has(value) and result != :uncertain { @holds_at(value) == (result == :earned) }
  }

  claim if total.is_exact() { result != :uncertain }

  @cutoff().verdict(total)
}

// Whether a total meets the condition.
pub spec fn Condition.holds_at(self, value: Fraction) -> Bool {
  Cutoff { comparison: @comparison, threshold: @threshold }.holds_at(value)
}

// What a condition asks of a number, such as "at least 95%", whichever total that number is.
internal data Cutoff { comparison: Comparison, threshold: Ratio }

internal fn Condition.cutoff(self) -> Cutoff {
  Cutoff { comparison: @comparison, threshold: @threshold }
}

internal spec fn Cutoff.holds_at(self, value: Fraction) -> Bool {
  match @comparison {
    :at_least => @threshold.is_at_most(value)
    :more_than => not @threshold.is_at_least(value)
    :at_most => @threshold.is_at_least(value)
    :less_than => not @threshold.is_at_most(value)
  }
}

internal fn Cutoff.is_met_by(self, value: Ratio) -> Bool {
  order = value.compare(@threshold)
  match @comparison {
    :at_least => order >= 0
    :more_than => order > 0
    :at_most => order <= 0
    :less_than => order < 0
  }
}

internal fn Cutoff.verdict(self, range: Interval) -> Verdict {
  match (@is_met_by(range.low), @is_met_by(range.high)) {
    (true, true) => :earned
    (false, false) => :ruled_out
    else => :uncertain
  }
}

// Returns the cutoff that an amount meets if it's over this one's threshold, which is to say that
// it meets a lower limit or breaks an upper one.
internal fn Cutoff.over(self) -> Cutoff {
  claim result.comparison.is_lower_limit()
  claim every value: Fraction {
    result.holds_at(value) == (@holds_at(value) == @comparison.is_lower_limit())
  }

  match @comparison {
    :at_least | :less_than => Cutoff { ..self, comparison: :at_least }
    :more_than | :at_most => Cutoff { ..self, comparison: :more_than }
  }
}

// A rule is met when all of the conditions of at least one of its ways are. A rule with one way can
// give just its `conditions`. If it gives both, then every way needs those too.
//
// Its label applies when it's met, unless the rule of a stronger label is too. It's stronger than
// the labels that it `replaces`, and than any that those replace.
pub data Rule {
  label: Text,
  conditions: List<Condition> = [],
  replaces: List<Text> = [],
  ways: List<List<Condition>> = [[]],
}

// Returns all of the conditions that each way needs.
pub fn Rule.full_ways(self) -> List<List<Condition>> { @ways.map(way => @conditions + way) }

// Returns the total of each condition of each way.
internal fn Rule.totals(self) -> List<Total> {
  claim every way in @ways {
    every condition in @conditions + way { result.any(total => identical(total, condition.total)) }
  }

  @ways.flat_map(way => @conditions.map(each => each.total) + way.map(each => each.total))
}

fn Rule.leaves_out_of_largest(self) -> Bool {
  @totals().any(total => total.measure == :largest_single and not total.left_out.is_empty())
}

pub type RuleError =
  | repeated_label(Text)
  | no_ways(Text)
  | largest_leaves_out(Text)
  | unknown_label(Text, Text)  // The rule's label, and then the one that it replaces.
  | cycle(List<Text>)          // Each label replaces the next, and the last replaces the first.

pub RuleError is Shown {
  fn text(self) -> Text {
    match self {
      :repeated_label(label) => "{label} has two rules"
      :no_ways(label) => "{label} has no way to be earned"
      :largest_leaves_out(label) => "{label} leaves ingredients out of a largest single amount"
      :unknown_label(label, weaker) => "{label} replaces {weaker}, which has no rule"
      :cycle(labels) => "these labels replace themselves: {labels.join(", ")}"
    }
  }
}

pub type Rulebook {
  pub readonly rules: List<Rule>,
  // For each rule, the positions of all those that are stronger, from the weakest up.
  pub readonly stronger: List<List<Int>>,
}

pub fn Rulebook.new(rules: [Rule]) -> Rulebook fails RuleError {
  claim if succeeds { result.rules == rules }
  claim if succeeds { rules.all(rule => not rule.ways.is_empty()) }
  claim if succeeds {
    every rule in rules {
      every way in rule.ways {
        every condition in rule.conditions + way {
          condition.total.measure == :sum or condition.total.left_out.is_empty()
        }
      }
    }
  }

  // Its label would be ruled out for every product, which is worst if it's a warning.
  if rules.first_where(rule => rule.ways.is_empty()) is some(rule) { fail :no_ways(rule.label) }
  if rules.first_where(rule => rule.leaves_out_of_largest()) is some(rule) {
    fail :largest_leaves_out(rule.label)
  }

  replaces = replacements(rules)
  weakest_first = replaces.reverse_toposort() catch cycle {
    fail :cycle(cycle.nodes.map(position => rules[position].label))
  }

  var stronger = List.filled(rules.size, List<Int>())
  for position in weakest_first {
    for weaker, is_reached in replaces.reached([position]) {
      if is_reached and weaker != position { stronger[weaker].push(position) }
    }
  }

  Rulebook { rules, stronger }
}

// Returns a graph with an edge from each rule to those that it names as weaker.
fn replacements(rules: [Rule]) -> graph.Graph fails RuleError {
  var positions = Map<Text, Int>()
  for position, rule in rules {
    // Nothing would say whether the label needs both of its rules, or either.
    if positions.has(rule.label) { fail :repeated_label(rule.label) }
    positions[rule.label] = position
  }

  graph.Graph.of_lists(rules.map(rule => rule.replaces.map(weaker => {
    positions.get(weaker) else fail RuleError.unknown_label(rule.label, weaker)
  })))
}
