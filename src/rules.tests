import ./helpers { percents }
import ./ratio { percent }

fn versus_half(comparison: Comparison, low: Int, high: Int) -> Verdict {
  Condition { total: Total.of("a"), comparison, threshold: percent(50) }.verdict(
    percents(low, high)
  )
}

test versus_half {
  :at_least, 50, 50  => :earned
  :at_least, 40, 50  => :uncertain
  :at_least, 40, 49  => :ruled_out
  :more_than, 51, 60 => :earned
  :more_than, 50, 60 => :uncertain
  :more_than, 50, 50 => :ruled_out
  :at_most, 50, 50   => :earned
  :at_most, 50, 60   => :uncertain
  :at_most, 51, 60   => :ruled_out
  :less_than, 40, 49 => :earned
  :less_than, 40, 50 => :uncertain
  :less_than, 50, 50 => :ruled_out
}

test "each way to make a condition has its own comparison" {
  (total, half) = (Total.of("a"), percent(50))
  made = [total.at_least(half), total.more_than(half), total.at_most(half), total.less_than(half)]
  expect made.map(each => each.comparison.name) == ["at_least", "more_than", "at_most", "less_than"]
}

test "an ingredient's weight adds up its attributes, and a missing one is 0" {
  total = Total.weighted([("toxic", whole(10)), ("harmful", whole(1)), ("inert", whole(-1))])
  attributes: Map<Text, Ratio> = Map.of_pairs([("toxic", percent(20)), ("harmful", percent(50))])
  expect total.weight_of(attributes) == percent(250)
}

test "a label has one rule" {
  rule = Rule { label: "plain", conditions: [] }
  expect Rulebook([rule, rule]) fails :repeated_label("plain")
}

fn replacing(label: Str, replaces: List<Text>) -> Rule { Rule { label, conditions: [], replaces } }

test "a label is stronger than all that's below it" {
  rulebook = Rulebook([
    replacing("gold", ["silver"]),
    replacing("bronze", []),
    replacing("silver", ["bronze"]),
  ])

  expect rulebook.stronger == [[], [2, 0], [0]]
}

test "a label can only replace another that exists and is weaker" {
  expect Rulebook([replacing("gold", ["sliver"])]) fails :unknown_label("gold", "sliver")
  expect Rulebook([replacing("gold", ["gold"])]) fails :cycle(["gold"])
  expect Rulebook([replacing("a", ["b"]), replacing("b", ["a"])]) fails :cycle(["a", "b"])
}
