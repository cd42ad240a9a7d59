import ./helpers { percents }
import ./ratio { percent }

fn versus_half(comparison: Comparison, low: Int, high: Int) -> Verdict {
  Condition { total: Total.of("a"), comparison, threshold: percent(50) }.verdict(
    percents(low, high)
  )
}

test versus_half {
  :at_least, 50, 50  => :earned
  :at_least, 40, 50  => :uncertain
  :at_least, 40, 49  => :ruled_out
  :more_than, 51, 60 => :earned
  :more_than, 50, 60 => :uncertain
  :more_than, 50, 50 => :ruled_out
  :at_most, 50, 50   => :earned
  :at_most, 50, 60   => :uncertain
  :at_most, 51, 60   => :ruled_out
  :less_than, 40, 49 => :earned
  :less_than, 40, 50 => :uncertain
  :less_than, 50, 50 => :ruled_out
}

test "each way to make a condition has its own comparison" {
  (total, half) = (Total.of("a"), percent(50))
  made = [total.at_least(half), total.more_than(half), total.at_most(half), total.less_than(half)]
  expect made.map(each => each.comparison.name) == ["at_least", "more_than", "at_most", "less_than"]
}

test "an ingredient's weight adds up its attributes, and a missing one is 0" {
  total = Total.weighted([("toxic", whole(10)), ("harmful", whole(1)), ("inert", whole(-1))])
  attributes: Map<Text, Ratio> = Map.of_pairs([("toxic", percent(20)), ("harmful", percent(50))])
  expect total.weight_of(attributes) == percent(250)
}

test "a label has one rule" {
  rule = Rule { label: "plain", conditions: [] }
  expect Rulebook([rule, rule]) fails :repeated_label("plain")
}

test "a rule needs a way, even if it has conditions" {
  conditions: List<Condition> = if each(true, false) {
    [Total.of("a").at_least(whole(0))]
  } else {
    []
  }

  expect Rulebook([
    Rule { label: "plain" },
    Rule { label: "never", conditions, ways: [] },
  ]) fails :no_ways("never")
}

fn replacing(label: Str, replaces: List<Text>) -> Rule { Rule { label, conditions: [], replaces } }

test "a label is stronger than all that's below it" {
  rulebook = Rulebook([
    replacing("gold", ["silver"]),
    replacing("bronze", []),
    replacing("silver", ["bronze"]),
  ])

  expect rulebook.stronger == [[], [2, 0], [0]]
}

test "a label can only replace another that exists and is weaker" {
  expect Rulebook([replacing("gold", ["sliver"])]) fails :unknown_label("gold", "sliver")
  expect Rulebook([replacing("gold", ["gold"])]) fails :cycle(["gold"])
  expect Rulebook([replacing("a", ["b"]), replacing("b", ["a"])]) fails :cycle(["a", "b"])
}

test "a misspelled label is refused wherever it is" {
  var rules = ["x", "y", "z"].map(label => replacing(label, ["tin", "lead"]))
  rules[each(0..3)].replaces.insert(each(0..3), "led")
  expect Rulebook(rules + [replacing("tin", []), replacing("lead", [])]) fails :unknown_label(
    _,
    "led",
  )
}

// Tries every way in which three labels can name each other, and four that don't name themselves.
test "which labels are stronger doesn't depend on the order of the rules" {
  count = each(3, 4)
  var pairs = List<(Int, Int)>()
  for strong in 0..count {
    for weak in 0..count {
      if count == 3 or strong != weak { pairs.push((strong, weak)) }
    }
  }

  labels = List.filled_by(count, at => at)
  for choice in 0..(1 << pairs.size) {
    var rules = labels.map(at => replacing("{at}", []))
    var is_over = List.filled(count, List.filled(count, false))
    for bit, (strong, weak) in pairs {
      if ((choice >> bit) & 1) == 0 { continue }
      rules[strong].replaces.push("{weak}")
      is_over[strong][weak] = true
    }

    for between in labels {
      for strong in labels {
        for weak in labels {
          if is_over[strong][between] and is_over[between][weak] { is_over[strong][weak] = true }
        }
      }
    }

    if labels.any(at => is_over[at][at]) {
      expect Rulebook(rules) fails :cycle(_)
    } else {
      expect Rulebook(rules).stronger.map(each => each.sorted())
        == labels.map(weak => labels.filter(strong => is_over[strong][weak]))
    }
  }
}
