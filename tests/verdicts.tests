// The verdict on one label with one way, and how exact it is.

import mixlabels { Mixture, Part, Rule, Rulebook, Total, assess, fraction, percent, whole }

import /src/helpers { abc, mix }
import ./fixtures { verdict_for }

test "labels are earned, ruled out or uncertain" {
  rulebook = Rulebook([
    Rule { label: "mostly a", conditions: [Total.of("a").more_than(percent(50))] },
    Rule { label: "contains b", conditions: [Total.of("b").more_than(whole(0))] },
    Rule { label: "contains c", conditions: [Total.of("c").more_than(whole(0))] },
  ])

  report = assess(abc([mix("top", [("a", 0, 100), ("b", 0, 10)])]), "top", rulebook)
  expect report.labels(:earned) == ["mostly a"]
  expect report.labels(:uncertain) == ["contains b"]
  expect report.labels(:ruled_out) == ["contains c"]
  expect report.outcome("mostly a") is some(found) and "{found.findings[0].total}" == "9/10 to 1"
  expect report.outcome("mostly b") is none
}

test "a label needs all of its conditions" {
  top = mix("top", [("a", 60, 80), ("b", 0, 100)])
  mostly_a = Total.of("a").more_than(percent(50))
  expect verdict_for([top], [mostly_a, Total.of("b").at_least(percent(20))]) == :earned
  expect verdict_for([top], [mostly_a, Total.of("b").at_least(percent(30))]) == :uncertain
  expect verdict_for([top], [mostly_a, Total.of("b").at_least(percent(41))]) == :ruled_out
  expect verdict_for([top], []) == :earned
}

test "routes add up to exactly the threshold, where floats would pass it" {
  inner = mix("inner", [("a", 40, 40), ("b", 60, 60)])
  top = mix("top", [("a", 10, 10), ("inner", 50, 50), ("c", 40, 40)])
  expect verdict_for([top, inner], [Total.of("a").at_most(percent(30))]) == :earned
  expect verdict_for([top, inner], [Total.of("a").less_than(percent(30))]) == :ruled_out
}

test "a trace is found however deep it is" {
  var mixtures: List<Mixture> = [mix("0", [("a", 1, 1), ("b", 99, 99)])]
  for depth in 1..200 {
    mixtures.push(mix("{depth}", [("{depth - 1}", 1, 1), ("b", 99, 99)]))
  }

  mixtures.push(mix("top", [("199", 100, 100)]))
  expect verdict_for(mixtures, [Total.of("a").more_than(whole(0))]) == :earned
}

test "the faintest chance of a trace is never ruled out" {
  hair = fraction(1, Int.max_value()).mul(fraction(1, Int.max_value()))

  // The trace is either stated, or all the room that the other part leaves.
  parts: List<Part> = if each(true, false) {
    [Part.between("a", whole(0), hair), Part.rest("b")]
  } else {
    [Part.rest("a"), Part.between("b", whole(1).sub(hair), whole(1))]
  }

  (top, a) = (Mixture { name: "top", parts }, Total.of("a"))
  expect verdict_for([top], [a.more_than(whole(0))]) == :uncertain
  expect verdict_for([top], [a.at_most(whole(0))]) == :uncertain
  expect verdict_for([top], [a.more_than(whole(0)), a.less_than(hair)]) == :uncertain
  expect verdict_for([top], [a.more_than(hair)]) == :ruled_out
}

test "conditions that can't be met together rule a label out" {
  inner = mix("inner", [("a", 0, 100), ("b", 0, 100)])
  top = mix("top", [("inner", 50, 80), ("c", 0, 100)])
  (a, b) = (Total.of("a"), Total.of("b"))
  expect verdict_for([top, inner], [a.at_least(percent(40)), b.at_least(percent(40))]) == :uncertain
  expect verdict_for([top, inner], [a.at_least(percent(40)), b.more_than(percent(40))])
    == :ruled_out
}

test "a band that lies between the extremes is still possible" {
  top = mix("top", [("a", 0, 100), ("b", 0, 100)])
  (a, third) = (Total.of("a"), fraction(1, 3))
  expect verdict_for([top], [a.at_least(third), a.at_most(third)]) == :uncertain
  expect verdict_for([top], [a.at_least(third), a.less_than(third)]) == :ruled_out
}
