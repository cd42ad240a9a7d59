// The ingredients and routes that explain a finding.

import mixlabels {
  Catalog, Detail, Finding, Ingredient, Interval, Mixture, Part, Ratio, Rule, Rulebook, Total,
  assess, percent, whole,
}
import random

import /src/helpers { abc, mix, percents }

test "a finding lists its largest contributors and their routes, and counts the rest" {
  inner = mix("inner", [("a", 80, 80), ("c", 20, 20)])
  top = mix("top", [("a", 10, 10), ("inner", 50, 50), ("b", 40, 40)])
  total = Total.weighted([("a", whole(2)), ("b", whole(1))])
  rulebook = Rulebook([Rule { label: "label", conditions: [total.at_least(whole(1))] }])
  report = assess(abc([top, inner]), "top", rulebook, Detail { contributors: 1, routes: 1 })

  finding = report.outcomes[0].findings[0]
  expect "{finding.total}" == "7/5" and finding.contributor_count == 2
  [largest] = finding.contributors else panic("one contributor was asked for")
  expect "{largest.ingredient} {largest.share} {largest.amount} {largest.route_count}"
    == "a 1/2 1 2"
  expect largest.routes.map(route => route.path.join(" ")) == ["top inner a"]
}

test "an attribute can be any number, and one that lowers a total still contributes" {
  ingredients = [
    Ingredient { name: "stock", attributes: [("sodium", whole(390)), ("potassium", whole(10))] },
    Ingredient { name: "beans", attributes: [("potassium", whole(400))] },
    Ingredient { name: "water" },
  ]

  soup = mix("soup", [("stock", 50, 50), ("beans", 10, 20), ("water", 0, 100)])
  balance = Total.weighted([("sodium", whole(1)), ("potassium", whole(-1))])
  rulebook = Rulebook([
    Rule { label: "low sodium", conditions: [Total.of("sodium").at_most(whole(140))] },
    Rule { label: "balanced", conditions: [balance.at_most(whole(140))] },
  ])

  report = assess(Catalog(["sodium", "potassium"], ingredients, [soup]), "soup", rulebook)
  expect report.outcomes.map(each => "{each.verdict.name} {each.findings[0].total}")
    == ["ruled_out 195", "uncertain 110 to 150"]

  finding = report.outcomes[1].findings[0]
  expect finding.contributor_count == 2
  expect finding.contributors.map(each => "{each.ingredient} {each.amount}")
    == ["stock 190", "beans -80 to -40"]
}

test "five contributors are listed unless the caller says otherwise, with three routes each" {
  names = List.filled_by(10, at => "nut {at}")
  ingredients = names.map(name => Ingredient { name, attributes: [("nuts", whole(1))] })
  bags = List.filled_by(4, at => mix("bag {at}", names.map(name => (name[..], 10, 10))))
  top = mix("top", bags.map(bag => (bag.name[..], 25, 25)))
  rule = Rule { label: "nuts", conditions: [Total.of("nuts").more_than(whole(0))] }

  report = assess(Catalog(["nuts"], ingredients, bags + [top]), "top", Rulebook([rule]))
  finding = report.outcomes[0].findings[0]
  expect finding.contributor_count == 10
  expect finding.contributors.map(each => each.ingredient) == names[..5]
  expect finding.contributors.all(each => each.routes.size == 3 and "{each.route_count}" == "4")
}

// The bar lists almond twice, and the total lists nuts twice.
fn finding_on_nuts(product: Str) -> Finding {
  ingredients = [
    Ingredient { name: "almond", attributes: [("nuts", whole(1))] },
    Ingredient { name: "oats" },
  ]

  bar = mix("bar", [("almond", 10, 10), ("almond", 5, 15), ("oats", 0, 100)])
  total = Total.weighted([("nuts", whole(1)), ("nuts", whole(1))])
  rulebook = Rulebook([Rule { label: "nuts", conditions: [total.at_least(percent(30))] }])
  outcome = assess(Catalog(["nuts"], ingredients, [bar]), product, rulebook).outcomes[0]
  expect outcome.verdict == :earned
  outcome.findings[0]
}

test "a part or an attribute that's listed twice counts twice, by one route" {
  finding = finding_on_nuts("bar")
  expect finding.total == percents(30, 50) and finding.contributor_count == 1
  [almond] = finding.contributors else panic("only almond has nuts")
  expect almond.ingredient == "almond"
  expect almond.share == percents(15, 25) and almond.amount == percents(30, 50)
  expect almond.routes.map(route => route.path.join(" ")) == ["bar almond"]
  expect "{almond.route_count}" == "1"
}

test "a basic ingredient is all of itself, by a route that's just its name" {
  finding = finding_on_nuts("almond")
  expect finding.total == Interval.exactly(whole(2)) and finding.contributor_count == 1
  [almond] = finding.contributors else panic("only almond has nuts")
  expect almond.ingredient == "almond" and almond.share == percents(100, 100)
  expect almond.routes.map(route => route.path) == [["almond"]]
  expect "{almond.route_count}" == "1"
}

// Ten layers of ranged mixtures that share their parts, in a mixture called "bulk".
fn bulk(width: Size) -> (List<Ingredient>, List<Mixture>) {
  var rng = random.new(1)
  all = List.filled_by(width, at => Part.rest("10.{at}"))
  var mixtures: List<Mixture> = [Mixture { name: "bulk", parts: all }]
  for level in 1..=10 {
    for at in 0..width {
      parts = List.filled_by(10, _ => {
        Part.between("{level - 1}.{rng.below(width)}", percent(5), percent(20))
      })

      mixtures.push(Mixture { name: "{level}.{at}", parts })
    }
  }

  (List.filled_by(width, at => Ingredient { name: "0.{at}" }), mixtures)
}

test "one nut in a large product is explained promptly" {
  (ingredients, mixtures) = bulk(700)
  nut = Ingredient { name: "nut", attributes: [("nuts", whole(1))] }
  top = mix("top", [("nut", 1, 1), ("bulk", 99, 99)])
  catalog = Catalog(["nuts"], ingredients + [nut], mixtures + [top])
  rule = Rule { label: "nuts", conditions: [Total.of("nuts").more_than(whole(0))] }

  finding = assess(catalog, "top", Rulebook([rule])).outcomes[0].findings[0]
  expect finding.contributors.map(each => "{each.ingredient} {each.share}") == ["nut 1/100"]
}

// Why the ingredients of the bulk can't be listed as contributors.
type Unlisted =
  | other_attribute
  | zero_value
  | zero_weight
  | weights_cancel
  | left_out
  | none_asked_for

// Working out the bulk's shares, or its routes, would take longer than a test may.
test "no time goes to explaining ingredients that can't be listed" {
  reason = each(Unlisted.all)
  (one, zero) = (whole(1), whole(0))
  attributes: List<(Text, Ratio)> = match reason {
    :other_attribute => [("fiber", one)]
    :zero_value => [("nuts", zero)]
    :zero_weight => [("water", one)]
    :weights_cancel => [("nuts", one), ("removed", one)]
    :left_out | :none_asked_for => [("nuts", one)]
  }

  (plain, mixtures) = bulk(700)
  ingredients = plain.map(each => Ingredient { ..each, attributes })
    + [Ingredient { name: "nut", attributes: [("nuts", one)] }]
  paste = mix("paste", [("nut", 10, 20), ("bulk", 0, 100)])
  top = mix("top", [("nut", 1, 1), ("paste", 10, 10), ("bulk", 0, 100)])
  catalog = Catalog(["nuts", "fiber", "water", "removed"], ingredients, mixtures + [paste, top])

  total = Total.weighted([("nuts", one), ("water", zero), ("removed", one.neg())])
    .leaving_out(if reason == :left_out { plain.map(each => each.name) } else { [] })
  rulebook = Rulebook([Rule { label: "nuts", conditions: [total.more_than(zero)] }])
  detail = Detail { contributors: if reason == :none_asked_for { 0 } else { 5 }, routes: 1000 }
  outcome = assess(catalog, "top", rulebook, detail).outcomes[0]
  expect outcome.verdict == :earned

  listed = outcome.findings[0].contributors.map(each => {
    "{each.ingredient} {each.share}: {each.routes.map(route => route.path.join(" ")).join(", ")}"
  })

  expect listed.join("; ")
    == if reason == :none_asked_for { "" } else { "nut 1/50 to 3/100: top paste nut, top nut" }
}
