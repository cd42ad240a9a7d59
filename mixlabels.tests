import random

import ./src/helpers { Sketch, abc, mix, percents }

test "flattening lists each ingredient once, largest first" {
  inner = mix("inner", [("c", 50, 50), ("b", 50, 50)])
  top = mix("top", [("inner", 20, 40), ("c", 0, 100), ("a", 0, 0)])
  contents = flatten(abc([top, inner]), "top")
  expect contents.map(each => "{each.ingredient} {each.share}")
    == ["c 4/5 to 9/10", "b 1/10 to 1/5"]
}

test "equal shares are listed by name" {
  contents = flatten(abc([mix("top", [("c", 50, 50), ("a", 50, 50)])]), "top")
  expect contents.map(each => each.ingredient) == ["a", "c"]
}

test "flattening gives the model's shares, by their greatest and then by name" (sketch: Sketch) {
  versions = helpers.exact_versions(sketch.mixtures())
  all = helpers.basics.map(ingredient => {
    share = helpers.span(versions.map(exact => helpers.plain_share(exact, "top", ingredient)))
    Content { ingredient, share }
  })

  var expected = all.filter(each => each.share.high.sign() > 0)
  expected.sort_with((a, b) => b.share.high.sub(a.share.high).sign() < 0)
  expect flatten(abc(sketch.mixtures()), "top") == expected
}

fn verdict_for(mixtures: [Mixture], conditions: [Condition]) -> Verdict {
  assess(abc(mixtures), "top", Rulebook([Rule { label: "label", conditions }])).outcomes[0].verdict
}

test "labels are earned, ruled out or uncertain" {
  rulebook = Rulebook([
    Rule { label: "mostly a", conditions: [Total.of("a").more_than(percent(50))] },
    Rule { label: "contains b", conditions: [Total.of("b").more_than(whole(0))] },
    Rule { label: "contains c", conditions: [Total.of("c").more_than(whole(0))] },
  ])

  report = assess(abc([mix("top", [("a", 0, 100), ("b", 0, 10)])]), "top", rulebook)
  expect report.labels(:earned) == ["mostly a"]
  expect report.labels(:uncertain) == ["contains b"]
  expect report.labels(:ruled_out) == ["contains c"]
  expect report.outcome("mostly a") is some(found) and "{found.findings[0].total}" == "9/10 to 1"
  expect report.outcome("mostly b") is none
}

test "a label needs all of its conditions" {
  top = mix("top", [("a", 60, 80), ("b", 0, 100)])
  mostly_a = Total.of("a").more_than(percent(50))
  expect verdict_for([top], [mostly_a, Total.of("b").at_least(percent(20))]) == :earned
  expect verdict_for([top], [mostly_a, Total.of("b").at_least(percent(30))]) == :uncertain
  expect verdict_for([top], [mostly_a, Total.of("b").at_least(percent(41))]) == :ruled_out
  expect verdict_for([top], []) == :earned
}

test "routes add up to exactly the threshold, where floats would pass it" {
  inner = mix("inner", [("a", 40, 40), ("b", 60, 60)])
  top = mix("top", [("a", 10, 10), ("inner", 50, 50), ("c", 40, 40)])
  expect verdict_for([top, inner], [Total.of("a").at_most(percent(30))]) == :earned
  expect verdict_for([top, inner], [Total.of("a").less_than(percent(30))]) == :ruled_out
}

test "a trace is found however deep it is" {
  var mixtures: List<Mixture> = [mix("0", [("a", 1, 1), ("b", 99, 99)])]
  for depth in 1..200 {
    mixtures.push(mix("{depth}", [("{depth - 1}", 1, 1), ("b", 99, 99)]))
  }

  mixtures.push(mix("top", [("199", 100, 100)]))
  expect verdict_for(mixtures, [Total.of("a").more_than(whole(0))]) == :earned
}

test "a share that's 2,600 levels deep reads back as it's shown" {
  var mixtures: List<Mixture> = [mix("0", [("a", 100, 100)])]
  for depth in 1..=2600 {
    mixtures.push(mix("{depth}", [("{depth - 1}", 99, 99), ("b", 1, 1)]))
  }

  shares = flatten(abc(mixtures), "2600").map(each => each.share.low)
  expect shares.map(share => Ratio.parse("{share}") == share) == [true, true]
}

test "the faintest chance of a trace is never ruled out" {
  hair = fraction(1, Int.max_value()).mul(fraction(1, Int.max_value()))

  // The trace is either stated, or all the room that the other part leaves.
  parts: List<Part> = if each(true, false) {
    [Part.between("a", whole(0), hair), Part.rest("b")]
  } else {
    [Part.rest("a"), Part.between("b", whole(1).sub(hair), whole(1))]
  }

  (top, a) = (Mixture { name: "top", parts }, Total.of("a"))
  expect verdict_for([top], [a.more_than(whole(0))]) == :uncertain
  expect verdict_for([top], [a.at_most(whole(0))]) == :uncertain
  expect verdict_for([top], [a.more_than(whole(0)), a.less_than(hair)]) == :uncertain
  expect verdict_for([top], [a.more_than(hair)]) == :ruled_out
}

test "a misspelled attribute doesn't earn a label" {
  expect verdict_for(
    [mix("top", [("a", 100, 100)])],
    [Total.of("A").at_most(whole(0))],
  ) fails UndeclaredAttribute { label: "label", attribute: "A" }
}

test "a misspelled attribute is refused wherever it is in the rulebook" {
  (rule, condition, weight) = (each(0..3), each(0..3), each(0..3))
  factor = whole(each(0, 1))
  book = List.filled_by(3, rule_at => {
    conditions = List.filled_by(3, condition_at => {
      weights: List<(Text, Ratio)> = List.filled_by(3, weight_at => {
        is_misspelled = (rule_at, condition_at, weight_at) == (rule, condition, weight)
        (Text(if is_misspelled { "nust" } else { "b" }), factor)
      })

      Total.weighted(weights).at_most(whole(0))
    })

    Rule { label: "free {rule_at}", conditions }
  })

  _ = assess(abc([]), "a", Rulebook(book)) catch e {
    expect "{e}" == "free {rule} depends on nust, which the catalog doesn't declare"
    return
  }

  panic("the misspelling was accepted")
}

test "a product that isn't in the catalog gets no labels and no contents" {
  products = abc([mix("top", [("a", 100, 100)])])
  name = each("Top", "top ", "")
  expect assess(products, name, Rulebook([])) fails UnknownProduct { .. }
  expect flatten(products, name) fails UnknownProduct { .. }
}

test "conditions that can't be met together rule a label out" {
  inner = mix("inner", [("a", 0, 100), ("b", 0, 100)])
  top = mix("top", [("inner", 50, 80), ("c", 0, 100)])
  (a, b) = (Total.of("a"), Total.of("b"))
  expect verdict_for([top, inner], [a.at_least(percent(40)), b.at_least(percent(40))]) == :uncertain
  expect verdict_for([top, inner], [a.at_least(percent(40)), b.more_than(percent(40))])
    == :ruled_out
}

test "a band that lies between the extremes is still possible" {
  top = mix("top", [("a", 0, 100), ("b", 0, 100)])
  (a, third) = (Total.of("a"), fraction(1, 3))
  expect verdict_for([top], [a.at_least(third), a.at_most(third)]) == :uncertain
  expect verdict_for([top], [a.at_least(third), a.less_than(third)]) == :ruled_out
}

// Each tier has a label and the least percentage of a, and replaces the tier before it.
fn tiers_for(low: Int, high: Int, tiers: [(Str, Int)]) -> Assessment {
  ladder = List.filled_by(tiers.size, index => {
    (label, least) = tiers[index]
    replaces: List<Text> = if index == 0 { [] } else { [tiers[index - 1].0] }
    Rule { label, conditions: [Total.of("a").at_least(percent(least))], replaces }
  })

  assess(abc([mix("top", [("a", low, high), ("b", 0, 100)])]), "top", Rulebook(ladder))
}

test "a stronger label replaces the weaker ones" {
  report = tiers_for(96, 100, [("some", 10), ("mostly", 50), ("all", 95)])
  expect report.labels(:earned) == ["all"] and report.labels(:ruled_out) == ["some", "mostly"]
  expect report.outcomes[0].on_its_own == :earned
  expect report.outcomes[0].replaced_by == ["mostly", "all"]
  expect report.strongest_certain() == ["all"]
}

test "a label that may be replaced isn't earned, but is still the strongest that's certain" {
  report = tiers_for(90, 100, [("some", 10), ("mostly", 50), ("all", 95)])
  expect report.labels(:uncertain) == ["mostly", "all"] and report.labels(:ruled_out) == ["some"]
  expect report.outcomes[1].may_be_replaced_by == ["all"]
  expect report.outcomes.map(each => each.on_its_own) == [:earned, :earned, :uncertain]
  expect report.strongest_certain() == ["mostly"]
}

test "a label is replaced even if the one between them isn't met" {
  expect tiers_for(60, 60, [("weak", 10), ("between", 90), ("strong", 50)]).labels(:earned)
    == ["strong"]
}

test "a label that's replaced whenever it's met is ruled out" {
  report = tiers_for(0, 100, [("weak", 50), ("strong", 50)])
  expect report.labels(:ruled_out) == ["weak"] and report.labels(:uncertain) == ["strong"]
  expect report.strongest_certain().is_empty()
}

test "a label that one stronger label or another always replaces is still the strongest certain" {
  (cotton, wool) = (Total.of("a"), Total.of("b"))
  rulebook = Rulebook([
    Rule { label: "blend", conditions: [] },
    Rule {
      label: "mostly cotton",
      conditions: [cotton.at_least(percent(50))],
      replaces: ["blend"],
    },
    Rule { label: "mostly wool", conditions: [wool.more_than(percent(50))], replaces: ["blend"] },
  ])

  report = assess(abc([mix("yarn", [("a", 40, 60), ("b", 0, 100)])]), "yarn", rulebook)
  expect report.labels(:ruled_out) == ["blend"]
  expect report.labels(:uncertain) == ["mostly cotton", "mostly wool"]

  blend = report.outcomes[0]
  expect blend.on_its_own == :earned and blend.replaced_by.is_empty()
  expect blend.may_be_replaced_by == ["mostly cotton", "mostly wool"]
  expect report.strongest_certain() == ["blend"]
}

test "a finding lists its largest contributors and their routes, and counts the rest" {
  inner = mix("inner", [("a", 80, 80), ("c", 20, 20)])
  top = mix("top", [("a", 10, 10), ("inner", 50, 50), ("b", 40, 40)])
  total = Total.weighted([("a", whole(2)), ("b", whole(1))])
  rulebook = Rulebook([Rule { label: "label", conditions: [total.at_least(whole(1))] }])
  report = assess(abc([top, inner]), "top", rulebook, Detail { contributors: 1, routes: 1 })

  finding = report.outcomes[0].findings[0]
  expect "{finding.total}" == "7/5" and finding.contributor_count == 2
  [largest] = finding.contributors else panic("one contributor was asked for")
  expect "{largest.ingredient} {largest.share} {largest.amount} {largest.route_count}"
    == "a 1/2 1 2"
  expect largest.routes.map(route => route.path.join(" ")) == ["top inner a"]
}

test "a label survives wherever a stronger one misses any of its conditions" {
  // Wherever the weak label is met, so is one of the strong label's conditions.
  (implied, other) = (Total.of("a").at_least(percent(20)), Total.of("b").at_least(percent(10)))
  conditions = each([implied, other], [other, implied])
  rulebook = Rulebook([
    Rule { label: "weak", conditions: [Total.of("a").at_least(percent(30))] },
    Rule { label: "strong", conditions, replaces: ["weak"] },
  ])

  most_c = each(0, 50)
  top = mix("top", [("a", 0, 80), ("b", 0, 100), ("c", 0, most_c)])
  verdict = assess(abc([top]), "top", rulebook).outcomes[0].verdict
  expect verdict == if most_c == 0 { :ruled_out } else { :uncertain }
}

test "many stronger labels rule one out only if they leave it no gap" {
  // Six labels each take a tenth of the range. One may leave out the point where its tenth begins.
  (a, gap) = (Total.of("a"), each(0..=6))
  bands = List.filled_by(6, at => {
    start = if at == gap { a.more_than(percent(10 * at)) } else { a.at_least(percent(10 * at)) }
    conditions: List<Condition> = [start, a.less_than(percent(10 * at + 10))]
    Rule { label: "band {at}", conditions, replaces: ["other"] }
  })

  rulebook = Rulebook([Rule { label: "other", conditions: [] }] + bands)
  report = assess(abc([mix("top", [("a", 0, 59), ("b", 0, 100)])]), "top", rulebook)
  expect report.outcomes[0].verdict == if gap == 6 { :ruled_out } else { :uncertain }
}

// Each of a, b and c can be up to 25% of the product, whatever the others are.
fn diluted() -> Catalog {
  solutes = helpers.basics.map(name => Ingredient { name, attributes: [(name, whole(1))] })
  top = mix("top", [("a", 0, 25), ("b", 0, 25), ("c", 0, 25), ("water", 0, 100)])
  Catalog(["a", "b", "c"], solutes + [Ingredient { name: "water" }], [top])
}

// The conditions for one of `count` equal bands between 0% and 25%. The last includes its end.
fn band(attribute: Str, at: Int, count: Int) -> List<Condition> {
  (total, end) = (Total.of(attribute), fraction(at + 1, 4 * count))
  below_end = if at == count - 1 { total.at_most(end) } else { total.less_than(end) }
  [total.at_least(fraction(at, 4 * count)), below_end]
}

// The verdict on a default label, if a grade with each of these lists of conditions replaces it.
fn verdict_on_ungraded(grades: [List<Condition>]) -> Verdict {
  graded = List.filled_by(grades.size, at => {
    Rule { label: "grade {at}", conditions: grades[at], replaces: ["ungraded"] }
  })

  rulebook = Rulebook([Rule { label: "ungraded", conditions: [] }] + graded)
  assess(diluted(), "top", rulebook).outcomes[0].verdict
}

test "a table of 64 grades on three totals is decided promptly" {
  grades = List.filled_by(64, at => {
    band("a", at / 16, 4) + band("b", at / 4 % 4, 4) + band("c", at % 4, 4)
  })

  expect verdict_on_ungraded(grades) == :ruled_out
}

test "a scale of 100 grades on one total is decided promptly" {
  expect verdict_on_ungraded(List.filled_by(100, at => band("a", at, 100))) == :ruled_out
}

// A box of shares of a, b and c, in steps of 0.25%. It includes `from`, and stops short of `to`.
data Cell { from: [Int; 3], to: [Int; 3] }

fn Cell.conditions(self, total_count: Size) -> List<Condition> {
  List.filled_by(total_count, at => at).flat_map(at => {
    total = Total.of(helpers.basics[at])
    [total.at_least(fraction(@from[at], 400)), total.less_than(fraction(@to[at], 400))]
  })
}

// Cuts all of the possible shares into this many cells, by cuts across the first few totals.
fn cut_up(edit rng: random.Rng, total_count: Size, cell_count: Size) -> List<Cell> {
  var cells: List<Cell> = [Cell { from: [0; 3], to: [101; 3] }]
  while cells.size < cell_count {
    (index, at) = (rng.below(cells.size), rng.below(total_count))
    var upper = cells[index]
    width = upper.to[at] - upper.from[at]
    if width < 2 { continue }
    upper.from[at] += 1 + rng.below(width - 1)
    cells[index].to[at] = upper.from[at]
    cells.push(upper)
  }

  cells
}

type TotalCount = Int where 1 <= it <= 3
type TableSeed = Int where 0 <= it <= 4  // Each table takes about a second.

// A search whose time grows steeply with the number of grades can't finish this.
test "any table of many grades on a few totals rules out the default, unless it has a gap" (
  seed: TableSeed,
  total_count: TotalCount,
  has_gap: Bool,
) {
  var rng = random.new(seed)
  var grades = cut_up(edit rng, total_count, 80).map(cell => cell.conditions(total_count))
  rng.shuffle(edit grades)
  for edit conditions in grades { rng.shuffle(edit conditions) }

  if has_gap { _ = grades.pop() }
  expect verdict_on_ungraded(grades) == if has_gap { :uncertain } else { :ruled_out }
}

test "a refusal says what's wrong" {
  expect "{UnknownProduct { name: "bar" }}" == "bar isn't in the catalog"
  expect "{UndeclaredAttribute { label: "nut free", attribute: "nut" }}"
    == "nut free depends on nut, which the catalog doesn't declare"
  expect "{NotAnIngredient { label: "organic", name: "watr" }}"
    == "organic leaves out watr, which isn't one of the catalog's basic ingredients"
  expect "{RuleError.largest_leaves_out("mild")}"
    == "mild leaves ingredients out of a largest single amount"
  expect "{NothingLeft { label: "organic" }}"
    == "organic leaves out ingredients that may be all of the product"
  expect "{RuleError.unknown_label("gold", "sliver")}" == "gold replaces sliver, which has no rule"
  expect "{RuleError.repeated_label("gold")}" == "gold has two rules"
  expect "{RuleError.no_ways("gold")}" == "gold has no way to be earned"
  expect "{RuleError.cycle(["gold", "silver"])}" == "these labels replace themselves: gold, silver"
  expect "{CatalogError.repeated_attribute("almond", "nuts")}" == "almond has nuts twice"
  expect "{CatalogError.undeclared_attribute("almond", "nut")}"
    == "almond has nut, which isn't declared"
}

test "an attribute can be any number, and one that lowers a total still contributes" {
  ingredients = [
    Ingredient { name: "stock", attributes: [("sodium", whole(390)), ("potassium", whole(10))] },
    Ingredient { name: "beans", attributes: [("potassium", whole(400))] },
    Ingredient { name: "water" },
  ]

  soup = mix("soup", [("stock", 50, 50), ("beans", 10, 20), ("water", 0, 100)])
  balance = Total.weighted([("sodium", whole(1)), ("potassium", whole(-1))])
  rulebook = Rulebook([
    Rule { label: "low sodium", conditions: [Total.of("sodium").at_most(whole(140))] },
    Rule { label: "balanced", conditions: [balance.at_most(whole(140))] },
  ])

  report = assess(Catalog(["sodium", "potassium"], ingredients, [soup]), "soup", rulebook)
  expect report.outcomes.map(each => "{each.verdict.name} {each.findings[0].total}")
    == ["ruled_out 195", "uncertain 110 to 150"]

  finding = report.outcomes[1].findings[0]
  expect finding.contributor_count == 2
  expect finding.contributors.map(each => "{each.ingredient} {each.amount}")
    == ["stock 190", "beans -80 to -40"]
}

test "five contributors are listed unless the caller says otherwise, with three routes each" {
  names = List.filled_by(10, at => "nut {at}")
  ingredients = names.map(name => Ingredient { name, attributes: [("nuts", whole(1))] })
  bags = List.filled_by(4, at => mix("bag {at}", names.map(name => (name[..], 10, 10))))
  top = mix("top", bags.map(bag => (bag.name[..], 25, 25)))
  rule = Rule { label: "nuts", conditions: [Total.of("nuts").more_than(whole(0))] }

  report = assess(Catalog(["nuts"], ingredients, bags + [top]), "top", Rulebook([rule]))
  finding = report.outcomes[0].findings[0]
  expect finding.contributor_count == 10
  expect finding.contributors.map(each => each.ingredient) == names[..5]
  expect finding.contributors.all(each => each.routes.size == 3 and "{each.route_count}" == "4")
}

// Ten layers of ranged mixtures that share their parts, in a mixture called "bulk".
fn bulk(width: Size) -> (List<Ingredient>, List<Mixture>) {
  var rng = random.new(1)
  all = List.filled_by(width, at => Part.rest("10.{at}"))
  var mixtures: List<Mixture> = [Mixture { name: "bulk", parts: all }]
  for level in 1..=10 {
    for at in 0..width {
      parts = List.filled_by(10, _ => {
        Part.between("{level - 1}.{rng.below(width)}", percent(5), percent(20))
      })

      mixtures.push(Mixture { name: "{level}.{at}", parts })
    }
  }

  (List.filled_by(width, at => Ingredient { name: "0.{at}" }), mixtures)
}

test "one nut in a large product is explained promptly" {
  (ingredients, mixtures) = bulk(700)
  nut = Ingredient { name: "nut", attributes: [("nuts", whole(1))] }
  top = mix("top", [("nut", 1, 1), ("bulk", 99, 99)])
  products = Catalog(["nuts"], ingredients + [nut], mixtures + [top])
  rule = Rule { label: "nuts", conditions: [Total.of("nuts").more_than(whole(0))] }

  finding = assess(products, "top", Rulebook([rule])).outcomes[0].findings[0]
  expect finding.contributors.map(each => "{each.ingredient} {each.share}") == ["nut 1/100"]
}

// Why the ingredients of the bulk can't be listed as contributors.
type Unlisted =
  | other_attribute
  | zero_value
  | zero_weight
  | weights_cancel
  | left_out
  | none_asked_for

// Working out the bulk's shares, or its routes, would take longer than a test may.
test "no time goes to explaining ingredients that can't be listed" {
  reason = each(Unlisted.all)
  (one, zero) = (whole(1), whole(0))
  attributes: List<(Text, Ratio)> = match reason {
    :other_attribute => [("fiber", one)]
    :zero_value => [("nuts", zero)]
    :zero_weight => [("water", one)]
    :weights_cancel => [("nuts", one), ("removed", one)]
    :left_out | :none_asked_for => [("nuts", one)]
  }

  (plain, mixtures) = bulk(700)
  ingredients = plain.map(each => Ingredient { ..each, attributes })
    + [Ingredient { name: "nut", attributes: [("nuts", one)] }]
  paste = mix("paste", [("nut", 10, 20), ("bulk", 0, 100)])
  top = mix("top", [("nut", 1, 1), ("paste", 10, 10), ("bulk", 0, 100)])
  products = Catalog(["nuts", "fiber", "water", "removed"], ingredients, mixtures + [paste, top])

  total = Total.weighted([("nuts", one), ("water", zero), ("removed", one.neg())])
    .leaving_out(if reason == :left_out { plain.map(each => each.name) } else { [] })
  rulebook = Rulebook([Rule { label: "nuts", conditions: [total.more_than(zero)] }])
  detail = Detail { contributors: if reason == :none_asked_for { 0 } else { 5 }, routes: 1000 }
  outcome = assess(products, "top", rulebook, detail).outcomes[0]
  expect outcome.verdict == :earned

  listed = outcome.findings[0].contributors.map(each => {
    "{each.ingredient} {each.share}: {each.routes.map(route => route.path.join(" ")).join(", ")}"
  })

  expect listed.join("; ")
    == if reason == :none_asked_for { "" } else { "nut 1/50 to 3/100: top paste nut, top nut" }
}

// A yarn is 40% to 60% cotton (a) and the rest wool (b). Either fibre can be its main one.
fn yarn_report(comparison: Comparison, percentage: Int) -> Assessment {
  ways: List<List<Condition>> = [
    [Condition { total: Total.of("a"), comparison, threshold: percent(percentage) }],
    [Condition { total: Total.of("b"), comparison, threshold: percent(percentage) }],
  ]

  rulebook = Rulebook([
    Rule { label: "one main fibre", ways, replaces: ["blend"] },
    Rule { label: "blend", conditions: [] },
  ])

  assess(abc([mix("yarn", [("a", 40, 60), ("b", 0, 100)])]), "yarn", rulebook)
}

test "a label is earned if one way or another is always met, though neither always is" {
  report = yarn_report(:at_least, 50)
  [main, blend] = report.outcomes else panic("there are two rules")
  expect main.ways.map(way => way.verdict) == [:uncertain, :uncertain]
  expect main.verdict == :earned and main.on_its_own == :earned
  expect blend.verdict == :ruled_out and blend.replaced_by == ["one main fibre"]
  expect report.strongest_certain() == ["one main fibre"]
}

test "ways that leave out a single point make a label uncertain" {
  report = yarn_report(:more_than, 50)
  expect report.labels(:uncertain) == ["one main fibre", "blend"]
  expect report.outcomes[1].may_be_replaced_by == ["one main fibre"]
  expect report.strongest_certain() == ["blend"]
}

test "a label is ruled out if none of its ways can be met" {
  report = yarn_report(:at_least, 70)
  expect report.labels(:ruled_out) == ["one main fibre"] and report.labels(:earned) == ["blend"]
}

test "an outcome reports each way in order, and every way needs the rule's own conditions" {
  (a, b) = (Total.of("a"), Total.of("b"))
  (shared, clashing) = (a.at_least(percent(50)), b.more_than(percent(50)))
  rule = Rule { label: "label", conditions: [shared], ways: [[clashing], []] }
  products = abc([mix("yarn", [("a", 40, 60), ("b", 0, 100)])])

  outcome = assess(products, "yarn", Rulebook([rule])).outcomes[0]
  expect outcome.verdict == :uncertain
  expect outcome.ways.map(way => way.verdict) == [:ruled_out, :uncertain]
  expect outcome.ways.map(way => way.findings.map(each => each.condition))
    == [[shared, clashing], [shared]]
  expect outcome.findings.map(each => each.condition) == [shared, clashing, shared]
}

test "a misspelled attribute is refused even after a way that's always met" {
  rule = Rule { label: "label", ways: [[], [Total.of("nust").more_than(whole(0))]] }
  expect assess(abc([]), "a", Rulebook([rule])) fails UndeclaredAttribute {
    label: "label",
    attribute: "nust",
  }
}

// Limonene and linalool are sensitizers, the preservative is a strong one, and the base is neither.
fn toiletries(mixtures: [Mixture]) -> Catalog {
  ingredients = [
    Ingredient { name: "linalool", attributes: [("sensitizer", whole(1))] },
    Ingredient { name: "limonene", attributes: [("sensitizer", whole(1)), ("limonene", whole(1))] },
    Ingredient { name: "preservative", attributes: [("strong", whole(1))] },
    Ingredient { name: "base" },
  ]

  Catalog(["sensitizer", "limonene", "strong"], ingredients, mixtures)
}

const any_one = Total.of("sensitizer").largest_single()

fn per_mille(n: Int) -> Ratio { fraction(n, 1000) }

fn finding_on(products: Catalog, condition: Condition, detail: Detail = Detail {}) -> Finding {
  rulebook = Rulebook([Rule { label: "label", conditions: [condition] }])
  outcome = assess(products, "top", rulebook, detail).outcomes[0]
  expect outcome.verdict == outcome.findings[0].verdict
  outcome.findings[0]
}

// The verdict, the range, and the ingredients that are always and sometimes over.
fn summary(finding: Finding) -> Text {
  ends = [finding.total.low, finding.total.high].map(end => "{end.mul(whole(1000))}")
  (always, sometimes) = (finding.always_over.join(" "), finding.sometimes_over.join(" "))
  "{finding.verdict.name}, {ends.join(" to ")} per mille, [{always}], [{sometimes}]"
}

test "a limit on any one ingredient goes by its combined share, and not by the total" {
  parts: List<Part> = [
    Part.exactly("limonene", per_mille(6)),
    Part.exactly("linalool", per_mille(6)),
    Part.rest("base"),
  ]

  plain = toiletries([Mixture { name: "top", parts }])
  expect summary(finding_on(plain, any_one.at_least(percent(1))))
    == "ruled_out, 6 to 6 per mille, [], []"
  expect summary(finding_on(plain, Total.of("sensitizer").at_least(percent(1))))
    == "earned, 12 to 12 per mille, [], []"

  oil = mix("oil", [("limonene", 50, 50), ("base", 50, 50)])
  oiled =
    toiletries([oil, Mixture { name: "top", parts: parts + [Part.exactly("oil", percent(1))] }])
  finding = finding_on(oiled, any_one.at_least(percent(1)))
  expect summary(finding) == "earned, 11 to 11 per mille, [limonene], []"
  expect finding.contributors.map(each => "{each.ingredient} {each.route_count}")
    == ["limonene 2", "linalool 1"]
  expect finding.contributors[0].routes.map(route => route.path.join(" "))
    == ["top limonene", "top oil limonene"]
}

fn perfumed_soap() -> Catalog {
  perfume = mix("perfume", [("linalool", 0, 100), ("limonene", 30, 70)])
  toiletries([perfume, mix("top", [("perfume", 2, 2), ("base", 0, 100)])])
}

fn soap_finding(comparison: Comparison, threshold: Int) -> Text {
  condition = Condition { total: any_one, comparison, threshold: per_mille(threshold) }
  summary(finding_on(perfumed_soap(), condition))
}

test soap_finding {
  :at_least, 10  => "earned, 10 to 14 per mille, [], [limonene linalool]"
  :more_than, 10 => "uncertain, 10 to 14 per mille, [], [limonene linalool]"
  :less_than, 10 => "ruled_out, 10 to 14 per mille, [], [limonene linalool]"
  :at_most, 14   => "earned, 10 to 14 per mille, [], []"
  :less_than, 14 => "uncertain, 10 to 14 per mille, [], [limonene linalool]"
  :at_most, 5    => "ruled_out, 10 to 14 per mille, [limonene linalool], []"
  :at_least, -1  => "earned, 10 to 14 per mille, [limonene linalool], []"
}

test "a limit on any one ingredient is judged together with plain totals" {
  rich = Total.of("limonene").at_least(per_mille(12))
  rulebook = Rulebook([
    Rule { label: "rich in limonene", conditions: [rich] },
    Rule {
      label: "sensitizing",
      conditions: [any_one.at_least(per_mille(12))],
      replaces: ["rich in limonene"],
    },
    Rule { label: "rich and mild", conditions: [any_one.at_most(per_mille(11)), rich] },
  ])

  outcomes = assess(perfumed_soap(), "top", rulebook).outcomes
  expect outcomes.map(each => each.verdict) == [:ruled_out, :uncertain, :ruled_out]
  expect outcomes[0].on_its_own == :uncertain
  expect outcomes[2].findings.map(each => each.verdict) == [:uncertain, :uncertain]
}

test "the largest single amount is weighted, and leaves out what takes from the total" {
  parts: List<Part> = [
    Part.between("preservative", fraction(2, 10_000), fraction(15, 10_000)),
    Part.exactly("limonene", per_mille(5)),
    Part.rest("base"),
  ]

  cream = toiletries([Mixture { name: "top", parts }])
  weighted = Total.weighted([("strong", whole(10)), ("sensitizer", whole(1))]).largest_single()
  expect summary(finding_on(cream, weighted.at_least(percent(1))))
    == "uncertain, 5 to 15 per mille, [], [preservative]"

  negative = Total.weighted([("sensitizer", whole(-1))]).largest_single()
  finding = finding_on(cream, negative.at_least(whole(0)))
  expect summary(finding) == "earned, 0 to 0 per mille, [], []"
  expect finding.contributors.is_empty() and finding.contributor_count == 0
  expect summary(finding_on(cream, negative.more_than(whole(0))))
    == "ruled_out, 0 to 0 per mille, [], []"
}

const sensitizers: List<Text> = List.filled_by(30, at => "sensitizer {at}")

// A soap that's 3% perfume, of which each sensitizer is up to a tenth.
fn soap_of_thirty() -> Catalog {
  ingredients = sensitizers.map(name => Ingredient { name, attributes: [("sensitizer", whole(1))] })
  mixtures = [
    mix("perfume", sensitizers.map(name => (name[..], 0, 10))),
    mix("top", [("perfume", 3, 3), ("base", 0, 100)]),
  ]

  Catalog(["sensitizer"], ingredients + [Ingredient { name: "base" }], mixtures)
}

test "all of the ingredients that may be over are named, even if no contributors are asked for" {
  finding = finding_on(soap_of_thirty(), any_one.at_least(per_mille(1)), Detail { contributors: 0 })
  expect summary(finding) == "earned, 1 to 3 per mille, [], [{sensitizers.sorted().join(" ")}]"
  expect finding.contributors.is_empty() and finding.contributor_count == 30
}

// A search that chose an ingredient for each grade in turn couldn't finish this.
test "a scale of grades on the largest of 30 amounts is decided promptly" {
  set_time_limit(120s)
  gap = each(5, 11)
  grades = List.filled_by(11, at => {
    (from, to) = (fraction(5 + at, 5000), fraction(6 + at, 5000))
    start = if at == gap { any_one.more_than(from) } else { any_one.at_least(from) }
    Rule { label: "grade {at}", conditions: [start, any_one.less_than(to)], replaces: ["ungraded"] }
  })

  report = assess(soap_of_thirty(), "top", Rulebook([Rule { label: "ungraded" }] + grades))
  expect report.outcomes[0].verdict == if gap == 11 { :ruled_out } else { :uncertain }
}

// Flour is organic, and salt is too if the caller says so.
fn bakery(mixtures: [Mixture], organic_salt: Ratio = whole(0)) -> Catalog {
  ingredients = [
    Ingredient { name: "flour", attributes: [("organic", whole(1))] },
    Ingredient { name: "salt", attributes: [("organic", organic_salt)] },
    Ingredient { name: "yeast" },
    Ingredient { name: "water" },
    Ingredient { name: "vinegar" },
  ]

  Catalog(["organic"], ingredients, mixtures)
}

const organic = Total.of("organic")
const organic_figure = organic.leaving_out(["water", "salt"])

fn bread(name: Str = "top") -> Mixture {
  mix(name, [("flour", 57, 57), ("yeast", 3, 3), ("water", 38, 38), ("salt", 2, 2)])
}

fn sourdough() -> Catalog {
  dough: List<Part> = [
    Part.exactly("flour", fraction(5875, 10_000)),
    Part.exactly("yeast", fraction(375, 10_000)),
    Part.exactly("water", percent(35)),
    Part.exactly("salt", per_mille(25)),
  ]

  bakery([
    Mixture { name: "dough", parts: dough },
    mix("starter", [("flour", 50, 50), ("water", 50, 50)]),
    mix("top", [("dough", 80, 80), ("starter", 20, 20)]),
  ])
}

fn bread_verdict(comparison: Comparison) -> Verdict {
  condition = Condition { total: organic_figure, comparison, threshold: percent(95) }
  finding_on(bakery([bread()]), condition).verdict
}

test bread_verdict {
  :at_least  => :earned
  :at_most   => :earned
  :more_than => :ruled_out
  :less_than => :ruled_out
}

test "a figure leaves out water and salt, while contributors are of the whole product" {
  finding = finding_on(bakery([bread()]), organic_figure.at_least(percent(95)))
  expect finding.total == percents(95, 95) and finding.contributor_count == 1
  expect finding.contributors.map(each => (each.ingredient, each.share, each.amount))
    == [("flour", percents(57, 57), percents(57, 57))]
  expect finding_on(bakery([bread()]), organic.at_least(percent(95))).total == percents(57, 57)
}

test "each total has its own list of what it leaves out" {
  salted = organic.leaving_out(["water"]).at_least(percent(95))
  rule = Rule { label: "organic", ways: [[salted], [organic_figure.at_least(percent(95))]] }
  outcome = assess(bakery([bread()]), "top", Rulebook([rule])).outcomes[0]
  expect outcome.verdict == :earned
  expect outcome.ways.map(way => "{way.verdict.name} {way.findings[0].total}")
    == ["ruled_out 57/62", "earned 19/20"]
}

test "an ingredient is left out wherever it enters" {
  finding = finding_on(sourdough(), organic_figure.at_least(percent(95)))
  expect finding.total == percents(95, 95)
  expect finding.contributors[0].routes.map(route => (route.path.join(" "), route.share))
    == [("top dough flour", percents(47, 47)), ("top starter flour", percents(10, 10))]
}

test "labels on a ranged figure replace one another" {
  parts: List<Part> = [
    Part.exactly("water", percent(38)),
    Part.exactly("salt", percent(2)),
    Part.between("flour", percent(54), per_mille(588)),
    Part.rest("yeast"),
  ]

  rulebook = Rulebook([
    Rule {
      label: "organic",
      conditions: [organic_figure.at_least(percent(95))],
      replaces: ["made with organic"],
    },
    Rule { label: "made with organic", conditions: [organic_figure.at_least(percent(70))] },
  ])

  report = assess(bakery([Mixture { name: "top", parts }]), "top", rulebook)
  expect report.outcomes[0].findings[0].total == percents(90, 98)
  expect report.labels(:uncertain) == ["organic", "made with organic"]
  expect report.strongest_certain() == ["made with organic"]
}

test "an ingredient that's left out adds nothing and isn't a contributor, whatever it has" {
  conditions = [organic, organic_figure].map(total => total.at_least(percent(95)))
  rulebook = Rulebook([Rule { label: "organic", conditions }])
  findings = assess(bakery([bread()], whole(1)), "top", rulebook).outcomes[0].findings
  expect findings.map(each => each.total) == [percents(59, 59), percents(95, 95)]
  expect findings.map(each => each.contributor_count) == [2, 1]
  expect findings.map(finding => finding.contributors.map(each => each.ingredient).join(" "))
    == ["flour salt", "flour"]
}

test "water, a repeated name and an ingredient that isn't there all leave a figure as it is" {
  batter = bakery([bread("bread"), mix("top", [("bread", 50, 50), ("water", 50, 50)])])
  expect finding_on(batter, organic.at_least(percent(95))).total == Interval.exactly(per_mille(285))

  total = each(
    organic_figure,
    organic.leaving_out(["water", "water", "salt", "vinegar"]),
    organic.leaving_out(["water"]).leaving_out(["salt"]),
  )

  expect finding_on(batter, total.at_least(percent(95))).total == percents(95, 95)
}

test "a product that may be nothing but what's left out is refused" {
  top = each(
    mix("top", [("water", 97, 97), ("salt", 3, 3)]),
    mix("top", [("flour", 0, 2), ("water", 0, 100)]),
  )

  comparison = each(Comparison.all)
  condition = Condition { total: organic_figure, comparison, threshold: whole(0) }
  rulebook = Rulebook([Rule { label: "plain" }, Rule { label: "organic", ways: [[], [condition]] }])
  expect assess(bakery([top]), "top", rulebook) fails NothingLeft { label: "organic" }
  expect assess(bakery([]), "salt", rulebook) fails NothingLeft { label: "organic" }
}

test "a label that has no figure costs a product its other labels too" {
  ingredients = [
    Ingredient { name: "nuts", attributes: [("nuts", whole(1)), ("organic", whole(1))] },
    Ingredient { name: "water" },
  ]

  drink = mix("drink", [("nuts", 0, 2), ("water", 0, 100)])
  products = Catalog(["nuts", "organic"], ingredients, [drink])
  nuts = Rule { label: "contains nuts", conditions: [Total.of("nuts").more_than(whole(0))] }
  expect assess(products, "drink", Rulebook([nuts])).labels(:uncertain) == ["contains nuts"]

  conditions: List<Condition> = [organic.leaving_out(["water"]).at_least(percent(95))]
  rulebook = Rulebook([nuts, Rule { label: "organic", conditions }])
  expect assess(products, "drink", rulebook) fails NothingLeft { label: "organic" }
}

test "any trace of something else is enough for a figure, even if no one ingredient is certain" {
  hair = fraction(1, Int.max_value()).mul(fraction(1, Int.max_value()))
  parts: List<Part> = [
    Part.between("water", whole(0), whole(1).sub(hair)),
    Part.rest("flour"),
    Part.rest("yeast"),
  ]

  products = bakery([Mixture { name: "top", parts }])
  expect finding_on(products, organic_figure.at_least(percent(95))).total == percents(0, 100)
}

// Puts the condition in one of the places that a rulebook has for it.
fn rules_with(condition: Condition, is_in_way: Bool) -> List<Rule> {
  conditions: List<Condition> = [organic_figure.at_least(percent(95)), condition]
  label: Text = "organic"
  [
    Rule { label: "plain" },
    if is_in_way { Rule { label, ways: [[], conditions] } } else { Rule { label, conditions } },
  ]
}

test "only a basic ingredient of the catalog can be left out" {
  name: Text = each("watr", "starter", "top", "organic", "Water", "")
  condition = organic.leaving_out(["salt", name, "water"]).at_least(percent(95))
  rulebook = Rulebook(rules_with(condition, each(true, false)))
  _ = assess(sourdough(), "top", rulebook) catch NotAnIngredient(refusal) {
    expect refusal == NotAnIngredient { label: "organic", name }
    return
  }

  panic("the name was accepted")
}

test "a largest single amount can't leave anything out" {
  total = each(
    organic.largest_single().leaving_out(["water"]),
    organic.leaving_out(["water"]).largest_single(),
    organic.leaving_out(["vinegar"]).largest_single(),
  )

  rules = rules_with(total.at_least(percent(95)), each(true, false))
  expect Rulebook(rules) fails :largest_leaves_out("organic")
}

test "an empty list leaves nothing out" {
  total = each(organic, organic.largest_single())
  expect finding_on(sourdough(), total.leaving_out([]).at_least(percent(95)))
    == finding_on(sourdough(), total.at_least(percent(95)))
}

// The names of some substances, each of which is an attribute.
fn substances(count: Size) -> List<Text> { List.filled_by(count, at => "substance {at + 1}") }

// Each allergen has an attribute of its own, and the plain ingredients have none.
fn with_allergens(allergens: [Text], plain: [Text], mixtures: [Mixture]) -> Catalog {
  ingredients = allergens.map(name => Ingredient { name, attributes: [(name, whole(1))] })
    + plain.map(name => Ingredient { name })
  Catalog(allergens.map(name => name[..]), ingredients, mixtures)
}

// Gives each way a label of its own, which replaces a default label that's listed first.
fn as_labels(ways: [List<Condition>]) -> Rulebook {
  labels = List.filled_by(ways.size, at => {
    Rule { label: "label {at}", conditions: ways[at], replaces: ["default"] }
  })

  Rulebook([Rule { label: "default" }] + labels)
}

// Expects that no one of the ways is certain, and this verdict on whether any of them is met.
fn expect_any_of(products: Catalog, ways: [List<Condition>], is_one_rule: Bool, verdict: Verdict) {
  uncertain = List.filled(ways.size, Verdict.uncertain)
  if is_one_rule {
    outcome = assess(products, "top", Rulebook([Rule { label: "any", ways }])).outcomes[0]
    expect outcome.verdict == verdict and outcome.ways.map(way => way.verdict) == uncertain
  } else {
    verdicts = assess(products, "top", as_labels(ways)).outcomes.map(each => each.verdict)
    expect verdicts[0] == if verdict == :earned { :ruled_out } else { :uncertain }
    expect verdicts[1..] == uncertain
  }
}

test "a free label and 80 contains labels, among 1,000 plain ingredients, are decided promptly" {
  (allergens, plain) = (substances(80), List.filled_by(1000, at => "plain {at}"))
  parts = allergens.map(name => Part.between(name, whole(0), per_mille(1)))
    + plain.map(name => Part.between(name, whole(0), per_mille(2)))
  food = with_allergens(allergens, plain, [Mixture { name: "top", parts }])

  var ways: List<List<Condition>> = [allergens.map(name => Total.of(name).at_most(whole(0)))]
  for name in allergens { ways.push([Total.of(name).more_than(whole(0))]) }
  expect_any_of(food, ways, each(true, false), :earned)
}

const nutrients = substances(27)

// Thirty foods at up to 30% each. `level` picks one of eight amounts of a nutrient for a food.
fn muesli_of(others: [Part], level: fn(Int, Int) -> Int) -> Catalog {
  percentages = [0, 0, 5, 10, 20, 40, 60, 100]
  foods = List.filled_by(30, food => Ingredient {
    name: "food {food + 1}",
    attributes: List.filled_by(nutrients.size, at => {
      (nutrients[at], percent(percentages[level(food + 1, at + 1)]))
    }),
  })

  parts = foods.map(food => Part.between(food.name, whole(0), percent(30))) + others
  top = Mixture { name: "top", parts }
  Catalog(nutrients.map(name => name[..]), foods + [Ingredient { name: "starch" }], [top])
}

fn muesli(others: [Part] = []) -> Catalog {
  muesli_of(others, (food, nutrient) => food * nutrient % 31 % 8)
}

// For each cut in turn, a way for each attribute, from that cut up to the next one if there is one.
fn bands_of(attributes: [Text], cuts: [Ratio]) -> List<List<Condition>> {
  var ways = List<List<Condition>>()
  for at, cut in cuts {
    for name in attributes {
      var way: List<Condition> = [Total.of(name).at_least(cut)]
      if cuts.get(at + 1) is some(next) { way.push(Total.of(name).less_than(next)) }
      ways.push(way)
    }
  }

  ways
}

type Order = as_listed | reversed | by_total | shuffled

fn Order.arrange(self, take ways: List<List<Condition>>, seed: u16 = 0) -> List<List<Condition>> {
  var rng = random.new(seed)
  match self {
    :as_listed => {}
    :reversed => ways.reverse()
    :by_total => ways.sort_by(way => way[0].total.weights[0].0[..])
    :shuffled => rng.shuffle(edit ways)
  }

  ways
}

// "Source of" each nutrient, and then "high in" each.
const nutrient_claims = bands_of(nutrients, [percent(15), percent(30)])

test "a muesli always has some claim on a nutrient, which is decided promptly in any order" {
  expect_any_of(muesli(), each(Order.all).arrange(nutrient_claims), each(false, true), :earned)
}

test "a muesli that may be all starch may have no claim" {
  ways = each(Order.all).arrange(nutrient_claims)
  expect_any_of(muesli([Part.rest("starch")]), ways, false, :uncertain)
}

test "each of a muesli's nutrients ranges from 0% to 96%" {
  rule = Rule { label: "any", ways: nutrient_claims.reversed() }
  findings = assess(muesli(), "top", Rulebook([rule])).outcomes[0].findings
  expect findings.map(each => each.total) == List.filled(81, percents(0, 96))
}

// Bands that go on upward from one cut are all missed just if every total is below that cut. One
// rule can ask that, and leaves the search no choice to make.
fn always_reaches(products: Catalog, attributes: [Text], cut: Ratio) -> Bool {
  rule = Rule { label: "none", conditions: attributes.map(name => Total.of(name).less_than(cut)) }
  assess(products, "top", Rulebook([rule])).outcomes[0].verdict == :ruled_out
}

type LowestCut = Int where 10 <= it <= 30
type BandCount = Int where 2 <= it <= 4

test "bands on each of many totals are decided promptly, in any order" (
  seed: u16,
  lowest: LowestCut,
  band_count: BandCount,
  order: Order,
) {
  var rng = random.new(seed)
  levels = List.filled_by(31, _ => List.filled_by(28, _ => rng.below(8)))
  products = muesli_of([], (food, nutrient) => levels[food][nutrient])

  cuts = List.filled_by(band_count, at => percent(lowest + 12 * at))
  rulebook = as_labels(order.arrange(bands_of(nutrients, cuts), seed))
  expect assess(products, "top", rulebook).outcomes[0].verdict
    == if always_reaches(products, nutrients, cuts[0]) { :ruled_out } else { :uncertain }
}

// Every cell of the table leaves a choice, as every band does, and only the table matters.
test "a full table of grades is found promptly among bands that are beside the point" {
  var cells: List<List<Condition>> = [[]]
  for name in nutrients.last_items(each(2, 3)) {
    sides = [Total.of(name).less_than(percent(30)), Total.of(name).at_least(percent(30))]
    cells = cells.flat_map(cell => sides.map(side => cell + [side]))
  }

  expect_any_of(muesli(), each(Order.all).arrange(nutrient_claims[..16] + cells), false, :earned)
}

// A soap that's 1% to 2% perfume, and the rest base. Each part of the perfume is an allergen.
fn soap_with(parts: [Part]) -> Catalog {
  mixtures = [Mixture { name: "perfume", parts }, mix("top", [("perfume", 1, 2), ("base", 0, 100)])]
  with_allergens(parts.map(part => part.name), ["base"], mixtures)
}

// The limit is in parts per million, so 0.01% is 100.
fn expect_warning(
  count: Size,
  comparison: Comparison,
  limit: Int,
  is_one_rule: Bool,
  verdict: Verdict,
) {
  soap = soap_with(substances(count).map(name => Part.between(name, whole(0), percent(5))))
  threshold = fraction(limit, 1_000_000)
  ways = substances(count).map(name => {
    List.filled(1, Condition { total: Total.of(name), comparison, threshold })
  })

  expect_any_of(soap, ways, is_one_rule, verdict)
}

test "a warning on any of many allergens is earned promptly, even right at its limit" {
  (count, limit) = each((80, 100), (100, 100), (80, 125))
  expect_warning(count, :at_least, limit, each(true, false), :earned)
}

test "a warning on any of 80 allergens is uncertain if they can all just stay under its limit" {
  (comparison, limit) = each((Comparison.more_than, 125), (Comparison.at_least, 200))
  expect_warning(80, comparison, limit, true, :uncertain)
}

type PerfumeSeed = Int where 0 <= it <= 1
type LevelCount = Int where 1 <= it <= 3

// A search that came to the substances a few at a time would spend minutes on batches that nearly
// do, where one look at all of them shows that none can.
test "any list of substances that can't all be low is decided about as promptly as the opposite" (
  seed: PerfumeSeed,
  level_count: LevelCount,
  order: Order,
) {
  var rng = random.new(seed)
  allergens = substances(80 + rng.below(20))
  soap = soap_with(allergens.map(name => {
    Part.between(name, per_mille(rng.below(3)), per_mille(40 + rng.below(40)))
  }))

  cuts = [10, 60, 70][..level_count].map(each => fraction(each, 100_000))
  expect always_reaches(soap, allergens, cuts[0])
  expect_any_of(soap, order.arrange(bands_of(allergens, cuts)), seed == 0, :earned)
}
