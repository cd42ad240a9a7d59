// Products and short calls that the tests of several topics share.

import mixlabels {
  Catalog, Condition, Detail, Finding, Ingredient, Mixture, Part, Ratio, Rule, Rulebook, Total,
  Verdict, assess, fraction, percent, whole,
}

import /src/helpers { abc, mix }

pub fn verdict_for(mixtures: [Mixture], conditions: [Condition]) -> Verdict {
  assess(abc(mixtures), "top", Rulebook([Rule { label: "label", conditions }])).outcomes[0].verdict
}

pub fn per_mille(n: Int) -> Ratio { fraction(n, 1000) }

pub fn finding_on(catalog: Catalog, condition: Condition, detail: Detail = Detail {}) -> Finding {
  rulebook = Rulebook([Rule { label: "label", conditions: [condition] }])
  outcome = assess(catalog, "top", rulebook, detail).outcomes[0]
  expect outcome.verdict == outcome.findings[0].verdict
  outcome.findings[0]
}

// Lists "default", which is always met, and then a label that replaces it for each of the ways.
pub fn over_default(ways: [List<Condition>]) -> Rulebook {
  stronger = List.filled_by(ways.size, at => {
    Rule { label: "label {at}", conditions: ways[at], replaces: ["default"] }
  })

  Rulebook([Rule { label: "default" }] + stronger)
}

// For each cut in turn, a band on each total, which is at least that cut and less than the next.
// The bands of the last cut go on upward.
pub fn bands(totals: [Total], cuts: [Ratio]) -> List<List<Condition>> {
  var ways = List<List<Condition>>()
  for at, cut in cuts {
    for total in totals {
      var way: List<Condition> = [total.at_least(cut)]
      if cuts.get(at + 1) is some(next) { way.push(total.less_than(next)) }
      ways.push(way)
    }
  }

  ways
}

// Makes one of the bands leave out the point where it begins.
pub fn with_gap(take ways: List<List<Condition>>, at: Int) -> List<List<Condition>> {
  ways[at][0].comparison = :more_than
  ways
}

// Flour is organic, and salt is too if the caller says so.
pub fn bakery(mixtures: [Mixture], organic_salt: Ratio = whole(0)) -> Catalog {
  ingredients = [
    Ingredient { name: "flour", attributes: [("organic", whole(1))] },
    Ingredient { name: "salt", attributes: [("organic", organic_salt)] },
    Ingredient { name: "yeast" },
    Ingredient { name: "water" },
    Ingredient { name: "vinegar" },
  ]

  Catalog(["organic"], ingredients, mixtures)
}

pub const organic = Total.of("organic")
pub const organic_figure = organic.leaving_out(["water", "salt"])

pub fn sourdough() -> Catalog {
  dough: List<Part> = [
    Part.exactly("flour", fraction(5875, 10_000)),
    Part.exactly("yeast", fraction(375, 10_000)),
    Part.exactly("water", percent(35)),
    Part.exactly("salt", per_mille(25)),
  ]

  bakery([
    Mixture { name: "dough", parts: dough },
    mix("starter", [("flour", 50, 50), ("water", 50, 50)]),
    mix("top", [("dough", 80, 80), ("starter", 20, 20)]),
  ])
}
