// Works out the labels for a snack bar whose suppliers give ranges, and explains each one.

import mixlabels {
  Catalog, Finding, Ingredient, Interval, Mixture, Part, Rule, Rulebook, Total, percent, whole,
}

fn pantry() -> Catalog {
  yes = whole(1)
  ingredients = [
    Ingredient { name: "oats", attributes: [("organic", yes), ("sugars", percent(1))] },
    Ingredient { name: "hazelnuts", attributes: [("organic", yes), ("nuts", yes)] },
    Ingredient { name: "honey", attributes: [("organic", yes), ("sugars", percent(80))] },
    Ingredient { name: "cocoa" },
    Ingredient { name: "sugar", attributes: [("sugars", yes)] },
  ]

  praline = [Part.exactly("hazelnuts", percent(60)), Part.rest("sugar")]
  coating = [Part.between("praline", percent(20), percent(50)), Part.rest("cocoa")]
  granola = [
    Part.exactly("hazelnuts", percent(10)),
    Part.between("honey", percent(10), percent(15)),
    Part.rest("oats"),
  ]

  bar = [Part.between("coating", percent(5), percent(10)), Part.rest("granola")]
  mixtures = [
    Mixture { name: "praline", parts: praline },
    Mixture { name: "coating", parts: coating },
    Mixture { name: "granola", parts: granola },
    Mixture { name: "bar", parts: bar },
  ]

  Catalog(["nuts", "organic", "sugars"], ingredients, mixtures)
}

fn labeling_rules() -> Rulebook {
  Rulebook([
    Rule { label: "contains nuts", conditions: [Total.of("nuts").more_than(whole(0))] },
    Rule { label: "low sugar", conditions: [Total.of("sugars").at_most(percent(5))] },
    Rule { label: "mostly organic", conditions: [Total.of("organic").at_least(percent(70))] },
    Rule {
      label: "organic",
      conditions: [Total.of("organic").at_least(percent(95))],
      replaces: ["mostly organic"],
    },
  ])
}

// Rounds outward, so that the range that's shown contains the true one.
fn as_percent(range: Interval) -> Text {
  low = range.low.mul(whole(100)).to_fixed(1, :floor)
  high = range.high.mul(whole(100)).to_fixed(1, :ceiling)
  if low == high { "{low}%" } else { "{low}% to {high}%" }
}

fn explain(finding: Finding) {
  Console.print("  total {as_percent(finding.total)}")
  for contributor in finding.contributors {
    Console.print("  {contributor.ingredient} adds {as_percent(contributor.amount)}")
    for route in contributor.routes {
      Console.print("    {route.path.join(" > ")} ({as_percent(route.share)} of the bar)")
    }
  }
}

fn main() {
  report = mixlabels.assess(pantry(), "bar", labeling_rules(), mixlabels.Detail { contributors: 2 })
  for outcome in report.outcomes {
    Console.print("{outcome.label}: {outcome.verdict.name}")
    for stronger in outcome.may_be_replaced_by { Console.print("  may be replaced by {stronger}") }
    for finding in outcome.findings { explain(finding) }
  }

  Console.print("Certain: {report.strongest_certain().join(", ")}")
}
