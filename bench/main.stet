// Assesses a large product of a given shape and size, and prints its verdicts. With the word
// "figures" after those, each plain total leaves out every tenth ingredient.

import mixlabels {
  Catalog, Condition, Ingredient, Mixture, Part, Ratio, Rule, Rulebook, Total, fraction, percent,
  whole,
}
import random

// - wide: one mixture with `size` ranged parts.
// - deep: `size` mixtures, each inside the next, that each add an ingredient.
// - shared: `size` mixtures in ten layers, each with ten parts from the layer below.
// - tiers: a small product, and `size` uncertain labels that each replace the one before.
// - conditions: a small product, and a label with `size` uncertain conditions.
// - grades: a small product, and `size` bands of one total that each replace a default label.
// - soap: 170 plain ingredients and `size` sensitizers, which enter by several oils. Ten warnings
//   each replace the one before, and limit any one sensitizer or any one strong sensitizer.
// - single: the wide product, and a limit on any one of its ingredients.
// - muesli: 30 foods, and a "source of" and then a "high in" label for each of `size` nutrients.
// - allergens: a perfume of `size` allergens, and two warnings that have a way for each. One is
//   only just earned, and the other only just isn't.
// - contains: `size` allergens among 1,000 plain ingredients, with a "contains" label for each and
//   a "free" label.
type Shape =
  | wide
  | deep
  | shared
  | tiers
  | conditions
  | grades
  | soap
  | single
  | muesli
  | allergens
  | contains

const attribute_count = 40

fn attribute(index: Int) -> Text { "attribute {index}" }

fn ingredients(count: Size) -> List<Ingredient> {
  var rng = random.new(1)
  List.filled_by(count, index => Ingredient {
    name: "0.{index}",
    attributes: List.filled_by(attribute_count, at => (attribute(at), percent(rng.below(101)))),
  })
}

// A mixture whose parts each range from half of an equal share to twice that.
fn loose_mixture(name: Str, parts: [Text]) -> Mixture {
  (low, high) = (fraction(1, 2 * parts.size), fraction(2, parts.size))
  Mixture { name, parts: parts.map(part => Part.between(part, low, high)) }
}

fn layer(level: Int, width: Size) -> List<Text> { List.filled_by(width, at => "{level}.{at}") }

fn deep(size: Size) -> List<Mixture> {
  List.filled_by(size, index => {
    inner = if index == 0 { "0.0" } else { "{index}.0" }
    name = if index == size - 1 { "top" } else { "{index + 1}.0" }
    Mixture { name, parts: [Part.between("0.{index}", percent(1), percent(3)), Part.rest(inner)] }
  })
}

fn shared(width: Size) -> List<Mixture> {
  var rng = random.new(2), mixtures: List<Mixture> = [loose_mixture("top", layer(10, width))]
  for level in 1..=10 {
    for name in layer(level, width) {
      mixtures.push(loose_mixture(name, List.filled_by(10, _ => "{level - 1}.{rng.below(width)}")))
    }
  }

  mixtures
}

// The perfume is all sensitizers, and no one of them has to be the largest, which is the slow case.
fn soap(sensitizer_count: Size) -> Catalog {
  var rng = random.new(3)
  (sensitizers, plain, oils) = (layer(0, sensitizer_count), layer(1, 170), layer(2, 10))
  var mixtures = List.filled_by(10, oil => {
    own = sensitizers[oil * sensitizer_count / 10..(oil + 1) * sensitizer_count / 10]
    loose_mixture(oils[oil], own + List.filled_by(5, _ => sensitizers[rng.below(sensitizer_count)]))
  })

  parts: List<Part> = [Part.between("perfume", percent(2), percent(3)), Part.rest("base")]
  mixtures += [
    loose_mixture("perfume", oils),
    loose_mixture("base", plain),
    Mixture { name: "top", parts },
  ]
  hazards = List.filled_by(sensitizer_count, at => Ingredient {
    name: sensitizers[at],
    attributes: [("sensitizer", whole(1)), ("strong", whole(if at % 3 == 0 { 1 } else { 0 }))],
  })

  Catalog(["sensitizer", "strong"], hazards + plain.map(name => Ingredient { name }), mixtures)
}

fn ranged(names: [Text], high: Ratio) -> List<Part> {
  names.map(name => Part.between(name, whole(0), high))
}

fn muesli(nutrient_count: Size) -> Catalog {
  (levels, names, nutrients) =
    ([0, 0, 5, 10, 20, 40, 60, 100], layer(1, 30), layer(0, nutrient_count))
  foods = List.filled_by(names.size, food => Ingredient {
    name: names[food],
    attributes: List.filled_by(nutrients.size, at => {
      (nutrients[at], percent(levels[(food + 1) * (at + 1) % 31 % 8]))
    }),
  })

  top = Mixture { name: "top", parts: ranged(names, percent(30)) }
  Catalog(nutrients.map(name => name[..]), foods, [top])
}

// Each allergen has an attribute of its own name.
fn with_allergens(shape: Shape, count: Size) -> Catalog {
  (allergens, plain) = (layer(0, count), layer(1, 1000))
  mixtures: List<Mixture> = if shape == :contains {
    parts = ranged(allergens, fraction(1, 1000)) + ranged(plain, fraction(2, 1000))
    [Mixture { name: "top", parts }]
  } else {
    parts: List<Part> = [Part.between("perfume", percent(1), percent(2)), Part.rest(plain[0])]
    [
      Mixture { name: "perfume", parts: ranged(allergens, percent(5)) },
      Mixture { name: "top", parts },
    ]
  }

  all = allergens.map(name => Ingredient { name, attributes: [(name, whole(1))] })
    + plain.map(name => Ingredient { name })
  Catalog(allergens.map(name => name[..]), all, mixtures)
}

fn catalog_for(shape: Shape, size: Size) -> Catalog {
  (count, mixtures) = match shape {
    :soap => return soap(size)
    :muesli => return muesli(size)
    :allergens | :contains => return with_allergens(shape, size)
    :wide | :single => (size, List.filled(1, loose_mixture("top", layer(0, size))))
    :deep => (size, deep(size))
    :shared => (size / 10, shared(size / 10))
    :tiers | :conditions | :grades => (100, List.filled(1, loose_mixture("top", layer(0, 100))))
  }

  attributes = List.filled_by(attribute_count, index => attribute(index))
  Catalog(attributes.map(name => name[..]), ingredients(count), mixtures)
}

fn over_half(index: Int) -> Condition { Total.of(attribute(index)).more_than(percent(50)) }

// One of `count` even steps from 45% to 55%, all of which the small product can reach.
fn threshold(index: Int, count: Size) -> Ratio { percent(45).add(fraction(index, 10 * count)) }

// A default label, and one that replaces it for each list of conditions.
fn over_default(lists: [List<Condition>]) -> List<Rule> {
  [Rule { label: "default" }] + List.filled_by(lists.size, index => {
    Rule { label: "{index}", conditions: lists[index], replaces: ["default"] }
  })
}

fn rules_for(shape: Shape, size: Size) -> List<Rule> {
  (first, totals) = (Total.of(attribute(0)), layer(0, size).map(name => Total.of(name)))
  match shape {
    :tiers => List.filled_by(size, index => Rule {
      label: "{index}",
      conditions: [first.at_least(threshold(index, size))],
      replaces: if index == 0 { [] } else { ["{index - 1}"] },
    })
    :conditions => [Rule { label: "all", conditions: List.filled_by(size, at => over_half(at)) }]
    :grades => over_default(List.filled_by(size, index => {
      from = if index == 0 { whole(0) } else { threshold(index, size) }
      to = if index == size - 1 { whole(1) } else { threshold(index + 1, size) }
      [first.at_least(from), first.less_than(to)]
    }))
    :muesli => over_default(
      totals.map(total => [total.at_least(percent(15)), total.less_than(percent(30))])
        + totals.map(total => [total.at_least(percent(30))])
    )
    :allergens => [
      Rule {
        label: "reaches",
        ways: totals.map(total => [total.at_least(fraction(1, 100 * size))]),
      },
      Rule {
        label: "passes",
        ways: totals.map(total => [total.more_than(fraction(1, 100 * size))]),
      },
    ]
    :contains => over_default(
      [totals.map(total => total.at_most(whole(0)))]
        + totals.map(total => [total.more_than(whole(0))])
    )
    :soap => List.filled_by(10, index => Rule {
      label: "{index}",
      ways: [
        [Total.of("sensitizer").largest_single().at_least(fraction(3 + index, 100 * size))],
        [Total.of("strong").largest_single().at_least(fraction(2 + index, 100 * size))],
      ],
      replaces: if index == 0 { [] } else { ["{index - 1}"] },
    })
    :single => [
      Rule { label: "one", conditions: [first.largest_single().at_least(fraction(1, size))] },
    ]
    :wide | :deep | :shared => [
      Rule { label: "some", conditions: [first.more_than(whole(0))] },
      Rule { label: "pure", conditions: [first.at_least(whole(1))] },
      Rule { label: "half", conditions: [over_half(1)] },
      Rule { label: "both", conditions: [over_half(1), over_half(2)], replaces: ["half"] },
    ]
  }
}

fn leaving_out(names: [Text], rule: Rule) -> Rule {
  conditions = rule.conditions.map(each => match each.total.measure {
    :sum => Condition { ..each, total: each.total.leaving_out(names) }
    :largest_single => each
  })

  Rule { ..rule, conditions }
}

fn main() -> u8 {
  words = Env.args().map(word => word.utf8_lossy())
  has_figures = words.last() == "figures"
  if words.first_items(if has_figures { words.size - 1 } else { words.size }) is [name, digits]
      and Shape.from_name(name) is some(shape)
      and digits.to_int() is some(size)
      and size >= 20 {
    products = catalog_for(shape, size)
    var rules = rules_for(shape, size)
    if has_figures {
      left_out = products.ingredients.keys().filter(each => each.ends_with("5"))
      rules = rules.map(rule => leaving_out(left_out, rule))
    }

    report = mixlabels.assess(products, "top", Rulebook(rules))
    counts = mixlabels.Verdict.all.map(verdict => "{report.labels(verdict).size} {verdict.name}")
    Console.print(counts.join(", "))
    return 0
  }

  shapes = Shape.all.map(shape => shape.name).join("|")
  Log.line("usage: bench {shapes} SIZE [figures], with a size of 20 or more")
  2
}
