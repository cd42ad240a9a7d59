// Assesses a large product of a given shape and size, and prints its verdicts.
//
// With the word "figures" after those, the totals in each rule's `conditions` leave out every tenth
// ingredient. Totals in `ways` and largest single amounts stay as they are, so it makes no
// difference to the shapes soap, single and allergens.

import mixlabels {
  Catalog, Condition, Ingredient, Mixture, Part, Ratio, Rule, Rulebook, Total, fraction, percent,
  whole,
}
import random

// The product is the mixture that's called "top".
data Problem { catalog: Catalog, rules: List<Rule> }

// Each shape is described and built by the function of its name.
table Shape  | build: fn(Size) -> Problem {
  wide       | wide
  deep       | deep
  shared     | shared
  tiers      | tiers
  conditions | conditions
  grades     | grades
  soap       | soap
  single     | single
  muesli     | muesli
  allergens  | allergens
  contains   | contains
}

// One mixture with `size` ranged parts.
fn wide(size: Size) -> Problem { Problem { catalog: one_mixture(size), rules: four_labels() } }

// `size` mixtures, each inside the next, that each add an ingredient.
fn deep(size: Size) -> Problem {
  (ingredients, names) = (numbered("ingredient", size), numbered("mixture", size - 1) + ["top"])
  mixtures = List.filled_by(size, at => {
    inner = if at == 0 { ingredients[0] } else { names[at - 1] }
    parts: List<Part> = [Part.between(ingredients[at], percent(1), percent(3)), Part.rest(inner)]
    Mixture { name: names[at], parts }
  })

  Problem { catalog: with_random_attributes(ingredients, mixtures), rules: four_labels() }
}

// `size` mixtures in ten layers, each with ten parts from the layer below.
fn shared(size: Size) -> Problem {
  width = size / 10
  layers = [numbered("ingredient", width)] + List.filled_by(10, at => numbered("layer {at}", width))
  var rng = random.new(2), mixtures: List<Mixture> = [loose_mixture("top", layers[10])]
  for level in 1..=10 {
    for name in layers[level] {
      parts = List.filled_by(10, _ => layers[level - 1][rng.below(width)])
      mixtures.push(loose_mixture(name, parts))
    }
  }

  Problem { catalog: with_random_attributes(layers[0], mixtures), rules: four_labels() }
}

// A small product, and `size` uncertain labels that each replace the one before.
fn tiers(size: Size) -> Problem {
  rules = List.filled_by(size, at => Rule {
    label: "{at}",
    conditions: [total_at(0).at_least(threshold(at, size))],
    replaces: label_before(at),
  })

  Problem { catalog: one_mixture(100), rules }
}

// A small product, and a label with `size` uncertain conditions.
fn conditions(size: Size) -> Problem {
  rule = Rule { label: "all", conditions: List.filled_by(size, at => over_half(at)) }
  Problem { catalog: one_mixture(100), rules: [rule] }
}

// A small product, and `size` bands of one total that each replace a default label.
fn grades(size: Size) -> Problem {
  bands: List<List<Condition>> = List.filled_by(size, at => {
    from = if at == 0 { whole(0) } else { threshold(at, size) }
    to = if at == size - 1 { whole(1) } else { threshold(at + 1, size) }
    [total_at(0).at_least(from), total_at(0).less_than(to)]
  })

  Problem { catalog: one_mixture(100), rules: over_default(bands) }
}

// 170 plain ingredients and `size` sensitizers, which enter by several oils. Ten warnings each
// replace the one before, and limit any one sensitizer or any one strong sensitizer. The perfume is
// all sensitizers, and no one of them has to be the largest, which is the slow case.
fn soap(size: Size) -> Problem {
  (sensitizers, plain, oils) =
    (numbered("sensitizer", size), numbered("plain", 170), numbered("oil", 10))
  hazards = List.filled_by(size, at => Ingredient {
    name: sensitizers[at],
    attributes: [("sensitizer", whole(1)), ("strong", whole(if at % 3 == 0 { 1 } else { 0 }))],
  })

  var rng = random.new(3)
  var mixtures = List.filled_by(10, oil => {
    own = sensitizers[oil * size / 10..(oil + 1) * size / 10]
    loose_mixture(oils[oil], own + List.filled_by(5, _ => sensitizers[rng.below(size)]))
  })

  parts: List<Part> = [Part.between("perfume", percent(2), percent(3)), Part.rest("base")]
  mixtures += [
    loose_mixture("perfume", oils),
    loose_mixture("base", plain),
    Mixture { name: "top", parts },
  ]

  rules = List.filled_by(10, at => Rule {
    label: "{at}",
    ways: [
      [Total.of("sensitizer").largest_single().at_least(fraction(3 + at, 100 * size))],
      [Total.of("strong").largest_single().at_least(fraction(2 + at, 100 * size))],
    ],
    replaces: label_before(at),
  })

  ingredients = hazards + plain.map(name => Ingredient { name })
  Problem { catalog: catalog_of(["sensitizer", "strong"], ingredients, mixtures), rules }
}

// One mixture with `size` ranged parts, and a limit on any one of them.
fn single(size: Size) -> Problem {
  limit = total_at(0).largest_single().at_least(fraction(1, size))
  Problem { catalog: one_mixture(size), rules: [Rule { label: "one", conditions: [limit] }] }
}

// 30 foods, and a "source of" and then a "high in" label for each of `size` nutrients.
fn muesli(size: Size) -> Problem {
  (names, nutrients) = (numbered("food", 30), numbered("nutrient", size))
  levels = [0, 0, 5, 10, 20, 40, 60, 100]
  foods = List.filled_by(names.size, food => Ingredient {
    name: names[food],
    attributes: List.filled_by(size, at => {
      (nutrients[at], percent(levels[(food + 1) * (at + 1) % 31 % 8]))
    }),
  })

  top = Mixture { name: "top", parts: each_up_to(percent(30), names) }
  totals = nutrients.map(name => Total.of(name))
  rules = over_default(
    totals.map(total => [total.at_least(percent(15)), total.less_than(percent(30))])
      + totals.map(total => [total.at_least(percent(30))])
  )

  Problem { catalog: catalog_of(nutrients, foods, [top]), rules }
}

// A perfume of `size` allergens, and two warnings that have a way for each. One is only just
// earned, and the other only just isn't.
fn allergens(size: Size) -> Problem {
  names = numbered("allergen", size)
  parts: List<Part> = [Part.between("perfume", percent(1), percent(2)), Part.rest("base")]
  mixtures = [
    Mixture { name: "perfume", parts: each_up_to(percent(5), names) },
    Mixture { name: "top", parts },
  ]

  limit = fraction(1, 100 * size)
  rules: List<Rule> = [
    Rule { label: "reaches", ways: names.map(name => [Total.of(name).at_least(limit)]) },
    Rule { label: "passes", ways: names.map(name => [Total.of(name).more_than(limit)]) },
  ]

  Problem { catalog: with_own_attributes(names, ["base"], mixtures), rules }
}

// `size` allergens among 1,000 plain ingredients, with a "free" label and a "contains" label for
// each allergen.
fn contains(size: Size) -> Problem {
  (names, plain) = (numbered("allergen", size), numbered("plain", 1000))
  parts = each_up_to(fraction(1, 1000), names) + each_up_to(fraction(2, 1000), plain)
  rules = over_default(
    [names.map(name => Total.of(name).at_most(whole(0)))]
      + names.map(name => [Total.of(name).more_than(whole(0))])
  )

  Problem { catalog: with_own_attributes(names, plain, [Mixture { name: "top", parts }]), rules }
}

fn numbered(kind: Str, count: Size) -> List<Text> { List.filled_by(count, at => "{kind} {at}") }

fn attribute(index: Int) -> Text { "attribute {index}" }

// A mixture whose parts each range from half of an equal share to twice that.
fn loose_mixture(name: Str, parts: [Text]) -> Mixture {
  (low, high) = (fraction(1, 2 * parts.size), fraction(2, parts.size))
  Mixture { name, parts: parts.map(part => Part.between(part, low, high)) }
}

fn each_up_to(high: Ratio, names: [Text]) -> List<Part> {
  names.map(name => Part.between(name, whole(0), high))
}

fn catalog_of(attributes: [Text], ingredients: [Ingredient], mixtures: [Mixture]) -> Catalog {
  Catalog(attributes.map(name => name[..]), ingredients, mixtures) catch e { panic("{e}") }
}

// Each ingredient has 40 attributes, of 0% to 100%.
fn with_random_attributes(names: [Text], mixtures: [Mixture]) -> Catalog {
  var rng = random.new(1)
  attributes = List.filled_by(40, at => attribute(at))
  ingredients = names.map(name => Ingredient {
    name,
    attributes: attributes.map(each => (each, percent(rng.below(101)))),
  })

  catalog_of(attributes, ingredients, mixtures)
}

// Each substance has an attribute of its own name, and the plain ingredients have none.
fn with_own_attributes(substances: [Text], plain: [Text], mixtures: [Mixture]) -> Catalog {
  ingredients = substances.map(name => Ingredient { name, attributes: [(name, whole(1))] })
    + plain.map(name => Ingredient { name })
  catalog_of(substances, ingredients, mixtures)
}

fn one_mixture(part_count: Size) -> Catalog {
  names = numbered("ingredient", part_count)
  with_random_attributes(names, [loose_mixture("top", names)])
}

fn total_at(index: Int) -> Total { Total.of(attribute(index)) }

fn over_half(index: Int) -> Condition { total_at(index).more_than(percent(50)) }

// One of `count` even steps from 45% to 55%, all of which the small product can reach.
fn threshold(index: Int, count: Size) -> Ratio { percent(45).add(fraction(index, 10 * count)) }

// With random attributes, one is earned, one is ruled out and two are uncertain.
fn four_labels() -> List<Rule> {
  [
    Rule { label: "some", conditions: [total_at(0).more_than(whole(0))] },
    Rule { label: "pure", conditions: [total_at(0).at_least(whole(1))] },
    Rule { label: "half", conditions: [over_half(1)] },
    Rule { label: "both", conditions: [over_half(1), over_half(2)], replaces: ["half"] },
  ]
}

fn label_before(index: Int) -> List<Text> {
  if index == 0 { [] } else { ["{index - 1}"] }
}

// A default label, and one that replaces it for each list of conditions.
fn over_default(lists: [List<Condition>]) -> List<Rule> {
  [Rule { label: "default" }] + List.filled_by(lists.size, index => {
    Rule { label: "{index}", conditions: lists[index], replaces: ["default"] }
  })
}

// Returns the middle one of every ten ingredients.
fn every_tenth_ingredient(catalog: Catalog) -> List<Text> {
  catalog.ingredients.keys().chunks(10).filter_map(ten => ten.get(5))
}

// Has the plain totals in the rule's `conditions` leave out these ingredients.
fn with_figures(rule: Rule, left_out: [Text]) -> Rule {
  changed = rule.conditions.map(each => match each.total.measure {
    :sum => Condition { ..each, total: each.total.leaving_out(left_out) }
    :largest_single => each
  })

  Rule { ..rule, conditions: changed }
}

fn main() -> u8 {
  words = Env.args().map(word => word.utf8_lossy())
  has_figures = words.last() == "figures"
  if words.first_items(if has_figures { words.size - 1 } else { words.size }) is [name, digits]
      and Shape.from_name(name) is some(shape)
      and digits.to_int() is some(size)
      and size >= 20 {
    var problem = shape.build(size)
    if has_figures {
      left_out = every_tenth_ingredient(problem.catalog)
      problem.rules = problem.rules.map(rule => with_figures(rule, left_out))
    }

    report = mixlabels.assess(problem.catalog, "top", Rulebook(problem.rules))
    counts = mixlabels.Verdict.all.map(verdict => "{report.labels(verdict).size} {verdict.name}")
    Console.print(counts.join(", "))
    return 0
  }

  shapes = Shape.all.map(shape => shape.name).join("|")
  Log.line("usage: bench {shapes} SIZE [figures], with a size of 20 or more")
  2
}
