// The ingredients and mixtures that a user describes, checked once so that they can be relied on.

import graph

import ./interval { Interval }
import ./ratio { Ratio, whole }

// A basic ingredient. An attribute can be any number, such as 1 for "is a nut", 80% for its
// recycled content or 390 for its milligrams of sodium. One that's left out is 0.
pub data Ingredient { name: Text, attributes: List<(Text, Ratio)> = [] }

// Its parts are ingredients or other mixtures, and their proportions always total 100%.
pub data Mixture { name: Text, parts: List<Part> }

pub data Part { name: Text, proportion: Interval }

pub fn Part.exactly(name: Str, proportion: Ratio) -> Part {
  Part.between(name, proportion, proportion)
}

pub fn Part.between(name: Str, low: Ratio, high: Ratio) -> Part {
  Part { name, proportion: Interval { low, high } }
}

// Whatever the other parts leave.
pub fn Part.rest(name: Str) -> Part { Part.between(name, whole(0), whole(1)) }

pub type CatalogError =
  | repeated_name(Text)
  | undeclared_attribute(Text, Text)  // The ingredient, and then the attribute.
  | repeated_attribute(Text, Text)
  | unknown_part(Text, Text)  // The mixture, and then the part.
  | bad_proportion(Text, Text)
  | cannot_total_whole(Text, Interval)  // The mixture, and what its parts can total.
  | cycle(List<Text>)  // Each mixture contains the next, and the last contains the first.

pub CatalogError is Shown {
  fn text(self) -> Text {
    match self {
      :repeated_name(name) => "{name} is defined twice"
      :undeclared_attribute(name, attribute) => "{name} has {attribute}, which isn't declared"
      :repeated_attribute(name, attribute) => "{name} has {attribute} twice"
      :unknown_part(name, part) => "{name} contains {part}, which isn't defined"
      :bad_proportion(name, part) => "{part} in {name} needs 0 <= low <= high <= 1"
      :cannot_total_whole(name, total) => "the parts of {name} total {total}, and not 1"
      :cycle(names) => "these mixtures contain themselves: {names.join(", ")}"
    }
  }
}

pub type Catalog {
  pub readonly attributes: Set<Text>,
  // Each basic ingredient's attributes.
  pub readonly ingredients: Map<Text, Map<Text, Ratio>>,
  // Each mixture's parts, with their ranges narrowed to the proportions that can occur. A mixture
  // comes after those that it contains.
  pub readonly mixtures: Map<Text, List<Part>>,
}

// `attributes` declares every attribute that an ingredient or a rule may name. Otherwise a
// misspelled "nuts" would count as 0, and earn "nut free". The lists can be in any order.
pub fn Catalog.new(attributes: [Str], ingredients: [Ingredient], mixtures: [Mixture]) -> Catalog
    fails CatalogError {
  // It declares just these attributes, and keeps each ingredient's exactly as they were given.
  claim if succeeds {
    every name: Text {
      result.attributes.has(name) == attributes.any(each => each == name)
    }
  }

  claim if succeeds {
    every ingredient in ingredients {
      result.ingredients.get(ingredient.name) is some(values)
        and ingredient.has_values(values)
        and every pair in ingredient.attributes { result.attributes.has(pair.0) }
    }
  }

  // Every part is defined, and has a range within the whole.
  claim if succeeds {
    every mixture in mixtures {
      every part in mixture.parts {
        part.has_valid_range()
          and (ingredients.any(each => each.name == part.name)
            or mixtures.any(each => each.name == part.name))
      }
    }
  }

  names = distinct(ingredients.map(each => each.name) + mixtures.map(each => each.name))
  declared = distinct(attributes.map(attribute => Text(attribute)))
  values = Map.of(ingredients, each => (each.name, checked_attributes(each, declared)))
  parts = parts_by_name(mixtures, names)

  Catalog {
    attributes: declared,
    ingredients: values,
    mixtures: Map.of(innermost_first(mixtures), name => (name, parts[name])),
  }
}

// Whether an ingredient or a mixture has this name.
pub spec fn Catalog.has(self, name: Str) -> Bool { @ingredients.has(name) or @mixtures.has(name) }

pub spec fn Ingredient.has_values(self, values: Map<Text, Ratio>) -> Bool {
  (every pair in @attributes { values.get(pair.0) == pair.1 })
    and every attribute, _ in values { @attributes.any(pair => pair.0 == attribute) }
}

pub spec fn Part.has_valid_range(self) -> Bool {
  Interval { low, high } = @proportion
  low.value().top >= 0 and low.is_at_most(high.value()) and high.value().top <= high.value().bottom
}

fn distinct(names: [Text]) -> Set<Text> fails CatalogError {
  claim succeeds == every at in 0..names.size {
    every before in 0..at { names[before] != names[at] }
  }

  claim if succeeds {
    every name: Text { result.has(name) == names.has(name) }
  }

  var seen = Set<Text>()
  for name in names {
    if seen.has(name) { fail :repeated_name(name) }
    seen.add(name)
  }

  seen
}

fn checked_attributes(ingredient: Ingredient, declared: Set<Text>) -> Map<Text, Ratio>
    fails CatalogError {
  claim if succeeds {
    ingredient.has_values(result) and every pair in ingredient.attributes { declared.has(pair.0) }
  }

  var values = Map<Text, Ratio>()
  for (attribute, value) in ingredient.attributes {
    if not declared.has(attribute) { fail :undeclared_attribute(ingredient.name, attribute) }
    if values.has(attribute) { fail :repeated_attribute(ingredient.name, attribute) }
    values[attribute] = value
  }

  values
}

fn parts_by_name(mixtures: [Mixture], names: Set<Text>) -> Map<Text, List<Part>>
    fails CatalogError {
  claim if succeeds {
    every mixture in mixtures {
      every part in mixture.parts { names.has(part.name) and part.has_valid_range() }
    }
  }

  var parts = Map<Text, List<Part>>()
  for mixture in mixtures { parts[mixture.name] = checked_parts(mixture, names) }
  parts
}

// Merges the parts that have the same name, narrows their ranges, and drops those that are
// always 0.
fn checked_parts(mixture: Mixture, names: Set<Text>) -> List<Part> fails CatalogError {
  claim if succeeds {
    every part in mixture.parts { names.has(part.name) and part.has_valid_range() }
  }

  nothing = Interval.exactly(whole(0))
  var merged = Map<Text, Interval>(), total = nothing
  for part in mixture.parts {
    if not names.has(part.name) { fail :unknown_part(mixture.name, part.name) }
    if not is_proportion(part.proportion) { fail :bad_proportion(mixture.name, part.name) }
    merged[part.name] = part.proportion.add(merged.get(part.name) else nothing)
    total = total.add(part.proportion)
  }

  if total.low.compare(whole(1)) > 0 or total.high.compare(whole(1)) < 0 {
    fail :cannot_total_whole(mixture.name, total)
  }

  parts = merged.map((name, stated) => Part { name, proportion: narrowed(stated, total) })
  parts.filter(part => part.proportion.high.sign() > 0)
}

fn is_proportion(range: Interval) -> Bool {
  range.low.sign() >= 0 and range.low.compare(range.high) <= 0 and range.high.compare(whole(1)) <= 0
}

// A part has to leave room for the least of the others, and make up what their most leaves short.
fn narrowed(stated: Interval, total: Interval) -> Interval {
  Interval {
    low: stated.low.max(whole(1).sub(total.high.sub(stated.high))),
    high: stated.high.min(whole(1).sub(total.low.sub(stated.low))),
  }
}

// Orders the mixtures by their parts as they were stated, so that a cycle is refused even if one of
// its parts can only be 0%.
fn innermost_first(mixtures: [Mixture]) -> List<Text> fails CatalogError {
  names = Set.of(mixtures.map(each => each.name))
  var edges = List<(Text, Text)>()
  for mixture in mixtures {
    for part in mixture.parts {
      if names.has(part.name) { edges.push((mixture.name, part.name)) }
    }
  }

  match graph.dependency_order(names.keys(), edges) {
    :sorted(order) => order
    :cycle(cycle) => fail :cycle(cycle)
  }
}
