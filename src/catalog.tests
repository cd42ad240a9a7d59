import ./helpers { mix }

fn pantry(mixtures: [Mixture]) -> Catalog {
  Catalog([], ["oats", "salt", "water"].map(name => Ingredient { name }), mixtures)
}

fn refusal(mixtures: [Mixture]) -> Text {
  _ = pantry(mixtures) catch e { return "{e}" }
  "accepted"
}

fn stored(parts: [(Str, Int, Int)]) -> Text {
  catalog = pantry([mix("gruel", parts)])
  catalog.mixtures.values()[0].map(part => "{part.name} {part.proportion}").join(", ")
}

test "ranges are narrowed to what can total 100%" {
  expect stored([("oats", 10, 25), ("water", 0, 100)]) == "oats 1/10 to 1/4, water 3/4 to 9/10"
  expect stored([("oats", 10, 25), ("water", 0, 75)]) == "oats 1/4, water 3/4"
  expect stored([("oats", 100, 100), ("salt", 0, 5)]) == "oats 1"
}

test "a part that's listed twice counts twice" {
  expect stored([("oats", 10, 20), ("water", 0, 100), ("oats", 15, 30)])
    == "oats 1/4 to 1/2, water 1/2 to 3/4"
}

test "a mixture may be listed before those that it contains" {
  catalog = pantry([mix("bowl", [("gruel", 100, 100)]), mix("gruel", [("oats", 100, 100)])])
  expect catalog.mixtures.keys() == ["gruel", "bowl"]
}

test "parts that can't make up a whole are refused" {
  expect refusal([mix("gruel", [])]) == "the parts of gruel total 0, and not 1"
  expect refusal([mix("gruel", [("oats", 20, 49), ("water", 30, 50)])])
    == "the parts of gruel total 1/2 to 99/100, and not 1"
  expect refusal([mix("gruel", [("oats", 51, 51), ("water", 50, 50)])])
    == "the parts of gruel total 101/100, and not 1"
}

test "parts that miss the whole by a hair are refused" {
  hair = ratio.fraction(each(-1, 1), Int.max_value()).mul(ratio.fraction(1, Int.max_value()))
  half = ratio.percent(50)
  parts: List<Part> = [Part.exactly("oats", half), Part.exactly("water", half.add(hair))]
  expect pantry([Mixture { name: "gruel", parts }]) fails :cannot_total_whole("gruel", _)
}

test "a range has to be in order, and within the whole" {
  (low, high) = each((-1, 50), (60, 50), (50, 101))
  expect refusal([mix("gruel", [("oats", low, high), ("water", 0, 100)])])
    == "oats in gruel needs 0 <= low <= high <= 1"
}

test "each name has to have one meaning" {
  gruel = mix("gruel", [("oats", 100, 100)])
  expect refusal([gruel, gruel]) == "gruel is defined twice"
  expect refusal([mix("salt", [("oats", 100, 100)])]) == "salt is defined twice"
  expect refusal([mix("gruel", [("oat", 100, 100)])]) == "gruel contains oat, which isn't defined"
}

test "a mixture can't contain itself" {
  expect pantry([mix("dough", [("dough", 10, 10), ("oats", 90, 90)])]) fails :cycle(["dough"])
  expect refusal([mix("a", [("b", 100, 100)]), mix("b", [("a", 0, 5), ("oats", 0, 100)])])
    == "these mixtures contain themselves: a, b"
}

test "a mixture can't contain itself through a part that can only be 0%" {
  // The oats leave no room for the dough, whatever its own range allows.
  most = each(0, 5)
  expect pantry([mix("dough", [("oats", 100, 100), ("dough", 0, most)])]) fails :cycle(["dough"])
  expect refusal([mix("a", [("b", 100, 100)]), mix("b", [("a", 0, most), ("oats", 100, 100)])])
    == "these mixtures contain themselves: a, b"
}

test "an attribute is declared once, and may share an ingredient's name" {
  expect Catalog(["nuts", "salt", "nuts"], [], []) fails :repeated_name("nuts")
  expect Catalog(["nuts", "salt"], [Ingredient { name: "salt" }], []) succeeds
}

test "an attribute has to be declared, and given once" {
  almond = Ingredient { name: "almond", attributes: [("nut", whole(1))] }
  expect Catalog(["nuts"], [almond], []) fails :undeclared_attribute("almond", "nut")

  twice = Ingredient { name: "almond", attributes: [("nuts", whole(1)), ("nuts", whole(0))] }
  expect Catalog(["nuts"], [twice], []) fails :repeated_attribute("almond", "nuts")
}

test "a bad part is refused wherever it is, even in a mixture that nothing uses" {
  (bad, problem) = each(
    (("oat", 0, 0), "# contains oat, which isn't defined"),
    (("salt", -1, 0), "salt in # needs 0 <= low <= high <= 1"),
    (("salt", 1, 0), "salt in # needs 0 <= low <= high <= 1"),
    (("salt", 0, 101), "salt in # needs 0 <= low <= high <= 1"),
    (("salt", 1, 1), "the parts of # total 101/100, and not 1"),
  )

  var mixtures = List.filled_by(3, at => mix("{at}", [("oats", 50, 50), ("water", 50, 50)]))
  mixture = each(0..3)
  mixtures[mixture].parts.insert(each(0..3), mix("", [bad]).parts[0])
  expect refusal(mixtures) == problem.replace("#", "{mixture}")
}

test "a bad attribute is refused wherever it is" {
  attributes: List<(Text, Ratio)> = [("nuts", whole(0)), ("salt", whole(390))]
  var ingredients = List.filled_by(3, at => Ingredient { name: "{at}", attributes })
  (ingredient, bad) = (each(0..3), each("nut", "nuts"))
  ingredients[ingredient].attributes.insert(each(0..3), (bad, whole(0)))

  problem = if bad == "nut" { "has nut, which isn't declared" } else { "has nuts twice" }
  _ = Catalog(["nuts", "salt"], ingredients, []) catch e {
    expect "{e}" == "{ingredient} {problem}"
    return
  }

  panic("the attribute was accepted")
}
