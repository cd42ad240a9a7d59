// Labels with dozens of ways, or dozens of stronger labels. Each test checks a verdict as well as
// a time: a search that loses a rival gets these wrong, and a slow one can't finish them.

import mixlabels {
  Catalog, Comparison, Condition, Ingredient, Mixture, Part, Ratio, Rule, Rulebook, Total, Verdict,
  assess, fraction, percent, whole,
}
import random

import /src/helpers { mix, percents }
import ./fixtures { bands, over_default, per_mille }

fn verdict_on_default(catalog: Catalog, ways: [List<Condition>]) -> Verdict {
  assess(catalog, "top", over_default(ways)).outcomes[0].verdict
}

// How a rulebook asks whether any of some ways is met: by one rule that has them all, or by a label
// for each that replaces a default.
type Form = one_rule | many_labels

// Expects that no one of the ways is certain, and this verdict on whether any of them is met.
fn expect_any_of(catalog: Catalog, ways: [List<Condition>], form: Form, verdict: Verdict) {
  uncertain = List.filled(ways.size, Verdict.uncertain)
  match form {
    :one_rule => {
      outcome = assess(catalog, "top", Rulebook([Rule { label: "any", ways }])).outcomes[0]
      expect outcome.verdict == verdict and outcome.ways.map(way => way.verdict) == uncertain
    }
    :many_labels => {
      verdicts = assess(catalog, "top", over_default(ways)).outcomes.map(each => each.verdict)
      expect verdicts[0] == if verdict == :earned { :ruled_out } else { :uncertain }
      expect verdicts[1..] == uncertain
    }
  }
}

type Order = as_listed | reversed | by_total | shuffled

fn Order.arrange(self, take ways: List<List<Condition>>, seed: u16 = 0) -> List<List<Condition>> {
  var rng = random.new(seed)
  match self {
    :as_listed => {}
    :reversed => ways.reverse()
    :by_total => ways.sort_by(way => way[0].total.weights[0].0[..])
    :shuffled => rng.shuffle(edit ways)
  }

  ways
}

// The names of some substances, each of which is an attribute.
fn substances(count: Size) -> List<Text> { List.filled_by(count, at => "substance {at + 1}") }

fn totals_of(attributes: [Text]) -> List<Total> { attributes.map(name => Total.of(name)) }

// Bands that go on upward from one cut are all missed just if every total is below that cut. One
// rule can ask that, and leaves the search no choice to make.
fn always_reaches(catalog: Catalog, attributes: [Text], cut: Ratio) -> Bool {
  rule = Rule { label: "none", conditions: attributes.map(name => Total.of(name).less_than(cut)) }
  assess(catalog, "top", Rulebook([rule])).outcomes[0].verdict == :ruled_out
}

// Each of a, b and c can be up to 25% of the product, whatever the others are.
fn diluted() -> Catalog {
  top = mix("top", [("a", 0, 25), ("b", 0, 25), ("c", 0, 25), ("water", 0, 100)])
  Catalog(["a", "b", "c"], helpers.abc_ingredients() + [Ingredient { name: "water" }], [top])
}

// Cuts an attribute's range into equal grades. The last includes its end, at 25%.
fn scale(attribute: Str, count: Size) -> List<List<Condition>> {
  total = Total.of(attribute)
  var grades = bands([total], List.filled_by(count, at => fraction(at, 4 * count)))
  grades[count - 1].push(total.at_most(percent(25)))
  grades
}

test "a table of 64 grades on three totals rules out the default, promptly" {
  (a, b, c) = (scale("a", 4), scale("b", 4), scale("c", 4))
  grades = List.filled_by(64, at => a[at / 16] + b[at / 4 % 4] + c[at % 4])
  expect verdict_on_default(diluted(), grades) == :ruled_out
}

test "a scale of 100 grades on one total rules out the default, promptly" {
  expect verdict_on_default(diluted(), scale("a", 100)) == :ruled_out
}

// A box of shares of a, b and c, in steps of 0.25%. It includes `from`, and stops short of `to`.
data Cell { from: [Int; 3], to: [Int; 3] }

fn Cell.conditions(self, total_count: Size) -> List<Condition> {
  List.filled_by(total_count, at => at).flat_map(at => {
    total = Total.of(helpers.basics[at])
    [total.at_least(fraction(@from[at], 400)), total.less_than(fraction(@to[at], 400))]
  })
}

// Cuts all of the possible shares into this many cells, by cuts across the first few totals.
fn cut_up(edit rng: random.Rng, total_count: Size, cell_count: Size) -> List<Cell> {
  var cells: List<Cell> = [Cell { from: [0; 3], to: [101; 3] }]
  while cells.size < cell_count {
    (index, at) = (rng.below(cells.size), rng.below(total_count))
    var upper = cells[index]
    width = upper.to[at] - upper.from[at]
    if width < 2 { continue }
    upper.from[at] += 1 + rng.below(width - 1)
    cells[index].to[at] = upper.from[at]
    cells.push(upper)
  }

  cells
}

type TotalCount = Int where 1 <= it <= 3
type TableSeed = Int where 0 <= it <= 4  // Each table takes about a second.

// A search whose time grows steeply with the number of grades can't finish this.
test "any table of many grades on a few totals rules out the default, unless it has a gap" (
  seed: TableSeed,
  total_count: TotalCount,
  has_gap: Bool,
) {
  var rng = random.new(seed)
  var grades = cut_up(edit rng, total_count, 80).map(cell => cell.conditions(total_count))
  rng.shuffle(edit grades)
  for edit conditions in grades { rng.shuffle(edit conditions) }

  if has_gap { _ = grades.pop() }
  expect verdict_on_default(diluted(), grades) == if has_gap { :uncertain } else { :ruled_out }
}

// Each allergen has an attribute of its own, and the plain ingredients have none.
fn with_allergens(allergens: [Text], plain: [Text], mixtures: [Mixture]) -> Catalog {
  ingredients = allergens.map(name => Ingredient { name, attributes: [(name, whole(1))] })
    + plain.map(name => Ingredient { name })
  Catalog(allergens.map(name => name[..]), ingredients, mixtures)
}

test "a food of 1,080 ingredients is always free of 80 allergens or contains one, promptly" {
  (allergens, plain) = (substances(80), List.filled_by(1000, at => "plain {at}"))
  parts = allergens.map(name => Part.between(name, whole(0), per_mille(1)))
    + plain.map(name => Part.between(name, whole(0), per_mille(2)))
  food = with_allergens(allergens, plain, [Mixture { name: "top", parts }])

  var ways: List<List<Condition>> = [allergens.map(name => Total.of(name).at_most(whole(0)))]
  for name in allergens { ways.push([Total.of(name).more_than(whole(0))]) }
  expect_any_of(food, ways, each(Form.all), :earned)
}

const nutrients = substances(27)

// Thirty foods at up to 30% each. `level` picks one of eight amounts of a nutrient for a food.
fn muesli_of(others: [Part], level: fn(Int, Int) -> Int) -> Catalog {
  percentages = [0, 0, 5, 10, 20, 40, 60, 100]
  foods = List.filled_by(30, food => Ingredient {
    name: "food {food + 1}",
    attributes: List.filled_by(nutrients.size, at => {
      (nutrients[at], percent(percentages[level(food + 1, at + 1)]))
    }),
  })

  parts = foods.map(food => Part.between(food.name, whole(0), percent(30))) + others
  top = Mixture { name: "top", parts }
  Catalog(nutrients.map(name => name[..]), foods + [Ingredient { name: "starch" }], [top])
}

fn muesli(others: [Part] = []) -> Catalog {
  muesli_of(others, (food, nutrient) => food * nutrient % 31 % 8)
}

// "Source of" each nutrient, and then "high in" each.
const nutrient_claims = bands(totals_of(nutrients), [percent(15), percent(30)])

test "a muesli always has some claim on a nutrient, which is decided promptly in any order" {
  expect_any_of(muesli(), each(Order.all).arrange(nutrient_claims), each(Form.all), :earned)
}

test "a muesli that may be all starch may have no claim" {
  ways = each(Order.all).arrange(nutrient_claims)
  expect_any_of(muesli([Part.rest("starch")]), ways, :many_labels, :uncertain)
}

test "each of a muesli's nutrients ranges from 0% to 96%" {
  rule = Rule { label: "any", ways: nutrient_claims.reversed() }
  findings = assess(muesli(), "top", Rulebook([rule])).outcomes[0].findings
  expect findings.map(each => each.total) == List.filled(81, percents(0, 96))
}

type LowestCut = Int where 10 <= it <= 30
type BandCount = Int where 2 <= it <= 4

test "bands on many totals rule out the default just if some total always reaches one, promptly" (
  seed: u16,
  lowest: LowestCut,
  band_count: BandCount,
  order: Order,
) {
  var rng = random.new(seed)
  levels = List.filled_by(31, _ => List.filled_by(28, _ => rng.below(8)))
  catalog = muesli_of([], (food, nutrient) => levels[food][nutrient])

  cuts = List.filled_by(band_count, at => percent(lowest + 12 * at))
  ways = order.arrange(bands(totals_of(nutrients), cuts), seed)
  expect verdict_on_default(catalog, ways)
    == if always_reaches(catalog, nutrients, cuts[0]) { :ruled_out } else { :uncertain }
}

// Every cell of the table leaves a choice, as every band does, and only the table matters.
test "a full table of grades rules out the default among bands that are beside the point, promptly" {
  var cells: List<List<Condition>> = [[]]
  for name in nutrients.last_items(each(2, 3)) {
    sides = [Total.of(name).less_than(percent(30)), Total.of(name).at_least(percent(30))]
    cells = cells.flat_map(cell => sides.map(side => cell + [side]))
  }

  expect_any_of(
    muesli(),
    each(Order.all).arrange(nutrient_claims[..16] + cells),
    :many_labels,
    :earned,
  )
}

// A soap that's 1% to 2% perfume, and the rest base. Each part of the perfume is an allergen.
fn soap_with(parts: [Part]) -> Catalog {
  mixtures = [Mixture { name: "perfume", parts }, mix("top", [("perfume", 1, 2), ("base", 0, 100)])]
  with_allergens(parts.map(part => part.name), ["base"], mixtures)
}

// The limit is in parts per million, so 0.01% is 100.
fn expect_warning(count: Size, comparison: Comparison, limit: Int, form: Form, verdict: Verdict) {
  soap = soap_with(substances(count).map(name => Part.between(name, whole(0), percent(5))))
  threshold = fraction(limit, 1_000_000)
  ways = substances(count).map(name => {
    List.filled(1, Condition { total: Total.of(name), comparison, threshold })
  })

  expect_any_of(soap, ways, form, verdict)
}

test "a warning on any of many allergens is earned promptly, even right at its limit" {
  (count, limit) = each((80, 100), (100, 100), (80, 125))
  expect_warning(count, :at_least, limit, each(Form.all), :earned)
}

test "a warning on any of 80 allergens is uncertain if they can all just stay under its limit" {
  (comparison, limit) = each((Comparison.more_than, 125), (Comparison.at_least, 200))
  expect_warning(80, comparison, limit, :one_rule, :uncertain)
}

type LevelCount = Int where 1 <= it <= 3

// A search that came to the substances a few at a time would spend minutes on batches that nearly
// do, where one look at all of them shows that none can.
test "of any list of substances that can't all be low, one is always found high, promptly" (
  level_count: LevelCount,
  order: Order,
) {
  // Each perfume takes seconds, so there's just one for each form.
  (seed, form) = each((0, Form.one_rule), (1, Form.many_labels))
  var rng = random.new(seed)
  allergens = substances(80 + rng.below(20))
  soap = soap_with(allergens.map(name => {
    Part.between(name, per_mille(rng.below(3)), per_mille(40 + rng.below(40)))
  }))

  cuts = [10, 60, 70][..level_count].map(each => fraction(each, 100_000))
  expect always_reaches(soap, allergens, cuts[0])
  expect_any_of(soap, order.arrange(bands(totals_of(allergens), cuts)), form, :earned)
}
