// Short ways for tests to describe things, and a grid of exact proportions to try one at a time.
// The model of whole assessments, which builds on the grid, is in model.tests.

import ./catalog { Catalog, Ingredient, Mixture, Part }
import ./composition { Composition }
import ./interval { Interval }
import ./ratio { Ratio, fraction, percent, whole }

// Each part has a name, and its least and greatest percentage.
pub fn mix(name: Str, parts: [(Str, Int, Int)]) -> Mixture {
  Mixture {
    name,
    parts: parts.map(((part, low, high)) => Part.between(part, percent(low), percent(high))),
  }
}

pub fn percents(low: Int, high: Int) -> Interval {
  Interval { low: percent(low), high: percent(high) }
}

pub const basics: List<Text> = ["a", "b", "c"]

// Each of a, b and c has an attribute of its own name, which is 1.
pub fn abc_ingredients() -> List<Ingredient> {
  basics.map(name => Ingredient { name, attributes: [(name, whole(1))] })
}

pub fn abc(mixtures: [Mixture]) -> Catalog {
  Catalog(["a", "b", "c"], abc_ingredients(), mixtures) catch e { panic("{e}") }
}

// Takes a value for each of a, b and c, and returns one for each of the product's ingredient nodes.
// A product numbers its ingredients as it comes to them, and may not have all three.
pub fn by_node<T: Copy>(product: Composition, values: [T; 3]) -> List<T> {
  product.names[..product.ingredient_count].map(name => {
    values[basics.find(name) else panic("{name} isn't a, b or c")]
  })
}

pub type Small = Int where -3 <= it <= 3
pub type Quarters = Int where 0 <= it <= 4
pub type Pick = Int where 0 <= it <= 5
pub type Steps = Int where 0 <= it <= 2

// A part's range reaches `below` and `above` a proportion that's known to be possible.
pub data PartSketch { pick: Pick, amount: Steps, below: Steps, above: Steps }
pub data MixtureSketch { first: PartSketch, second: PartSketch, third: PartSketch? }

// Any sketch gives valid mixtures, which often share their parts. The product is called "top".
pub data Sketch { inner: MixtureSketch, middle: MixtureSketch, top: MixtureSketch }

pub fn Sketch.mixtures(self) -> List<Mixture> {
  [
    @inner.mixture("inner", ["a", "b", "c"]),
    @middle.mixture("middle", ["inner", "c", "a", "b"]),
    @top.mixture("top", ["middle", "inner", "a", "b", "c"]),
  ]
}

fn MixtureSketch.mixture(self, name: Str, choices: [Str]) -> Mixture {
  var sketches: List<PartSketch> = [PartSketch { ..@first, amount: max(@first.amount, 1) }, @second]
  if @third is some(third) { sketches.push(third) }
  total = sketches.sum(each => each.amount)

  var parts = List<Part>()
  for index, each in sketches {
    low = fraction(max(each.amount - each.below, 0), total)
    high = fraction(min(each.amount + each.above, total), total)
    parts.push(Part.between(choices[(each.pick + index) % choices.size], low, high))
  }

  Mixture { name, parts }
}

// Returns an exact copy of the mixtures for each choice of proportions on a grid. The grid has
// every multiple of 1 / steps, and is fine enough to have all of the extremes.
pub fn exact_versions(mixtures: [Mixture], steps: Int = 1) -> List<List<Mixture>> {
  var versions: List<List<Mixture>> = [[]]
  for mixture in mixtures {
    choices = exact_choices(mixture, steps)
    versions = versions.flat_map(version => choices.map(choice => version + [choice]))
  }

  versions
}

fn exact_choices(mixture: Mixture, steps: Int) -> List<Mixture> {
  var units = steps
  for end in mixture.parts.flat_map(part => [part.proportion.low, part.proportion.high]) {
    denominator = end.denominator.to_int() else panic("a test's fractions are small")
    units = units * denominator / units.gcd(denominator)
  }

  var choices: List<List<Int>> = [[]]
  for part in mixture.parts {
    allowed = List.filled_by(units + 1, n => n).filter(n => {
      part.proportion.low.compare(fraction(n, units)) <= 0
        and part.proportion.high.compare(fraction(n, units)) >= 0
    })

    choices = choices.flat_map(choice => allowed.map(n => choice + [n]))
  }

  choices.filter(choice => choice.sum() == units).map(choice => {
    parts = List.filled_by(choice.size, index => {
      Part.exactly(mixture.parts[index].name, fraction(choice[index], units))
    })

    Mixture { name: mixture.name, parts }
  })
}

// The share of `ingredient` in `name`, by following every route through exact mixtures.
pub fn plain_share(mixtures: [Mixture], name: Str, ingredient: Str) -> Ratio {
  if name == ingredient { return whole(1) }
  mixture = mixtures.first_where(each => each.name == name) else return whole(0)
  var share = whole(0)
  for part in mixture.parts {
    share = share.add(part.proportion.low.mul(plain_share(mixtures, part.name, ingredient)))
  }

  share
}

// The total of the shares of a, b and c in "top", with these weights.
pub fn plain_total(mixtures: [Mixture], weights: [Small; 3]) -> Ratio {
  var total = whole(0)
  for index, name in basics {
    total = total.add(plain_share(mixtures, "top", name).mul(whole(weights[index])))
  }

  total
}

pub fn span(values: [Ratio]) -> Interval {
  var low = copy values[0], high = copy values[0]
  for value in values {
    low = low.min(value)
    high = high.max(value)
  }

  Interval { low, high }
}
