// A slow model of a whole assessment, written from the spec. It shares only `Ratio` with the code.

import ./catalog { Catalog, Ingredient, Mixture }
import ./helpers { Sketch, basics }
import ./interval { Interval }
import ./plane
import ./ratio { Ratio, fraction, whole }
import ./rules { Comparison, Condition, Measure, Rule, Total, Verdict }

// An attribute's value, or its weight in a total.
pub table Number | top: Int | bottom: Int {
  one            | 1        | 1
  zero           | 0        | 1
  large          | 390      | 1
  fractional     | 4        | 5
  over_one       | 7        | 3
  negative       | -2       | 1
  just_negative  | -1       | 7
}

fn Number.ratio(self) -> Ratio { fraction(@top, @bottom) }

pub type Attribute = sodium | nuts | recycled

// Where a threshold is in its total's range, in quarters of that range. -1 and 5 are outside it.
pub type Position = Int where -1 <= it <= 5

pub data ConditionSketch {
  first: (Attribute, Number),
  others: [(Attribute, Number)?; 2],
  comparison: Comparison,
  position: Position,
  measure: Measure,
  // A flag for each of a, b and c.
  left_out: [Bool; 3]?,
}

// `replaces` has a flag for each earlier rule.
pub data RuleSketch {
  conditions: [ConditionSketch?; 3],
  other_ways: [OtherWay?; 2],
  replaces: [Bool; 3],
}

pub data OtherWay { first: ConditionSketch, second: ConditionSketch? }

// Nested mixtures of a, b and c, the attributes of those, and a rulebook.
pub data Case { mixtures: Sketch, values: [[Number?; 3]; 3], rules: [RuleSketch; 4] }

// The shares of a, b and c in the product.
pub data Makeup { shares: List<Ratio> }

// `extremes` has the makeup for each choice of proportions on a grid that has all of the extremes.
pub data Model {
  ingredients: List<Ingredient>,
  mixtures: List<Mixture>,
  extremes: List<Makeup>,
  rules: List<Rule>,
}

pub fn Model.new(case: Case) -> Model {
  ingredients = List.filled_by(3, at => Ingredient {
    name: basics[at],
    attributes: Attribute.all.filter_map(attribute => {
      case.values[at][Int(attribute)].map(value => (Text(attribute.name), value.ratio()))
    }),
  })

  mixtures = case.mixtures.mixtures()
  var model = Model { ingredients, mixtures, extremes: [], rules: [] }
  for exact in helpers.exact_versions(mixtures) { model.extremes.push_unique(makeup_of(exact)) }

  for index, rule in case.rules {
    conditions = rule.conditions.filter_map(slot => slot.map(each => model.condition(each)))
    others = rule.other_ways.filter_map(slot => slot.map(way => {
      [way.first, way.second].filter_map(sketch => sketch.map(each => model.condition(each)))
    }))

    (label, weaker) = ("{index}", List.filled_by(index, at => at).filter(at => rule.replaces[at]))
    replaces = weaker.map(at => "{at}")
    model.rules.push(
      if others.is_empty() {
        Rule { label, conditions, replaces }
      } else {
        Rule { label, ways: [conditions] + others, replaces }
      }
    )
  }

  model
}

// The model's rules give either conditions or ways, and never both.
pub fn ways_of(rule: Rule) -> List<List<Condition>> {
  if rule.conditions.is_empty() { rule.ways } else { [rule.conditions] }
}

pub fn conditions_of(rule: Rule) -> List<Condition> { ways_of(rule).flat_map(way => way) }

pub fn makeup_of(exact: [Mixture]) -> Makeup {
  Makeup { shares: basics.map(name => helpers.plain_share(exact, "top", name)) }
}

fn Model.condition(self, sketch: ConditionSketch) -> Condition {
  terms = [sketch.first] + sketch.others.filter_map(term => term)
  weights = terms.map(((name, weight)) => (Text(name.name), weight.ratio()))
  left_out = names_flagged(sketch.left_out else [false; 3])

  // Any other list is refused, which has tests of its own.
  is_accepted = sketch.measure == :sum and @always_keeps_some(left_out)
  total = Total {
    weights,
    measure: sketch.measure,
    left_out: if is_accepted { left_out } else { Set() },
  }

  Interval { low, high } = @range_of(total)
  threshold = match sketch.position {
    -1 => low.sub(fraction(1, 1000))
    5 => high.add(fraction(1, 1000))
    else => low.add(high.sub(low).mul(fraction(sketch.position, 4)))
  }

  Condition { total, comparison: sketch.comparison, threshold }
}

pub fn names_flagged(flags: [Bool; 3]) -> Set<Text> {
  Set.of([0, 1, 2].filter(at => flags[at]).map(at => basics[at]))
}

pub fn Model.always_keeps_some(self, left_out: Set<Text>) -> Bool {
  @extremes.all(makeup => makeup.kept_share(left_out).sign() > 0)
}

pub fn Model.catalog(self) -> Catalog {
  Catalog(Attribute.all.map(each => each.name), @ingredients, @mixtures) catch e { panic("{e}") }
}

// What each ingredient would total by itself.
pub fn Model.weights(self, total: Total) -> List<Ratio> {
  @ingredients.map(ingredient => {
    var sum = whole(0)
    for (named, weight) in total.weights {
      for (attribute, value) in ingredient.attributes {
        if attribute == named { sum = sum.add(weight.mul(value)) }
      }
    }

    sum
  })
}

pub fn Makeup.total(self, weights: [Ratio]) -> Ratio {
  var sum = whole(0)
  for at, share in @shares { sum = sum.add(share.mul(weights[at])) }
  sum
}

// The most that any one ingredient adds, or 0 if none adds more than 0.
pub fn Makeup.largest(self, weights: [Ratio]) -> Ratio {
  var most = whole(0)
  for at, share in @shares { most = most.max(share.mul(weights[at])) }
  most
}

// The combined share of the ingredients that aren't left out.
fn Makeup.kept_share(self, left_out: Set<Text>) -> Ratio {
  @total(basics.map(name => whole(if left_out.has(name) { 0 } else { 1 })))
}

// What the ingredients that aren't left out add, divided by their combined share.
fn Makeup.figure(self, weights: [Ratio], left_out: Set<Text>) -> Ratio {
  @total(without(left_out, weights)).div(@kept_share(left_out))
}

// Puts 0 in place of the number for each ingredient that's left out.
pub fn without(left_out: Set<Text>, numbers: [Ratio]) -> List<Ratio> {
  List.filled_by(3, at => if left_out.has(basics[at]) { whole(0) } else { numbers[at] })
}

pub fn Makeup.measured(self, total: Total, weights: [Ratio]) -> Ratio {
  match total.measure {
    :sum if total.left_out.is_empty() => @total(weights)
    :sum => @figure(weights, total.left_out)
    :largest_single => @largest(weights)
  }
}

pub fn Model.range_of(self, total: Total) -> Interval {
  weights = @weights(total)
  makeups = if total.measure == :sum { @extremes } else { plane.turning_points(@extremes, weights) }
  helpers.span(makeups.map(makeup => makeup.measured(total, weights)))
}

// Says whether each makeup meets the condition.
pub fn Model.meets(self, makeups: [Makeup], condition: Condition) -> List<Bool> {
  weights = @weights(condition.total)
  makeups.map(makeup => passes(makeup.measured(condition.total, weights), condition))
}

pub fn passes(value: Ratio, condition: Condition) -> Bool {
  excess = value.sub(condition.threshold).sign()
  match condition.comparison {
    :at_least => excess != -1
    :more_than => excess == 1
    :at_most => excess != 1
    :less_than => excess == -1
  }
}

fn Model.meets_way(self, makeups: [Makeup], way: [Condition]) -> List<Bool> {
  flags = way.map(condition => @meets(makeups, condition))
  List.filled_by(makeups.size, at => flags.all(each => each[at]))
}

pub fn verdict_of(holds: [Bool]) -> Verdict {
  if not holds.has(false) { :earned } else if not holds.has(true) { :ruled_out } else { :uncertain }
}

// Whether one label replaces another, either by name or through others.
pub fn Model.replaces(self, strong: Str, weak: Str) -> Bool {
  @rules.any(rule => {
    rule.label == strong and rule.replaces.any(named => named == weak or @replaces(named, weak))
  })
}

// What the spec says of a label. The lists of labels are in order of name.
pub data Ruling {
  verdict: Verdict,
  on_its_own: Verdict,
  replaced_by: List<Text>,
  may_be_replaced_by: List<Text>,
  ways: List<Verdict>,
}

// Rules on each label, given makeups that stand for all of the product's.
pub fn Model.rulings(self, makeups: [Makeup]) -> Map<Text, Ruling> {
  ways = Map.of(@rules, rule => (rule.label, ways_of(rule).map(way => @meets_way(makeups, way))))
  met = Map.of(ways.keys(), label => {
    (label, List.filled_by(makeups.size, at => ways[label].any(way => way[at])))
  })

  Map.of(met.keys(), label => {
    stronger = met.keys().filter(other => @replaces(other, label)).sorted()
    holds = List.filled_by(makeups.size, at => {
      met[label][at] and not stronger.any(other => met[other][at])
    })

    ruling = Ruling {
      verdict: verdict_of(holds),
      on_its_own: verdict_of(met[label]),
      replaced_by: stronger.filter(other => verdict_of(met[other]) == :earned),
      may_be_replaced_by: stronger.filter(other => verdict_of(met[other]) == :uncertain),
      ways: ways[label].map(way => verdict_of(way)),
    }

    (label, ruling)
  })
}
