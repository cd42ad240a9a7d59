# mixlabels
A Stet package that decides which labels a nested mixture earns, such as "mostly recycled" or "contains nuts". You give it compositions with exact or ranged proportions, attributes for the basic ingredients, and threshold rules. It calls each label earned, ruled out or uncertain, and lists the ingredients that contributed most and the routes by which they entered. All arithmetic is in exact fractions.

Add it with `stet add DIR local/mixlabels`, where DIR is this folder.

```stet
import local/mixlabels { Catalog, Ingredient, Mixture, Part, Rule, Rulebook, Total, percent }

fn main() {
  flake = Ingredient { name: "flake", attributes: [("recycled", percent(100))] }
  resin = Ingredient { name: "resin" }
  body = Mixture {
    name: "body",
    parts: [Part.between("flake", percent(60), percent(80)), Part.rest("resin")],
  }
  bottle = Mixture { name: "bottle", parts: [Part.exactly("body", percent(90)), Part.rest("resin")] }
  catalog = Catalog(["recycled"], [flake, resin], [body, bottle])

  recycled = Total.of("recycled")
  rulebook = Rulebook([
    Rule { label: "some recycled", conditions: [recycled.at_least(percent(10))] },
    Rule {
      label: "mostly recycled",
      conditions: [recycled.more_than(percent(50))],
      replaces: ["some recycled"],
    },
    Rule { label: "low in new plastic", conditions: [recycled.at_least(percent(70))] },
  ])

  report = mixlabels.assess(catalog, "bottle", rulebook)
  for outcome in report.outcomes { Console.print("{outcome.label}: {outcome.verdict.name}") }
  for route in report.outcomes[1].findings[0].contributors[0].routes {
    Console.print("{route.path.join(" > ")}: {route.share}")
  }
}
```
```text
some recycled: ruled_out
mostly recycled: earned
low in new plastic: uncertain
bottle > body > flake: 27/50 to 18/25
```
demo/main.stet is a longer example, which `stet run demo/main.stet` runs.

## Several ways, and limits on any one ingredient
A soap needs a warning if any one sensitizer is 1% of it, or any one strong sensitizer is 0.1%. Here neither limonene nor linalool is sure to reach 1%, but one of them always does.

```stet
import local/mixlabels {
  Catalog, Ingredient, Mixture, Part, Rule, Rulebook, Total, fraction, percent, whole,
}

fn main() {
  ingredients = [
    Ingredient { name: "limonene", attributes: [("sensitizer", whole(1))] },
    Ingredient { name: "linalool", attributes: [("sensitizer", whole(1))] },
    Ingredient { name: "base" },
  ]

  perfume = Mixture {
    name: "perfume",
    parts: [Part.between("limonene", percent(30), percent(70)), Part.rest("linalool")],
  }
  soap = Mixture { name: "soap", parts: [Part.exactly("perfume", percent(2)), Part.rest("base")] }
  catalog = Catalog(["sensitizer", "strong"], ingredients, [perfume, soap])

  warning = Rule {
    label: "sensitizing",
    ways: [
      [Total.of("sensitizer").largest_single().at_least(percent(1))],
      [Total.of("strong").largest_single().at_least(fraction(1, 1000))],
    ],
  }

  outcome = mixlabels.assess(catalog, "soap", Rulebook([warning])).outcomes[0]
  Console.print("{outcome.label}: {outcome.verdict.name}")
  for way in outcome.ways { Console.print("{way.verdict.name}, at {way.findings[0].total}") }
  Console.print("may be over: {outcome.ways[0].findings[0].sometimes_over.join(", ")}")
}
```
```text
sensitizing: earned
earned, at 1/100 to 7/500
ruled_out, at 0
may be over: limonene, linalool
```

## Leaving out water and salt
A bread is organic if it's at least 95% organic, leaving out water and salt. This one is only 57% flour, but that's 95% of the 60% that counts.

```stet
import local/mixlabels { Catalog, Ingredient, Mixture, Part, Rule, Rulebook, Total, percent, whole }

fn main() {
  ingredients = [
    Ingredient { name: "flour", attributes: [("organic", whole(1))] },
    Ingredient { name: "yeast" },
    Ingredient { name: "water" },
    Ingredient { name: "salt" },
  ]

  bread = Mixture {
    name: "bread",
    parts: [
      Part.exactly("flour", percent(57)),
      Part.exactly("yeast", percent(3)),
      Part.exactly("water", percent(38)),
      Part.exactly("salt", percent(2)),
    ],
  }

  catalog = Catalog(["organic"], ingredients, [bread])
  figure = Total.of("organic").leaving_out(["water", "salt"])
  rulebook = Rulebook([Rule { label: "organic", conditions: [figure.at_least(percent(95))] }])

  outcome = mixlabels.assess(catalog, "bread", rulebook).outcomes[0]
  Console.print("{outcome.label}: {outcome.verdict.name}, at {outcome.findings[0].total}")
  for each in outcome.findings[0].contributors {
    Console.print("{each.ingredient}: {each.share} of the bread")
  }
}
```
```text
organic: earned, at 19/20
flour: 57/100 of the bread
```
**A product that may be nothing but what's left out has no figure,** so `assess` refuses it with `NothingLeft`, which names the label. That goes for brine, and also for a drink that's 0% to 2% lemon and the rest water. Give the lemon a low end above 0%, or assess the product with a rulebook that doesn't have that rule.

## What you give it
- **Numbers** are `Ratio`s: `percent(40)`, `whole(3)`, `fraction(1, 3)` or `Ratio.parse("12.5%")`, and can have any number of digits. `to_fixed` shows one as a decimal.
- **A `Catalog`** declares the attributes, and holds the ingredients and mixtures. A mixture's parts always total 100%. An attribute is any number, and is 0 where it's left out. The catalog refuses a name that's unknown or repeated, a mixture that contains itself (even at 0%), and parts that can't total 100%.
- **A `Total`** adds up each ingredient's share times an attribute. `Total.weighted([("toxic", whole(10)), ("harmful", whole(1))])` weighs several. `at_least`, `more_than`, `at_most` and `less_than` make it a condition.
- **`total.leaving_out(["water", "salt"])`** stands for a figure: what all the other ingredients add, divided by their combined share of the product. Those that are left out add nothing, whatever their attributes. Each name has to be a basic ingredient of the catalog, though not of this product, or `assess` refuses it with `NotAnIngredient`. It's for plain totals only, and a rulebook refuses it on a largest single amount.
- **`total.largest_single()`** stands for the most that any one basic ingredient adds to that total, or 0 if none adds more than 0. It takes the same four comparisons, so `less_than(percent(1))` means that every ingredient adds less than 1%.
- **A `Rule`** gives a label that needs all of its `conditions`, and may name weaker labels that it `replaces`. For "or", give it `ways`, each a list of conditions, and it's met when all of those of some way are. If it has both, every way needs the `conditions` too. An empty list of ways is refused.
- **A rule that gives neither `conditions` nor `ways` is always met.** That suits a default label that stronger ones replace. But if you forget them, `Rule { label: "organic" }` is earned by every product, and nothing warns you.

## What you get
For any one choice of proportions, a label holds if its rule is met and that of no stronger label is. `assess` returns an `Outcome` for each rule, whose `verdict` is:

| Verdict | The label holds for |
|-|-|
| `:earned` | all proportions within the ranges |
| `:ruled_out` | none of them |
| `:uncertain` | some and not others |

- `report.labels(:earned)` lists the labels with a verdict, and `report.outcome(label)` finds one.
- **A label that may be replaced is uncertain.** So a product that's certainly either "irritant" or "corrosive" earns neither. To choose what to print, use `report.strongest_certain()`, which gives "irritant", and for warnings look at the uncertain labels too. An outcome's `on_its_own`, `replaced_by` and `may_be_replaced_by` say more.
- **A label that's replaced is ruled out, even though its rule is met.** If "mostly nuts" replaces "contains nuts", then a bag of nuts has "contains nuts" ruled out. To ask whether there may be nuts, read `on_its_own`.
- **`strongest_certain()` can list a label that's ruled out.** Say that "mostly cotton" and "mostly wool" both replace "blend", and that a yarn is always one or the other, but neither is certain. "Blend" never holds, yet it's the most that's certain. Its `replaced_by` is empty, and `may_be_replaced_by` has both. If you mustn't print such a label, check its `verdict`.
- An outcome's `ways` has each way in order, with its `findings` and the `verdict` that it would have if it were the only one and nothing replaced the label. **A label can be earned when no one way is,** since different proportions may meet different ways. The outcome's own `findings` has those of all of its ways, one way after another.
- A `Finding` is about one condition, and has the range of its `total` and its `contributors`. Each of those has its `share`, the `amount` that it adds, and its `routes`.
- For a total that leaves ingredients out, `total` is the figure's range, and those ingredients aren't listed or counted as contributors. **The contributors' shares, amounts and routes are still of the whole product,** so the bread's flour adds 57% while its figure is 95%.
- For a largest single amount, `total` is that amount's range, and the contributors are the ingredients whose weight is above 0. `always_over` names those that are over the limit for all proportions, and `sometimes_over` those that are for only some. **A warning can be earned while `always_over` is empty,** as the soap's is, so print both. They're in order of name, and `Detail` never shortens them.
- Five contributors are listed, with three routes each, and `contributor_count` and `route_count` say how many there are. To change that, pass `assess` a `Detail { contributors: 20, routes: 10 }`.
- `mixlabels.flatten(catalog, "bottle")` lists every basic ingredient with its combined share.

Each range is as narrow as it can be. The ends of different ranges may not be reached together, so the ends of routes or contributors needn't add up to those of their total.

## What's proved
The proofs hold at any depth, and however the mixtures are shared. They're about the answer that a call gives, and don't say that it will finish or that it won't panic. src/meaning.stet says what it means for a label to hold.
- **A label that's called earned holds for all proportions within the ranges, and one that's called ruled out holds for none.** That covers labels with several conditions or ways, limits on any one ingredient, totals that leave ingredients out, and labels that stronger ones may replace. The same goes for `on_its_own`, and for the verdict on each way and each condition. That a label is called uncertain only if it can go either way is just tested.
- An outcome has every way in order, with a finding for each condition. A rule is earned on its own if any of its ways is, and is ruled out on its own exactly when all of them are.
- A label is never earned together with a stronger one.
- Whatever the proportions, a total, figure or largest single amount is within its finding's range. Each ingredient counts at its exact combined share, with the attributes that the catalog was given, and nothing is rounded.
- `assess` refuses a product that isn't in the catalog, a rule that names an undeclared attribute, and a rule that leaves out anything but a basic ingredient. If no total leaves anything out, it refuses nothing else.
- `assess` refuses a product that may be nothing but what a total leaves out. That it never does so needlessly is only tested.
- A rulebook accepts no rule with an empty list of ways, and no largest single amount that leaves anything out.
- The catalog accepts no ingredient with an undeclared attribute, no unknown part, and no range that's out of order or outside 0% to 100%.

The proofs stop at three things that they take as given, and that are only tested:
- **The numbers, parts and conditions are those that you pass in.** The helpers that make them, such as `percent`, `Part.rest`, `largest_single`, `leaving_out` and `more_than`, aren't proved.
- **The mixtures and ranges are those that the catalog stores.** It works them out from yours, by merging a part that's listed twice, narrowing each range to what can total 100%, and dropping a part that can only be 0%.
- **The stronger labels are those that the rulebook stores.** It works them out from each rule's `replaces`.

These steps aren't proved, but are checked on every call, which panics if a check fails. So a bug in them can't make a label wrongly earned or ruled out:
- The search for proportions that meet several conditions at once. If it finds none, a proved check confirms that there are none. If it wrongly found some, a label could be called uncertain when it's earned or ruled out.
- The search for the ends of a figure's range. A proved check confirms that the figure is never past them.
- Reducing fractions, and putting the mixtures in order from the inside out.

The rest is only tested. The main model is exact, and is run on three ingredients in up to three nested mixtures, with drawn attributes and weights, and four labels of up to three ways each, whose conditions are on totals, on figures and on largest single amounts.
- A label that always holds is called earned, even if no one way or ingredient always earns it, and one that never holds is called ruled out. The proofs would allow "uncertain" for either.
- Ranges are no wider than they have to be.
- Reordering the rules, or reordering or repeating a rule's ways, never changes a label.
- Diluting a product with a fixed share of water never changes a figure that leaves out water.
- Leaving out an ingredient that isn't in the product changes nothing.
- `always_over` and `sometimes_over`.
- Regrouping exact ingredients never changes a label, even beside parts that are ranged.
- `flatten`, the contributors with their shares and count, and the routes.
- `replaced_by`, `may_be_replaced_by`, `strongest_certain`, `labels` and `outcome`.
- The other refusals of a catalog or a rulebook, and that they accept good input.
- Which failure a refusal gives, and the label or name in it.
- Reading and showing numbers.

## Sizes
There are no limits on depth or size. These are the times of bench/main.stet, which also builds its catalog:

| Product | Time |
|-|-|
| One mixture of 10,000 ranged parts | 0.2 s |
| Mixtures nested 3,000 deep, and 10,000 deep | 0.5 s, and 6 s in 0.9 GB |
| 1,000 and 10,000 ranged mixtures, each of ten parts that others share | 0.3 s and 53 s |
| 1,000 uncertain labels that each replace the last | 1.5 s |
| A label with 40 uncertain conditions | 0.1 s |
| 1,000 uncertain bands of one total, which all replace one label | 2.2 s |
| A "source of" and a "high in" label for each of 27 nutrients, which all replace one label | 0.01 s |
| A "free" label and a "contains" label for each of 80 allergens, among 1,000 other ingredients, and for each of 500 | 0.2 s, and 4 s |
| Two warnings with a way for each of 80 allergens, one of which can only just be avoided | 0.6 s |
| The same with 100 allergens, and with 160 | 2 s, and 19 s |
| 200 ranged ingredients, 30 of them sensitizers, and ten labels of two ways that limit any one | 0.15 s |
| The same with 60 sensitizers, and with 80 | 2 s, and 7 s |
| A limit on any one of 500 ranged parts that all have a weight, and of 1,000 | 0.1 s, and 2.3 s |
| 10,000 ranged parts, with 1,000 left out of each total | 0.4 s |
| Mixtures nested 3,000 deep and 10,000 deep, with a tenth of the ingredients left out | 5 s, and 100 s in 1.1 GB |

With shared mixtures, nearly all of that time goes to ranking the contributors, since every ingredient there has a weight. Ingredients that no rule weighs cost little, and `Detail { contributors: 0 }` gets the same verdicts without ranking any.

A figure's range takes several passes over the product for each condition, where a plain total's takes two. That only shows when mixtures are nested thousands deep, and the fractions have thousands of digits.

**The exact range of a largest single amount is slow when many ingredients could each be the largest.** Its time grows at least as the fourth power of their number, and hundreds that all have to share out one mixture are out of reach. It's worked out once for each different total, however many conditions use it. So if the ten labels above weigh their sensitizers in twenty different ways, they take several times as long. Each ingredient that has a weight also costs a pass over the product, even if its share is exact.

**Limits on a hundred or more different totals are slow when they all bear on one label.** They may be its conditions, its ways or the labels that replace it. It's worst when the product can only just keep to all of them at once, and the time then grows at least as the fourth power of their number. A warning on any of 100 allergens takes 0.02 s where they can't all stay under its limit, but 5 to 10 s where they barely can. With 1,000 limits it can take 15 s even if there's room to spare.

Two cases can take exponential time:
- A label that many stronger ones may replace, or that has many ways, when many of those can each be missed in more than one way and they use many different totals. Two hundred overlapping rules, each on three of 27 totals, can take more than half a minute. A band such as "at least 15% and less than 30%" is one of those, since a total can be below it or above it, unless other labels or ways cover one side, as "high in" does for "source of".
- A label that needs some ingredient to be over each of many different limits at once, when the product barely has room for that. Avoiding a stronger label's "at most" or "less than" counts as such a need.

**The order of rules, ways and conditions never changes a label, but it can still matter to the time.** It matters most in those two cases, and there's no bound on how much. A table of eight grades that covers every product is decided in 0.01 s if it's listed before 24 unrelated bands, and in 1.3 s if it's listed after them. So list first the rules or ways that between them cover the most. Elsewhere it matters far less. The nutrients above take the same time in any order, while one order of a hundred or more limits can take several times as long as another.

If strangers write the rules, give the call a CPU limit with `tasks.isolated`.
