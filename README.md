# mixlabels
A Stet package that decides which labels a nested mixture earns, such as "mostly recycled" or "contains nuts". You give it compositions with exact or ranged proportions, attributes for the basic ingredients, and threshold rules. It calls each label earned, ruled out or uncertain, and lists the ingredients that contributed most and the routes by which they entered. All arithmetic is in exact fractions.

Add it with `stet add DIR local/mixlabels`, where DIR is this folder.

```stet
import local/mixlabels { Catalog, Ingredient, Mixture, Part, Rule, Rulebook, Total, percent }

fn main() {
  flake = Ingredient { name: "flake", attributes: [("recycled", percent(100))] }
  resin = Ingredient { name: "resin" }
  body = Mixture {
    name: "body",
    parts: [Part.between("flake", percent(60), percent(80)), Part.rest("resin")],
  }
  bottle = Mixture { name: "bottle", parts: [Part.exactly("body", percent(90)), Part.rest("resin")] }
  catalog = Catalog(["recycled"], [flake, resin], [body, bottle])

  recycled = Total.of("recycled")
  rulebook = Rulebook([
    Rule { label: "some recycled", conditions: [recycled.at_least(percent(10))] },
    Rule {
      label: "mostly recycled",
      conditions: [recycled.more_than(percent(50))],
      replaces: ["some recycled"],
    },
    Rule { label: "low in new plastic", conditions: [recycled.at_least(percent(70))] },
  ])

  report = mixlabels.assess(catalog, "bottle", rulebook)
  for outcome in report.outcomes { Console.print("{outcome.label}: {outcome.verdict.name}") }
  for route in report.outcomes[1].findings[0].contributors[0].routes {
    Console.print("{route.path.join(" > ")}: {route.share}")
  }
}
```
```text
some recycled: ruled_out
mostly recycled: earned
low in new plastic: uncertain
bottle > body > flake: 27/50 to 18/25
```
demo/main.stet is a longer example, which `stet run demo/main.stet` runs.

## What you give it
- **Numbers** are `Ratio`s: `percent(40)`, `whole(3)`, `fraction(1, 3)` or `Ratio.parse("12.5%")`, and can have any number of digits. `to_fixed` shows one as a decimal.
- **A `Catalog`** declares the attributes, and holds the ingredients and mixtures. A mixture's parts always total 100%. An attribute is any number, and is 0 where it's left out. The catalog refuses a name that's unknown or repeated, a mixture that contains itself (even at 0%), and parts that can't total 100%.
- **A `Total`** adds up each ingredient's share times an attribute. `Total.weighted([("toxic", whole(10)), ("harmful", whole(1))])` weighs several. `at_least`, `more_than`, `at_most` and `less_than` make it a condition.
- **A `Rule`** gives a label that needs all of its conditions, and may name weaker labels that it `replaces`.

## What you get
For any one choice of proportions, a label holds if its conditions are met and those of no stronger label are. `assess` returns an `Outcome` for each rule, whose `verdict` is:

| Verdict | The label holds for |
|-|-|
| `:earned` | all proportions within the ranges |
| `:ruled_out` | none of them |
| `:uncertain` | some and not others |

- `report.labels(:earned)` lists the labels with a verdict, and `report.outcome(label)` finds one.
- **A label that may be replaced is uncertain.** So a product that's certainly either "irritant" or "corrosive" earns neither. To choose what to print, use `report.strongest_certain()`, which gives "irritant", and for warnings look at the uncertain labels too. An outcome's `on_its_own`, `replaced_by` and `may_be_replaced_by` say more.
- **A label that's replaced is ruled out, even though its conditions are met.** If "mostly nuts" replaces "contains nuts", then a bag of nuts has "contains nuts" ruled out. To ask whether there may be nuts, read `on_its_own`.
- **`strongest_certain()` can list a label that's ruled out.** Say that "mostly cotton" and "mostly wool" both replace "blend", and that a yarn is always one or the other, but neither is certain. "Blend" never holds, yet it's the most that's certain. Its `replaced_by` is empty, and `may_be_replaced_by` has both. If you mustn't print such a label, check its `verdict`.
- An outcome has a `Finding` for each condition, with the range of its `total` and its `contributors`. Each of those has its `share`, the `amount` that it adds, and its `routes`.
- Five contributors are listed, with three routes each, and `contributor_count` and `route_count` say how many there are. To change that, pass `assess` a `Detail { contributors: 20, routes: 10 }`.
- `mixlabels.flatten(catalog, "bottle")` lists every basic ingredient with its combined share.

Each range is as narrow as it can be. The ends of different ranges may not be reached together, so the ends of routes or contributors needn't add up to those of their total.

## What's proved
The proofs are about calls that return, at any depth and however the mixtures are shared. src/meaning.stet says what it means for a label to hold.
- **A label that's called earned holds for all proportions within the ranges, and one that's called ruled out holds for none.** That covers labels with several conditions, and those that stronger ones may replace. The same goes for `on_its_own`, and for the verdict on each condition.
- A label is never earned together with a stronger one.
- A finding's range contains its total for all of those proportions. That total counts each ingredient at its exact combined share, with the attributes that the catalog was given, and nothing is rounded.
- `assess` refuses a product that isn't in the catalog, or an undeclared attribute anywhere in the rules, and it refuses nothing else.
- The catalog accepts no ingredient with an undeclared attribute, no unknown part, and no range that's out of order or outside 0% to 100%.

The proofs stop at three things that they take as given, and that are only tested:
- **The numbers, parts and conditions are those that you pass in.** The helpers that make them, such as `percent`, `Part.rest` and `more_than`, aren't proved.
- **The mixtures and ranges are those that the catalog stores.** It works them out from yours, by merging a part that's listed twice, narrowing each range to what can total 100%, and dropping a part that can only be 0%.
- **The stronger labels are those that the rulebook stores.** It works them out from each rule's `replaces`.

These are checked on every call, so a bug in them can't make a label wrongly earned or ruled out:
- The search for proportions that meet several conditions isn't proved. If it finds none, a proved check has to confirm that there are none, or the call panics. If it finds some, they're checked against the conditions but not against the ranges, so a bug there could call a label uncertain when it's ruled out.
- Fractions are only reduced by factors that leave no remainder, and a product comes after all that it contains.

The rest is only tested. The main model is exact, and is run on three ingredients in up to three nested mixtures, with drawn attributes and weights, and four labels of up to three conditions each.
- A label is uncertain only if it can go either way, and ranges are no wider than they have to be. The proofs of `assess` don't stop it from saying "uncertain" too often.
- Regrouping exact ingredients never changes a label, even beside parts that are ranged.
- `flatten`, the contributors with their shares and count, and the routes.
- `replaced_by`, `may_be_replaced_by`, `strongest_certain`, `labels` and `outcome`.
- The other refusals of a catalog or a rulebook, and that they accept good input.
- Reading and showing numbers.

## Sizes
There are no limits on depth or size. These are the times of bench/main.stet, which also builds its catalog:

| Product | Time |
|-|-|
| One mixture of 10,000 ranged parts | 0.3 s |
| Mixtures nested 3,000 deep, and 10,000 deep | 0.7 s, and 7 s in 0.9 GB |
| 1,000 and 10,000 ranged mixtures, each of ten parts that others share | 0.3 s and 48 s |
| 1,000 uncertain labels that each replace the last | 1.7 s |
| A label with 40 uncertain conditions | 1.1 s |
| 1,000 uncertain bands of one total, which all replace one label | 6 s |

With shared mixtures, nearly all of that time goes to ranking the contributors, since every ingredient there has a weight. Ingredients that no rule weighs cost little, and `Detail { contributors: 0 }` gets the same verdicts without ranking any.

One case can take exponential time: a label that many stronger ones may replace, when each of those has several uncertain conditions and they use many different totals. A hundred overlapping rules on eight totals can take more than half a minute. If strangers write the rules, give the call a CPU limit with `tasks.isolated`.
