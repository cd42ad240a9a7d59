# mixlabels
This Stet package decides which labels a nested mixture earns, such as "mostly recycled" or "contains nuts". You give it compositions with exact or ranged proportions, attributes for the basic ingredients, and rules with thresholds. It calls each label earned, ruled out or uncertain, and lists the ingredients that contributed most and the routes by which they entered. All arithmetic is in exact fractions.

## A first use
In your own project, run `stet add DIR local/mixlabels`, where DIR is this folder. Then save this program as src/main.stet, and run it with `stet run src/main.stet`.

```stet
import local/mixlabels { Catalog, Ingredient, Mixture, Part, Rule, Rulebook, Total, percent }

fn main() {
  flake = Ingredient { name: "flake", attributes: [("recycled", percent(100))] }
  resin = Ingredient { name: "resin" }
  body = Mixture {
    name: "body",
    parts: [Part.between("flake", percent(60), percent(80)), Part.rest("resin")],
  }
  bottle = Mixture { name: "bottle", parts: [Part.exactly("body", percent(90)), Part.rest("resin")] }
  catalog = Catalog(["recycled"], [flake, resin], [body, bottle])

  recycled = Total.of("recycled")
  rulebook = Rulebook([
    Rule { label: "some recycled", conditions: [recycled.at_least(percent(10))] },
    Rule {
      label: "mostly recycled",
      conditions: [recycled.more_than(percent(50))],
      replaces: ["some recycled"],
    },
    Rule { label: "low in new plastic", conditions: [recycled.at_least(percent(70))] },
  ])

  report = mixlabels.assess(catalog, "bottle", rulebook)
  for outcome in report.outcomes { Console.print("{outcome.label}: {outcome.verdict.name}") }
  for route in report.outcomes[1].findings[0].contributors[0].routes {
    Console.print("{route.path.join(" > ")}: {route.share}")
  }
}
```
```text
some recycled: ruled_out
mostly recycled: earned
low in new plastic: uncertain
bottle > body > flake: 27/50 to 18/25
```
The bottle is 54% to 72% recycled. That's always more than half, so "mostly recycled" is earned, and it replaces "some recycled". The share may or may not reach 70%, so the last label is uncertain.

For a longer example, run `stet run demo/main.stet` in this folder.

## Describing a product
Every number is a `Ratio`, such as `percent(40)`, `whole(3)`, `fraction(1, 3)` or `Ratio.parse("12.5%")`. It can have any number of digits, and `to_fixed` shows it as a decimal.

A `Catalog` declares the attributes, and holds the ingredients and mixtures. An attribute can be any number, and is 0 for an ingredient that doesn't give it. A mixture's parts always total 100%. The catalog refuses a name or an attribute that's unknown or repeated, a mixture that contains itself (even at 0%), and parts that can't total 100%.

`mixlabels.flatten(catalog, "bottle")` lists every basic ingredient of a product with its combined share.

## Writing rules
A `Total` adds up each ingredient's share times an attribute, and `Total.weighted([("toxic", whole(10)), ("harmful", whole(1))])` weighs several attributes. Its methods `at_least`, `more_than`, `at_most` and `less_than` make a condition.

A `Rule` gives a label that needs all of its `conditions`, and may name weaker labels that it `replaces`. To say "or", give it `ways`, each of which is a list of conditions. The rule is then met when some way is, and any `conditions` are too. An empty list of ways is refused.

A rule that gives neither conditions nor ways is always met, which suits a default label that stronger ones replace. But if you forget them, `Rule { label: "organic" }` is earned by every product, and nothing warns you.

## Reading the report
For any one choice of proportions, a label holds if its rule is met and that of no stronger label is. `assess` returns an `Outcome` for each rule, with one of three verdicts.

| Verdict | The label holds for |
|-|-|
| `:earned` | all proportions within the ranges |
| `:ruled_out` | none of them |
| `:uncertain` | some and not others |

`report.labels(:earned)` lists the labels that have a verdict, and `report.outcome(label)` finds one outcome. Its `on_its_own` is the verdict if nothing could replace the label, and `replaced_by` and `may_be_replaced_by` name the stronger labels that do or may. Replacing calls for care in three places.

- A label that's replaced is ruled out, even though its rule is met. If "mostly nuts" replaces "contains nuts", a bag of nuts has "contains nuts" ruled out. To ask whether there may be nuts, read `on_its_own`.
- A label that may be replaced is uncertain, so a product that's certainly either "irritant" or "corrosive" earns neither. To choose what to print, use `report.strongest_certain()`, which gives "irritant". For warnings, look at the uncertain labels too.
- `strongest_certain()` can list a label that's ruled out. If a yarn is always "mostly cotton" or "mostly wool", but neither is certain, then the "blend" that both replace never holds, yet it's the most that's certain. If you mustn't print such a label, check its `verdict`.

An outcome's `ways` has each way in order, with the verdict that it would have if it were the only one and nothing replaced the label. A label can be earned when no one way is, since different proportions may meet different ways.

Each way has a `Finding` for each of its conditions, and the outcome's `findings` has them all. A finding gives the range of its `total` and lists its `contributors`, each with its `share`, the `amount` that it adds and its `routes`. Every range is as narrow as it can be. The ends of different ranges may not be reached together, so those of routes or contributors needn't add up to those of their total.

Five contributors are listed, with three routes each, and `contributor_count` and `route_count` say how many there are in all. To change that, pass `assess` a `Detail { contributors: 20, routes: 10 }`.

## Limits on any one ingredient
`total.largest_single()` stands for the most that any one basic ingredient adds to a total, or 0 if none adds more than 0. This rule warns if any one sensitizer is 1% of a soap, or any one strong sensitizer is 0.1%.

```stet
warning = Rule {
  label: "sensitizing",
  ways: [
    [Total.of("sensitizer").largest_single().at_least(percent(1))],
    [Total.of("strong").largest_single().at_least(fraction(1, 1000))],
  ],
}
```
The finding's `total` is the range of that largest amount, and its contributors are the ingredients whose weight is above 0. `always_over` names those that are over the limit for all proportions, and `sometimes_over` names those that are over it for only some. Both lists are in order of name, and `Detail` never shortens them.

Print both lists, since a warning can be earned while `always_over` is empty. If two sensitizers share 2% of a soap between them, neither is sure to reach 1%, but one of them always does.

## Leaving out water and salt
`total.leaving_out(names)` stands for a figure, which is what all the other ingredients add, divided by their combined share of the product. This rule needs a bread to be 95% organic, apart from its water and salt.

```stet
figure = Total.of("organic").leaving_out(["water", "salt"])
organic = Rule { label: "organic", conditions: [figure.at_least(percent(95))] }
```
The ingredients that are left out add nothing, whatever their attributes are and wherever they enter, and they aren't listed or counted as contributors. The finding's `total` is the figure's range, but its contributors' shares, amounts and routes are still of the whole product. So in a bread that's 40% water and salt, organic flour can add 57% while the figure is 95%.

Each name has to be a basic ingredient of the catalog, though not of this product, or `assess` fails with `NotAnIngredient`. A rulebook refuses a largest single amount that leaves anything out.

A product that may be nothing but what's left out has no figure, since that would be 0 divided by 0. `assess` then fails with `NothingLeft`, and gives no answer on the other labels either. That goes for brine, and also for a drink that's 0% to 2% lemon and the rest water. Give the lemon a low end above 0%, or use a rulebook without that rule.

## What's proved
The proofs hold at any depth, and however the mixtures are shared. They're about the answer that a call gives, and don't say that it will finish or that it won't panic. src/meaning.stet says what it means for a label to hold.

- A label that's called earned holds for all proportions within the ranges, and one that's called ruled out holds for none. That covers every kind of rule above, as well as `on_its_own` and the verdict on each way and condition.
- A label is never earned together with a stronger one.
- Whatever the proportions, a total, figure or largest single amount is within its finding's range. Each ingredient counts at its exact combined share, with the attributes that the catalog was given.
- An outcome has every way in order, with a finding for each condition. A rule is earned on its own if any of its ways is, and is ruled out on its own exactly when all of them are.
- `assess` refuses a product that isn't in the catalog, a rule that names an undeclared attribute or leaves out anything but a basic ingredient, and a product that may have no figure. If no total leaves anything out, it refuses only for the first two.
- A rulebook accepts no empty list of ways, and no largest single amount that leaves anything out. A catalog accepts no undeclared attribute, no unknown part, and no range that's out of order or outside 0% to 100%.

Some steps aren't proved, but are checked on every call, which panics if a check fails. They are the search for proportions that meet several conditions at once, the search for the ends of a figure's range, reducing fractions, and putting the mixtures in order. A bug in them could make a label wrongly uncertain, but not wrongly earned or ruled out.

## What's only tested
The proofs take three things as given, which are only tested.

- Helpers such as `percent`, `Part.rest`, `leaving_out` and `more_than` make the numbers, parts and conditions that you mean.
- The catalog stores the mixtures that you gave it. It merges a part that's listed twice, narrows each range to what can total 100%, and drops a part that can only be 0%.
- The rulebook works out the stronger labels from each rule's `replaces`.

The rest is only tested too, much of it against an exact model. That model is run on three ingredients in up to three nested mixtures, with four drawn labels of up to three ways each.

- A label is called uncertain only if it can go either way, and ranges are no wider than they have to be.
- A label never changes when you regroup exact ingredients, reorder the rules, or reorder or repeat a rule's ways.
- A figure doesn't change when you dilute the product with a fixed share of what it leaves out, or leave out an ingredient that isn't there.
- `flatten`, the contributors, the routes and the lists of ingredients and labels in a report are right. So are `strongest_certain`, `labels` and `outcome`, and reading and showing numbers.
- A catalog and a rulebook make their other refusals and accept good input, and `NothingLeft` is never needless. Each refusal gives the right failure, label and name.

To check all of this, run `stet prove` and `stet test --scripts`.

## How long it takes
There are no limits on depth or size, but some rulebooks are slow. If strangers write the rules, give the call a CPU limit with `tasks.isolated`. These are the times of bench/main.stet, which also builds its catalog.

| Product | Time |
|-|-|
| One mixture of 10,000 ranged parts | 0.2 s |
| Mixtures nested 3,000 deep, and 10,000 deep | 0.5 s, and 6 s in 0.9 GB |
| 1,000 and 10,000 ranged mixtures, each of ten parts that others share | 0.3 s and 53 s |
| 1,000 uncertain labels that each replace the last | 1.5 s |
| 1,000 uncertain bands of one total, which all replace one label | 2.2 s |
| A "source of" and a "high in" label for each of 27 nutrients, which all replace one label | 0.01 s |
| A "free" label and a "contains" label for each of 80 allergens, among 1,000 other ingredients, and for each of 500 | 0.2 s, and 4 s |
| Two warnings with a way for each of 80, 100 and 160 allergens, one of which can only just be avoided | 0.6 s, 2 s and 19 s |
| Ten labels that limit any one of 30, 60 and 80 sensitizers, among 170 other ingredients | 0.15 s, 2 s and 7 s |
| A limit on any one of 500 ranged parts that all have a weight, and of 1,000 | 0.1 s, and 2.3 s |
| Mixtures nested 3,000 deep and 10,000 deep, with a tenth of the ingredients left out | 5 s, and 100 s in 1.1 GB |

With shared mixtures, nearly all of that time goes to ranking the contributors. Ingredients that no rule weighs cost little, and `Detail { contributors: 0 }` gets the same verdicts without ranking any. A figure takes more passes over the product than a plain total does, which only shows when mixtures are nested thousands deep.

The range of a largest single amount is slow to find when many ingredients could each be the largest. The time grows at least as the fourth power of their number, so hundreds that all have to share out one mixture are out of reach. Each ingredient that has a weight also costs a pass over the product, even if its share is exact. That work is done once for each different total, however many conditions use it.

Limits on a hundred or more different totals are slow when they all bear on one label, as its conditions, its ways or the labels that replace it. It's worst when the product can only just keep to them all, and the time then grows at least as the fourth power of their number. A warning on any of 100 allergens takes 0.02 s where they can't all stay under its limit, but 5 to 10 s where they barely can. With 1,000 limits it can take 15 s even if there's room to spare.

Two cases can take exponential time.

- A label has many ways or many stronger labels, which use many different totals and can each be missed in more than one way. A band such as "at least 15% and less than 30%" is one of those, unless other labels or ways cover one side of it. Two hundred overlapping rules, each on three of 27 totals, can take more than half a minute.
- A label needs some ingredient to be over each of many different limits at once, and the product barely has room for that. Avoiding a stronger label's "at most" or "less than" counts as such a need.

In those two cases, the order of rules, ways and conditions can matter to the time without bound, so list first those that between them cover the most. A table of eight grades that covers every product is decided in 0.01 s if it's listed before 24 unrelated bands, and in 1.3 s if it's listed after them. Elsewhere order matters far less, though one order of a hundred or more limits can take several times as long as another.
