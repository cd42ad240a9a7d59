# Reviews

## 2027-01-08, at 2ce2173
I found no wrong answer and no panic. There are two bugs, both of speed.

### What I tried
- About 31,000 drawn products and rulebooks, against an exact model in Python that shares nothing with the package. They had up to six ingredients in four shared mixtures, with repeated and 0% parts, negative weights, thresholds on the edge, and figures beside totals and largest amounts, in several ways and replacing one another. Every verdict, range, contributor, route and list of names agreed, as did `flatten` and some 5,000 `NothingLeft` refusals.
- README.md's three examples, and 38 odd texts for `Ratio.parse` and `to_fixed`.
- Times for a feed with 80 limits that leave out water, 100 grades on three different figures, 200 "contains" labels, 10,000 exact parts, and lists of allergens.
- Rulebooks that leave nothing out, before the last ticket and after it.

### Bugs
**1. A warning with one way for each of 80 allergens takes nearly three minutes.**

Input: a soap is 1% to 2% perfume, and the perfume is 80 allergens at 0% to 5% each. The warning applies if any of them is 0.01% of the soap.
```stet
names = List.filled_by(80, at => "allergen {at}")
allergens = names.map(name => Ingredient { name, attributes: [(name, whole(1))] })
perfume = Mixture { name: "perfume", parts: names.map(name => Part.between(name, percent(0), percent(5))) }
soap = Mixture { name: "soap", parts: [Part.between("perfume", percent(1), percent(2)), Part.rest("base")] }
catalog = Catalog(names.map(name => name[..]), allergens + [Ingredient { name: "base" }], [perfume, soap])
rule = Rule { label: "warning", ways: names.map(name => [Total.of(name).at_least(fraction(1, 10000))]) }
report = mixlabels.assess(catalog, "soap", Rulebook([rule]))
```
Right: earned, within seconds. One of 80 is always at least 1/80 of 1%, which is 0.0125%. The opposite question, a rule that needs all 80 to be less than 0.01%, is ruled out in under 0.1 s on this soap. A cosmetics rule can list this many allergens. README.md warns about many ways or stronger labels only "when each of those has several uncertain conditions", and these have one each.

Seen: earned, after 165 s. With 40 allergens it takes 0.2 s, with 60 it takes 10 s, and with 100 I stopped it at 280 s. At a limit of 0.02%, where the answer is uncertain, 80 take 34 s. As 80 labels of one condition each, which all replace a default label, they take 153 s.

**2. Since the last ticket, "contains" and "free of" labels that leave nothing out take four to six times as long.**

Input: one mixture has N allergens at 0% to 0.1% each, and P plain ingredients at 0 to 2/P each. Each allergen has an attribute of its own, at 1. The rules, in order, are a default label with no conditions, "free", which needs every allergen's total `at_most(whole(0))`, and a "contains" label for each allergen, with `more_than(whole(0))`. All of those replace the default. No total leaves anything out.

Right: the same answers as at 9a6f4af, in about the same time. That's the ticket's must-hold 2, and rule 12 of NOTES.md.

Seen: the same answers, in these times.

| N | P | At 9a6f4af | At 2ce2173 |
|-|-|-|-|
| 14 | 1,000 | 0.11 s, 1.1 billion instructions | 0.38 s, 4.6 billion |
| 26 | 200 | 0.06 s | 0.29 s |
| 80 | 200 | 0.6 s | 3.6 s |
| 80 | 1,000 | 2.6 s | 12.7 s |

One rule with those as its ways slows down as much.

### For the owner to decide
README.md or NOTES.md describes each of these, and each does what they say.
1. **One figure that may be 0/0 costs a product all of its warnings.** A drink is 0% to 2% nuts, and the rest water. By itself, "contains nuts" is uncertain. Add "at least 95% organic, leaving out water" to the rulebook, and `assess` fails with `NothingLeft`, so there's no answer on nuts. It fails even if another way of that label is always met. The ticket lists no such refusal, and plain water or brine gets it too. It's the open question in NOTES.md.
2. **A warning that's replaced is ruled out.** At 60% nuts, if "mostly nuts" replaces "contains nuts", the latter's `verdict` is `:ruled_out`. A caller who reads that as "no nuts" is wrong, and has to read `on_its_own`.
3. **`strongest_certain()` can list a label that never holds.** A mix of two things at 30% to 70% each gets "blend", though one of two "mostly" labels always replaces it. README.md recommends that list for choosing what to print.

## 2027-01-08, a second review, at 9c0ae79
I found no wrong answer and no panic, and one more bug of speed. The code hasn't changed since the review above, so its two bugs are still open.

### What I tried
Everything went through a separate program that took the package by `stet add`.
- About 670 drawn products of 7 to 13 ingredients, which is more than the first review's had, against an exact linear program in Python. They had up to five shared mixtures, recipes by weight, many ties, and totals, figures and largest amounts in rules of several ways that replace one another. Every verdict on a label or a way agreed, as did every finding's range. Eleven more were too slow for my model to finish.
- A rule that replaces itself or names a label twice, the order of names in a cycle, an empty mixture, rulebook, name or list of weights, weights that cancel, and a `Detail` of 2^56.
- README.md's advice on `tasks.isolated`. A limit of 1 s stops bug 1 above on time.
- Times for 20,000 products from a catalog of 100,000 ingredients (1.4 s), 10,000 rules (0.1 s), 365 batches that each reuse the last (up to 6 s), feeds with up to 60 conditions (up to 7 s), and one label that limits each of 240 substances (1 to 13 s).
- Both of README.md's exponential cases. Needing an ingredient over each of eight limits took at most 3 s. The other case is the bug below.
- Bug 1 above, on another product. With a way for each of 240 restricted substances in 80 components it takes 45 s, and the opposite question 0.8 s.

### Bugs
**3. Listing the "source of" labels before the "high in" labels takes six and a half minutes, where the other order takes 0.03 s.**

Input: a muesli is 30 foods at 0% to 30% each. Each of 27 vitamins and minerals has a "source of" label, from 15% up to 30%, and a "high in" label, from 30%. All of those replace a default.
```stet
names = List.filled_by(27, at => "nutrient {at}")
levels = [0, 0, 5, 10, 20, 40, 60, 100]
var rng = random.new(1)
foods = List.filled_by(30, at => Ingredient {
  name: "food {at}",
  attributes: names.map(name => (name, percent(levels[rng.below(8)]))),
})
muesli = Mixture { name: "muesli", parts: foods.map(food => Part.between(food.name, percent(0), percent(30))) }
catalog = Catalog(names.map(name => name[..]), foods, [muesli])
source = names.map(name => Rule {
  label: "source of {name}",
  conditions: [Total.of(name).at_least(percent(15)), Total.of(name).less_than(percent(30))],
  replaces: ["no claim"],
})
high = names.map(name => Rule {
  label: "high in {name}",
  conditions: [Total.of(name).at_least(percent(30))],
  replaces: ["no claim"],
})
report = mixlabels.assess(catalog, "muesli", Rulebook([Rule { label: "no claim" }] + source + high))
```
Right: "no claim" is ruled out and the other 54 are uncertain, within seconds. That's the answer with `high + source`, and with each nutrient's two labels side by side. The order of the rules doesn't change what they mean, and the slow order is a natural one for a food's rulebook.

Seen: that answer, in these times. Three other seeds had also not finished 27 nutrients when I stopped them at 250 s.

| Nutrients | `source + high` | `high + source` |
|-|-|-|
| 14 | 3 s | 0.01 s |
| 20 | 86 s | 0.04 s |
| 27 | 391 s | 0.03 s |

README.md does warn of exponential time when each stronger label has several uncertain conditions, on many different totals. Here half of them have just one, no rule uses more than one total, and nothing tells a user that the order of the rules matters.
