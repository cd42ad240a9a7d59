# Notes

## Open questions about the spec
- **Is a label earned if a stronger one might replace it?** Say that "all recycled" (95%) replaces "mostly recycled" (50%), and the share is 90% to 100%. The spec wants an earned label to hold for all proportions, and at 96% the weaker one is replaced. So both are called uncertain. The caller can still ask for the strongest labels whose thresholds are certainly met, which gives "mostly recycled".
- **What is a replaced label?** The spec has only three answers, so it's ruled out, and its result names the labels that replace it, or that may. So "contains nuts" is ruled out for a bag of nuts if "mostly nuts" replaces it, and a caller has to read `on_its_own` to learn that there are nuts. A fourth verdict, "replaced", would be harder to misread.
- **Which labels "may replace" another?** Here it's every stronger label whose conditions are uncertain, even one that can never be met together with the weaker. If "high" (over 60%) replaces "low" (under 30%) and the share is 20% to 80%, "low" lists "high". Listing only those that can be met together would take a search for each pair. The verdicts would be the same.
- **What should be printed if a label is always replaced, but not always by the same one?** A yarn is 40% to 60% cotton and the rest wool, and both "mostly cotton" (at least 50%) and "mostly wool" (more than 50%) replace "blend". "Blend" is ruled out, and the other two are uncertain. `strongest_certain()` still lists "blend", since its conditions are certainly met and no stronger label's are. Otherwise an "irritant" that's certainly one of two worse things would get no warning at all.
- **What does "contributed most" mean for a range?** Here it's the most that the ingredient can add to the total, or take from it.

## Rules that must always hold
1. A label is called earned only if it holds for all proportions within the stated ranges.
2. A label is called ruled out only if it holds for none of them. "Contains nuts" is never ruled out while there may be nuts, however few and however deep, unless a stronger label replaces it.
3. A label is called uncertain only if it holds for some proportions and not for others.
4. An ingredient that's reached by several routes counts at its exact combined share. Nothing is rounded.
5. Regrouping exact ingredients into intermediate mixtures never changes a label.
6. A label is never earned together with a stronger one that replaces it.
7. Input that has no meaning, such as a misspelled name or parts that can't make up a whole, is refused and never gets a label.

## Other rules
- Replacing carries down: if gold replaces silver and silver replaces bronze, gold replaces bronze even where silver isn't met.
- A label has one rule, and a second is refused. So are labels that replace each other, and replacing a label that has no rule.
- A rule with no conditions is always met, which suits a default label that stronger ones replace.
- A rule that names an attribute which the catalog doesn't declare is refused, and so is an ingredient that does.
- An attribute that a total lists twice counts twice.
- A part that a mixture lists twice counts twice, as one route.
- A part that can only be 0% isn't in the product, and has no route. It's still checked, so a mixture that lists itself at 0% is refused.
- An attribute that's declared twice is refused as a repeated name. An attribute may have the name of an ingredient or a mixture.
- A basic ingredient can be assessed as a product, and is 100% of itself.
- Contributors and flattened ingredients that tie are listed by name. An ingredient whose weight is 0 isn't a contributor.
- Routes are listed by their greatest share.
- Names are compared exactly, including their case.
