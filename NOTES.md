# Notes

## Open questions about the spec
None.

## Rules that must always hold
1. A label is called earned only if it holds for all proportions within the stated ranges.
2. A label is called ruled out only if it holds for none of them. "Contains nuts" is never ruled out while there may be nuts, however few and however deep, unless a stronger label replaces it.
3. A label is called uncertain only if it holds for some proportions and not for others, and never to save time.
4. An ingredient that's reached by several routes counts at its exact combined share. Nothing is rounded.
5. Regrouping exact ingredients into intermediate mixtures never changes a label.
6. A label is never earned together with a stronger one that replaces it.
7. Input that has no meaning, such as a misspelled name or parts that can't make up a whole, is refused and never gets a label.
8. A rule's own verdict is earned exactly when every choice of proportions meets one of its ways, even if no single way or ingredient always does it. It's ruled out exactly when no choice meets any.
9. A limit on any one ingredient goes by that ingredient's exact combined share, however it's split among routes or regrouped.
10. Reordering the rules or a rule's ways, or repeating a way, never changes a label.
11. Diluting a product with a fixed share of water never changes a figure that leaves out water.
12. A total that leaves nothing out keeps its answers and its speed, whatever other totals leave out.

## Other rules
- A label that a stronger one might replace isn't earned. If "all recycled" (95%) replaces "mostly recycled" (50%) and the share is 90% to 100%, both are uncertain, and the strongest certain label is "mostly recycled".
- A replaced label is ruled out, and its outcome names the labels that replace it, or that may. There is no fourth verdict.
- The labels that "may replace" another are all of the stronger ones whose own verdict is uncertain, even one that can never be met together with the weaker.
- A label that's always replaced, but not always by the same one, is ruled out. It's still among the strongest certain labels if its own verdict is earned and no stronger label's is, so that a hazard isn't left with no warning.
- Replacing, the verdict on its own, the labels that replace or may, and the strongest certain labels all go by the whole rule, and not by any one way.
- Replacing carries down: if gold replaces silver and silver replaces bronze, gold replaces bronze even where silver isn't met.
- A label has one rule, and a second is refused. So are labels that replace each other, and replacing a label that has no rule.
- A way with no conditions is always met, and so is a rule that gives neither conditions nor ways, which suits a default label that stronger ones replace. A rule with an empty list of ways is refused, naming its label.
- If a rule gives both `conditions` and `ways`, each way needs those conditions, and lists them before its own.
- An outcome reports every way in order, with the verdict that it would have if it were the only one and nothing replaced the label.
- A rule that names an attribute which the catalog doesn't declare is refused, in whichever way it does so, and so is an ingredient that does.
- The largest single amount of a total is the most that any one basic ingredient adds to it, or 0 if none adds more than 0. Its range is exact.
- An ingredient is over a limit on the largest single amount if its own amount meets an "at least" or "more than", or breaks an "at most" or "less than". Those that are over for all proportions and those that are over for only some are listed apart, by name and in full, however few contributors are asked for.
- A total may leave out basic ingredients. Its figure is what all the others add, divided by their combined share of the product, and its range is exact.
- A product that may be nothing but what a total leaves out is refused, naming the label, whatever else is in the rulebook. There's no meaning to 0 divided by 0, and any value for it could silently grant or drop a label.
- An ingredient that's left out adds nothing, whatever its attributes and wherever it enters, and isn't listed or counted as a contributor. The other contributors' shares, amounts, order and routes are of the whole product.
- Leaving out an ingredient twice is the same as once, and leaving out one that's in the catalog but not in the product changes nothing. Any other name, even a mixture's, is refused, with the label and the name.
- A largest single amount that leaves anything out is refused, naming its label.
- An attribute that a total lists twice counts twice.
- A part that a mixture lists twice counts twice, as one route.
- A part that can only be 0% isn't in the product, and has no route. It's still checked, so a mixture that lists itself at 0% is refused.
- An attribute that's declared twice is refused as a repeated name. An attribute may have the name of an ingredient or a mixture.
- A basic ingredient can be assessed as a product, and is 100% of itself.
- Contributors are ranked by the most that they can add to the total, or take from it. Contributors and flattened ingredients that tie are listed by name.
- An ingredient whose weight is 0 isn't a contributor. For the largest single amount, only one whose weight is above 0 is a contributor, or can be over the limit.
- Routes are listed by their greatest share.
- Names are compared exactly, including their case.
