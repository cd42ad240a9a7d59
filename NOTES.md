# Notes

## Open questions about the spec
None.

## Rules that must always hold
1. A label is called earned exactly when it holds for all proportions within the stated ranges, even if no single way or ingredient always earns it. It's called ruled out exactly when it holds for none, and it's never called uncertain to save time. The same goes for a rule's own verdict. So "contains nuts" is never ruled out while there may be nuts, however few and however deep, unless a stronger label replaces it.
2. An ingredient counts at its exact combined share, in a total and in a limit on any one ingredient, however it's split among routes. Nothing is rounded, so regrouping exact ingredients into intermediate mixtures never changes a label.
3. A label is never earned together with a stronger one that replaces it.
4. Input that has no meaning, such as a misspelled name or parts that can't make up a whole, is refused and never gets a label.
5. Reordering the rules or a rule's ways, or repeating a way, never changes a label.
6. Diluting a product with a fixed share of water never changes a figure that leaves out water.

## Other rules
- Replacing goes by the whole rule, and not by any one way. It carries down: if gold replaces silver and silver replaces bronze, gold replaces bronze even where silver isn't met.
- The labels that "may replace" another are all of the stronger ones whose own verdict is uncertain, even one that can never be met together with the weaker.
- A label has one rule, and a second is refused. So are labels that replace each other, and replacing a label that has no rule.
- A way with no conditions is always met. If a rule gives both `conditions` and `ways`, each way's findings list those conditions before its own.
- A refusal that's about one rule names its label, and any name that's at fault.
- If there are several faults, their kind decides which is refused before their place does. A rulebook looks for a rule with no ways, then a largest single amount that leaves something out, and then faults in the labels. `assess` looks for an undeclared attribute, then a name that can't be left out, then an unknown product, and then a figure with nothing left.
- An ingredient is over a limit on the largest single amount if its weight is above 0, and its own amount meets an "at least" or "more than", or breaks an "at most" or "less than".
- Leaving out an ingredient twice is the same as once, but an attribute that a total lists twice counts twice.
- A part that a mixture lists twice counts twice, as one route. A part that can only be 0% isn't in the product, and has no route.
- An attribute may have the name of an ingredient or a mixture. Names are compared exactly, including their case.
- A basic ingredient can be assessed as a product, and is 100% of itself.
- Contributors are ranked by the most that they can add to the total, or take from it, and one whose weight is 0 isn't a contributor. Contributors and flattened ingredients that tie are listed by name, and routes are listed by their greatest share.
