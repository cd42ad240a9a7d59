// What an assessment says about each label, way and condition, and what it takes for that to be
// true.

import ./contributors { Contributor }
import ./interval { Interval }
import ./meaning { Sample }
import ./rules { Condition, Rule, Verdict }

// How a product stands against one condition, taken by itself.
pub data Finding {
  condition: Condition,
  // The range of what the condition judges, which is the total, its figure if it leaves ingredients
  // out, or its largest single amount.
  total: Interval,
  verdict: Verdict,
  // The ingredients that can move the total most, and how many move it at all.
  contributors: List<Contributor>,
  contributor_count: Size,
  // For a largest single amount, all of the ingredients that are over the limit for all
  // proportions, and all that are over it for only some, by name. For a plain total these are
  // empty.
  always_over: List<Text> = [],
  sometimes_over: List<Text> = [],
}

// Whether a sample's total is in the finding's range, and agrees with its verdict.
internal spec fn Finding.is_true_of(self, sample: Sample) -> Bool {
  @total.has(sample.total(@condition.total)) and @verdict.admits(sample.meets(@condition))
}

// How a product stands against one of a rule's ways.
pub data Way {
  // What the label's verdict would be if this were its only way, and nothing could replace it.
  verdict: Verdict,
  // There's one for each of the way's conditions, in order.
  findings: List<Finding>,
}

// Whether a sample agrees with the way's verdict on these conditions, and with all of its findings.
internal spec fn Way.is_true_of(self, conditions: [Condition], sample: Sample) -> Bool {
  @verdict.admits(sample.meets_all(conditions))
    and every finding in @findings { finding.is_true_of(sample) }
}

// Whether there's a finding for each condition, and the way is earned just if all of those are.
internal spec fn Way.reports_on(self, conditions: [Condition]) -> Bool {
  @findings.map(each => each.condition) == conditions
    and (@verdict == :earned) == @findings.all(each => each.verdict == :earned)
}

pub data Outcome {
  label: Text,
  verdict: Verdict,
  // What the verdict would be if no stronger label could replace this one.
  on_its_own: Verdict,
  // The stronger labels whose rules are met for all proportions, and those met for only some.
  replaced_by: List<Text>,
  may_be_replaced_by: List<Text>,
  // There's one for each of the rule's ways, in order.
  ways: List<Way>,
  // The findings of all of the ways, one way after another.
  findings: List<Finding>,
}

// Whether it reports on each of the rule's ways, and its own verdict follows from theirs.
internal spec fn Outcome.reports_on(self, rule: Rule) -> Bool {
  @ways.size == rule.ways.size
    and (every at, way in @ways { way.reports_on(rule.conditions + rule.ways[at]) })
    and @findings == @ways.flat_map(way => way.findings)
    and follows_from(@on_its_own, @ways)
}

// A rule is earned if any way is, ruled out just if all are, and the same as its way if it has one.
internal spec fn follows_from(verdict: Verdict, ways: [Way]) -> Bool {
  (if ways.any(way => way.verdict == :earned) { verdict == :earned })
    and (verdict == :ruled_out) == ways.all(way => way.verdict == :ruled_out)
    and (if ways.size == 1 { verdict == ways[0].verdict })
}

// There's an outcome for each rule, in the rulebook's order.
pub data Assessment { outcomes: List<Outcome> }

pub fn Assessment.outcome(self, label: Str) -> read Outcome? {
  @outcomes.first_where(outcome => outcome.label == label)
}

// Returns the labels that have this verdict.
pub fn Assessment.labels(self, verdict: Verdict) -> List<Text> {
  @outcomes.filter_map(outcome => if outcome.verdict == verdict { outcome.label } else { none })
}

// Returns the strongest labels whose rules are met for all proportions. Those are the earned
// labels, and also any that miss being earned only because a stronger one may apply. So a product
// that's certainly either "irritant" or "corrosive" gets "irritant" here, though neither is earned.
// A label here can even be ruled out, if one stronger label or another always applies but none of
// them is certain. Leaving it out would leave the product with no warning at all.
pub fn Assessment.strongest_certain(self) -> List<Text> {
  @outcomes.filter_map(outcome => {
    if outcome.on_its_own == :earned and outcome.replaced_by.is_empty() {
      outcome.label
    } else {
      none
    }
  })
}
