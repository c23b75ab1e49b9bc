// Why pairs that differ in one choice are enough. A volume's answers don't depend on what it's
// compared with, and any allowed setup can be turned into any other a choice at a time. So if the
// two ends of that chain answer a call differently, two neighbors in it do.
part of survey

// The result is optional for the reason that sequence.stet gives.
fn performed(before: Volume, call: Call) -> (Volume, Answer)? {
  var after = copy before
  answer = after.perform(call)
  (after, answer)
}

spec fn reached_alone(blank: Volume, calls: [Call]) -> Volume? {
  last = calls.last() else return blank
  before = try reached_alone(blank, calls[..calls.size - 1])
  (try performed(before, last)).0
}

spec fn last_answer(blank: Volume, calls: [Call]) -> Answer? {
  last = try calls.last()
  before = try reached_alone(blank, calls[..calls.size - 1])
  (try performed(before, last)).1
}

spec fn ends_alike(blank: Pair, calls: [Call]) -> Bool {
  last_answer(blank.left, calls) == last_answer(blank.right, calls)
}

proof fn sides_are_independent(blank: Pair, calls: [Call]) {
  claim if reached(blank, calls) is some(pair) {
    reached_alone(blank.left, calls) == pair.left
      and reached_alone(blank.right, calls) == pair.right
      and ends_alike(blank, calls)
  }

  claim if shown(blank, calls) is not none { not ends_alike(blank, calls) }

  if calls.size > 0 { sides_are_independent(blank, calls[..calls.size - 1]) }
}

proof fn agrees_unless_listed(
  section: Section,
  blank: Pair,
  alphabet: [Call],
  depth: Int,
  calls: List<Call>,
) {
  require section.covers(blank, alphabet, depth),
    calls.size <= (section.cut_depth else depth) or section.is_exhausted
  require calls.size <= 1 << 48, is_over(alphabet, calls), stays_faithful(blank, calls)
  claim section.lists_within(calls.size) or reached(blank, calls) is not none

  if calls.size > 0 {
    agrees_unless_listed(section, blank, alphabet, depth, calls[..calls.size - 1])
  }
}

proof fn pair_ends_alike(survey: Survey, rule_pair: RulePair, pair: SetupPair, calls: List<Call>) {
  require calls.size <= 1 << 48, survey.extends_to(calls), not survey.lists_within(calls.size)
  require survey.draft.rule_pairs().has(rule_pair), survey.draft.has_pair(rule_pair, pair)
  claim ends_alike(Pair.blank(pair.left, pair.right, survey.capacity), calls)

  blank = Pair.blank(pair.left, pair.right, survey.capacity)
  if survey.sections.first_where(section => section.rule_pair == rule_pair) is some(section) {
    agrees_unless_listed(section, blank, survey.alphabet, survey.max_depth, calls)
    sides_are_independent(blank, calls)
  }
}

proof fn neighbors_end_alike(survey: Survey, setup: Setup, rule: Rule, calls: List<Call>) {
  require calls.size <= 1 << 48, survey.extends_to(calls), not survey.lists_within(calls.size)
  require survey.draft.allows_setup(setup), survey.draft.allows(rule)
  claim survey.draft.allows_setup(rule.applied_to(setup))
  claim ends_alike(Pair.blank(setup, rule.applied_to(setup), survey.capacity), calls)

  (own, other) = (rule.choice().rule_in(setup), rule.applied_to(setup))
  rule_pair = RulePair { left: own, right: rule }
  if survey.draft.rule_pairs().has(rule_pair) {
    pair_ends_alike(survey, rule_pair, SetupPair { left: setup, right: other }, calls)
  } else if own != rule {
    reversed = RulePair { left: rule, right: own }
    pair_ends_alike(survey, reversed, SetupPair { left: other, right: setup }, calls)
  }
}

proof fn all_end_alike(survey: Survey, left: Setup, right: Setup, calls: List<Call>) {
  require calls.size <= 1 << 48, survey.extends_to(calls), not survey.lists_within(calls.size)
  require survey.draft.allows_setup(left), survey.draft.allows_setup(right)
  claim ends_alike(Pair.blank(left, right, survey.capacity), calls)

  second = Rule.design(right.design).applied_to(left)
  third = Rule.rename(right.rules.rename).applied_to(second)
  fourth = Rule.unlink(right.rules.unlink).applied_to(third)
  neighbors_end_alike(survey, left, :design(right.design), calls)
  neighbors_end_alike(survey, second, :rename(right.rules.rename), calls)
  neighbors_end_alike(survey, third, :unlink(right.rules.unlink), calls)
  neighbors_end_alike(survey, fourth, :full(right.rules.full), calls)
}
