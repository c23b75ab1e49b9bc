// The lemmas behind survey.stet's claims.
part of survey

// What holds of a section's findings while they're gathered

// Each example is from one of the pairs. Those that are too long for a cut haven't been dropped
// yet.
spec fn Section.is_drawn_from(
  self,
  pairs: [SetupPair],
  capacity: Capacity,
  alphabet: [Call],
  max_depth: Int,
) -> Bool {
  max_size = if @extent.is_cut_short() { max_depth } else { @extent.deepest }
  every disagreement, finding in @findings {
    pairs.has(finding.pair) and finding.shows(disagreement, capacity, alphabet, max_size)
  }
}

// The findings have the shortest of the earlier examples and the pair's, and no others.
spec fn is_merge(
  findings: Findings,
  earlier: Findings,
  pair: SetupPair,
  examples: [Example],
) -> Bool {
  (every disagreement, was in earlier {
    has_within(findings, disagreement, was.example.steps.size)
  })
    and (every example in examples {
      has_within(findings, example.disagreement, example.steps.size)
    })
    and (every disagreement, finding in findings {
      (earlier.get(disagreement) is some(was)
          and was.pair == finding.pair
          and was.example == finding.example)
        or (finding.pair == pair
          and examples.has(finding.example)
          and finding.example.disagreement == disagreement)
    })
}

// Each finding keeps the rules that it was seen with, and the examples' are seen with the setup's.
spec fn keeps_rules(
  findings: Findings,
  earlier: Findings,
  setup: Setup,
  examples: [Example],
) -> Bool {
  (every disagreement, was in earlier {
    findings.get(disagreement) is some(finding)
      and every rule in was.seen_with { finding.seen_with.has(rule) }
  }) and every example in examples { is_seen_with(findings, example.disagreement, setup) }
}

// Another search can only lower the cut, shorten examples and add rules.
proof fn pairs_stay_covered(
  earlier: Section,
  later: Section,
  pairs: [SetupPair],
  capacity: Capacity,
  alphabet: [Call],
  depth: Int,
) {
  require (later.extent.cut_depth else depth) <= (earlier.extent.cut_depth else depth)
  require earlier.extent.is_exhausted or not later.extent.is_exhausted
  require every disagreement, was in earlier.findings {
    later.findings.get(disagreement) is some(finding)
      and finding.example.steps.size <= was.example.steps.size
      and every rule in was.seen_with { finding.seen_with.has(rule) }
  }

  require every pair in pairs {
    earlier.covers(Pair.blank(pair.left, pair.right, capacity), alphabet, depth)
  }

  claim every pair in pairs {
    later.covers(Pair.blank(pair.left, pair.right, capacity), alphabet, depth)
  }
}

// Why no rule is left out

proof fn rules_are_seen(survey: Survey, at: Size, pair: SetupPair, calls: List<Call>) {
  require fits_in_list(calls), at < survey.sections.size
  require survey.draft.has_pair(survey.sections[at].rule_pair, pair)
  require can_be_found(Pair.blank(pair.left, pair.right, survey.capacity), survey.alphabet, calls)
  claim every disagreement, finding in survey.sections[at].findings {
    if shown(Pair.blank(pair.left, pair.right, survey.capacity), calls) == disagreement
        and calls.size <= finding.example.steps.size
        and survey.sections[at].can_tell_rules(finding) {
      is_seen_with(survey.sections[at].findings, disagreement, pair.left)
    }
  }

  section = survey.sections[at]
  prove every _, finding in section.findings {
    if section.can_tell_rules(finding) {
      section.extent.includes(finding.example.steps.size, survey.max_depth)
    }
  }
}

proof fn seen_rules_are_named(survey: Survey, section: Section, setup: Setup) {
  require survey.draft.allows_setup(setup)
  claim every disagreement, finding in section.findings {
    if is_seen_with(section.findings, disagreement, setup) {
      every named in finding.seen_only_with(section.rule_pair, survey.draft) {
        named.rules.has(named.choice.rule_in(setup))
      }
    }
  }

  prove every choice: Choice {
    Choice.all.has(choice)
      and choice.rule_in(setup).choice() == choice
      and survey.draft.allows(choice.rule_in(setup))
  }

  prove every disagreement, finding in section.findings {
    if is_seen_with(section.findings, disagreement, setup) {
      every choice: Choice { finding.seen_with.has(choice.rule_in(setup)) }
    }
  }
}

// Why pairs that differ in one choice are enough
//
// A volume's answers don't depend on what it's compared with, and any allowed setup can be turned
// into any other a choice at a time. So if the two ends of that chain answer a call differently,
// two neighbors in it do.

// The result is optional for the reason that sequence.stet gives.
fn performed(before: Volume, call: Call) -> (Volume, Answer)? {
  var after = copy before
  answer = after.perform(call)
  (after, answer)
}

spec fn reached_alone(blank: Volume, calls: [Call]) -> Volume? {
  last = calls.last() else return blank
  before = try reached_alone(blank, calls[..calls.size - 1])
  (try performed(before, last)).0
}

spec fn last_answer(blank: Volume, calls: [Call]) -> Answer? {
  last = try calls.last()
  before = try reached_alone(blank, calls[..calls.size - 1])
  (try performed(before, last)).1
}

spec fn ends_alike(blank: Pair, calls: [Call]) -> Bool {
  last_answer(blank.left, calls) == last_answer(blank.right, calls)
}

proof fn sides_are_independent(blank: Pair, calls: [Call]) {
  claim if reached(blank, calls) is some(pair) {
    reached_alone(blank.left, calls) == pair.left
      and reached_alone(blank.right, calls) == pair.right
      and ends_alike(blank, calls)
  }

  claim if shown(blank, calls) is not none { not ends_alike(blank, calls) }

  if calls.size > 0 { sides_are_independent(blank, calls[..calls.size - 1]) }
}

proof fn agrees_unless_listed(
  section: Section,
  blank: Pair,
  alphabet: [Call],
  depth: Int,
  calls: List<Call>,
) {
  require section.covers(blank, alphabet, depth), section.extent.includes(calls.size, depth)
  require fits_in_list(calls), is_over(alphabet, calls), stays_faithful(blank, calls)
  claim section.lists_within(calls.size) or reached(blank, calls) is not none

  if calls.size > 0 {
    agrees_unless_listed(section, blank, alphabet, depth, calls[..calls.size - 1])
  }
}

proof fn pair_ends_alike(survey: Survey, rule_pair: RulePair, pair: SetupPair, calls: List<Call>) {
  require fits_in_list(calls), survey.extends_to(calls), not survey.lists_within(calls.size)
  require survey.draft.rule_pairs().has(rule_pair), survey.draft.has_pair(rule_pair, pair)
  claim ends_alike(Pair.blank(pair.left, pair.right, survey.capacity), calls)

  blank = Pair.blank(pair.left, pair.right, survey.capacity)
  if survey.sections.first_where(section => section.rule_pair == rule_pair) is some(section) {
    agrees_unless_listed(section, blank, survey.alphabet, survey.max_depth, calls)
    sides_are_independent(blank, calls)
  }
}

proof fn neighbors_end_alike(survey: Survey, setup: Setup, rule: Rule, calls: List<Call>) {
  require fits_in_list(calls), survey.extends_to(calls), not survey.lists_within(calls.size)
  require survey.draft.allows_setup(setup), survey.draft.allows(rule)
  claim survey.draft.allows_setup(rule.applied_to(setup))
  claim ends_alike(Pair.blank(setup, rule.applied_to(setup), survey.capacity), calls)

  (own, other) = (rule.choice().rule_in(setup), rule.applied_to(setup))
  rule_pair = RulePair { left: own, right: rule }
  if survey.draft.rule_pairs().has(rule_pair) {
    pair_ends_alike(survey, rule_pair, SetupPair { left: setup, right: other }, calls)
  } else if own != rule {
    reversed = RulePair { left: rule, right: own }
    pair_ends_alike(survey, reversed, SetupPair { left: other, right: setup }, calls)
  }
}

proof fn all_end_alike(survey: Survey, left: Setup, right: Setup, calls: List<Call>) {
  require fits_in_list(calls), survey.extends_to(calls), not survey.lists_within(calls.size)
  require survey.draft.allows_setup(left), survey.draft.allows_setup(right)
  claim ends_alike(Pair.blank(left, right, survey.capacity), calls)

  second = Rule.design(right.design).applied_to(left)
  third = Rule.rename(right.rules.rename).applied_to(second)
  fourth = Rule.unlink(right.rules.unlink).applied_to(third)
  neighbors_end_alike(survey, left, :design(right.design), calls)
  neighbors_end_alike(survey, second, :rename(right.rules.rename), calls)
  neighbors_end_alike(survey, third, :unlink(right.rules.unlink), calls)
  neighbors_end_alike(survey, fourth, :full(right.rules.full), calls)
}
