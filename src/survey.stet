// Searches every two allowed setups that differ in a single choice, so that whatever they disagree
// on is down to that choice.
//
// The code comes first, then what's proved of every survey, and then the terms that the claims use.
part proofs/survey

import ./answer { Answer }
import ./call { Call }
import ./choice { Choice, Rule, Selection }
import ./disagreement { Disagreement, Example }
import ./draft { Draft, RulePair, SetupPair }
import ./extent { Extent }
import ./file_system { Capacity }
import ./options { Setup }
import ./pair { Pair }
import ./search { Depth, Search, StateLimit, no_limit }
import ./sequence { can_be_found, fits_in_list, is_over, reached, shown, stays_faithful }
import ./volume { Volume }

pub data Finding {
  example: Example,
  pair: SetupPair,               // the one that the example is from
  seen_with: Set<Rule> = Set(),  // the left rules of every pair that shows the disagreement
}

pub type Findings = Map<Disagreement, Finding>

// What the pairs of setups that differ only in these two rules show.
pub data Section {
  rule_pair: RulePair,
  findings: Findings = Map(),
  pair_count: Size = 0,
  extent: Extent = Extent {},  // how far the pairs' searches went
}

pub type Survey {
  pub readonly draft: Draft,
  pub readonly capacity: Capacity,
  pub readonly alphabet: List<Call>,
  pub readonly max_depth: Depth,
  pub readonly max_states: StateLimit,
  pub readonly sections: List<Section>,
}
  claim @sections.map(section => section.rule_pair) == @draft.rule_pairs()

  // Each example is from two allowed setups that differ only in its section's rules.
  claim every section in @sections {
    every disagreement, finding in section.findings {
      @draft.has_pair(section.rule_pair, finding.pair)
        and finding.shows(disagreement, @capacity, @alphabet, section.extent.max_example_size())
    }
  }

  // No two such setups show a disagreement that the section lacks, or show one in fewer calls.
  claim every section in @sections { section.covers_all(@draft, @capacity, @alphabet, @max_depth) }

  claim every section in @sections { section.extent.reaches(@max_depth) }

  // Only a limit cuts a search short.
  claim @max_states < no_limit or every section in @sections { not section.extent.is_cut_short() }

pub fn Survey.run(
  draft: Draft,
  capacity: Capacity,
  alphabet: [Call],
  max_depth: Depth,
  max_states: StateLimit = no_limit,
) -> Survey {
  claim result.draft == draft and result.capacity == capacity
  claim result.alphabet == alphabet and result.max_depth == max_depth
  claim result.max_states == max_states
  claim before Section.run(max_states: limit) { limit == max_states }

  sections = draft.rule_pairs().map(rule_pair => {
    section = Section.run(
      rule_pair,
      draft.setup_pairs(rule_pair),
      capacity,
      alphabet,
      max_depth,
      max_states,
    )
    prove section.covers_all(draft, capacity, alphabet, max_depth)
    section
  })

  Survey { draft, capacity, alphabet, max_depth, max_states, sections }
}

pub fn Survey.pair_count(self) -> Int { @sections.sum(section => section.pair_count) }

// Returns how far all of its searches went, between them.
pub fn Survey.extent(self) -> Extent {
  claim result.depth() == @max_depth
    or (result.depth() < @max_depth and (result.is_exhausted or result.is_cut_short()))
  claim is_extent_of(result, @sections, @max_depth)

  var extent = Extent {}
  for section in @sections { extent.add(section.extent) }

  extent
}

// A search already uses every core, so the pairs take turns, and only one has its states in memory.
fn Section.run(
  rule_pair: RulePair,
  pairs: [SetupPair],
  capacity: Capacity,
  alphabet: [Call],
  max_depth: Depth,
  max_states: StateLimit,
) -> Section {
  // Each pair's search has the whole limit to itself.
  claim before Search.run(max_states: limit) { limit == max_states }
  claim max_states < no_limit or not result.extent.is_cut_short()

  claim result.rule_pair == rule_pair and result.extent.reaches(max_depth)
  claim every disagreement, finding in result.findings {
    pairs.has(finding.pair)
      and finding.shows(disagreement, capacity, alphabet, result.extent.max_example_size())
  }

  claim every pair in pairs {
    result.covers(Pair.blank(pair.left, pair.right, capacity), alphabet, max_depth)
  }

  var section = Section { rule_pair, pair_count: pairs.size }
  for at, pair in pairs {
    invariant section.rule_pair == rule_pair and section.extent.reaches(max_depth)
    invariant max_states < no_limit or not section.extent.is_cut_short()
    invariant section.is_drawn_from(pairs, capacity, alphabet, max_depth)
    invariant every done in pairs[..at] {
      section.covers(Pair.blank(done.left, done.right, capacity), alphabet, max_depth)
    }

    blank = Pair.blank(pair.left, pair.right, capacity)
    search = Search.run(blank, alphabet, max_depth, _ => {}, max_states)
    spec before = section
    section.extent.add(Extent.of(search))
    record(edit section.findings, pair, search.examples())
    proof pairs_stay_covered(before, section, pairs[..at], capacity, alphabet, max_depth)
    prove section.covers(blank, alphabet, max_depth)
  }

  section.keep_known_shortest()
  section
}

// An example is only known to be a shortest one if every pair has tried every shorter sequence.
fn Section.keep_known_shortest(edit self) {
  @findings.retain((_, finding) => not @extent.is_cut_before(finding.example.steps.size - 1))
}

// Of two equally short examples, the one that's recorded first stays.
fn record(edit findings: Findings, pair: SetupPair, examples: [Example]) {
  claim is_merge(findings, old findings, pair, examples)
  claim keeps_rules(findings, old findings, pair.left, examples)

  for at, example in examples {
    invariant is_merge(findings, old findings, pair, examples[..at])
    invariant keeps_rules(findings, old findings, pair.left, examples[..at])

    edit finding = findings.get_or_insert(example.disagreement, Finding { example, pair })
    finding.seen_with.extend(Choice.all.map(choice => choice.rule_in(pair.left)))
    if example.steps.size < finding.example.steps.size {
      finding.example = example
      finding.pair = pair
    }
  }
}

// Returns whether every pair has tried every sequence that's as long as the finding's example. If
// not, a pair that would have shown its disagreement may have been cut short first.
pub fn Section.can_tell_rules(self, finding: Finding) -> Bool {
  not @extent.is_cut_before(finding.example.steps.size)
}

// Returns the rules that a finding was seen with, for each other choice that allows more.
pub fn Finding.seen_only_with(self, rule_pair: RulePair, draft: Draft) -> List<Selection> {
  claim every named in result {
    every rule in @seen_with {
      if rule.choice() == named.choice and draft.allows(rule) { named.rules.has(rule) }
    }
  }

  Choice.all.filter(choice => choice != rule_pair.left.choice()).filter_map(choice => {
    allowed = draft.allowed(choice).rules
    rules = allowed.filter(rule => @seen_with.has(rule))
    if rules.size < allowed.size { Selection { choice, rules } } else { none }
  })
}

// What's proved of every survey

// Wherever a limit stopped the searches, no pair shows a listed disagreement in fewer calls.
pub proof fn examples_are_shortest(survey: Survey, at: Size, pair: SetupPair, calls: List<Call>) {
  require fits_in_list(calls), at < survey.sections.size
  require survey.draft.has_pair(survey.sections[at].rule_pair, pair)
  require can_be_found(Pair.blank(pair.left, pair.right, survey.capacity), survey.alphabet, calls)
  claim every disagreement, finding in survey.sections[at].findings {
    if shown(Pair.blank(pair.left, pair.right, survey.capacity), calls) == disagreement {
      finding.example.steps.size <= calls.size
    }
  }
}

// Where a section can tell an example's rules, it names those of each pair that shows the
// disagreement in as few calls.
pub proof fn no_rule_is_left_out(survey: Survey, at: Size, pair: SetupPair, calls: List<Call>) {
  require fits_in_list(calls), at < survey.sections.size
  require survey.draft.has_pair(survey.sections[at].rule_pair, pair)
  require can_be_found(Pair.blank(pair.left, pair.right, survey.capacity), survey.alphabet, calls)
  claim every disagreement, finding in survey.sections[at].findings {
    if shown(Pair.blank(pair.left, pair.right, survey.capacity), calls) == disagreement
        and calls.size <= finding.example.steps.size
        and survey.sections[at].can_tell_rules(finding) {
      every named in finding.seen_only_with(survey.sections[at].rule_pair, survey.draft) {
        named.rules.has(named.choice.rule_in(pair.left))
      }
    }
  }

  seen_rules_are_named(survey, survey.sections[at], pair.left)
  rules_are_seen(survey, at, pair, calls)
}

// However many choices two allowed setups differ in, they can't disagree sooner than an example.
pub proof fn nothing_is_hidden(survey: Survey, left: Setup, right: Setup, calls: List<Call>) {
  require fits_in_list(calls), survey.extends_to(calls)
  require survey.draft.allows_setup(left), survey.draft.allows_setup(right)
  require shown(Pair.blank(left, right, survey.capacity), calls) is not none
  claim survey.lists_within(calls.size)

  if not survey.lists_within(calls.size) { all_end_alike(survey, left, right, calls) }
  sides_are_independent(Pair.blank(left, right, survey.capacity), calls)
}

// The terms that the claims use

spec fn Finding.shows(
  self,
  disagreement: Disagreement,
  capacity: Capacity,
  alphabet: [Call],
  depth: Int,
) -> Bool {
  @example.disagreement == disagreement
    and is_over(alphabet, @example.calls())
    and @example.steps.size <= depth
    and @example.is_reproduced_from(Pair.blank(@pair.left, @pair.right, capacity))
}

// Whatever a sequence shows on these volumes, the section has an example of it that's no longer,
// and has seen it with their rules. If a search was cut short, that only goes for sequences within
// its depth.
spec fn Section.covers(self, blank: Pair, alphabet: [Call], depth: Int) -> Bool {
  every calls: List<Call> {
    if can_be_found(blank, alphabet, calls) and @extent.includes(calls.size, depth) {
      shown(blank, calls) is some(disagreement)
        and has_within(@findings, disagreement, calls.size)
        and is_seen_with(@findings, disagreement, blank.left.setup())
    }
  }
}

spec fn Section.covers_all(
  self,
  draft: Draft,
  capacity: Capacity,
  alphabet: [Call],
  depth: Int,
) -> Bool {
  every pair: SetupPair {
    if draft.has_pair(@rule_pair, pair) {
      @covers(Pair.blank(pair.left, pair.right, capacity), alphabet, depth)
    }
  }
}

spec fn has_within(findings: Findings, disagreement: Disagreement, length: Int) -> Bool {
  findings.get(disagreement) is some(finding) and finding.example.steps.size <= length
}

spec fn is_seen_with(findings: Findings, disagreement: Disagreement, setup: Setup) -> Bool {
  findings.get(disagreement) is some(finding)
    and every choice in Choice.all { finding.seen_with.has(choice.rule_in(setup)) }
}

// The extent sums up the sections'. Its depth is the least cut, or else no section's is greater.
spec fn is_extent_of(extent: Extent, sections: [Section], asked: Int) -> Bool {
  extent.is_exhausted == (every section in sections { section.extent.is_exhausted })
    and extent.is_cut_short() == (any section in sections { section.extent.is_cut_short() })
    and (every section in sections { extent.depth() <= (section.extent.cut_depth else asked) })
    and if extent.is_cut_short() {
      any section in sections { section.extent.cut_depth == extent.depth() }
    } else {
      every section in sections { section.extent.deepest <= extent.depth() }
    }
}

// The calls are within the survey's scope, and the canonical form is faithful along them.
spec fn Survey.extends_to(self, calls: [Call]) -> Bool {
  is_over(@alphabet, calls)
    and (calls.size <= @extent().depth() or @extent().is_exhausted)
    and every pair: SetupPair {
      stays_faithful(Pair.blank(pair.left, pair.right, @capacity), calls)
    }
}

spec fn Survey.lists_within(self, length: Int) -> Bool {
  any section in @sections { section.lists_within(length) }
}

spec fn Section.lists_within(self, length: Int) -> Bool {
  any _, finding in @findings { finding.example.steps.size <= length }
}
