// Searches every two allowed setups that differ in a single choice, so that whatever they disagree
// on is down to that choice.
import ./call { Call }
import ./choice { Choice, Rule, Selection }
import ./disagreement { Disagreement, Example }
import ./draft { Draft, Question, SetupPair }
import ./file_system { Capacity }
import ./pair { Pair }
import ./search { Depth, Search }

pub data Finding {
  example: Example,
  pair: SetupPair,       // the one that the example is from
  seen_with: Set<Rule>,  // the rules on the left of all the pairs that show the disagreement
}

// What the pairs for one question show.
pub data Section {
  question: Question,
  findings: Map<Disagreement, Finding> = Map(),
  pair_count: Size = 0,
  depth: Size = 0,            // the greatest of any pair's search
  is_exhausted: Bool = true,  // whether every pair's search was
}

pub type Survey {
  pub readonly draft: Draft,
  pub readonly capacity: Capacity,
  pub readonly alphabet: List<Call>,
  pub readonly sections: List<Section>,
}

pub fn Survey.run(draft: Draft, capacity: Capacity, alphabet: [Call], max_depth: Depth) -> Survey {
  sections = draft.questions().map(question => {
    Section.run(question, draft.pairs(question), capacity, alphabet, max_depth)
  })

  Survey { draft, capacity, alphabet, sections }
}

pub fn Survey.pair_count(self) -> Int { @sections.sum(section => section.pair_count) }
pub fn Survey.depth(self) -> Size { @sections.map(section => section.depth).max() else 0 }
pub fn Survey.is_exhausted(self) -> Bool { @sections.all(section => section.is_exhausted) }

// A search already uses every core, so the pairs take turns, and only one has its states in memory.
fn Section.run(
  question: Question,
  pairs: [SetupPair],
  capacity: Capacity,
  alphabet: [Call],
  max_depth: Depth,
) -> Section {
  var section = Section { question, pair_count: pairs.size }
  for pair in pairs {
    search = Search.run(Pair.blank(pair.left, pair.right, capacity), alphabet, max_depth, _ => {})
    section.depth = max(section.depth, search.depth)
    section.is_exhausted = section.is_exhausted and search.is_exhausted()
    for example in search.examples() { section.record(pair, example) }
  }

  section
}

fn Section.record(edit self, pair: SetupPair, example: Example) {
  edit finding =
    @findings.get_or_insert(example.disagreement, Finding { example, pair, seen_with: Set() })
  finding.seen_with.extend(Choice.all.map(choice => choice.rule_in(pair.left)))
  if example.steps.size < finding.example.steps.size {
    finding.example = example
    finding.pair = pair
  }
}

// Returns the rules that a finding was seen with, for each other choice that allows more.
pub fn Finding.seen_only_with(self, question: Question, draft: Draft) -> List<Selection> {
  Choice.all.filter(choice => choice != question.left.choice()).filter_map(choice => {
    allowed = draft.allowed(choice).rules
    rules = allowed.filter(rule => @seen_with.has(rule))
    if rules.size < allowed.size { Selection { choice, rules } } else { none }
  })
}
