import ./alphabet { calls_over }
import ./call { Verb }
import ./options { Setup }
import ./scripts { draft_of, setup_of }
import ./search { searched }

// A survey runs up to 189 searches, so its drawn depths stay low.
type SurveyDepth = Int where 1 <= it <= 5

// A search of one name has few states, so a larger limit would seldom cut it short.
type OneNameLimit = Int where 1 <= it <= 60

// A bit for each rule that's allowed.
type TwoBits = Int where 1 <= it <= 3
type ThreeBits = Int where 1 <= it <= 7
data DrawnDraft { design: TwoBits, rename: ThreeBits, unlink: ThreeBits, full: ThreeBits }

// These tests work from the rules' names, and share nothing with choice.stet or draft.stet.
const choice_names: List<Text> = ["design", "rename", "unlink", "full"]

fn picked(names: Str, bits: Int) -> List<Text> {
  var kept = List<Text>()
  for at, name in names.words().list() {
    if (bits >> at) % 2 == 1 { kept.push(name) }
  }

  kept
}

fn DrawnDraft.allowed(self) -> List<List<Text>> {
  [
    picked("entries records", @design),
    picked("replace files refuse", @rename),
    picked("keep revoke refuse", @unlink),
    picked("short spill refuse", @full),
  ]
}

fn DrawnDraft.draft(self) -> Draft {
  draft_of(List.filled_by(4, at => "{choice_names[at]}={@allowed()[at].join(",")}").join(" "))
}

// Returns each allowed setup as the names of its four rules.
fn DrawnDraft.setups(self) -> List<List<Text>> {
  var setups: List<List<Text>> = [[]]
  for rules in @allowed() {
    setups = setups.flat_map(start => rules.map(rule => start + [rule]))
  }

  setups
}

fn setup_with(rules: [Text]) -> Setup {
  setup_of("{rules[0]},rename={rules[1]},unlink={rules[2]},full={rules[3]}")
}

data Sighting { rules: List<Text>, pair: SetupPair, example: Example }

// Expects the section to sum up all that its pairs' searches gave, which are in the pairs' order.
fn expect_summary(section: Section, sightings: [Sighting], drawn: DrawnDraft, choice: Int) {
  groups = sightings.group_by(sighting => sighting.example.disagreement)
  expect Set.of(section.findings.keys()) == Set.of(groups.keys())
  for disagreement, group in groups {
    finding = section.findings.get(disagreement) else panic("the keys are the same")
    best = group.sorted_by(sighting => sighting.example.steps.size)[0]
    expect (finding.pair, finding.example) == (best.pair, best.example)

    var limits = List<Text>()
    for other, allowed in drawn.allowed() {
      seen = allowed.filter(rule => group.any(sighting => sighting.rules[other] == rule))
      if other != choice and seen != allowed {
        limits.push("{choice_names[other]}={seen.join(",")}")
      }
    }

    expect finding.seen_only_with(section.rule_pair, drawn.draft()).map(each => "{each}") == limits
  }
}

// Leaves out each disagreement that a search may have stopped too soon to find a shorter way to.
fn known_shortest(sightings: [Sighting], searches: [Search]) -> List<Sighting> {
  sure = sightings.filter(sighting => {
    searches.all(
      search => not search.is_cut_short() or search.depth >= sighting.example.steps.size - 1
    )
  })

  kept = Set.of(sure.map(sighting => sighting.example.disagreement))
  sightings.filter(sighting => kept.has(sighting.example.disagreement))
}

fn expect_as_searches(
  drawn: DrawnDraft,
  capacity: Capacity,
  alphabet: [Call],
  depth: Depth,
  max_states: StateLimit = no_limit,
) {
  survey = Survey.run(drawn.draft(), capacity, alphabet, depth, max_states)
  var searches = List<Search>(), section_count = 0
  for choice, rules in drawn.allowed() {
    for at, earlier in rules {
      for later in rules[at + 1..] {
        var sightings = List<Sighting>()
        first_search = searches.size
        for left in drawn.setups().filter(setup => setup[choice] == earlier) {
          right = left[..choice] + [later] + left[choice + 1..]
          pair = SetupPair { left: setup_with(left), right: setup_with(right) }
          blank = Pair.blank(pair.left, pair.right, capacity)
          search = searched(blank, alphabet, depth, max_states)
          sightings += search.examples().map(example => Sighting { rules: left, pair, example })
          searches.push(search)
        }

        section = survey.sections[section_count]
        expect "{section.rule_pair.left} {section.rule_pair.right}" == "{earlier} {later}"
        expect_summary(section, known_shortest(sightings, searches[first_search..]), drawn, choice)
        section_count += 1
      }
    }
  }

  expect survey.sections.size == section_count and survey.pair_count() == searches.size
  cut_depths = searches.filter(search => search.is_cut_short()).map(search => search.depth)
  extent = survey.extent()
  expect extent.is_cut_short() == (cut_depths.size > 0)
  expect extent.depth() == (cut_depths.min() else searches.map(search => search.depth).max() else 0)
  expect extent.is_exhausted == searches.all(search => search.is_exhausted())
}

test "a survey sums up the searches of its pairs" (
  drawn: DrawnDraft,
  capacity: Capacity,
  depth: SurveyDepth,
) {
  set_time_limit(120s)
  expect_as_searches(drawn, capacity, calls_over(1, Verb.all), depth)
}

// Under `unlink=refuse` a pair runs out of states sooner than under `keep`.
test "a survey is only exhausted once its deepest search is" {
  drawn = DrawnDraft { design: 3, rename: 1, unlink: 5, full: 3 }
  alphabet = calls_over(1, [:create, :unlink, :append, :open, :write])
  expect_as_searches(drawn, Capacity { blocks: 1, records: 2 }, alphabet, each(1..=9))
}

test "a survey with a limit sums up searches that each have that limit" (
  drawn: DrawnDraft,
  capacity: Capacity,
  max_states: OneNameLimit,
) {
  set_time_limit(120s)
  expect_as_searches(drawn, capacity, calls_over(1, Verb.all), 6, max_states)
}

// The pairs' levels end at different counts, so a limit stops them at different depths. With one
// block and 12 states, `entries` finds in five calls what `records` would have shown in four.
test "a limit never makes a survey list a longer example, or miss one within its depth" {
  set_time_limit(120s)
  drawn = DrawnDraft { design: 3, rename: 1, unlink: 3, full: 3 }
  size = each(1, 4)
  capacity = Capacity { blocks: size, records: size }
  alphabet = calls_over(1, Verb.all)
  whole = Survey.run(drawn.draft(), capacity, alphabet, 7)
  for max_states in 1..=60 {
    survey = Survey.run(drawn.draft(), capacity, alphabet, 7, max_states)
    for at, section in survey.sections {
      shortest = whole.sections[at].findings
      expect section.findings.all((disagreement, finding) => {
        shortest.get(disagreement)?.example.steps.size == finding.example.steps.size
      })

      expect shortest.all((disagreement, finding) => {
        section.findings.has(disagreement) or finding.example.steps.size > survey.extent().depth()
      })
    }
  }
}

test "two setups that differ in any choices never disagree sooner than a survey's examples" (
  left: Setup,
  right: Setup,
  capacity: Capacity,
  depth: SurveyDepth,
  without: List<Verb>,
) {
  set_time_limit(120s)
  drawn = DrawnDraft {
    design: (1 << Int(left.design)) | (1 << Int(right.design)),
    rename: (1 << Int(left.rules.rename)) | (1 << Int(right.rules.rename)),
    unlink: (1 << Int(left.rules.unlink)) | (1 << Int(right.rules.unlink)),
    full: (1 << Int(left.rules.full)) | (1 << Int(right.rules.full)),
  }

  alphabet = calls_over(1, Verb.all.filter(verb => not without.first_items(3).has(verb)))
  survey = Survey.run(drawn.draft(), capacity, alphabet, depth)
  listed = survey.sections.flat_map(section => section.findings.values())
  for example in searched(Pair.blank(left, right, capacity), alphabet, depth).examples() {
    expect listed.any(finding => finding.example.steps.size <= example.steps.size)
  }
}
