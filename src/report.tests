import ./call { Call }
import ./pair { Pair }
import ./scripts { draft_of, example_between }
import ./search { searched }

fn heading_for(left: Str, right: Str, script: Str) -> Text? {
  heading((try example_between(left, right, script)).disagreement)
}

test "a heading says how each side took the call" {
  expect heading_for("entries", "records", "create a; truncate a 33")
    == "truncate on a file: left fails with no_space, right succeeds"
  expect heading_for("records", "records,full=refuse", "create a; append a 40")
    == "write on a file: left writes part, right fails with no_space"
  expect heading_for("records", "records,unlink=revoke", "create a; open a; unlink a; read")
    == "read on a file: left succeeds, right fails with stale"
}

test "a heading says what differs between two answers of one kind" {
  expect heading_for("entries", "records", "create a; truncate a 24; append a 40")
    == "write on a file: they write different parts"
  expect heading_for("records,full=spill", "records,full=refuse", "create a; append a 40; stat a")
    == "stat on a file: they tell different things"
}

test "a heading says what the call acted on" {
  expect heading_for("entries", "records", "create a; create b; mkdir c; mkdir d")
    == "mkdir on a new name: left fails with no_space, right succeeds"
  expect heading_for("records", "records,rename=files", "mkdir a; mkdir b; rename a b")
    == "rename from a directory to an empty directory: left succeeds, right fails with exists"
}

test "the scope gives the blocks and the records each their own number" {
  scope = Scope {
    capacity: Capacity { blocks: 1, records: 7 },
    name_count: 4,
    verbs: [:mkdir, :cat],
  }

  sides = sides_lines(Setup { design: :records }, Setup { design: :entries })
  expect sides + scope_lines(scope) == """
    Left:   records,rename=replace,unlink=keep,full=short
    Right:  entries,rename=replace,unlink=keep,full=short
    Free:   1 block of 16 bytes, and 7 records if the design has them
    Names:  a b c d
    Calls:  mkdir cat
    Sizes:  8 or 40 for append and write, 0 or 24 for truncate

    """
}

// Returns the words of each clause on the line that has this label.
fn clauses(text: Str, label: Str) -> List<List<Text>> {
  line = text.lines().first_where(each => each.starts_with(label)) else return []
  line.split(',').map(clause => clause.words().map(word => Text(word)))
}

// Returns whether someone who has only read these lines would think that the call was tried.
fn seems_tried(text: Str, call: Call) -> Bool {
  words = "{call}".replace("/", " ").words().map(word => Text(word))
  size_limits = clauses(text, "Sizes:").filter(clause => clause.has(words[0]))
  clauses(text, "Calls:")[0].has(words[0]) and words[1..].all(operand => {
    limits = if operand.to_int() is none { clauses(text, "Names:") } else { size_limits }
    limits.all(allowed => allowed.has(operand))
  })
}

test "a call was tried just if the report reads as if it was" (scope: Scope, other: Call) {
  text = scope_lines(scope)
  tried = calls_over(scope.name_count, scope.verbs)
  expect tried.all(call => seems_tried(text, call))
  expect seems_tried(text, other) == tried.has(other)
}

// A single search of one name is cheap at any depth up to the default.
type SearchDepth = Int where 1 <= it <= 7

// A search has tried a longer sequence just if it went through more states than this depth takes.
fn went_past(search: Search, depth: Int) -> Bool {
  search.expanded > searched(search.blank, search.alphabet, depth).expanded
}

fn true_ending(searches: [Search], depth: Int) -> Str {
  if searches.any(search => went_past(search, depth)) {
    ". Only some longer sequences were tried.\n"
  } else if searches.all(search => search.is_exhausted()) {
    ". No new state was left, so longer sequences show nothing more.\n"
  } else {
    ". Longer sequences weren't tried.\n"
  }
}

test "a search's Depth line says what was tried, whatever the limit" (
  left: Setup,
  right: Setup,
  capacity: Capacity,
  depth: SearchDepth,
) {
  blank = Pair.blank(left, right, capacity)
  for max_states in 1..=40 {
    search = searched(blank, calls_over(1, Verb.all), depth, max_states)
    line = depth_line(Extent.of(search), search_work(search))
    expect line.ends_with(true_ending([search], search.depth))
  }
}

// One pair may finish a depth, or run out of states, past the depth at which another was stopped.
test "a survey's Depth line says what any of its searches tried, whatever the limit" {
  set_time_limit(120s)
  draft = draft_of(each("rename=replace full=short", "rename=refuse unlink=refuse"))
  size = each(0, 1, 4)
  capacity = Capacity { blocks: size, records: size }
  alphabet = calls_over(1, Verb.all)
  for max_states in 1..=40 {
    survey = Survey.run(draft, capacity, alphabet, 5, max_states)
    searches = draft.rule_pairs().flat_map(rule_pair => draft.setup_pairs(rule_pair)).map(pair => {
      searched(Pair.blank(pair.left, pair.right, capacity), alphabet, 5, max_states)
    })

    line = depth_line(survey.extent(), survey_work(survey))
    expect line.ends_with(true_ending(searches, survey.extent().depth()))
  }
}

// Returns the setups that a reader of a section would think can show a disagreement.
fn blamed_setups(text: Str, disagreement: Disagreement) -> Draft {
  example = text.split_text("\n\n").first_where(each => each.contains(" {heading(disagreement)}\n"))
    else panic("an example wasn't printed")
  lines = example.lines().filter_map(line => line.strip_prefix("    Seen only with: "))
  draft_of(lines.join(" "))
}

test "no limit makes a survey leave out a rule that shows a disagreement as soon" {
  set_time_limit(120s)
  draft = draft_of(each("rename=replace full=short,refuse", "rename=files unlink=keep,revoke"))
  size = each(1, 2, 4)
  capacity = Capacity { blocks: size, records: size }
  alphabet = calls_over(1, Verb.all)
  pairs = draft.rule_pairs().flat_map(rule_pair => draft.setup_pairs(rule_pair))
  unlimited = Map.of(pairs, pair => {
    (pair, searched(Pair.blank(pair.left, pair.right, capacity), alphabet, 6).examples())
  })

  for max_states in 1..=40 {
    survey = Survey.run(draft, capacity, alphabet, 6, max_states)
    for section in survey.sections {
      text = section_lines(1, section, survey)
      for pair in draft.setup_pairs(section.rule_pair) {
        for example in unlimited.get(pair) else panic("every pair was searched") {
          listed = section.findings.get(example.disagreement) else continue
          if example.steps.size > listed.example.steps.size { continue }
          expect blamed_setups(text, example.disagreement).allows_setup(pair.left)
        }
      }
    }
  }
}
