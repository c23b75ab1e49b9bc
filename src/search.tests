import ./alphabet { calls_over }
import ./call { Verb }
import ./file_system { Capacity }
import ./model { Model }
import ./options { Setup }
import ./pair { Step }
import ./scripts { calls_in, setup_of }

// Runs a search that nobody watches.
pub fn searched(blank: Pair, alphabet: [Call], depth: Int, max_states: Int = no_limit) -> Search {
  Search.run(blank, alphabet, depth, _ => {}, max_states)
}

// Returns the length of the example for each disagreement.
fn lengths(search: Search) -> Map<Disagreement, Int> {
  examples = search.examples()
  by_disagreement = Map.of(examples, example => (example.disagreement, example.steps.size))
  expect by_disagreement.size == examples.size
  by_disagreement
}

// Tries every sequence, one by one, with no canonical form and no memory of what it has seen.
fn try_all(
  pair: Pair,
  alphabet: [Call],
  length: Int,
  depth: Int,
  edit shortest: Map<Disagreement, Int>,
) {
  if length > depth { return }
  for call in alphabet {
    var next = pair
    step = next.perform(call)
    if step.left == step.right {
      try_all(next, alphabet, length + 1, depth, edit shortest)
    } else {
      edit known = shortest.get_or_insert(Disagreement.of(pair, step), length)
      known = min(known, length)
    }
  }
}

test "trying every sequence finds nothing more, and nothing shorter" (
  left: Setup,
  right: Setup,
  capacity: Capacity,
) {
  blank = Pair.blank(left, right, capacity)
  alphabet = calls_over(1, Verb.all)
  var shortest = Map<Disagreement, Int>()
  try_all(blank, alphabet, 1, 3, edit shortest)
  expect lengths(searched(blank, alphabet, 3)) == shortest
}

// Tries the sequences a length at a time, with no canonical form. It only leaves out those that
// lead to the very same bytes as an earlier one.
test "a search of every layout finds nothing more, and nothing shorter" (
  left: Setup,
  right: Setup,
  capacity: Capacity,
) {
  blank = Pair.blank(left, right, capacity)
  alphabet = calls_over(2, Verb.all)
  var shortest = Map<Disagreement, Int>(), seen = Set.of([blank]), level: List<Pair> = [blank]
  for length in 1..=5 {
    for pair in replace(edit level, []) {
      for call in alphabet {
        var next = pair
        step = next.perform(call)
        if step.left != step.right {
          _ = shortest.get_or_insert(Disagreement.of(pair, step), length)
        } else if next != pair and length < 5 and seen.add(next) {
          level.push(next)
        }
      }
    }
  }

  expect lengths(searched(blank, alphabet, 5)) == shortest
}

data ModelFindings {
  examples: Map<Disagreement, List<Step>> = Map(),
  expanded: Int = 0,
  depth: Int = 0,
  is_cut_short: Bool = false,
}

// A plain breadth-first search of the models, which know nothing of block numbers, and name their
// own disagreements.
fn search_models(
  left: Model,
  right: Model,
  alphabet: [Call],
  depth: Int,
  max_states: Int,
) -> ModelFindings {
  var findings = ModelFindings {}, seen = Set.of([(left, right)])
  var level: List<(Model, Model, List<Step>)> = [(left, right, [])]
  for _ in 0..depth {
    if level.is_empty() { break }
    for (left_before, right_before, steps) in replace(edit level, []) {
      if findings.expanded == max_states { return ModelFindings { ..findings, is_cut_short: true } }
      findings.expanded += 1
      for call in alphabet {
        var left_after = left_before, right_after = right_before
        step = Step { call, left: left_after.perform(call), right: right_after.perform(call) }
        if step.left != step.right {
          _ = findings.examples.get_or_insert(left_before.disagreement(step), steps + [step])
        } else if seen.add((left_after, right_after)) {
          level.push((left_after, right_after, steps + [step]))
        }
      }
    }

    findings.depth += 1
  }

  findings
}

fn expect_as_models(
  left: Setup,
  right: Setup,
  capacity: Capacity,
  alphabet: [Call],
  depth: Int,
  max_states: Int = no_limit,
) {
  search = searched(Pair.blank(left, right, capacity), alphabet, depth, max_states)
  expected = search_models(
    Model { setup: left, capacity },
    Model { setup: right, capacity },
    alphabet,
    depth,
    max_states,
  )
  expect search.examples().map(example => (example.disagreement, example.steps))
    == expected.examples.into_list()
  expect search.expanded == expected.expanded and search.depth == expected.depth
  expect search.is_cut_short() == expected.is_cut_short
}

test "it finds the same states and disagreements as a search of the models" (
  left: Setup,
  right: Setup,
  capacity: Capacity,
) {
  expect_as_models(left, right, capacity, calls_over(2, Verb.all), 4)
}

test "a small world is searched to its end, as the models' is" {
  set_time_limit(120s)
  left = setup_of(each("entries", "entries,rename=files,unlink=revoke,full=spill", "records"))
  right = setup_of(each("records", "records,full=refuse"))
  capacity = Capacity { blocks: 2, records: 2 }
  alphabet = calls_over(2, Verb.all)
  expect searched(Pair.blank(left, right, capacity), alphabet, 99).is_exhausted()
  expect_as_models(left, right, capacity, alphabet, 99)
}

// It takes a third name to make a directory of entries grow in the usual way.
test "the search of three names agrees with the models' too" {
  set_time_limit(120s)
  left = Setup { design: :entries }
  right = Setup { design: :records }
  expect_as_models(left, right, Capacity { blocks: 3, records: 4 }, calls_over(3, Verb.all), 6)
}

test "the size of a batch changes nothing" (left: Setup, right: Setup, size: u8) {
  blank = Pair.blank(left, right, Capacity { blocks: 3, records: 3 })
  alphabet = calls_over(2, Verb.all)
  search = Search.run(blank, alphabet, 4, _ => {}, batch_size: Int(size) + 1)
  usual = searched(blank, alphabet, 4)
  expect search.examples() == usual.examples() and search.expanded == usual.expanded
}

test "a search is exhausted at the same depth, whether or not that's its limit" (size: u8) {
  blank = Pair.blank(
    Setup { design: :entries },
    Setup { design: :records },
    Capacity { blocks: 1, records: 2 },
  )
  alphabet = calls_over(1, Verb.all)
  end = searched(blank, alphabet, 99).depth
  for depth in 1..=end {
    search = Search.run(blank, alphabet, depth, _ => {}, batch_size: Int(size) + 1)
    expect search.depth == depth and search.is_exhausted() == (depth == end)
    expect search.graph.states.size() <= search.expanded + 1
  }
}

// These limits stop a search of two names within its first few depths.
type TwoNameLimit = Int where 1 <= it <= 150

test "a limit stops a search where it stops the models'" (
  left: Setup,
  right: Setup,
  capacity: Capacity,
  max_states: TwoNameLimit,
) {
  expect_as_models(left, right, capacity, calls_over(2, Verb.all), 99, max_states)
}

// This world has 11 states, and is exhausted at depth 5.
test "a limit only changes a search that would pass it, and only finished depths count" {
  blank = Pair.blank(
    Setup { design: :entries },
    Setup { design: :records },
    Capacity { blocks: 1, records: 1 },
  )
  alphabet = calls_over(1, Verb.all)
  (depth, max_states, batch_size) = (each(1..=6), each(1..=12), each(1, 2, 1024))
  var finished = List<Int>()
  search = Search.run(
    blank,
    alphabet,
    depth,
    so_far => finished.push(so_far.depth),
    max_states,
    batch_size,
  )
  expect finished == List.filled_by(search.depth, at => at + 1)
  expect search.graph.states.size() <= max_states + 1

  whole = searched(blank, alphabet, depth)
  expect search.is_cut_short() == (whole.expanded > max_states)
  if search.is_cut_short() {
    expect search.expanded == max_states and not search.is_exhausted()
    expect search.examples() == whole.examples()[..search.disagreement_count()]
    expect searched(blank, alphabet, search.depth).expanded <= max_states
    expect searched(blank, alphabet, search.depth + 1).expanded > max_states
  } else {
    expect search.examples() == whole.examples() and search.expanded == whole.expanded
    expect search.depth == whole.depth and search.is_exhausted() == whole.is_exhausted()
  }
}

// The two sides get the same files in opposite orders, and one is left with old bytes in a free
// block.
test "volumes that only differ in where things were put never disagree" (setup: Setup) {
  var start = Pair.blank(setup, setup, Capacity { blocks: 4, records: 4 })
  for call in calls_in("create a; append a 8; create b; append b 20") {
    _ = start.left.perform(call)
  }

  for call in calls_in("create b; append b 60; truncate b 20; create a; append a 8") {
    _ = start.right.perform(call)
  }

  expect start.left != start.right
  var shortest = Map<Disagreement, Int>()
  try_all(start, calls_over(2, Verb.all), 1, 2, edit shortest)
  expect shortest.is_empty()
  expect searched(start, calls_over(2, Verb.all), 4).examples().is_empty()
}
