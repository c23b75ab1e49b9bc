// Explores call sequences breadth first. States are expanded in the order they were found, so the
// first sequence that reaches a state or a disagreement is one of the shortest that do.
part proofs/search

import ./call { Call }
import ./disagreement { Disagreement, Example }
import ./graph { Graph, Move, extends_twice, stays_expanded }
import ./pair { Pair }
import ./sequence {
  can_be_found, fits_in_list, is_over, reached_reduced, reduced, search_sees_it, shown,
  shown_reduced, stays_faithful,
}

pub type Depth = Int where it >= 1
pub type StateLimit = Int where it >= 1
type BatchSize = Int where it >= 1

// No search can have this many states.
pub const no_limit: StateLimit = Int.max_value()

pub type Search {
  pub readonly blank: Pair,
  pub readonly alphabet: List<Call>,
  max_depth: Depth,
  pub readonly max_states: StateLimit,
  graph: Graph,
  // Every sequence of up to this many calls has been tried.
  pub readonly depth: Size = 0,
  // The most calls in any sequence that it tried. That's one more if it stopped partway.
  pub readonly longest_tried: Size = 0,
  // Every call has been tried in this many of the states.
  pub readonly expanded: Size = 0,
}
  claim reduced(@blank) == @graph.states.added[0]
  // However deep it's asked to go, it expands no more states than its limit, and stores one more.
  claim @expanded <= @max_states and @graph.states.added.size <= @max_states + 1
  claim @depth <= @max_depth and is_within(@graph, @depth)
  claim @is_cut_short() or has_found_within(@graph, @depth)
  // The last level and the limit may leave out states, but never so that it seems exhausted.
  claim @graph.has_expanded(
    0,
    @expanded,
    @alphabet,
    @graph.states.added.size <= (if @depth < @max_depth { @max_states } else { @expanded }),
  )
  claim covers(@graph, @alphabet, @depth, @expanded)

// No state in the graph takes more than `depth` calls.
spec fn is_within(graph: Graph, depth: Int) -> Bool {
  every distance in graph.distances { distance <= depth }
}

// No disagreement in the graph takes more than `depth` calls.
spec fn has_found_within(graph: Graph, depth: Int) -> Bool {
  every _, move in graph.found { graph.distances[move.state] < depth }
}

// Every sequence of up to `depth` calls has been tried.
spec fn covers(graph: Graph, alphabet: [Call], depth: Int, expanded: Int) -> Bool {
  every calls: List<Call> {
    if is_over(alphabet, calls) {
      (calls.size >= depth or has_state_of(graph, calls, expanded))
        and (calls.size > depth or has_disagreement_of(graph, calls))
    }
  }
}

// If the calls reach a state, it's among the first `count`.
spec fn has_state_of(graph: Graph, calls: [Call], count: Int) -> Bool {
  if reached_reduced(graph.states.added[0], calls) is some(pair) {
    any n, state in graph.states.added { n < count and state == pair }
  } else {
    true
  }
}

// If the calls show a disagreement, the graph has a way to it that's no longer.
spec fn has_disagreement_of(graph: Graph, calls: [Call]) -> Bool {
  if shown_reduced(graph.states.added[0], calls) is some(disagreement) {
    graph.found.get(disagreement) is some(move) and graph.distances[move.state] < calls.size
  } else {
    true
  }
}

// Tries every sequence of up to `max_depth` calls, or stops once it has expanded `max_states`
// states. Calls `on_progress` after each depth that it finishes.
pub fn Search.run(
  blank: Pair,
  alphabet: [Call],
  max_depth: Depth,
  on_progress: fn(Search),
  max_states: StateLimit = no_limit,
  batch_size: BatchSize = 1024,
) -> Search {
  claim result.reaches(max_depth) and result.expanded <= max_states
  claim result.blank == blank and result.alphabet == alphabet and result.max_states == max_states

  var search = Search {
    blank,
    alphabet,
    max_depth,
    max_states,
    graph: Graph.new(blank.canonical()),
  }

  while not search.is_finished() and not search.is_cut_short() {
    if search.deepen(batch_size) { on_progress(search) }
  }

  search
}

// It only stopped short of this depth if there was nothing left to try, or if it used up its limit.
// It's cut short just if it did that with more still to try.
pub spec fn Search.reaches(self, depth: Int) -> Bool {
  if @is_cut_short() {
    @depth < depth and not @is_exhausted() and @expanded == @max_states
  } else {
    @depth == depth or (@depth < depth and @is_exhausted())
  }
}

// If no state is left to expand, no longer sequence can show anything new.
pub fn Search.is_exhausted(self) -> Bool { @expanded == @graph.states.size() }

fn Search.is_finished(self) -> Bool { @depth == @max_depth or @is_exhausted() }

// Returns whether it would have expanded more states without its limit.
pub fn Search.is_cut_short(self) -> Bool { @expanded == @max_states and not @is_finished() }

// Tries the sequences that are one call longer. Returns false if the limit stopped it partway.
fn Search.deepen(edit self, batch_size: BatchSize) -> Bool {
  require @depth < @max_depth, not @is_cut_short()
  claim @depth == if result { old @depth + 1 } else { old @depth }
  claim before Graph.expand_batch(first: from, count: size) { from + size <= old @max_states }

  level_end = @graph.states.size()
  end = min(level_end, @max_states)

  // The last level reaches the most states, and none of them will be expanded.
  wanted = if @depth + 1 == @max_depth { end } else { @max_states }
  spec start = @graph
  var first = @expanded
  while first < end {
    invariant 0 <= first <= end and @graph.extends(start, @depth + 1)
    invariant @graph.states.added.size <= max(level_end, wanted + 1)
    invariant @graph.has_expanded(0, first, @alphabet, @graph.states.added.size <= wanted)

    count = min(batch_size, end - first)
    spec before = @graph
    @graph.expand_batch(first, count, @alphabet, wanted, proof_only(@depth + 1))
    spec has_all = @graph.states.added.size <= wanted
    proof extends_twice(start, before, @graph, @depth + 1, @depth + 1)
    proof stays_expanded(before, @graph, @depth + 1, 0, first, @alphabet, has_all)
    first += count
  }

  @longest_tried = @depth + 1
  if end < level_end {
    proof stays_covered(start, @graph, @alphabet, @depth, @expanded, end)
    @expanded = end
    return false
  }

  proof covers_next_level(
    start,
    @graph,
    @alphabet,
    @depth,
    @expanded,
    @graph.states.added.size <= wanted,
  )
  @expanded = level_end
  @depth += 1
  true
}

pub fn Search.disagreement_count(self) -> Size { @graph.found.size }

// Returns a shortest example of each disagreement, shortest first. Each is run again from blank
// volumes, so what's reported doesn't depend on the canonical form or the store.
pub fn Search.examples(self) -> List<Example> {
  claim result.size == @graph.found.size
  claim every example in result { example.is_reproduced_from(@blank) }
  claim every example in result {
    is_over(@alphabet, example.calls())
      and example.steps.size <= (if @is_cut_short() { @depth + 1 } else { @depth })
  }

  // No disagreement is listed twice.
  claim every j in 0..result.size {
    every i in 0..j { result[i].disagreement != result[j].disagreement }
  }

  // No disagreement within the depth is left out, and none at all if the search is exhausted.
  claim every calls: List<Call> {
    if @can_show(calls) and (calls.size <= @depth or @is_exhausted()) {
      any example in result { shown(@blank, calls) == example.disagreement }
    }
  }

  // No shorter sequence shows an example's disagreement.
  claim every calls: List<Call> {
    every example in result {
      if @can_show(calls) and shown(@blank, calls) == example.disagreement {
        calls.size >= example.steps.size
      }
    }
  }

  prove every calls: List<Call> { @accounts_for(calls) } by { accounts_for_all(self, calls) }

  examples = @graph.found.map((disagreement, move) => @example_of(disagreement, move))
  prove every i, example in examples {
    example.disagreement == @graph.found.key_at(i)
      and example.steps.size == @graph.distances[@graph.found.value_at(i).state] + 1
  }

  prove every example in examples {
    @graph.found.get(example.disagreement) is some(move)
      and example.steps.size == @graph.distances[move.state] + 1
  }

  prove every disagreement, _ in @graph.found {
    any example in examples { example.disagreement == disagreement }
  }

  examples
}

fn Search.example_of(self, disagreement: Disagreement, move: Move) -> Example {
  proved require move.state < @graph.distances.size
  claim result.disagreement == disagreement and result.is_reproduced_from(@blank)
  claim is_over(@alphabet, result.calls()) and result.steps.size == @graph.distances[move.state] + 1

  example = Example.by_running(@blank, @graph.calls_ending_with(move, @alphabet))
    else panic("a sequence that the search found doesn't reproduce")
  if example.disagreement != disagreement { panic("a sequence shows another disagreement") }
  example
}

spec fn Search.can_show(self, calls: [Call]) -> Bool { can_be_found(@blank, @alphabet, calls) }
