// Why a search misses nothing. A sequence is a shorter one and then a call. If the shorter one's
// state has been expanded, the graph has whatever that call does.
part of search

// If the search has to find what the calls show, it has, by a way that's no longer.
spec fn Search.accounts_for(self, calls: [Call]) -> Bool {
  if @can_show(calls)
      and (calls.size <= @depth or @is_exhausted())
      and shown(@blank, calls) is some(disagreement) {
    @graph.found.get(disagreement) is some(move) and @graph.distances[move.state] < calls.size
  } else {
    true
  }
}

proof fn accounts_for_all(search: Search, calls: List<Call>) {
  require fits_in_list(calls)
  claim search.accounts_for(calls)

  if not search.can_show(calls) { return }
  search_sees_it(search.blank, search.graph.states.added[0], calls)
  if calls.size <= search.depth {
    covers_one(search.graph, search.alphabet, search.depth, search.expanded, calls)
  } else if search.is_exhausted() {
    closed_has_all(search.graph, search.alphabet, calls[..calls.size - 1])
    disagreement_follows(search.graph, search.alphabet, search.expanded, true, calls)
  }
}

// Once every state has been expanded, no sequence of any length leads to a new one.
proof fn closed_has_all(graph: Graph, alphabet: [Call], calls: [Call]) {
  require is_over(alphabet, calls), graph.has_expanded(0, graph.states.added.size, alphabet, true)
  claim has_state_of(graph, calls, graph.states.added.size)

  if calls.size > 0 {
    closed_has_all(graph, alphabet, calls[..calls.size - 1])
    state_follows(graph, alphabet, graph.states.added.size, calls)
  }
}

// Expanding all the states that a level began with covers the sequences that are one call longer.
proof fn covers_next_level(
  earlier: Graph,
  later: Graph,
  alphabet: [Call],
  depth: Int,
  expanded: Int,
  wants_states: Bool,
) {
  require is_within(earlier, depth),
    has_found_within(earlier, depth),
    earlier.has_expanded(0, expanded, alphabet, true),
    covers(earlier, alphabet, depth, expanded)
  require later.extends(earlier, depth + 1),
    later.has_expanded(0, earlier.states.added.size, alphabet, wants_states)
  claim is_within(later, depth + 1) and has_found_within(later, depth + 1)
  claim covers(later, alphabet, depth + 1, earlier.states.added.size)

  prove is_within(later, depth + 1)
  prove later.states.added[0] == earlier.states.added[0]
  prove every calls: List<Call> {
    if is_over(alphabet, calls) and calls.size <= depth {
      has_state_of(later, calls, earlier.states.added.size)
    }
  } by {
    if calls.size > 0 { state_follows(earlier, alphabet, expanded, calls) }
  }

  prove every calls: List<Call> {
    if is_over(alphabet, calls) and calls.size <= depth + 1 { has_disagreement_of(later, calls) }
  } by {
    if calls.size <= depth {
      covers_one(earlier, alphabet, depth, expanded, calls)
    } else if calls.size > 0 {
      disagreement_follows(later, alphabet, earlier.states.added.size, wants_states, calls)
    }
  }
}

// Expanding only some of them loses nothing that was covered.
proof fn stays_covered(
  earlier: Graph,
  later: Graph,
  alphabet: [Call],
  depth: Int,
  expanded: Int,
  end: Int,
) {
  require covers(earlier, alphabet, depth, expanded),
    later.extends(earlier, depth + 1),
    expanded <= end
  claim covers(later, alphabet, depth, end)
}

proof fn covers_one(graph: Graph, alphabet: [Call], depth: Int, expanded: Int, calls: List<Call>) {
  require covers(graph, alphabet, depth, expanded), is_over(alphabet, calls), fits_in_list(calls)
  claim calls.size >= depth or has_state_of(graph, calls, expanded)
  claim calls.size > depth or has_disagreement_of(graph, calls)
}

proof fn state_follows(graph: Graph, alphabet: [Call], expanded: Int, calls: [Call]) {
  require calls.size > 0, is_over(alphabet, calls), graph.has_expanded(0, expanded, alphabet, true)
  require has_state_of(graph, calls[..calls.size - 1], expanded)
  claim has_state_of(graph, calls, graph.states.added.size)
}

proof fn disagreement_follows(
  graph: Graph,
  alphabet: [Call],
  expanded: Int,
  wants_states: Bool,
  calls: [Call],
) {
  require calls.size > 0,
    is_over(alphabet, calls),
    graph.has_expanded(0, expanded, alphabet, wants_states)
  require has_state_of(graph, calls[..calls.size - 1], expanded)
  claim if shown_reduced(graph.states.added[0], calls) is some(disagreement) {
    graph.found.has(disagreement)
  }
}
