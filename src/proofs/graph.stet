// Why recording a batch loses nothing that its states lead to.
part of graph

spec fn News.has_effect(self, before: Pair, call: Call) -> Bool {
  match reduced_effect(before, call) {
    some(:differs(disagreement)) => any item in @disagreements { item.0 == disagreement }
    some(:agrees(after)) => any item in @states { item.0 == after }
    none => true
  }
}

spec fn News.is_from(self, state: Int) -> Bool {
  (every item in @states { item.1.state == state })
    and (every item in @disagreements { item.1.state == state })
}

// Whatever a call does in the state is in the graph or in the news.
spec fn Graph.is_completed_by(
  self,
  news: News,
  state: Int,
  alphabet: [Call],
  wants_states: Bool,
) -> Bool {
  0 <= state < @states.added.size and every call in alphabet {
    @has_effect(@states.added[state], call, wants_states)
      or news.has_effect(@states.added[state], call)
  }
}

pub proof fn extends_twice(first: Graph, second: Graph, third: Graph, length: Int, shorter: Int) {
  require second.extends(first, length), third.extends(second, shorter), shorter <= length
  claim third.extends(first, length)
}

pub proof fn stays_expanded(
  earlier: Graph,
  later: Graph,
  length: Int,
  first: Int,
  end: Int,
  alphabet: [Call],
  wants_states: Bool,
) {
  require later.extends(earlier, length), earlier.has_expanded(first, end, alphabet, wants_states)
  claim later.has_expanded(first, end, alphabet, wants_states)
}

proof fn news_completes(
  earlier: Graph,
  later: Graph,
  length: Int,
  news: News,
  state: Int,
  alphabet: [Call],
  wants_states: Bool,
) {
  require later.extends(earlier, length),
    earlier.is_completed_by(news, state, alphabet, wants_states)
  require every item in news.disagreements { later.found.has(item.0) }
  require not wants_states or every item in news.states { later.states.added.has(item.0) }
  claim later.has_expanded(state, state + 1, alphabet, wants_states)
}
