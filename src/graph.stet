// The states and disagreements that a search has found, and the move that first led to each.
part proofs/graph

import parallel
import ./call { Call }
import ./disagreement { Disagreement }
import ./pair { Pair }
import ./sequence { reduced_effect }
import ./states { States }

// A call, by its position in the alphabet, made in a state.
pub data Move { state: u32, call: u16 }

// What one state leads to that wasn't known when it was expanded.
data News { states: List<(Pair, Move)> = [], disagreements: List<(Disagreement, Move)> = [] }

pub type Graph {
  pub readonly states: States,
  // Item n is the move that first reached state n + 1.
  arrivals: List<Move> = [],
  pub readonly found: Map<Disagreement, Move> = Map(),
  // How many calls lead to each state, by those moves.
  pub readonly distances: ProofOnly<List<Int>> = proof_only([0]),
}
  claim @distances.size == @states.added.size == @arrivals.size + 1 and @distances[0] == 0
  claim every n, move in @arrivals {
    move.state <= n and @distances[n + 1] == @distances[move.state] + 1
  }
  claim every n, distance in @distances { 0 <= distance <= n }
  claim every _, move in @found { move.state < @distances.size }

pub fn Graph.new(start: Pair) -> Graph {
  claim result.states.added == [start] and result.distances == [0] and result.found.size == 0

  Graph { states: States.new(start) }
}

// The graph has the disagreement that this call shows, or the state that it reaches if that's
// wanted.
pub spec fn Graph.has_effect(self, before: Pair, call: Call, wants_states: Bool) -> Bool {
  match reduced_effect(before, call) {
    some(:differs(disagreement)) => @found.has(disagreement)
    some(:agrees(after)) => not wants_states or @states.added.has(after)
    none => true
  }
}

// Nothing that the earlier graph had is changed, and nothing that's new is more than `length` calls
// from the start.
pub spec fn Graph.extends(self, earlier: Graph, length: Int) -> Bool {
  earlier.states.added.is_prefix_of(@states.added)
    and earlier.distances.is_prefix_of(@distances)
    and (every disagreement, move in earlier.found { @found.get(disagreement) == move })
    and (every n in earlier.distances.size..@distances.size { @distances[n] <= length })
    and (every disagreement, move in @found {
      earlier.found.has(disagreement) or @distances[move.state] < length
    })
}

fn Graph.expand(self, state: Size, alphabet: [Call], wants_states: Bool) -> News {
  claim result.is_from(state) and @is_completed_by(result, state, alphabet, wants_states)

  before = @states.get(state)
  var news = News {}, pair = copy before
  for index, call in alphabet {
    invariant pair == before and news.is_from(state)
    invariant every done in alphabet[..index] {
      @has_effect(before, done, wants_states) or news.has_effect(before, done)
    }

    move = Move { state: u32(state), call: u16(index) }
    step = pair.perform(call)
    if not step.is_agreed() {
      disagreement = Disagreement.of(before, step)
      if not @found.has(disagreement) { news.disagreements.push((disagreement, move)) }
    } else if not step.left.may_follow_change() {
      continue  // Most calls end here, and the pair is ready for the next one as it is.
    } else if wants_states and pair != before {
      reached = pair.canonical()
      if not @states.has(reached) { news.states.push((reached, move)) }
    }

    pair = copy before
  }

  news
}

fn Graph.record(edit self, news: News, wanted: Int, from: ProofOnly<Size>) {
  proved require from < @distances.size and news.is_from(from)
  claim @extends(old self, (old @distances)[from] + 1)
  claim every item in news.disagreements { @found.has(item.0) }
  claim @states.added.size <= max((old @states).added.size, wanted + 1)
  claim @states.added.size > wanted or every item in news.states { @states.added.has(item.0) }

  for (disagreement, move) in news.disagreements { _ = @found.get_or_insert(disagreement, move) }

  for (pair, move) in news.states {
    if @states.size() <= wanted and @states.add(pair) {
      @arrivals.push(move)
      @distances = proof_only(@distances + [@distances[move.state] + 1])
    }
  }
}

pub fn Graph.calls_ending_with(self, last: Move, alphabet: [Call]) -> List<Call> {
  proved require last.state < @distances.size
  claim result.size == @distances[last.state] + 1
  claim every call in result { alphabet.has(call) }

  var calls: List<Call> = [alphabet[last.call]], move = last
  while move.state != 0 {
    invariant calls.size + @distances[move.state] == @distances[last.state] + 1

    move = @arrivals[move.state - 1]
    calls.push(alphabet[move.call])
  }

  calls.reverse()
  calls
}

// Every call has been tried in the states from `first` up to `end`.
pub spec fn Graph.has_expanded(
  self,
  first: Int,
  end: Int,
  alphabet: [Call],
  wants_states: Bool,
) -> Bool {
  0 <= first and end <= @states.added.size and every state in first..end {
    every call in alphabet { @has_effect(@states.added[state], call, wants_states) }
  }
}

// Tries every call in `count` states from `first` on. They're expanded on all cores, which only
// read the graph. What they found is then recorded in order, on one, so the graph is the same on
// any number of cores.
//
// The caller will expand no more than `wanted` states in all. One more is enough to show that there
// are others, so none is stored after that.
pub fn Graph.expand_batch(
  edit self,
  first: Size,
  count: Size,
  alphabet: [Call],
  wanted: Int,
  length: ProofOnly<Int>,
) {
  proved require first + count <= @distances.size
  proved require every state in first..first + count { @distances[state] < length }
  claim @extends(old self, length)
  claim @states.added.size <= max((old @states).added.size, wanted + 1)
  claim @has_expanded(first, first + count, alphabet, @states.added.size <= wanted)

  wants_states = @states.size() <= wanted
  batch = parallel.filled_by(count, i => @expand(first + i, alphabet, wants_states))
  for i, news in batch {
    spec before = self
    spec reach = @distances[first + i] + 1
    @record(news, wanted, proof_only(first + i))
    spec has_all = @states.added.size <= wanted

    // Recording only adds to the graph, so the batch's earlier states stay expanded.
    proof extends_twice(old self, before, self, length, reach)
    proof stays_expanded(before, self, reach, first, first + i, alphabet, has_all)
    proof news_completes(old self, self, length, news, first + i, alphabet, has_all)
  }
}
