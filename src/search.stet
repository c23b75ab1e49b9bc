// Explores call sequences breadth first. States are expanded in the order they were found, so the
// first sequence that reaches a state or a disagreement is one of the shortest that do.
import parallel
import ./call { Call }
import ./disagreement { Disagreement, Example }
import ./pair { Pair }
import ./states { States }

// A call, by its position in the alphabet, made in a state.
data Move { state: u32, call: u16 }

// What one state leads to that wasn't known when its batch began.
data News { states: List<(Pair, Move)> = [], disagreements: List<(Disagreement, Move)> = [] }

type BatchSize = Int where it >= 1

pub type Search {
  blank: Pair,
  alphabet: List<Call>,
  states: States,
  // Item n is the move that first reached state n + 1.
  arrivals: List<Move> = [],
  found: Map<Disagreement, Move> = Map(),
  // Every sequence of up to this many calls has been tried.
  pub readonly depth: Size = 0,
  // Every call has been tried in this many of the states.
  pub readonly expanded: Size = 0,
}

pub fn Search.new(blank: Pair, alphabet: [Call]) -> Search {
  Search { blank, alphabet, states: States.new(blank.canonical()) }
}

// If no state is left to expand, no longer sequence can show anything new.
pub fn Search.is_exhausted(self) -> Bool { @expanded == @states.size() }

// Tries the sequences that are one call longer. Each batch of states is expanded on all cores,
// which only read the search. What they found is then recorded in order, on one, so the report is
// the same on any number of cores.
pub fn Search.deepen(edit self, batch_size: BatchSize = 1024) {
  level_end = @states.size()
  for first in @expanded..level_end by batch_size {
    batch = parallel.filled_by(min(batch_size, level_end - first), i => @expand(first + i))
    for news in batch { @record(news) }
  }

  @expanded = level_end
  @depth += 1
}

fn Search.expand(self, state: Size) -> News {
  before = @states.get(state)
  var news = News {}, pair = copy before
  for index, call in @alphabet {
    move = Move { state: u32(state), call: u16(index) }
    step = pair.perform(call)
    if not step.is_agreed() {
      disagreement = Disagreement.of(before, step)
      if not @found.has(disagreement) { news.disagreements.push((disagreement, move)) }
    } else if not step.left.may_follow_change() {
      continue  // Most calls end here, and the pair is ready for the next one as it is.
    } else if pair != before {
      reached = pair.canonical()
      if not @states.has(reached) { news.states.push((reached, move)) }
    }

    pair = copy before
  }

  news
}

fn Search.record(edit self, news: News) {
  for (disagreement, move) in news.disagreements { _ = @found.get_or_insert(disagreement, move) }
  for (pair, move) in news.states {
    if @states.add(pair) { @arrivals.push(move) }
  }
}

// Returns a shortest example of each disagreement, shortest first. Each is run again from blank
// volumes, so what's reported doesn't depend on the canonical form or the store.
pub fn Search.examples(self) -> List<Example> {
  @found.map((disagreement, move) => {
    example = Example.by_running(@blank, @calls_ending_with(move))
      else panic("a sequence that the search found doesn't reproduce")
    if example.disagreement != disagreement { panic("a sequence shows another disagreement") }
    example
  })
}

fn Search.calls_ending_with(self, last: Move) -> List<Call> {
  var calls: List<Call> = [@alphabet[last.call]], move = last
  while move.state != 0 {
    move = @arrivals[move.state - 1]
    calls.push(@alphabet[move.call])
  }

  calls.reverse()
  calls
}
