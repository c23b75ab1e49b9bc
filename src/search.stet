// Explores call sequences breadth first. States are expanded in the order they were found, so the
// first sequence that reaches a state or a disagreement is one of the shortest that do.
import parallel
import ./call { Call }
import ./disagreement { Disagreement, Example }
import ./pair { Pair }
import ./states { States }

// A call, by its position in the alphabet, made in a state.
data Move { state: u32, call: u16 }

// What one state leads to that wasn't known when its batch began.
data News { states: List<(Pair, Move)> = [], disagreements: List<(Disagreement, Move)> = [] }

pub type Depth = Int where it >= 1
type BatchSize = Int where it >= 1

pub type Search {
  blank: Pair,
  alphabet: List<Call>,
  states: States,
  // Item n is the move that first reached state n + 1.
  arrivals: List<Move> = [],
  found: Map<Disagreement, Move> = Map(),
  // Every sequence of up to this many calls has been tried.
  pub readonly depth: Size = 0,
  // Every call has been tried in this many of the states.
  pub readonly expanded: Size = 0,
}

// Tries every sequence of up to `max_depth` calls, and calls `on_progress` after each depth.
pub fn Search.run(
  blank: Pair,
  alphabet: [Call],
  max_depth: Depth,
  on_progress: fn(Search),
  batch_size: BatchSize = 1024,
) -> Search {
  // It only stops short of the depth that was asked for if there's nothing left to try.
  claim result.depth == max_depth or (result.depth < max_depth and result.is_exhausted())
  claim result.blank == blank

  var search = Search { blank, alphabet, states: States.new(blank.canonical()) }
  while search.depth < max_depth and not search.is_exhausted() {
    search.deepen(search.depth + 1 == max_depth, batch_size)
    on_progress(search)
  }

  search
}

// If no state is left to expand, no longer sequence can show anything new.
pub fn Search.is_exhausted(self) -> Bool { @expanded == @states.size() }

// Tries the sequences that are one call longer. Each batch of states is expanded on all cores,
// which only read the search. What they found is then recorded in order, on one, so the report is
// the same on any number of cores.
fn Search.deepen(edit self, is_last_level: Bool, batch_size: BatchSize) {
  level_end = @states.size()
  for first in @expanded..level_end by batch_size {
    // The last level reaches the most states, and none of them will be expanded. One is enough to
    // show that the search isn't exhausted.
    wants_states = not is_last_level or @states.size() == level_end
    count = min(batch_size, level_end - first)
    batch = parallel.filled_by(count, i => @expand(first + i, wants_states))
    for news in batch { @record(news) }
  }

  @expanded = level_end
  @depth += 1
}

fn Search.expand(self, state: Size, wants_states: Bool) -> News {
  before = @states.get(state)
  var news = News {}, pair = copy before
  for index, call in @alphabet {
    move = Move { state: u32(state), call: u16(index) }
    step = pair.perform(call)
    if not step.is_agreed() {
      disagreement = Disagreement.of(before, step)
      if not @found.has(disagreement) { news.disagreements.push((disagreement, move)) }
    } else if not step.left.may_follow_change() {
      continue  // Most calls end here, and the pair is ready for the next one as it is.
    } else if wants_states and pair != before {
      reached = pair.canonical()
      if not @states.has(reached) { news.states.push((reached, move)) }
    }

    pair = copy before
  }

  news
}

fn Search.record(edit self, news: News) {
  for (disagreement, move) in news.disagreements { _ = @found.get_or_insert(disagreement, move) }
  for (pair, move) in news.states {
    if @states.add(pair) { @arrivals.push(move) }
  }
}

pub fn Search.disagreement_count(self) -> Size { @found.size }

// Returns a shortest example of each disagreement, shortest first. Each is run again from blank
// volumes, so what's reported doesn't depend on the canonical form or the store.
pub fn Search.examples(self) -> List<Example> {
  claim result.size == @found.size
  claim every example in result { example.is_reproduced_from(@blank) }

  @found.map((disagreement, move) => {
    example = Example.by_running(@blank, @calls_ending_with(move))
      else panic("a sequence that the search found doesn't reproduce")
    if example.disagreement != disagreement { panic("a sequence shows another disagreement") }
    example
  })
}

fn Search.calls_ending_with(self, last: Move) -> List<Call> {
  var calls: List<Call> = [@alphabet[last.call]], move = last
  while move.state != 0 {
    move = @arrivals[move.state - 1]
    calls.push(@alphabet[move.call])
  }

  calls.reverse()
  calls
}
