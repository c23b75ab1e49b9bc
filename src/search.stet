// Explores call sequences breadth first. States are expanded in the order they were found, so the
// first sequence that reaches a state or a disagreement is one of the shortest that do.
import ./call { Call }
import ./disagreement { Disagreement, Example }
import ./pair { Pair }
import ./states { States }

// A call, by its position in the alphabet, made in a state.
data Move { state: u32, call: u16 }

pub type Search {
  blank: Pair,
  alphabet: List<Call>,
  states: States,
  // Item n is the move that first reached state n + 1.
  arrivals: List<Move> = [],
  found: Map<Disagreement, Move> = Map(),
  // Every sequence of up to this many calls has been tried.
  pub readonly depth: Size = 0,
  // Every call has been tried in this many of the states.
  pub readonly expanded: Size = 0,
}

pub fn Search.new(blank: Pair, alphabet: [Call]) -> Search {
  Search { blank, alphabet, states: States.new(blank.canonical()) }
}

// If no state is left to expand, no longer sequence can show anything new.
pub fn Search.is_exhausted(self) -> Bool { @expanded == @states.size() }

// Tries the sequences that are one call longer.
pub fn Search.deepen(edit self) {
  level_end = @states.size()
  for state in @expanded..level_end { @expand(state) }
  @expanded = level_end
  @depth += 1
}

fn Search.expand(edit self, state: Size) {
  before = @states.get(state)
  for index in 0..@alphabet.size {
    move = Move { state: u32(state), call: u16(index) }
    var pair = copy before
    step = pair.perform(@alphabet[index])
    if not step.is_agreed() {
      _ = @found.get_or_insert(Disagreement.of(before, step), move)
    } else if pair != before and @states.add(pair.canonical()) {
      @arrivals.push(move)
    }
  }
}

// Returns a shortest example of each disagreement, shortest first. Each is run again from blank
// volumes, so what's reported doesn't depend on the canonical form or the store.
pub fn Search.examples(self) -> List<Example> {
  @found.map((disagreement, move) => {
    example = Example.by_running(@blank, @calls_ending_with(move))
      else panic("a sequence that the search found doesn't reproduce")
    if example.disagreement != disagreement { panic("a sequence shows another disagreement") }
    example
  })
}

fn Search.calls_ending_with(self, last: Move) -> List<Call> {
  var calls: List<Call> = [@alphabet[last.call]], move = last
  while move.state != 0 {
    move = @arrivals[move.state - 1]
    calls.push(@alphabet[move.call])
  }

  calls.reverse()
  calls
}
