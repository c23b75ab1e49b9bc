// What it means for a sequence of calls to show a disagreement. The search is proved against these
// definitions, and doesn't run them.
//
// To a proof, an optional result is none if the call doesn't return. That's the only reason why the
// ordinary functions here have one.
import ./call { Call }
import ./disagreement { Disagreement }
import ./pair { Pair, Step }

pub type Effect = differs(Disagreement) | agrees(Pair)

// What a call does to the volumes as they are.
pub fn effect(before: Pair, call: Call) -> Effect? {
  var after = copy before
  step = after.perform(call)
  if step.left == step.right { :agrees(after) } else { :differs(Disagreement.of(before, step)) }
}

// What the calls make of the volumes, or none if the sides differ on one.
pub spec fn reached(blank: Pair, calls: [Call]) -> Pair? {
  last = calls.last() else return blank
  before = try reached(blank, calls[..calls.size - 1])
  if effect(before, last) is some(:agrees(after)) { after } else { none }
}

// The disagreement that the calls show, if the last is the first on which the sides differ.
pub spec fn shown(blank: Pair, calls: [Call]) -> Disagreement? {
  last = try calls.last()
  before = try reached(blank, calls[..calls.size - 1])
  if effect(before, last) is some(:differs(found)) { found } else { none }
}

pub fn step_from(before: Pair, call: Call) -> Step? {
  var after = copy before
  after.perform(call)
}

// Up to the first that the sides differ on, these are the steps that the calls take.
pub spec fn follows(blank: Pair, calls: [Call], steps: [Step]) -> Bool {
  steps.size <= calls.size and every i, step in steps {
    if every earlier in steps[..i] { earlier.left == earlier.right } {
      reached(blank, calls[..i]) is some(before) and step_from(before, calls[i]) == step
    }
  }
}

pub fn reduced(pair: Pair) -> Pair? { pair.canonical() }

// What a call does in a search, which puts whatever has changed in canonical form.
pub fn reduced_effect(before: Pair, call: Call) -> Effect? {
  plain = try effect(before, call)
  if plain is :agrees(after) and after != before { :agrees(after.canonical()) } else { plain }
}

// Where a search gets to by these calls, or none if the sides differ on one.
pub spec fn reached_reduced(start: Pair, calls: [Call]) -> Pair? {
  last = calls.last() else return start
  before = try reached_reduced(start, calls[..calls.size - 1])
  if reduced_effect(before, last) is some(:agrees(after)) { after } else { none }
}

// The disagreement that a search meets at the last of these calls, and no sooner.
pub spec fn shown_reduced(start: Pair, calls: [Call]) -> Disagreement? {
  last = try calls.last()
  before = try reached_reduced(start, calls[..calls.size - 1])
  if reduced_effect(before, last) is some(:differs(found)) { found } else { none }
}

// Returns whether the call does the same to the pair's canonical form as to the pair. That this is
// always true is only tested, and it's all that the proofs take for granted about the designs.
pub fn is_faithful(pair: Pair, call: Call) -> Bool? {
  expected: Effect = match try effect(pair, call) {
    :agrees(after) => :agrees(after.canonical())
    :differs(found) => :differs(found)
  }

  (try reduced_effect(pair.canonical(), call)) == expected
}

// The canonical form is faithful at each of these calls.
pub spec fn stays_faithful(blank: Pair, calls: [Call]) -> Bool {
  last = calls.last() else return true
  earlier = calls[..calls.size - 1]
  stays_faithful(blank, earlier)
    and (if reached(blank, earlier) is some(pair) { is_faithful(pair, last) == true } else { true })
}

// So a search, which only meets canonical forms, sees what the real volumes would show.
pub proof fn search_sees_it(blank: Pair, start: Pair, calls: [Call]) {
  require reduced(blank) == start, stays_faithful(blank, calls)
  claim if reached(blank, calls) is some(pair) {
    reduced(pair) is some(form) and reached_reduced(start, calls) == form
  }

  claim if shown(blank, calls) is some(found) { shown_reduced(start, calls) == found }

  if calls.size > 0 { search_sees_it(blank, start, calls[..calls.size - 1]) }
}

// A list has room for 2^48 items, but a proof's lists have no limit. So a lemma has to require this
// before it can use a claim about every list of calls. It rules out nothing that could be run.
pub spec fn fits_in_list(calls: [Call]) -> Bool { calls.size <= 1 << 48 }

pub spec fn is_over(alphabet: [Call], calls: [Call]) -> Bool {
  every call in calls { alphabet.has(call) }
}

// The calls are from the alphabet, and show a disagreement on the real volumes. The canonical form
// is faithful along the way, which is the part that's only tested.
pub spec fn can_be_found(blank: Pair, alphabet: [Call], calls: [Call]) -> Bool {
  is_over(alphabet, calls) and shown(blank, calls) is not none and stays_faithful(blank, calls)
}
