// What it means for a sequence of calls to show a disagreement. The search is proved against these
// definitions, and doesn't run them.
//
// To a proof, an optional result is none if the call doesn't return. That's the only reason why the
// ordinary functions here have one.
import ./call { Call }
import ./disagreement { Disagreement }
import ./pair { Pair }

pub type Effect = differs(Disagreement) | agrees(Pair)

// What a call does to the volumes as they are.
pub fn effect(before: Pair, call: Call) -> Effect? {
  var after = copy before
  step = after.perform(call)
  if step.left == step.right { :agrees(after) } else { :differs(Disagreement.of(before, step)) }
}

pub fn reduced(pair: Pair) -> Pair? { pair.canonical() }

// What a call does in a search, which puts whatever has changed in canonical form.
pub fn reduced_effect(before: Pair, call: Call) -> Effect? {
  plain = try effect(before, call)
  if plain is :agrees(after) and after != before { :agrees(after.canonical()) } else { plain }
}

// Where a search gets to by these calls, or none if the sides differ on one.
pub spec fn reached_reduced(start: Pair, calls: [Call]) -> Pair? {
  last = calls.last() else return start
  before = try reached_reduced(start, calls[..calls.size - 1])
  if reduced_effect(before, last) is some(:agrees(after)) { after } else { none }
}

// The disagreement that a search meets at the last of these calls, and no sooner.
pub spec fn shown_reduced(start: Pair, calls: [Call]) -> Disagreement? {
  last = try calls.last()
  before = try reached_reduced(start, calls[..calls.size - 1])
  if reduced_effect(before, last) is some(:differs(found)) { found } else { none }
}

pub spec fn is_over(alphabet: [Call], calls: [Call]) -> Bool {
  every call in calls { alphabet.has(call) }
}
