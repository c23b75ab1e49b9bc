// The two volumes that are being compared, which get the same calls.
import ./answer { Answer }
import ./call { Call }
import ./file_system { Capacity }
import ./options { Setup }
import ./sequence { follows, reached }
import ./volume { Volume }

pub data Pair { left: Volume, right: Volume }

// A call, and what each side answered.
pub data Step { call: Call, left: Answer, right: Answer }

pub fn Pair.blank(left: Setup, right: Setup, capacity: Capacity) -> Pair {
  Pair { left: Volume.blank(left, capacity), right: Volume.blank(right, capacity) }
}

pub fn Pair.perform(edit self, call: Call) -> Step {
  Step { call, left: @left.perform(call), right: @right.perform(call) }
}

pub fn Pair.replay(edit self, calls: [Call]) -> List<Step> {
  claim result.map(step => step.call) == calls
  claim follows(old self, calls, result)
  claim if reached(old self, calls) is some(pair) { self == pair }

  var steps = List<Step>()
  for at, call in calls {
    invariant if every step in steps { step.left == step.right } {
      reached(old self, calls[..at]) == self
    }

    invariant if reached(old self, calls[..at]) is some(pair) { self == pair }

    steps.push(@perform(call))
  }

  steps
}

// Returns what the calls would be answered, and leaves the pair as it is.
pub fn Pair.transcript(self, calls: [Call]) -> List<Step> {
  claim result.map(step => step.call) == calls
  claim follows(self, calls, result)

  var pair = copy self
  pair.replay(calls)
}

// Returns what the calls would make of the pair.
pub fn Pair.after(self, calls: [Call]) -> Pair {
  claim if reached(self, calls) is some(pair) { result == pair }

  var pair = copy self
  _ = pair.replay(calls)
  pair
}

pub fn Pair.canonical(self) -> Pair { Pair { left: @left.canonical(), right: @right.canonical() } }

pub fn Step.is_agreed(self) -> Bool { @left == @right }
