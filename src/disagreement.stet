// What makes two disagreements the same one, and the examples that show them.
import ./answer { Answer }
import ./call { Call }
import ./file_system { Refusal }
import ./pair { Pair, Step }
import ./sequence
import ./situation { Situation }

// The kind of an answer, without its numbers, names and bytes.
pub type Outcome = done | short_write | told | refused(Refusal)

pub data Disagreement { situation: Situation, left: Outcome, right: Outcome }

// Describes a step whose answers differ. `before` is the pair that it was taken from, whose sides
// have agreed so far. So they have the same names, and either can tell the situation.
pub fn Disagreement.of(before: Pair, step: Step) -> Disagreement {
  Disagreement {
    situation: before.left.situation(step.call),
    left: outcome(step.call, step.left),
    right: outcome(step.call, step.right),
  }
}

fn outcome(call: Call, answer: Answer) -> Outcome {
  match answer {
    :ok => :done
    :refused(reason) => :refused(reason)
    :wrote(count) => if call is :append(_, asked) | :write(asked) and count < asked {
      :short_write
    } else {
      :done
    }
    :file(_, _) | :directory | :contents(_) | :listing(_) => :told
  }
}

// A sequence of calls that shows a disagreement. The only way to get one is to run its calls.
pub type Example { pub readonly steps: List<Step>, pub readonly disagreement: Disagreement }
  // The two sides answer every call alike, until they answer the last one differently.
  claim @steps.size > 0
  claim every i, step in @steps { (step.left != step.right) == (i == @steps.size - 1) }

// Runs the calls from the start, with nothing reduced or shared, and returns none unless the last
// call is the first on which the sides differ.
pub fn Example.by_running(blank: Pair, calls: [Call]) -> Example? {
  claim if result is some(example) { example.is_reproduced_from(blank) }
  claim if result is some(example) { example.calls() == calls }

  // So the claims about what sequences show mean the same thing as a replay does.
  claim if result is some(example) { sequence.shown(blank, calls) == example.disagreement }

  steps = blank.transcript(calls)
  last = steps.find_where(step => not step.is_agreed()) else return none
  if last != steps.size - 1 { return none }

  Example { steps, disagreement: Disagreement.of(blank.after(calls[..last]), steps[last]) }
}

// Making the example's calls on this pair gives just the answers that the example shows, and its
// last call has the disagreement that the example names.
pub spec fn Example.is_reproduced_from(self, blank: Pair) -> Bool {
  calls = @calls()
  last = @steps.size - 1
  blank.transcript(calls) == @steps
    and @disagreement == Disagreement.of(blank.after(calls[..last]), @steps[last])
}

pub spec fn Example.calls(self) -> [Call] { @steps.map(step => step.call) }
