// What makes two disagreements the same one, and the examples that show them.
import ./answer { Answer }
import ./call { Call }
import ./file_system { Refusal }
import ./pair { Pair, Step }
import ./situation { Situation }

// The kind of an answer, without its numbers, names and bytes.
pub type Outcome = done | short_write | told | refused(Refusal)

pub data Disagreement { situation: Situation, left: Outcome, right: Outcome }

// Describes a step whose answers differ. `before` is the pair that it was taken from, whose sides
// have agreed so far. So they have the same names, and either can tell the situation.
pub fn Disagreement.of(before: Pair, step: Step) -> Disagreement {
  Disagreement {
    situation: before.left.situation(step.call),
    left: outcome(step.call, step.left),
    right: outcome(step.call, step.right),
  }
}

fn outcome(call: Call, answer: Answer) -> Outcome {
  match answer {
    :ok => :done
    :refused(reason) => :refused(reason)
    :wrote(count) => if call is :append(_, asked) | :write(asked) and count < asked {
      :short_write
    } else {
      :done
    }
    :file(_, _) | :directory | :contents(_) | :listing(_) => :told
  }
}

// A sequence of calls that shows a disagreement. The only way to get one is to run its calls.
pub type Example {
  pub readonly setting_up: List<Step>,
  pub readonly last: Step,
  pub readonly disagreement: Disagreement,
}
  // The two sides answer every call alike, until they answer the last one differently.
  claim every step in @setting_up { step.left == step.right }
  claim @last.left != @last.right

// Runs the calls from the start, with nothing reduced or shared, and returns none unless the last
// call is the first on which the sides differ.
pub fn Example.by_running(blank: Pair, calls: [Call]) -> Example? {
  last_call = try calls.last()
  var pair = copy blank
  setting_up = pair.replay(calls[..calls.size - 1])
  before = pair
  last = pair.perform(last_call)
  if not setting_up.all(step => step.is_agreed()) or last.is_agreed() { return none }
  Example { setting_up, last, disagreement: Disagreement.of(before, last) }
}

pub fn Example.steps(self) -> List<Step> { @setting_up + [@last] }
