// Groups disagreements by the question that a specification would have to answer to rule them out.
import ./call { Call }
import ./disagreement { Disagreement, Example }
import ./file_system { Refusal }
import ./options { Rules }
import ./pair { Pair, Step }

pub table Topic | question: Str {
  links         | "Can a file have more than one name?"
  replacing     | "What does rename do when the new name is taken?"
  open_files    | "What becomes of an open file that loses its last name?"
  file_size     | "How large can a file be?"
  full_writes   | "How much of a write goes in when it doesn't all fit, and what is the caller told?"
  failed_writes | "What does a failed write leave behind?"
  space         | "What takes up space, and which calls can run out of it?"
}

// `blank` is the pair that the example was run on.
pub fn Topic.of(example: Example, blank: Pair) -> Topic {
  disagreement = example.disagreement
  if has_refusal(disagreement, [:unsupported]) { return :links }

  // The sides have the same names, so only the rename option can make one say that a name is taken,
  // and only an unlinked file's entry can make one say that a directory isn't empty.
  if has_refusal(disagreement, [:exists]) { return :replacing }
  if has_refusal(disagreement, [:busy, :stale, :not_empty]) { return :open_files }

  // In all the rest, a side ran out of room, if only in an earlier write that both sides failed.
  // The answers don't say whether that's down to an option or to the designs.
  calls = example.steps.map(step => step.call)
  if is_settled_by(blank, calls, (own, agreed) => Rules { ..own, unlink: agreed.unlink }) {
    return :open_files
  }

  // Between two sides of one design, the full option is the only cause that's left.
  (left, right) = (blank.left.setup(), blank.right.setup())
  if left.design == right.design
      or is_settled_by(blank, calls, (own, agreed) => Rules { ..own, full: agreed.full }) {
    // Files can only come to differ unnoticed if both sides failed a write.
    if disagreement.left == :told { return :failed_writes }

    // `spill` and `refuse` give a write the same answer, and only differ in what it leaves.
    return if left.rules.full == :short or right.rules.full == :short {
      :full_writes
    } else {
      :failed_writes
    }
  }

  if has_refusal(disagreement, [:too_large]) { return :file_size }
  last = example.steps[example.steps.size - 1]
  if is_cut_at_largest_file(last, blank.after(calls)) { :file_size } else { :space }
}

// Returns whether the sides would answer all the calls alike if one adopted a rule of the other's.
fn is_settled_by(blank: Pair, calls: [Call], adopt: fn(Rules, Rules) -> Rules) -> Bool {
  [blank.left.rules(), blank.right.rules()].any(agreed => {
    var pair = copy blank
    pair.left.rules() = adopt(blank.left.rules(), agreed)
    pair.right.rules() = adopt(blank.right.rules(), agreed)
    pair.replay(calls).all(step => step.is_agreed())
  })
}

// A short count doesn't say what stopped the write, so the side that wrote less is asked again.
fn is_cut_at_largest_file(step: Step, after: Pair) -> Bool {
  (:wrote(left), :wrote(right)) = (step.left, step.right) else return false
  var shorter = if left < right { copy after.left } else { copy after.right }
  shorter.perform(step.call) == :refused(:too_large)
}

fn has_refusal(disagreement: Disagreement, reasons: [Refusal]) -> Bool {
  [disagreement.left, disagreement.right].any(side => side is :refused(why) and reasons.has(why))
}
