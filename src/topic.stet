// Groups disagreements by the question that a specification would have to answer to rule them out.
import ./call { Call }
import ./choice { Choice }
import ./disagreement { Disagreement, Example, Outcome }
import ./file_system { Capacity, Refusal }
import ./options { FullRule, Setup }
import ./pair { Pair }

pub table Topic | question: Str {
  links         | "Can a file have more than one name?"
  replacing     | "What does rename do when the new name is taken?"
  open_files    | "What becomes of an open file that loses its last name?"
  file_size     | "How large can a file be?"
  full_writes   | "How much of a write goes in when it doesn't all fit, and what is the caller told?"
  failed_writes | "What does a failed write leave behind?"
  space         | "What takes up space, and which calls can run out of it?"
}

// The example was run on blank volumes that have these setups and this capacity.
pub fn Topic.of(example: Example, left: Setup, right: Setup, capacity: Capacity) -> Topic {
  if topic_of_refusal(example.disagreement) is some(topic) { return topic }

  // In all the rest, a side ran out of room, if only in an earlier write that both sides failed.
  calls = example.steps.map(step => step.call)
  match cause_of_shortage(calls, left, right, capacity) {
    :unlink_rule => :open_files
    :full_rule => write_topic(example.disagreement.left, left.rules.full, right.rules.full)
    :designs => {
      after = Pair.blank(left, right, capacity).after(calls)
      if meets_size_limit(example, after) { :file_size } else { :space }
    }
  }
}

// Returns the topic if a side's error is enough to tell it.
fn topic_of_refusal(disagreement: Disagreement) -> Topic? {
  if has_refusal(disagreement, [:unsupported]) { return :links }

  // The sides have the same names, so only the rename option can make one say that a name is taken,
  // and only an unlinked file's entry can make one say that a directory isn't empty.
  if has_refusal(disagreement, [:exists]) { return :replacing }
  if has_refusal(disagreement, [:busy, :stale, :not_empty]) { return :open_files }
  none
}

// Why running out of room made two sides disagree.
type Cause = unlink_rule | full_rule | designs

// The answers don't tell the cause, so the calls are tried again with other rules.
fn cause_of_shortage(calls: [Call], left: Setup, right: Setup, capacity: Capacity) -> Cause {
  if is_settled_by(:unlink, calls, left, right, capacity) { return :unlink_rule }

  // Between two sides of one design, the full option is the only cause that's left.
  if left.design == right.design { return :full_rule }
  if is_settled_by(:full, calls, left, right, capacity) { :full_rule } else { :designs }
}

// Returns whether the sides would answer all the calls alike if both had one's rule for the choice.
fn is_settled_by(
  choice: Choice,
  calls: [Call],
  left: Setup,
  right: Setup,
  capacity: Capacity,
) -> Bool {
  [choice.rule_in(left), choice.rule_in(right)].any(rule => {
    blank = Pair.blank(rule.applied_to(left), rule.applied_to(right), capacity)
    blank.transcript(calls).all(step => step.is_agreed())
  })
}

// Picks between the two questions about writes, for an example that the full rules cause.
table write_topic(left_outcome: Outcome, left: FullRule, right: FullRule) -> Topic {
  // Files can only come to differ unnoticed if both sides failed a write.
  :told | _      | _      => :failed_writes
  _     | :short | _      => :full_writes
  _     | _      | :short => :full_writes
  // `spill` and `refuse` give a write the same answer, and only differ in what it leaves.
  _     | _      | _      => :failed_writes
}

// Returns whether the last call failed or wrote less because of the largest size. `after` is the
// pair as the example leaves it.
fn meets_size_limit(example: Example, after: Pair) -> Bool {
  if has_refusal(example.disagreement, [:too_large]) { return true }

  // A short count doesn't say what stopped the write, so the side that wrote less is asked again.
  last = example.steps[example.steps.size - 1]
  (:wrote(left), :wrote(right)) = (last.left, last.right) else return false
  var shorter = if left < right { copy after.left } else { copy after.right }
  shorter.perform(last.call) == :refused(:too_large)
}

fn has_refusal(disagreement: Disagreement, reasons: [Refusal]) -> Bool {
  [disagreement.left, disagreement.right].any(side => side is :refused(why) and reasons.has(why))
}
