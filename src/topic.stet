// Groups disagreements by the question that a specification would have to answer to rule them out.
import ./disagreement { Disagreement }
import ./file_system { Refusal }

pub table Topic | question: Str {
  links         | "Can a file have more than one name?"
  replacing     | "What does rename do when the new name is taken?"
  open_files    | "What becomes of an open file that loses its last name?"
  file_size     | "How large can a file be?"
  full_writes   | "How much of a write goes in when space runs short, and what is the caller told?"
  failed_writes | "What does a failed write leave behind?"
  space         | "Which other calls can run out of space?"
}

pub fn Topic.of(disagreement: Disagreement) -> Topic {
  if has_refusal(disagreement, [:unsupported]) { return :links }

  // The sides have the same names, so only the rename option can make one say that a name is taken,
  // and only an unlinked file's entry can make one say that a directory isn't empty.
  if has_refusal(disagreement, [:exists]) { return :replacing }
  if has_refusal(disagreement, [:busy, :stale, :not_empty]) { return :open_files }
  if has_refusal(disagreement, [:too_large]) { return :file_size }
  if disagreement.situation.verb == :write { return :full_writes }

  // Files can only come to differ unnoticed if both sides failed a write.
  if disagreement.left == :told { return :failed_writes }
  :space
}

fn has_refusal(disagreement: Disagreement, reasons: [Refusal]) -> Bool {
  [disagreement.left, disagreement.right].any(side => side is :refused(why) and reasons.has(why))
}
