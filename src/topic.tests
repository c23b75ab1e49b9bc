import ./disagreement { Disagreement, Example }
import ./file_system { Capacity }
import ./options { Setup }
import ./pair { Pair }
import ./scripts { calls_in, random_calls }

// Returns the question that a script's disagreement is listed under.
fn question_for(left: Str, right: Str, blocks: u8, script: Str) -> Str? {
  capacity = Capacity { blocks, records: 4 }
  blank = Pair.blank(try Setup.read(left), try Setup.read(right), capacity)
  Topic.of((try Example.by_running(blank, calls_in(script))).disagreement).question
}

test "each topic's question fits its examples" {
  expect question_for("entries", "records", 2, "create a; link a b")
    == "Can a file have more than one name?"
  expect question_for("records,rename=refuse", "records", 2, "create a; create b; rename a b")
    == "What does rename do when the new name is taken?"
  expect question_for("records,unlink=revoke", "records", 2, "create a; open a; unlink a; read")
    == "What becomes of an open file that loses its last name?"
  expect question_for("entries", "records", 10, "create a; truncate a 81")
    == "How large can a file be?"
  expect question_for("records,full=refuse", "records", 2, "create a; append a 40")
    == "How much of a write goes in when space runs short, and what is the caller told?"
  expect question_for(
    "records,full=refuse",
    "records,full=spill",
    2,
    "create a; append a 40; cat a",
  ) == "What does a failed write leave behind?"
  expect question_for("entries", "records", 2, "create a; truncate a 33")
    == "Which other calls can run out of space?"
}

test "a write that's cut short on a half-empty volume is about a file's size" {
  expect question_for("entries", "records", 10, "create a; append a 8; append a 40; append a 40")
    == Topic.file_size.question
}

test "two sides with the same largest file don't disagree about a file's size" {
  script = "create a; append a 8; append a 40; append a 40"
  expect question_for("records,full=refuse", "records", 10, script) == Topic.full_writes.question
}

test "space that only one side keeps for an unlinked file is about that file" {
  script = "create a; create b; append a 40; open a; unlink a; append b 40"
  expect question_for("records,unlink=revoke", "records", 4, script) == Topic.open_files.question
}

test "space that only one side lost to a failed write is about that write" {
  script = "create a; append a 40; append a 40; {each("mkdir b", "append a 8")}"
  expect question_for("records,full=refuse", "records,full=spill", 4, script)
    == Topic.failed_writes.question
}

test "a topic only gets disagreements that have its cause" (
  left: Setup,
  right: Setup,
  capacity: Capacity,
  seed: u64,
) {
  var pair = Pair.blank(left, right, capacity)
  for call in random_calls(seed, 400) {
    var next = pair
    step = next.perform(call)
    if step.is_agreed() {
      pair = next
      continue
    }

    found = Disagreement.of(pair, step)
    designs_differ = left.design != right.design
    expect match Topic.of(found) {
      :links => call is :link(_, _) and designs_differ
      :replacing => call is :rename(_, _) and left.rules.rename != right.rules.rename
      :open_files =>
        left.rules.unlink != right.rules.unlink or (designs_differ and left.rules.unlink == :keep)
      :file_size => left.design == :records or right.design == :records
      :full_writes => found.left is :short_write | :refused(:no_space)
        or found.right is :short_write | :refused(:no_space)
      :failed_writes => left.rules.full == :spill or right.rules.full == :spill
      :space => step.left == :refused(:no_space) or step.right == :refused(:no_space)
    }
  }
}
