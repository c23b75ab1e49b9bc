import ./mount { Mount }
import ./options { Rules }
import ./scripts { calls_in }

// Runs a script on a blank volume, and returns its last two answers.
fn last_answers(blocks: u8, script: Str) -> Text {
  var mount = Mount { files: Entries.blank(Capacity { blocks, records: 0 }), rules: Rules {} }
  calls_in(script).map(call => "{mount.perform(call)}").last_items(2).join("; ")
}

test "a file has one name" {
  expect last_answers(1, "create a; link a b; list") == "error unsupported; [a]"
}

test "a directory needs a block for its third entry, and keeps it" {
  expect last_answers(0, "create a; create b; create c") == "ok; error no_space"
  expect last_answers(1, "create a; create b; mkdir c; create c") == "error no_space; ok"
  expect last_answers(1, "create a; create b; create c; unlink c; append a 1")
    == "ok; error no_space"
}

test "a gap takes blocks, and old bytes don't come back" {
  expect last_answers(2, "create a; append a 20; truncate a 1; truncate a 32; truncate a 33; cat a")
    == "error no_space; [1 data, 31 zero]"
}

test "the open file is followed when its entry moves" {
  expect last_answers(2, "create a; mkdir b; open a; rename a b/c; create a; write 3; cat b/c")
    == "wrote 3; [3 data]"
}

test "an unlinked file's entry stays in its directory until it's closed" {
  unlinked = "mkdir a; create a/b; open a/b; unlink a/b"
  expect last_answers(1, "{unlinked}; list a; rmdir a") == "[]; error not_empty"
  expect last_answers(1, "{unlinked}; close; rmdir a") == "ok; ok"
}

test "a rename that runs out of space leaves its target alone" {
  script = "mkdir a; create a/a; create a/b; create b; open a/a; rename b a/a; list a"
  expect last_answers(1, script) == "error no_space; [a, b]"
}
