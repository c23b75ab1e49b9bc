import ./file_system { Capacity }
import ./records { Records }
import ./scripts { calls_in }

// Runs a script on a blank volume of two blocks, and returns its last few answers.
fn last_answers(count: Size, script: Str, rules: Rules = Rules {}) -> Text {
  var mount = Mount { files: Records.blank(Capacity { blocks: 2, records: 4 }), rules }
  answers = calls_in(script).map(call => "{mount.perform(call)}")
  answers.last_items(count).join("; ")
}

test last_answers {
  1, "create a/b"                                        => "error missing"
  1, "create a; create a/b"                              => "error not_directory"
  1, "create a; mkdir a"                                 => "error exists"
  2, "mkdir a; unlink a; open a"                         => "error is_directory; error is_directory"
  3, "mkdir a; create a/b; rmdir a; unlink a/b; rmdir a" => "error not_empty; ok; ok"
  1, "mkdir a; rename a a/b"                             => "error invalid"
  2, "mkdir a; create a/c; rename a b; list; list b"     => "[b]; [c]"
  2, "create a; append a 8; truncate a 20; link a b; stat b; cat b" => "file, size 20, links 2; [8 data, 12 zero]"
  2, "create a; link a b; rename a b; list"              => "ok; [a, b]"
  3, "create a; close; open a; open a"                   => "error not_open; ok; error already_open"
}

test "the rename option" {
  script = "create a; create b; mkdir c; mkdir d; rename a b; rename c d; list"
  expect last_answers(3, script, Rules { rename: :replace }) == "ok; ok; [b, d]"
  expect last_answers(3, script, Rules { rename: :files }) == "ok; error exists; [b, c, d]"
  expect last_answers(3, script, Rules { rename: :refuse })
    == "error exists; error exists; [a, b, c, d]"
}

test "the unlink option covers a file that rename replaces too" {
  removal = each("unlink a", "rename b a")
  script = "create a; create b; create c; append a 32; open a; {removal}; read; append c 1"
  expect last_answers(3, script, Rules { unlink: :keep }) == "ok; [32 data]; error no_space"
  expect last_answers(3, script, Rules { unlink: :revoke }) == "ok; error stale; wrote 1"
  expect last_answers(3, script, Rules { unlink: :refuse })
    == "error busy; [32 data]; error no_space"
}

test "closing a kept file frees its blocks" {
  expect last_answers(1, "create a; append a 32; open a; unlink a; close; mkdir a") == "ok"
}

test "the full option" {
  script = "create a; append a 40; cat a"
  expect last_answers(2, script, Rules { full: :short }) == "wrote 32; [32 data]"
  expect last_answers(2, script, Rules { full: :spill }) == "error no_space; [32 data]"
  expect last_answers(2, script, Rules { full: :refuse }) == "error no_space; []"
}
