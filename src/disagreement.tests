import ./file_system { Capacity }
import ./options { Setup }
import ./scripts { calls_in, random_calls }

// Returns what a script shows about entries, with these options, against plain records.
fn shown(options: Str, script: Str) -> Text? {
  shown_between("entries{options}", "records", script)
}

fn shown_between(left: Str, right: Str, script: Str) -> Text? {
  capacity = Capacity { blocks: 2, records: 4 }
  blank = Pair.blank(try Setup.read(left), try Setup.read(right), capacity)
  found = (try Example.by_running(blank, calls_in(script))).disagreement
  "{found.situation}: {found.left} | {found.right}"
}

test "only a sequence whose last call is the first to differ is an example" {
  expect shown("", "create a; link a b") is not none
  expect shown("", "create a; stat a") is none
  expect shown("", "create a; link a b; stat b") is none
}

test "names and sizes don't make a disagreement a different one" {
  expect shown("", "create a; truncate a 33") is some(first)
    and shown("", "mkdir b; create b/c; truncate b/c 80") == first
}

test "nor does reaching a file by its handle" {
  expect shown(",full=refuse", "create a; append a 40") is some(first)
    and shown(",full=refuse", "create a; open a; write 40") == first
}

test "cat is the same call as read" {
  reading = each("cat a", "open a; read")
  expect shown_between(
    "records,full=spill",
    "records,full=refuse",
    "create a; append a 40; {reading}",
  ) == "read on a file: told | told"
}

test "a rename to another name of the same file is a rename to itself" {
  expect shown_between("records,rename=refuse", "records", "create a; link a b; rename a b")
    == "rename from a file to itself: refused(exists) | done"
  expect shown_between("records,rename=refuse", "records", "create a; create b; rename a b")
    == "rename from a file to a file: refused(exists) | done"
}

test "a disagreement says what the call acted on, and how each side took it" {
  expect shown(",rename=refuse", "create a; rename a a")
    == "rename from a file to itself: refused(exists) | done"
  expect shown(",rename=files", "create a; mkdir b; create b/a; rename a b")
    == "rename from a file to a directory that isn't empty: refused(exists) | refused(is_directory)"
  expect shown(",unlink=refuse", "create a; create b; open b; rename a b")
    == "rename from a file to an open file: refused(busy) | done"
  expect shown(",unlink=revoke", "create a; open a; unlink a; write 40")
    == "write on a file: refused(stale) | short_write"
  expect shown(",full=refuse", "create a; open a; write 40")
    == "write on a file: refused(no_space) | short_write"
  expect shown("", "mkdir a; create a/a; open a/a; unlink a/a; rmdir a")
    == "rmdir on an empty directory: refused(not_empty) | done"
}

test "sides that have agreed so far tell the same situation" (
  left: Setup,
  right: Setup,
  capacity: Capacity,
  seed: u64,
) {
  var pair = Pair.blank(left, right, capacity)
  for call in random_calls(seed, 400) {
    expect pair.left.situation(call) == pair.right.situation(call)
    var next = pair
    if next.perform(call).is_agreed() { pair = next }
  }
}
