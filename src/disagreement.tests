import ./file_system { Capacity }
import ./options { Setup }
import ./scripts { example_between, random_calls }

fn disagreement_for(left: Str, right: Str, script: Str) -> Text? {
  found = (try example_between(left, right, script)).disagreement
  "{found.situation}: {found.left} | {found.right}"
}

fn against_records(left: Str, script: Str) -> Text? { disagreement_for(left, "records", script) }

test "only a sequence whose last call is the first to differ is an example" {
  expect against_records("entries", "create a; link a b") is not none
  expect against_records("entries", "create a; stat a") is none
  expect against_records("entries", "create a; link a b; stat b") is none
}

test "names and sizes don't make a disagreement a different one" {
  expect against_records("entries", "create a; truncate a 33") is some(first)
    and against_records("entries", "mkdir b; create b/c; truncate b/c 80") == first
}

test "nor does reaching a file by its handle" {
  expect against_records("entries,full=refuse", "create a; append a 40") is some(first)
    and against_records("entries,full=refuse", "create a; open a; write 40") == first
}

test "cat is the same call as read" {
  reading = each("cat a", "open a; read")
  expect disagreement_for(
    "records,full=spill",
    "records,full=refuse",
    "create a; append a 40; {reading}",
  ) == "read on a file: told | told"
}

test "a rename to another name of the same file is a rename to itself" {
  expect against_records("records,rename=refuse", "create a; link a b; rename a b")
    == "rename from a file to itself: refused(exists) | done"
  expect against_records("records,rename=refuse", "create a; create b; rename a b")
    == "rename from a file to a file: refused(exists) | done"
}

test "a disagreement says what the call acted on, and how each side took it" {
  expect against_records("entries,rename=refuse", "create a; rename a a")
    == "rename from a file to itself: refused(exists) | done"
  expect against_records("entries,rename=files", "create a; mkdir b; create b/a; rename a b")
    == "rename from a file to a directory that isn't empty: refused(exists) | refused(is_directory)"
  expect against_records("entries,unlink=refuse", "create a; create b; open b; rename a b")
    == "rename from a file to an open file: refused(busy) | done"
  expect against_records("entries,unlink=revoke", "create a; open a; unlink a; write 40")
    == "write on a file: refused(stale) | short_write"
  expect against_records("entries,full=refuse", "create a; open a; write 40")
    == "write on a file: refused(no_space) | short_write"
  expect against_records("entries", "mkdir a; create a/a; open a/a; unlink a/a; rmdir a")
    == "rmdir on an empty directory: refused(not_empty) | done"
}

test "sides that have agreed so far tell the same situation" (
  left: Setup,
  right: Setup,
  capacity: Capacity,
  seed: u64,
) {
  var pair = Pair.blank(left, right, capacity)
  for call in random_calls(seed, 400) {
    expect pair.left.situation(call) == pair.right.situation(call)
    var next = pair
    if next.perform(call).is_agreed() { pair = next }
  }
}
