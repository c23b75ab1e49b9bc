import ./model { Model }
import ./options { Rules }
import ./pair { Step }
import ./scripts { capacity_of, example_between, random_calls, setup_of }

// Returns the question that a script's disagreement is listed under.
fn question_for(left: Str, right: Str, blocks: u8, script: Str) -> Str? {
  example = try example_between(left, right, script, blocks)
  Topic.of(example, setup_of(left), setup_of(right), capacity_of(blocks)).question
}

test "each topic's question fits its examples" {
  expect question_for("entries", "records", 2, "create a; link a b")
    == "Can a file have more than one name?"
  expect question_for("records,rename=refuse", "records", 2, "create a; create b; rename a b")
    == "What does rename do when the new name is taken?"
  expect question_for("records,unlink=revoke", "records", 2, "create a; open a; unlink a; read")
    == "What becomes of an open file that loses its last name?"
  expect question_for("entries", "records", 10, "create a; truncate a 81")
    == "How large can a file be?"
  expect question_for("records,full=refuse", "records", 2, "create a; append a 40")
    == "How much of a write goes in when it doesn't all fit, and what is the caller told?"
  expect question_for(
    "records,full=refuse",
    "records,full=spill",
    2,
    "create a; append a 40; cat a",
  ) == "What does a failed write leave behind?"
  expect question_for("entries", "records", 2, "create a; truncate a 33")
    == "What takes up space, and which calls can run out of it?"
}

test "a write that's cut short on a half-empty volume is about a file's size" {
  expect question_for("entries", "records", 10, "create a; append a 8; append a 40; append a 40")
    == Topic.file_size.question
}

test "two sides with the same largest file don't disagree about a file's size" {
  script = "create a; append a 8; append a 40; append a 40"
  expect question_for("records,full=refuse", "records", 10, script) == Topic.full_writes.question
}

test "space that only one side keeps for an unlinked file is about that file" {
  script = "create a; create b; append a 40; open a; unlink a; append b 40"
  expect question_for("records,unlink=revoke", "records", 4, script) == Topic.open_files.question
}

test "space that only one side lost to a failed write is about that write" {
  script = "create a; append a 40; append a 40; {each("mkdir b", "append a 8")}"
  expect question_for("records,full=refuse", "records,full=spill", 4, script)
    == Topic.failed_writes.question
}

// Only `records` has room, since it left a hole, so they'd disagree under either side's full rule.
test "a write that fails on one side and spills on the other can be about space" {
  script = "create a; truncate a 32; append a 40; cat a"
  expect question_for("entries", "records,full=spill", 2, script) == Topic.space.question
}

fn with_unlink_of(own: Rules, other: Rules) -> Rules { Rules { ..own, unlink: other.unlink } }
fn with_full_of(own: Rules, other: Rules) -> Rules { Rules { ..own, full: other.full } }

fn blank_with(model: Model, rules: Rules) -> Model {
  Model { setup: Setup { design: model.setup.design, rules }, capacity: model.capacity }
}

// Returns whether blank models agree on all the calls, once one adopts a rule of the other's. This
// doesn't use choice.stet, since the code that it checks does.
fn agree_with_one_rule(
  example: Example,
  left: Model,
  right: Model,
  adopt: fn(Rules, Rules) -> Rules,
) -> Bool {
  [left.setup.rules, right.setup.rules].any(agreed => {
    var first = blank_with(left, adopt(left.setup.rules, agreed))
    var second = blank_with(right, adopt(right.setup.rules, agreed))
    for step in example.steps {
      if first.perform(step.call) != second.perform(step.call) { return false }
    }

    true
  })
}

// Returns whether the two sides really differ on the topic's question, in a way that could lead to
// this example. The models are as its last step left them.
fn has_cause(topic: Topic, example: Example, left: Model, right: Model) -> Bool {
  step = example.steps[example.steps.size - 1]
  (left_rules, right_rules) = (left.setup.rules, right.setup.rules)
  answers = [step.left, step.right]
  full_rules = [left_rules.full, right_rules.full]
  designs_differ = left.setup.design != right.setup.design
  lacks_space = left.free_blocks() == 0 or right.free_blocks() == 0
  meets_size_limit = answers.has(:refused(:too_large))
    or (left.files + right.files).any(file => file.bytes.size > 80)
  looks_at_file = step.call is :stat(_) | :cat(_) | :read
  is_unlink_cause = agree_with_one_rule(example, left, right, with_unlink_of)
  is_full_cause = left_rules.full != right_rules.full
    and not is_unlink_cause
    and (not designs_differ or agree_with_one_rule(example, left, right, with_full_of))
  match topic {
    :links => step.call is :link(_, _) and designs_differ
    :replacing => step.call is :rename(_, _) and left_rules.rename != right_rules.rename
    :open_files => (left_rules.unlink != right_rules.unlink
        or (designs_differ and left_rules.unlink == :keep))
      and (is_unlink_cause or answers.any(each => each is :refused(:busy | :stale | :not_empty)))
    :file_size => designs_differ and meets_size_limit
    :full_writes =>
      is_full_cause and step.call is :append(_, _) | :write(_) and full_rules.has(:short)
    :failed_writes =>
      is_full_cause and full_rules.has(:spill) and (full_rules.has(:refuse) or looks_at_file)
    :space => designs_differ
      and not (is_unlink_cause or is_full_cause)
      and (answers.has(:refused(:no_space))
        or (step.call is :append(_, _) | :write(_) and lacks_space)
        or (looks_at_file and full_rules.has(:spill)))
  }
}

test "a topic only gets disagreements that have its cause" (
  left: Setup,
  right: Setup,
  capacity: Capacity,
  seed: u64,
) {
  blank = Pair.blank(left, right, capacity)
  var changes = List<Call>()
  var models = (Model { setup: left, capacity }, Model { setup: right, capacity })
  for call in random_calls(seed, 400) {
    var next = models
    step = Step { call, left: next.0.perform(call), right: next.1.perform(call) }
    if step.is_agreed() {
      if next != models { changes.push(call) }
      models = next
      continue
    }

    example =
      Example.by_running(blank, changes + [call]) else panic("the volumes differ from the models")
    expect has_cause(Topic.of(example, left, right, capacity), example, next.0, next.1)
  }
}
