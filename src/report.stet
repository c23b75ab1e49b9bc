// The text that the command prints.
import ./alphabet { NameCount, calls_over, truncate_sizes, write_sizes }
import ./call { ByteCount, Name, Verb }
import ./disagreement { Disagreement, Example, Outcome }
import ./disk { block_size }
import ./file_system { Capacity }
import ./options { Setup }
import ./pair { Pair, Step }
import ./search { Search }
import ./topic { Topic }

const call_width = 18

// What was searched. A report repeats it, so that it can be passed on by itself.
pub data Scope {
  left: Setup,
  right: Setup,
  capacity: Capacity,
  name_count: NameCount,
  verbs: List<Verb>,
}

pub fn search_report(scope: Scope, search: Search) -> Text {
  // The search was of the volumes and the calls that the report says it was.
  proved require search.blank == Pair.blank(scope.left, scope.right, scope.capacity)
  proved require search.alphabet == calls_over(scope.name_count, scope.verbs)
  claim result.contains("Depth:  {search.depth},")
  claim result.contains(depth_line(search))

  examples = search.examples()
  count = examples.size.with_noun("distinct disagreement", "distinct disagreements")
  "{scope_lines(scope)}{depth_line(search)}Found:  {count}\n{grouped(examples, search.blank)}"
}

fn scope_lines(scope: Scope) -> Text {
  blocks = scope.capacity.blocks.with_noun("block", "blocks")
  records = scope.capacity.records.with_noun("record", "records")
  """
    Left:   {scope.left}
    Right:  {scope.right}
    Free:   {blocks} of {block_size} bytes, and {records} if the design has them
    Names:  {Name.all[..scope.name_count].map(name => name.name).join(" ")}
    Calls:  {scope.verbs.map(verb => verb.name).join(" ")}
    Sizes:  {either(write_sizes)} for append and write, {either(truncate_sizes)} for truncate

    """
}

fn either(sizes: [ByteCount]) -> Text { sizes.map(size => "{size}").join(" or ") }

fn depth_line(search: Search) -> Text {
  claim result.starts_with("Depth:  {search.depth},")
  claim result.ends_with("longer sequences show nothing more.\n") == search.is_exhausted()

  states = search.expanded.with_noun("state", "states")
  beyond = if search.is_exhausted() {
    "No new state was left, so longer sequences show nothing more."
  } else {
    "Longer sequences weren't tried."
  }

  "Depth:  {search.depth}, through {states}. {beyond}\n"
}

fn grouped(examples: [Example], blank: Pair) -> Text {
  var text = "", section = 0
  for topic in Topic.all {
    members = examples.filter(example => Topic.of(example, blank) == topic)
    if members.is_empty() { continue }
    section += 1
    text.add("\n{section}. {topic.question}\n")
    for index, example in members {
      text.add("\n  {section}.{index + 1} {heading(example.disagreement)}\n")
      for step in example.steps { text.add("      {step_line(step)}") }
    }
  }

  text
}

fn heading(disagreement: Disagreement) -> Text {
  (left, right) = (disagreement.left, disagreement.right)
  if left != right {
    return "{disagreement.situation}: left {phrase(left)}, right {phrase(right)}"
  }

  difference = if left == :short_write { "write different parts" } else { "tell different things" }
  "{disagreement.situation}: they {difference}"
}

fn phrase(outcome: Outcome) -> Text {
  match outcome {
    :done | :told => "succeeds"
    :short_write => "writes part"
    :refused(reason) => "fails with {reason.name}"
  }
}

// Returns a line for a step, with one answer if the sides agree, and otherwise both.
pub fn step_line(step: Step) -> Text {
  answers = if step.is_agreed() { "{step.left}" } else { "left: {step.left} | right: {step.right}" }
  "{"{step.call}".pad_end(call_width)}{answers}\n"
}
