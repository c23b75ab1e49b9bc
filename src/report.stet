// The text that the command prints.
import ./alphabet { NameCount, calls_over, truncate_sizes, write_sizes }
import ./call { ByteCount, Name, Verb }
import ./disagreement { Disagreement, Example, Outcome }
import ./disk { block_size }
import ./file_system { Capacity }
import ./options { Setup }
import ./pair { Pair, Step }
import ./search { Search }
import ./topic { Topic }

const call_width = 18

// What the setups were compared over. A report repeats it, so that it can be passed on by itself.
pub data Scope { capacity: Capacity, name_count: NameCount, verbs: List<Verb> }

pub fn search_report(left: Setup, right: Setup, scope: Scope, search: Search) -> Text {
  // The search was of the volumes and the calls that the report says it was.
  proved require search.blank == Pair.blank(left, right, scope.capacity)
  proved require search.alphabet == calls_over(scope.name_count, scope.verbs)
  claim result.contains("Depth:  {search.depth},")
  claim result.contains(depth_line(search))

  examples = search.examples()
  searched = sides_lines(left, right) + scope_lines(scope)
  "{searched}{depth_line(search)}{found_line(examples.size)}{grouped(examples, search.blank)}"
}

fn sides_lines(left: Setup, right: Setup) -> Text { "Left:   {left}\nRight:  {right}\n" }

fn scope_lines(scope: Scope) -> Text {
  blocks = scope.capacity.blocks.with_noun("block", "blocks")
  records = scope.capacity.records.with_noun("record", "records")
  """
    Free:   {blocks} of {block_size} bytes, and {records} if the design has them
    Names:  {Name.all[..scope.name_count].map(name => name.name).join(" ")}
    Calls:  {scope.verbs.map(verb => verb.name).join(" ")}
    Sizes:  {either(write_sizes)} for append and write, {either(truncate_sizes)} for truncate

    """
}

fn either(sizes: [ByteCount]) -> Text { sizes.map(size => "{size}").join(" or ") }

fn depth_line(search: Search) -> Text {
  claim result.starts_with("Depth:  {search.depth},")
  claim result.ends_with("longer sequences show nothing more.\n") == search.is_exhausted()

  states = search.expanded.with_noun("state", "states")
  beyond = if search.is_exhausted() {
    "No new state was left, so longer sequences show nothing more."
  } else {
    "Longer sequences weren't tried."
  }

  "Depth:  {search.depth}, through {states}. {beyond}\n"
}

fn found_line(count: Int) -> Text {
  "Found:  {count.with_noun("distinct disagreement", "distinct disagreements")}\n"
}

fn grouped(examples: [Example], blank: Pair) -> Text {
  var text = "", section = 0
  for topic in Topic.all {
    members = examples.filter(example => Topic.of(example, blank) == topic)
    if members.is_empty() { continue }
    section += 1
    text.add("\n{section}. {topic.question}\n")
    for index, example in members { text.add(example_lines(section, index + 1, example)) }
  }

  text
}

fn example_lines(section: Int, number: Int, example: Example) -> Text {
  steps = example.steps.map(step => "      {step_line(step)}").join("")
  "\n  {section}.{number} {heading(example.disagreement)}\n{steps}"
}

fn heading(disagreement: Disagreement) -> Text {
  (left, right) = (disagreement.left, disagreement.right)
  if left != right {
    return "{disagreement.situation}: left {phrase(left)}, right {phrase(right)}"
  }

  difference = if left == :short_write { "write different parts" } else { "tell different things" }
  "{disagreement.situation}: they {difference}"
}

fn phrase(outcome: Outcome) -> Text {
  match outcome {
    :done | :told => "succeeds"
    :short_write => "writes part"
    :refused(reason) => "fails with {reason.name}"
  }
}

// Returns a line for a step, with one answer if the sides agree, and otherwise both.
pub fn step_line(step: Step) -> Text {
  answers = if step.is_agreed() { "{step.left}" } else { "left: {step.left} | right: {step.right}" }
  "{"{step.call}".pad_end(call_width)}{answers}\n"
}
