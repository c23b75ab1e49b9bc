// The text that the command prints.
import ./alphabet { NameCount, calls_over, truncate_sizes, write_sizes }
import ./call { ByteCount, Name, Verb }
import ./choice { Choice, Selection }
import ./disagreement { Disagreement, Example, Outcome }
import ./disk { block_size }
import ./draft { Draft, SetupPair }
import ./extent { Extent }
import ./file_system { Capacity }
import ./options { Setup }
import ./pair { Pair, Step }
import ./search { Search }
import ./survey { Finding, Section, Survey }
import ./topic { Topic }

const call_width = 18

// What the setups were compared over. A report repeats it, so that it can be passed on by itself.
pub data Scope { capacity: Capacity, name_count: NameCount, verbs: List<Verb> }

pub fn search_report(left: Setup, right: Setup, scope: Scope, search: Search) -> Text {
  // The search was of the volumes and the calls that the report says it was.
  proved require search.blank == Pair.blank(left, right, scope.capacity)
  proved require search.alphabet == calls_over(scope.name_count, scope.verbs)
  claim result.contains("Depth:  {search.depth},")
  claim result.contains(depth_line(Extent.of(search), search_work(search)))
  claim if search.is_cut_short() {
    result.contains("Limit:  Cut short by --max-states {search.max_states}.\n")
  }

  examples = search.examples()
  header =
    shared_header(scope, Extent.of(search), search_work(search), search.max_states, examples.size)
  by_topic = examples.group_by(example => Topic.of(example, left, right, scope.capacity))
  "{sides_lines(left, right)}{header}{topics_lines(by_topic)}"
}

pub fn survey_report(scope: Scope, survey: Survey) -> Text {
  proved require survey.capacity == scope.capacity
  proved require survey.alphabet == calls_over(scope.name_count, scope.verbs)
  claim result.contains(depth_line(survey.extent(), survey_work(survey)))
  claim if survey.extent().is_cut_short() {
    result.contains("Limit:  Cut short by --max-states {survey.max_states}.\n")
  }

  found = survey.sections.sum(section => section.findings.size)
  header = shared_header(scope, survey.extent(), survey_work(survey), survey.max_states, found)
  var body = ""
  for index, section in survey.sections { body.add(section_lines(index + 1, section, survey)) }
  "{allow_line(survey.draft)}{header}{body}"
}

fn search_work(search: Search) -> Text { "through {search.expanded.with_noun("state", "states")}" }
fn survey_work(survey: Survey) -> Text { "over {survey.pair_count().with_noun("pair", "pairs")}" }

fn allow_line(draft: Draft) -> Text {
  "Allow:  {spaced(Choice.all.map(choice => draft.allowed(choice)))}\n"
}

fn spaced(selections: [Selection]) -> Text { selections.map(each => "{each}").join(" ") }

fn sides_lines(left: Setup, right: Setup) -> Text { "Left:   {left}\nRight:  {right}\n" }

// Returns the lines that both kinds of report have, below those that say what was compared.
fn shared_header(scope: Scope, extent: Extent, work: Str, max_states: Int, found: Int) -> Text {
  limit = if extent.is_cut_short() { limit_line(max_states) } else { "" }
  "{scope_lines(scope)}{depth_line(extent, work)}{limit}{found_line(found)}"
}

fn scope_lines(scope: Scope) -> Text {
  blocks = scope.capacity.blocks.with_noun("block", "blocks")
  records = scope.capacity.records.with_noun("record", "records")
  """
    Free:   {blocks} of {block_size} bytes, and {records} if the design has them
    Names:  {Name.all[..scope.name_count].map(name => name.name).join(" ")}
    Calls:  {scope.verbs.map(verb => verb.name).join(" ")}
    Sizes:  {either(write_sizes)} for append and write, {either(truncate_sizes)} for truncate

    """
}

fn either(sizes: [ByteCount]) -> Text { sizes.map(size => "{size}").join(" or ") }

// `work` says how much was searched, as in "through 19 states".
fn depth_line(extent: Extent, work: Str) -> Text {
  claim result.starts_with("Depth:  {extent.depth()},")
  claim result.ends_with("longer sequences show nothing more.\n") == extent.is_exhausted

  beyond = beyond_depth(extent.is_exhausted, extent.has_tried_longer())

  // The last few letters are enough to tell that sentence from the others.
  prove beyond.ends_with("re.") == extent.is_exhausted
  "Depth:  {extent.depth()}, {work}. {beyond}\n"
}

table beyond_depth(is_exhausted: Bool, has_tried_longer: Bool) -> Str {
  true  | _     => "No new state was left, so longer sequences show nothing more."
  false | true  => "Only some longer sequences were tried."
  false | false => "Longer sequences weren't tried."
}

fn limit_line(max_states: Int) -> Text { "Limit:  Cut short by --max-states {max_states}.\n" }

fn found_line(count: Int) -> Text {
  "Found:  {count.with_noun("distinct disagreement", "distinct disagreements")}\n"
}

fn topics_lines(by_topic: Map<Topic, List<Example>>) -> Text {
  var text = "", number = 0
  for topic in Topic.all {
    examples = by_topic.get(topic) else continue
    number += 1
    text.add("\n{number}. {topic.question}\n")
    for index, example in examples { text.add(example_lines("{number}.{index + 1}", example)) }
  }

  text
}

fn section_lines(number: Int, section: Section, survey: Survey) -> Text {
  (left, right) = (section.rule_pair.left, section.rule_pair.right)
  var text = "\n{number}. {left.choice().name}: {left} or {right}\n"
  if section.findings.is_empty() { text.add("\n  None found.\n") }
  findings = section.findings.values().sorted_by(finding => {
    (finding.example.steps.size, heading(finding.example.disagreement))
  })

  for index, finding in findings {
    text.add(example_lines("{number}.{index + 1}", finding.example))
    text.add(rules_line(finding, section, survey.draft))
    text.add("    Replay: {replay_command(finding.pair, survey.capacity, finding.example)}\n")
  }

  text
}

fn rules_line(finding: Finding, section: Section, draft: Draft) -> Text {
  only_with = finding.seen_only_with(section.rule_pair, draft)
  if only_with.is_empty() { return "" }
  if section.can_tell_rules(finding) {
    "    Seen only with: {spaced(only_with)}\n"
  } else {
    "    Cut short before it could tell which rules this needs.\n"
  }
}

fn replay_command(pair: SetupPair, capacity: Capacity, example: Example) -> Text {
  free = "--blocks {capacity.blocks} --records {capacity.records}"
  calls = example.steps.map(step => "'{step.call}'").join(" ")
  "fsdiff replay --left {pair.left} --right {pair.right} {free} {calls}"
}

fn example_lines(label: Str, example: Example) -> Text {
  steps = example.steps.map(step => "      {step_line(step)}").join("")
  "\n  {label} {heading(example.disagreement)}\n{steps}"
}

fn heading(disagreement: Disagreement) -> Text {
  (left, right) = (disagreement.left, disagreement.right)
  if left != right {
    return "{disagreement.situation}: left {phrase(left)}, right {phrase(right)}"
  }

  difference = if left == :short_write { "write different parts" } else { "tell different things" }
  "{disagreement.situation}: they {difference}"
}

fn phrase(outcome: Outcome) -> Text {
  match outcome {
    :done | :told => "succeeds"
    :short_write => "writes part"
    :refused(reason) => "fails with {reason.name}"
  }
}

// Returns a line for a step, with one answer if the sides agree, and otherwise both.
pub fn step_line(step: Step) -> Text {
  answers = if step.is_agreed() { "{step.left}" } else { "left: {step.left} | right: {step.right}" }
  "{"{step.call}".pad_end(call_width)}{answers}\n"
}
