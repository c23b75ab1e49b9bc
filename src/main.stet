// fsdiff [OPTIONS] search
// fsdiff [OPTIONS] survey
// fsdiff [OPTIONS] replay CALL...
//
// Makes the same calls on two small file systems, and shows where their answers differ.
import cli
import io
import ./alphabet { NameCount, calls_over }
import ./call { Call, Verb }
import ./choice { Selection }
import ./draft { Draft }
import ./file_system { Capacity, DataBlocks, RecordCount }
import ./options { Setup }
import ./pair { Pair }
import ./report { Scope }
import ./search { Depth, Search, StateLimit, no_limit }
import ./survey { Survey }

const usual_left = Setup { design: :entries }
const usual_right = Setup { design: :records }

// Shows where two small file systems disagree. A SETUP is entries or records, and then any of
// ,rename=replace|files|refuse ,unlink=keep|revoke|refuse ,full=short|spill|refuse
data Arguments {
  // These have no defaults here, so that a survey can tell whether they were given.
  left: Setup?,  // one file system (entries,rename=replace,unlink=keep,full=short by default)
  right: Setup?,  // the other (records,rename=replace,unlink=keep,full=short by default)
  blocks: DataBlocks = 4,  // free 16-byte blocks on a blank volume
  records: RecordCount = 4,  // free records on a blank volume that has them
  command: Command,
}
  where command is not :survey(_, _) or left is none, "survey takes --allow, and not --left",
    command is not :survey(_, _) or right is none, "survey takes --allow, and not --right"

Arguments is cli.Cli {
  left as "--left SETUP", right as "--right SETUP", command as "COMMAND"
}

type Command =
  | search(SearchOptions)                // print a shortest example of each disagreement
  | survey(DraftOptions, SearchOptions)  // show what each choice causes (no --left or --right)
  | replay(calls: Calls)                 // make these calls on blank volumes, and print the answers

data SearchOptions {
  depth: Depth = 7,         // the most calls in a sequence
  names: NameCount = 3,     // how many of the names a, b, c and d to use
  without: List<Verb>,      // leave out this kind of call
  max_states: StateLimit?,  // stop each search once it has gone through this many states
}

SearchOptions is cli.Cli { without as "--without CALL" }

data DraftOptions {
  allow: List<Selection>,  // allow only these rules for design, rename, unlink or full
}
  where Set.of(allow.map(selection => selection.choice)).size == allow.size,
    "--allow gives a choice twice"

DraftOptions is cli.Cli { allow as "--allow CHOICE=RULE,RULE" }

type Calls = List<Call> where it.size > 0

// What the command line asks of each search, whether there's one or a survey of them.
data Plan { scope: Scope, max_depth: Depth, max_states: StateLimit }

fn run(arguments: Arguments) -> Text {
  // What's printed is a report of the search or the survey that was asked for.
  claim if arguments.command is :search(_) { report.search_report returned result }
  claim if arguments.command is :survey(_, _) { report.survey_report returned result }
  claim before report.survey_report(scope, survey) { arguments.asks_for_survey(scope, survey) }
  claim before report.search_report(left, right, scope, search) {
    arguments.asks_for_search(left, right, scope, search)
  }

  (left, right) = (arguments.left else usual_left, arguments.right else usual_right)
  capacity = Capacity { blocks: arguments.blocks, records: arguments.records }
  match arguments.command {
    :search(options) => run_search(left, right, Plan.of(capacity, options))
    :survey(draft, options) =>
      run_survey(Draft { selections: draft.allow }, Plan.of(capacity, options))
    :replay(calls) => run_replay(Pair.blank(left, right, capacity), calls)
  }
}

fn Plan.of(capacity: Capacity, options: SearchOptions) -> Plan {
  verbs = Verb.all.filter(verb => not options.without.has(verb))
  Plan {
    scope: Scope { capacity, name_count: options.names, verbs },
    max_depth: options.depth,
    max_states: options.max_states else no_limit,
  }
}

fn Plan.alphabet(self) -> List<Call> { calls_over(@scope.name_count, @scope.verbs) }

fn run_search(left: Setup, right: Setup, plan: Plan) -> Text {
  blank = Pair.blank(left, right, plan.scope.capacity)
  search = Search.run(blank, plan.alphabet(), plan.max_depth, show_progress, plan.max_states)
  report.search_report(left, right, plan.scope, search)
}

fn run_survey(draft: Draft, plan: Plan) -> Text {
  survey = Survey.run(draft, plan.scope.capacity, plan.alphabet(), plan.max_depth, plan.max_states)
  report.survey_report(plan.scope, survey)
}

fn run_replay(blank: Pair, calls: [Call]) -> Text {
  blank.transcript(calls).map(step => report.step_line(step)).join("")
}

// Each depth can take several times as long as the last, so someone who's watching sees how it
// grows.
fn show_progress(search: Search) {
  if not Terminal.is_terminal(:error) { return }
  Log.line("depth {search.depth}: states {search.expanded}, found {search.disagreement_count()}")
}

// Returns the exit code.
fn print(text: Str) -> u8 {
  io.write_stdout(text) catch e { return io.report(3, "fsdiff: output was lost: {e}") }
  0
}

fn main() -> u8 {
  arguments = cli.read<Arguments>("fsdiff", prints_help: false) catch e {
    if e.reason != :help { return cli.report(e) }
    return print(e.help.map(line => "{line}\n").join(""))
  }

  print(run(arguments))
}

// The terms that the claims use

spec fn Arguments.asks_for_search(
  self,
  left: Setup,
  right: Setup,
  scope: Scope,
  search: Search,
) -> Bool {
  @command is :search(asked)
    and left == (@left else usual_left)
    and right == (@right else usual_right)
    and search.blank.left.setup() == left
    and search.blank.right.setup() == right
    and @asks_for_scope(asked, scope)
    and search.reaches(asked.depth)
    and if asked.max_states is some(limit) {
      search.max_states == limit and search.expanded <= limit
    } else {
      not search.is_cut_short()
    }
}

spec fn Arguments.asks_for_survey(self, scope: Scope, survey: Survey) -> Bool {
  @command is :survey(draft, asked)
    and survey.draft.selections == draft.allow
    and @asks_for_scope(asked, scope)
    and survey.max_depth == asked.depth
    and if asked.max_states is some(limit) {
      survey.max_states == limit
    } else {
      not survey.extent().is_cut_short()
    }
}

spec fn Arguments.asks_for_scope(self, asked: SearchOptions, scope: Scope) -> Bool {
  scope.capacity.blocks == @blocks
    and scope.capacity.records == @records
    and scope.name_count == asked.names
    and every verb in Verb.all { scope.verbs.has(verb) != asked.without.has(verb) }
}
