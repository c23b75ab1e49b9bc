// fsdiff [OPTIONS] replay CALL...
//
// Makes the same calls on two small file systems, and shows where their answers differ.
import cli
import io
import ./call { Call }
import ./file_system { Capacity, DataBlocks, RecordCount }
import ./options { Setup }
import ./pair { Pair }
import ./report

// Shows where two small file systems disagree. A SETUP is a design, entries or records, and then
// any of ",rename=replace|files|refuse", ",unlink=keep|revoke|refuse" and
// ",full=short|spill|refuse".
data Arguments {
  left: Setup = Setup { design: :entries },   // one file system
  right: Setup = Setup { design: :records },  // the other
  blocks: DataBlocks = 4,                     // free 16-byte blocks on a blank volume
  records: RecordCount = 4,                   // free records on a blank volume that has them
  command: Command,
}

Arguments is cli.Cli {
  left as "--left SETUP", right as "--right SETUP", command as "COMMAND"
}

type Command =
  | replay(calls: Calls)  // make these calls on blank volumes, and print the answers

type Calls = List<Call> where it.size > 0

fn run(arguments: Arguments) -> Text {
  capacity = Capacity { blocks: arguments.blocks, records: arguments.records }
  var pair = Pair.blank(arguments.left, arguments.right, capacity)
  match arguments.command {
    :replay(calls) => pair.replay(calls).map(step => report.step_line(step)).join("")
  }
}

fn main() -> u8 {
  arguments = cli.read<Arguments>("fsdiff") catch e { return cli.report(e) }
  io.write_stdout(run(arguments)) catch e { return io.report(3, "fsdiff: output was lost: {e}") }
  0
}
