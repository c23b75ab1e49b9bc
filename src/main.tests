// These tests run the real main on a simulated machine.
import server/scenarios { CommandResult, run_command, start_command }

pub fn with_tool(scene: fn()) { scenarios.run(main, autostart: false, scene) }

test "a wrong command line is refused" with scenarios {
  arguments = each(
    "replay",
    "replay 'create e'",
    "--left fat replay close",
    "--blocks 11 replay close",
    "--records 8 replay close",
    "search --depth 0",
    "search --names 0",
    "search --names 5",
    "search --without chmod",
  )
  with_tool(() => {
    outcome = run_command(arguments)
    expect outcome.exit_code == 2 and outcome.stdout == "" and outcome.stderr.starts_with("fsdiff")
  })
}

test "too many blocks are refused with the real limit" with scenarios {
  with_tool(() => {
    expect run_command("search --blocks 300").stderr
      == "fsdiff: --blocks must be 0 to 10 (see --help)\n"
  })
}

test "a number is taken if it's in range, and is otherwise told that range" (number: Int)
    with scenarios {
  (option, low, high) = each(("--blocks", 0, 10), ("--records", 0, 7), ("--names", 1, 4))
  with_tool(() => {
    outcome = run_command("search --depth 1 {option} {number}")
    if low <= number <= high {
      expect outcome.exit_code == 0
    } else {
      message = "fsdiff: {option} must be {low} to {high} (see --help)\n"
      expect outcome == CommandResult { exit_code: 2, stderr: message }
    }
  })
}

test "output that's lost is reported" with scenarios {
  arguments =
    each("replay close", "search --depth 1", "survey --depth 1", "--help", "search --help")
  with_tool(() => {
    process = start_command(arguments)
    process.close_output()
    expect process.wait_for_exit(1m) == 3
  })
}

test "a survey's wrong option is refused by name" with scenarios {
  (arguments, option) = each(
    ("survey --allow unlink=keep,spill", "--allow"),
    ("survey --allow size=short", "--allow"),
    ("survey --allow full=", "--allow"),
    ("survey --allow full=short,short", "--allow"),
    ("survey --allow full=short --allow full=spill", "--allow"),
    ("survey --allow full=short --allow design=entries --allow full=short", "--allow"),
    ("survey --left entries", "--left"),
    ("survey --right records", "--right"),
    ("--left entries survey", "--left"),
    ("--right entries survey", "--right"),
    ("survey --names 5", "--names"),
  )
  with_tool(() => {
    outcome = run_command("{arguments} --depth 1")
    expect outcome.exit_code == 2 and outcome.stdout == "" and outcome.stderr.contains(option)
  })
}

test "the help gives the setups that are used by default" with scenarios {
  with_tool(() => {
    help = run_command("--help").stdout
    expect help.contains("one file system ({usual_left} by default)\n")
    expect help.contains("the other ({usual_right} by default)\n")
  })
}

test "a limit that's never reached changes nothing" with scenarios {
  (command, limit) = (each("search", "survey"), each("9", "9223372036854775807"))
  with_tool(() => {
    unlimited = "{command} --names 1 --depth 3"
    expect run_command("{unlimited} --max-states {limit}") == run_command(unlimited)
  })
}

test "a wrong limit is refused by name" with scenarios {
  arguments = each(
    "search --max-states 0",
    "search --max-states -1",
    "search --max-states 1.5",
    "search --max-states 1,000",
    "search --max-states 9223372036854775808",
    "search --max-states",
    "survey --max-states 0",
    "survey --max-states many",
    "replay --max-states 5 'create a'",
  )
  with_tool(() => {
    outcome = run_command(arguments)
    expect outcome.exit_code == 2
      and outcome.stdout == ""
      and outcome.stderr.contains("--max-states")
  })
}
