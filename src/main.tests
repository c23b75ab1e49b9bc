// What all the commands share. Each command's own tests are in end_to_end/.
import server/scenarios { CommandResult, run_command, start_command }

// Lets the scene run the real main on a simulated machine.
pub fn with_tool(scene: fn()) { scenarios.run(main, autostart: false, scene) }

test "a wrong command line is refused, with the name of what's wrong" with scenarios {
  (arguments, name) = each(
    ("replay", "CALLS"),
    ("replay 'create e'", "CALLS"),
    ("--left fat replay close", "--left"),
    ("--blocks 11 replay close", "--blocks"),
    ("--records 8 replay close", "--records"),
    ("replay --max-states 5 'create a'", "--max-states"),
    ("search --blocks 11", "--blocks"),
    ("search --depth 0", "--depth"),
    ("search --names 0", "--names"),
    ("search --names 5", "--names"),
    ("search --without chmod", "--without"),
    ("search --max-states 0", "--max-states"),
    ("search --max-states -1", "--max-states"),
    ("search --max-states 1.5", "--max-states"),
    ("search --max-states 1,000", "--max-states"),
    ("search --max-states 9223372036854775808", "--max-states"),
    ("search --max-states", "--max-states"),
    ("survey --allow unlink=keep,spill --depth 1", "--allow"),
    ("survey --allow size=short --depth 1", "--allow"),
    ("survey --allow full= --depth 1", "--allow"),
    ("survey --allow full=short,short --depth 1", "--allow"),
    ("survey --allow full=short --allow full=spill --depth 1", "--allow"),
    ("survey --allow full=short --allow design=entries --allow full=short --depth 1", "--allow"),
    ("survey --left entries --depth 1", "--left"),
    ("survey --right records --depth 1", "--right"),
    ("--left entries survey --depth 1", "--left"),
    ("--right entries survey --depth 1", "--right"),
    ("survey --names 5 --depth 1", "--names"),
    ("survey --max-states 0", "--max-states"),
    ("survey --max-states many", "--max-states"),
  )
  with_tool(() => {
    outcome = run_command(arguments)
    expect outcome.exit_code == 2 and outcome.stdout == ""
    expect outcome.stderr.starts_with("fsdiff") and outcome.stderr.contains(name)
  })
}

test "too many blocks are refused with the real limit" with scenarios {
  with_tool(() => {
    expect run_command("search --blocks 300").stderr
      == "fsdiff: --blocks must be 0 to 10 (see --help)\n"
  })
}

test "a number is taken if it's in range, and is otherwise told that range" (number: Int)
    with scenarios {
  (option, low, high) = each(("--blocks", 0, 10), ("--records", 0, 7), ("--names", 1, 4))
  with_tool(() => {
    outcome = run_command("search --depth 1 {option} {number}")
    if low <= number <= high {
      expect outcome.exit_code == 0
    } else {
      message = "fsdiff: {option} must be {low} to {high} (see --help)\n"
      expect outcome == CommandResult { exit_code: 2, stderr: message }
    }
  })
}

test "the help gives the setups that are used by default" with scenarios {
  with_tool(() => {
    help = run_command("--help").stdout
    expect help.contains("one file system ({usual_left} by default)\n")
    expect help.contains("the other ({usual_right} by default)\n")
  })
}

test "a limit that's never reached changes nothing" with scenarios {
  (command, limit) = (each("search", "survey"), each("9", "9223372036854775807"))
  with_tool(() => {
    unlimited = "{command} --names 1 --depth 3"
    expect run_command("{unlimited} --max-states {limit}") == run_command(unlimited)
  })
}

test "output that's lost is reported" with scenarios {
  arguments =
    each("replay close", "search --depth 1", "survey --depth 1", "--help", "search --help")
  with_tool(() => {
    process = start_command(arguments)
    process.close_output()
    expect process.wait_for_exit(1m) == 3
  })
}
