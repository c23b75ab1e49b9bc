// These tests run the real main on a simulated machine.
import server/scenarios { CommandResult, run_command, start_command }

fn with_tool(scene: fn()) { scenarios.run(main, autostart: false, scene) }

test "replay prints each answer, and goes on after a disagreement" with scenarios {
  expected = """
    mkdir a           ok
    stat a            directory
    create b          ok
    append b 40       left: error no_space | right: wrote 16
    cat b             left: [] | right: [16 data]

    """
  with_tool(() => {
    calls = "'mkdir a' 'stat a' 'create b' 'append b 40' 'cat b'"
    expect run_command("--left entries,full=refuse --blocks 2 replay {calls}")
      == CommandResult { stdout: expected }
  })
}

test "search prints its scope, and the examples by topic" with scenarios {
  expected = """
    Left:   entries,rename=replace,unlink=refuse,full=short
    Right:  records,rename=replace,unlink=keep,full=short
    Free:   4 blocks of 16 bytes, and 4 records if the design has them
    Names:  a b
    Calls:  create mkdir unlink rmdir rename link stat cat list open read write close
    Sizes:  8 or 40 for append and write, 0 or 24 for truncate
    Depth:  3, through 19 states. Longer sequences weren't tried.
    Found:  2 distinct disagreements

    1. Can a file have more than one name?

      1.1 link from a file to a new name: left fails with unsupported, right succeeds
          create a          ok
          link a b          left: error unsupported | right: ok

    2. What becomes of an open file that loses its last name?

      2.1 unlink on an open file: left fails with busy, right succeeds
          create a          ok
          open a            ok
          unlink a          left: error busy | right: ok

    """
  with_tool(() => {
    scope = "--names 2 --depth 3 --without append --without truncate"
    expect run_command("search --left entries,unlink=refuse {scope}")
      == CommandResult { stdout: expected }
  })
}

test "a report gives its sizes, since others can show more" with scenarios {
  with_tool(() => {
    expect run_command("replay 'create a' 'truncate a 81'").stdout
      .contains("| right: error too_large")

    printed = run_command("search --names 1 --depth 2").stdout
    expect printed.contains("Found:  0 distinct")
    expect printed.contains("Sizes:  8 or 40 for append and write, 0 or 24 for truncate\n")
  })
}

test "the depth is stated even if nothing is found" with scenarios {
  with_tool(() => {
    expect run_command("search --depth 1").stdout.ends_with(
      "Depth:  1, through 1 state. Longer sequences weren't tried.\nFound:  0 distinct disagreements\n"
    )
  })
}

// The states are a blank volume, a closed file and an open one, and an open one that's unlinked.
test "a search that runs out of states says so, and at which depth" with scenarios {
  depth = each("4", "9223372036854775807")
  with_tool(() => {
    outcome = run_command(
      "search --left records --names 1 --blocks 0 --records 1 --without truncate --depth {depth}"
    )
    expect outcome.stdout.contains("Depth:  4, through 4 states. No new state was left,")
  })
}

test "a wrong command line is refused" with scenarios {
  arguments = each(
    "replay",
    "replay 'create e'",
    "--left fat replay close",
    "--blocks 11 replay close",
    "--records 8 replay close",
    "search --depth 0",
    "search --names 0",
    "search --names 5",
    "search --without chmod",
  )
  with_tool(() => {
    outcome = run_command(arguments)
    expect outcome.exit_code == 2 and outcome.stdout == "" and outcome.stderr.starts_with("fsdiff")
  })
}

test "too many blocks are refused with the real limit" with scenarios {
  with_tool(() => {
    expect run_command("search --blocks 300").stderr
      == "fsdiff: --blocks must be 0 to 10 (see --help)\n"
  })
}

test "a number is taken if it's in range, and is otherwise told that range" (number: Int)
    with scenarios {
  (option, low, high) = each(("--blocks", 0, 10), ("--records", 0, 7), ("--names", 1, 4))
  with_tool(() => {
    outcome = run_command("search --depth 1 {option} {number}")
    if low <= number <= high {
      expect outcome.exit_code == 0
    } else {
      message = "fsdiff: {option} must be {low} to {high} (see --help)\n"
      expect outcome == CommandResult { exit_code: 2, stderr: message }
    }
  })
}

test "output that's lost is reported" with scenarios {
  arguments = each("replay close", "search --depth 1", "--help", "search --help")
  with_tool(() => {
    process = start_command(arguments)
    process.close_output()
    expect process.wait_for_exit(1m) == 3
  })
}
