// These tests run the real main on a simulated machine.
import server/scenarios { CommandResult, run_command, start_command }

fn with_tool(scene: fn()) { scenarios.run(main, autostart: false, scene) }

test "replay prints each answer, and goes on after a disagreement" with scenarios {
  expected = """
    mkdir a           ok
    stat a            directory
    create b          ok
    append b 40       left: error no_space | right: wrote 16
    cat b             left: [] | right: [16 data]

    """
  with_tool(() => {
    calls = "'mkdir a' 'stat a' 'create b' 'append b 40' 'cat b'"
    expect run_command("--left entries,full=refuse --blocks 2 replay {calls}")
      == CommandResult { stdout: expected }
  })
}

test "a wrong command line is refused" with scenarios {
  arguments = each(
    "replay",
    "replay 'create e'",
    "--left fat replay close",
    "--blocks 11 replay close",
    "--records 8 replay close",
  )
  with_tool(() => {
    outcome = run_command(arguments)
    expect outcome.exit_code == 2 and outcome.stdout == "" and outcome.stderr.starts_with("fsdiff")
  })
}

test "output that's lost is reported" with scenarios {
  with_tool(() => {
    process = start_command("replay close")
    process.close_output()
    expect process.wait_for_exit(1m) == 3
  })
}
