// What `fsdiff replay` prints.
import server/scenarios { CommandResult, run_command }
import /src/main { with_tool }

test "replay prints each answer, and goes on after a disagreement" with scenarios {
  expected = """
    mkdir a           ok
    stat a            directory
    create b          ok
    append b 40       left: error no_space | right: wrote 16
    cat b             left: [] | right: [16 data]

    """
  with_tool(() => {
    calls = "'mkdir a' 'stat a' 'create b' 'append b 40' 'cat b'"
    expect run_command("--left entries,full=refuse --blocks 2 replay {calls}")
      == CommandResult { stdout: expected }
  })
}

test "open checks its path, even while a file is open" with scenarios {
  expected = """
    create a          ok
    mkdir c           ok
    open a            ok
    open b            error missing
    open a/b          error not_directory
    open c            error is_directory
    open a            error already_open
    write 8           wrote 8
    close             ok
    cat a             [8 data]

    """
  with_tool(() => {
    arguments = "replay 'create a' 'mkdir c' 'open a' 'open b' 'open a/b' 'open c' 'open a' 'write 8' close 'cat a'"
    expect run_command(arguments) == CommandResult { stdout: expected }
  })
}
