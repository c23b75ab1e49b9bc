// What `fsdiff replay` prints.
import server/scenarios { CommandResult, run_command }
import /src/main { with_tool }

test "replay prints each answer, and goes on after a disagreement" with scenarios {
  expected = """
    mkdir a           ok
    stat a            directory
    create b          ok
    append b 40       left: error no_space | right: wrote 16
    cat b             left: [] | right: [16 data]

    """
  with_tool(() => {
    calls = "'mkdir a' 'stat a' 'create b' 'append b 40' 'cat b'"
    expect run_command("--left entries,full=refuse --blocks 2 replay {calls}")
      == CommandResult { stdout: expected }
  })
}

test "open checks its path, even while a file is open" with scenarios {
  expected = """
    create a          ok
    mkdir c           ok
    open a            ok
    open b            error missing
    open a/b          error not_directory
    open c            error is_directory
    open a            error already_open
    write 8           wrote 8
    close             ok
    cat a             [8 data]

    """
  with_tool(() => {
    arguments = "replay 'create a' 'mkdir c' 'open a' 'open b' 'open a/b' 'open c' 'open a' 'write 8' close 'cat a'"
    expect run_command(arguments) == CommandResult { stdout: expected }
  })
}

test "a revoked handle is stale, and still has to be closed" with scenarios {
  expected = """
    create a          ok
    link a b          left: error unsupported | right: ok
    stat a            left: file, size 0, links 1 | right: file, size 0, links 2
    open a            ok
    unlink a          ok
    read              left: error stale | right: []
    create c          ok
    open c            error already_open
    close             ok
    close             error not_open
    list              left: [c] | right: [b, c]

    """
  with_tool(() => {
    calls = "'create a' 'link a b' 'stat a' 'open a' 'unlink a' read "
      + "'create c' 'open c' close close list"
    expect run_command("replay --left entries,unlink=revoke {calls}")
      == CommandResult { stdout: expected }
  })
}

test "the largest size is blamed before a full volume, and 0 bytes always fit" with scenarios {
  expected = """
    create a          ok
    append a 81       wrote 80
    append a 1        left: error no_space | right: error too_large
    append a 0        wrote 0
    truncate a 81     left: error no_space | right: error too_large
    truncate a 8      ok
    truncate a 24     ok
    cat a             [8 data, 16 zero]

    """
  with_tool(() => {
    calls = "'create a' 'append a 81' 'append a 1' 'append a 0' "
      + "'truncate a 81' 'truncate a 8' 'truncate a 24' 'cat a'"
    expect run_command("replay --blocks 5 {calls}") == CommandResult { stdout: expected }
  })
}

test "a rename to itself does nothing unless it's refused, and one into itself fails"
    with scenarios {
  expected = """
    mkdir a           ok
    rename a a/b      error invalid
    rename a a        left: ok | right: error exists
    create b          ok
    rename b b        ok
    rename b a/c      ok
    list a            [c]
    stat a            directory

    """
  with_tool(() => {
    calls = "'mkdir a' 'rename a a/b' 'rename a a' "
      + "'create b' 'rename b b' 'rename b a/c' 'list a' 'stat a'"
    expect run_command("replay --right records,rename=files {calls}")
      == CommandResult { stdout: expected }
  })
}
