// These tests run the real main on a simulated machine.
import server/scenarios { CommandResult, run_command, start_command }

pub fn with_tool(scene: fn()) { scenarios.run(main, autostart: false, scene) }

test "a wrong command line is refused" with scenarios {
  arguments = each(
    "replay",
    "replay 'create e'",
    "--left fat replay close",
    "--blocks 11 replay close",
    "--records 8 replay close",
    "search --depth 0",
    "search --names 0",
    "search --names 5",
    "search --without chmod",
  )
  with_tool(() => {
    outcome = run_command(arguments)
    expect outcome.exit_code == 2 and outcome.stdout == "" and outcome.stderr.starts_with("fsdiff")
  })
}

test "too many blocks are refused with the real limit" with scenarios {
  with_tool(() => {
    expect run_command("search --blocks 300").stderr
      == "fsdiff: --blocks must be 0 to 10 (see --help)\n"
  })
}

test "a number is taken if it's in range, and is otherwise told that range" (number: Int)
    with scenarios {
  (option, low, high) = each(("--blocks", 0, 10), ("--records", 0, 7), ("--names", 1, 4))
  with_tool(() => {
    outcome = run_command("search --depth 1 {option} {number}")
    if low <= number <= high {
      expect outcome.exit_code == 0
    } else {
      message = "fsdiff: {option} must be {low} to {high} (see --help)\n"
      expect outcome == CommandResult { exit_code: 2, stderr: message }
    }
  })
}

test "output that's lost is reported" with scenarios {
  arguments =
    each("replay close", "search --depth 1", "survey --depth 1", "--help", "search --help")
  with_tool(() => {
    process = start_command(arguments)
    process.close_output()
    expect process.wait_for_exit(1m) == 3
  })
}

fn allowing(selections: Str) -> Text { selections.words().map(each => "--allow {each}").join(" ") }

test "a survey shows what one choice causes, and how to replay it" with scenarios {
  expected = """
    Allow:  design=entries rename=replace unlink=keep,revoke full=short
    Free:   0 blocks of 16 bytes, and 4 records if the design has them
    Names:  a b
    Calls:  create mkdir unlink rmdir rename link append truncate stat cat list open read close
    Sizes:  8 or 40 for append and write, 0 or 24 for truncate
    Depth:  5, over 1 pair. No new state was left, so longer sequences show nothing more.
    Found:  2 distinct disagreements

    1. unlink: keep or revoke

      1.1 read on a file: left succeeds, right fails with stale
          create a          ok
          open a            ok
          unlink a          ok
          read              left: [] | right: error stale
        Replay: fsdiff replay --left entries,rename=replace,unlink=keep,full=short --right entries,rename=replace,unlink=revoke,full=short --blocks 0 --records 4 'create a' 'open a' 'unlink a' 'read'

      1.2 create on a new name: left fails with no_space, right succeeds
          create a          ok
          create b          ok
          open a            ok
          unlink a          ok
          create a          left: error no_space | right: ok
        Replay: fsdiff replay --left entries,rename=replace,unlink=keep,full=short --right entries,rename=replace,unlink=revoke,full=short --blocks 0 --records 4 'create a' 'create b' 'open a' 'unlink a' 'create a'

    """
  with_tool(() => {
    draft = allowing("design=entries rename=replace unlink=keep,revoke full=short")
    scope = "--blocks 0 --names 2 --depth 5 --without write"
    expect run_command("survey {draft} {scope}") == CommandResult { stdout: expected }
  })
}

test "a survey has a section for every two rules, even if it finds nothing" with scenarios {
  expected = """
    Allow:  design=entries,records rename=replace,files,refuse unlink=keep,revoke,refuse full=short,spill,refuse
    Free:   4 blocks of 16 bytes, and 4 records if the design has them
    Names:  a
    Calls:  create mkdir unlink rmdir rename link append truncate stat cat list open read write close
    Sizes:  8 or 40 for append and write, 0 or 24 for truncate
    Depth:  3, over 189 pairs. Longer sequences weren't tried.
    Found:  12 distinct disagreements

    1. design: entries or records

      None found.

    2. rename: replace or files

      2.1 rename from a directory to itself: left succeeds, right fails with exists
          mkdir a           ok
          rename a a        left: ok | right: error exists
        Replay: fsdiff replay --left entries,rename=replace,unlink=keep,full=short --right entries,rename=files,unlink=keep,full=short --blocks 4 --records 4 'mkdir a' 'rename a a'

      2.2 rename from a directory to a directory that isn't empty: left fails with not_empty, right fails with exists
          mkdir a           ok
          mkdir a/a         ok
          rename a/a a      left: error not_empty | right: error exists
        Replay: fsdiff replay --left entries,rename=replace,unlink=keep,full=short --right entries,rename=files,unlink=keep,full=short --blocks 4 --records 4 'mkdir a' 'mkdir a/a' 'rename a/a a'

      2.3 rename from a file to a directory that isn't empty: left fails with is_directory, right fails with exists
          mkdir a           ok
          create a/a        ok
          rename a/a a      left: error is_directory | right: error exists
        Replay: fsdiff replay --left entries,rename=replace,unlink=keep,full=short --right entries,rename=files,unlink=keep,full=short --blocks 4 --records 4 'mkdir a' 'create a/a' 'rename a/a a'

    3. rename: replace or refuse

      3.1 rename from a directory to itself: left succeeds, right fails with exists
          mkdir a           ok
          rename a a        left: ok | right: error exists
        Replay: fsdiff replay --left entries,rename=replace,unlink=keep,full=short --right entries,rename=refuse,unlink=keep,full=short --blocks 4 --records 4 'mkdir a' 'rename a a'

      3.2 rename from a file to itself: left succeeds, right fails with exists
          create a          ok
          rename a a        left: ok | right: error exists
        Replay: fsdiff replay --left entries,rename=replace,unlink=keep,full=short --right entries,rename=refuse,unlink=keep,full=short --blocks 4 --records 4 'create a' 'rename a a'

      3.3 rename from a directory to a directory that isn't empty: left fails with not_empty, right fails with exists
          mkdir a           ok
          mkdir a/a         ok
          rename a/a a      left: error not_empty | right: error exists
        Replay: fsdiff replay --left entries,rename=replace,unlink=keep,full=short --right entries,rename=refuse,unlink=keep,full=short --blocks 4 --records 4 'mkdir a' 'mkdir a/a' 'rename a/a a'

      3.4 rename from a file to a directory that isn't empty: left fails with is_directory, right fails with exists
          mkdir a           ok
          create a/a        ok
          rename a/a a      left: error is_directory | right: error exists
        Replay: fsdiff replay --left entries,rename=replace,unlink=keep,full=short --right entries,rename=refuse,unlink=keep,full=short --blocks 4 --records 4 'mkdir a' 'create a/a' 'rename a/a a'

    4. rename: files or refuse

      4.1 rename from a file to itself: left succeeds, right fails with exists
          create a          ok
          rename a a        left: ok | right: error exists
        Replay: fsdiff replay --left entries,rename=files,unlink=keep,full=short --right entries,rename=refuse,unlink=keep,full=short --blocks 4 --records 4 'create a' 'rename a a'

    5. unlink: keep or revoke

      None found.

    6. unlink: keep or refuse

      6.1 unlink on an open file: left succeeds, right fails with busy
          create a          ok
          open a            ok
          unlink a          left: ok | right: error busy
        Replay: fsdiff replay --left entries,rename=replace,unlink=keep,full=short --right entries,rename=replace,unlink=refuse,full=short --blocks 4 --records 4 'create a' 'open a' 'unlink a'

    7. unlink: revoke or refuse

      7.1 unlink on an open file: left succeeds, right fails with busy
          create a          ok
          open a            ok
          unlink a          left: ok | right: error busy
        Replay: fsdiff replay --left entries,rename=replace,unlink=revoke,full=short --right entries,rename=replace,unlink=refuse,full=short --blocks 4 --records 4 'create a' 'open a' 'unlink a'

    8. full: short or spill

      8.1 write on a file: left writes part, right fails with no_space
          create a          ok
          append a 40       wrote 40
          append a 40       left: wrote 24 | right: error no_space
        Replay: fsdiff replay --left entries,rename=replace,unlink=keep,full=short --right entries,rename=replace,unlink=keep,full=spill --blocks 4 --records 4 'create a' 'append a 40' 'append a 40'

    9. full: short or refuse

      9.1 write on a file: left writes part, right fails with no_space
          create a          ok
          append a 40       wrote 40
          append a 40       left: wrote 24 | right: error no_space
        Replay: fsdiff replay --left entries,rename=replace,unlink=keep,full=short --right entries,rename=replace,unlink=keep,full=refuse --blocks 4 --records 4 'create a' 'append a 40' 'append a 40'

    10. full: spill or refuse

      None found.

    """
  with_tool(() => {
    expect run_command("survey --names 1 --depth 3") == CommandResult { stdout: expected }
  })
}

test "a survey ignores the order typed, and states its deepest search" with scenarios {
  expected = """
    Allow:  design=entries,records rename=refuse unlink=refuse full=short,refuse
    Free:   1 block of 16 bytes, and 1 record if the design has them
    Names:  a
    Calls:  create unlink rmdir rename append truncate stat cat list open read write close
    Sizes:  8 or 40 for append and write, 0 or 24 for truncate
    Depth:  6, over 4 pairs. No new state was left, so longer sequences show nothing more.
    Found:  2 distinct disagreements

    1. design: entries or records

      1.1 truncate on a file: left fails with no_space, right succeeds
          create a          ok
          truncate a 24     left: error no_space | right: ok
        Replay: fsdiff replay --left entries,rename=refuse,unlink=refuse,full=short --right records,rename=refuse,unlink=refuse,full=short --blocks 1 --records 1 'create a' 'truncate a 24'

    2. full: short or refuse

      2.1 write on a file: left writes part, right fails with no_space
          create a          ok
          append a 40       left: wrote 16 | right: error no_space
        Replay: fsdiff replay --left entries,rename=refuse,unlink=refuse,full=short --right entries,rename=refuse,unlink=refuse,full=refuse --blocks 1 --records 1 'create a' 'append a 40'

    """
  with_tool(() => {
    draft = allowing("full=refuse,short unlink=refuse rename=refuse")
    scope = "--blocks 1 --records 1 --names 1 --depth 30 --without link --without mkdir"
    expect run_command("survey {draft} {scope}") == CommandResult { stdout: expected }
  })
}

test "a survey says which other rules a disagreement was seen with" with scenarios {
  expected = """
    Allow:  design=entries,records rename=replace unlink=keep full=short,refuse
    Free:   3 blocks of 16 bytes, and 4 records if the design has them
    Names:  a
    Calls:  create unlink rmdir rename append truncate stat cat list open read write close
    Sizes:  8 or 40 for append and write, 0 or 24 for truncate
    Depth:  6, over 4 pairs. Longer sequences weren't tried.
    Found:  6 distinct disagreements

    1. design: entries or records

      1.1 write on a file: left fails with no_space, right succeeds
          create a          ok
          truncate a 24     ok
          append a 40       left: error no_space | right: wrote 40
        Replay: fsdiff replay --left entries,rename=replace,unlink=keep,full=refuse --right records,rename=replace,unlink=keep,full=refuse --blocks 3 --records 4 'create a' 'truncate a 24' 'append a 40'

      1.2 write on a file: left writes part, right succeeds
          create a          ok
          truncate a 24     ok
          append a 40       left: wrote 24 | right: wrote 40
        Seen only with: full=short
        Replay: fsdiff replay --left entries,rename=replace,unlink=keep,full=short --right records,rename=replace,unlink=keep,full=short --blocks 3 --records 4 'create a' 'truncate a 24' 'append a 40'

      1.3 write on a file: they write different parts
          create a          ok
          truncate a 24     ok
          append a 8        wrote 8
          append a 40       left: wrote 16 | right: wrote 32
        Seen only with: full=short
        Replay: fsdiff replay --left entries,rename=replace,unlink=keep,full=short --right records,rename=replace,unlink=keep,full=short --blocks 3 --records 4 'create a' 'truncate a 24' 'append a 8' 'append a 40'

      1.4 truncate on a file: left fails with no_space, right succeeds
          create a          ok
          append a 40       wrote 40
          open a            ok
          unlink a          ok
          create a          ok
          truncate a 24     left: error no_space | right: ok
        Replay: fsdiff replay --left entries,rename=replace,unlink=keep,full=short --right records,rename=replace,unlink=keep,full=short --blocks 3 --records 4 'create a' 'append a 40' 'open a' 'unlink a' 'create a' 'truncate a 24'

      1.5 write on a file: left fails with no_space, right writes part
          create a          ok
          truncate a 24     ok
          append a 8        wrote 8
          append a 8        wrote 8
          append a 8        wrote 8
          append a 40       left: error no_space | right: wrote 16
        Seen only with: full=short
        Replay: fsdiff replay --left entries,rename=replace,unlink=keep,full=short --right records,rename=replace,unlink=keep,full=short --blocks 3 --records 4 'create a' 'truncate a 24' 'append a 8' 'append a 8' 'append a 8' 'append a 40'

    2. full: short or refuse

      2.1 write on a file: left writes part, right fails with no_space
          create a          ok
          append a 40       wrote 40
          append a 40       left: wrote 8 | right: error no_space
        Replay: fsdiff replay --left entries,rename=replace,unlink=keep,full=short --right entries,rename=replace,unlink=keep,full=refuse --blocks 3 --records 4 'create a' 'append a 40' 'append a 40'

    """
  with_tool(() => {
    draft = allowing("rename=replace unlink=keep full=short,refuse")
    scope = "--blocks 3 --names 1 --depth 6 --without link --without mkdir"
    expect run_command("survey {draft} {scope}") == CommandResult { stdout: expected }
  })
}

test "a survey of a single setup is its header alone" with scenarios {
  expected = """
    Allow:  design=records rename=files unlink=keep full=spill
    Free:   4 blocks of 16 bytes, and 4 records if the design has them
    Names:  a b c
    Calls:  create mkdir unlink rmdir rename link append truncate stat cat list open read write close
    Sizes:  8 or 40 for append and write, 0 or 24 for truncate
    Depth:  0, over 0 pairs. No new state was left, so longer sequences show nothing more.
    Found:  0 distinct disagreements

    """
  with_tool(() => {
    draft = allowing("design=records rename=files unlink=keep full=spill")
    expect run_command("survey {draft}") == CommandResult { stdout: expected }
  })
}

test "a survey's wrong option is refused by name" with scenarios {
  (arguments, option) = each(
    ("survey --allow unlink=keep,spill", "--allow"),
    ("survey --allow size=short", "--allow"),
    ("survey --allow full=", "--allow"),
    ("survey --allow full=short,short", "--allow"),
    ("survey --allow full=short --allow full=spill", "--allow"),
    ("survey --allow full=short --allow design=entries --allow full=short", "--allow"),
    ("survey --left entries", "--left"),
    ("survey --right records", "--right"),
    ("--left entries survey", "--left"),
    ("--right entries survey", "--right"),
    ("survey --names 5", "--names"),
  )
  with_tool(() => {
    outcome = run_command("{arguments} --depth 1")
    expect outcome.exit_code == 2 and outcome.stdout == "" and outcome.stderr.contains(option)
  })
}

test "the help gives the setups that are used by default" with scenarios {
  with_tool(() => {
    help = run_command("--help").stdout
    expect help.contains("one file system ({usual_left} by default)\n")
    expect help.contains("the other ({usual_right} by default)\n")
  })
}

test "a survey says once that its searches were cut short" with scenarios {
  expected = """
    Allow:  design=entries rename=replace,files unlink=keep full=short,refuse
    Free:   4 blocks of 16 bytes, and 4 records if the design has them
    Names:  a b c
    Calls:  create mkdir unlink rmdir rename link append truncate stat cat list open read write close
    Sizes:  8 or 40 for append and write, 0 or 24 for truncate
    Depth:  3, over 4 pairs. Longer sequences weren't tried.
    Limit:  Cut short by --max-states 49.
    Found:  6 distinct disagreements

    1. rename: replace or files

      1.1 rename from a directory to itself: left succeeds, right fails with exists
          mkdir a           ok
          rename a a        left: ok | right: error exists
        Replay: fsdiff replay --left entries,rename=replace,unlink=keep,full=short --right entries,rename=files,unlink=keep,full=short --blocks 4 --records 4 'mkdir a' 'rename a a'

      1.2 rename from a directory to a directory that isn't empty: left fails with not_empty, right fails with exists
          mkdir a           ok
          mkdir a/a         ok
          rename a/a a      left: error not_empty | right: error exists
        Replay: fsdiff replay --left entries,rename=replace,unlink=keep,full=short --right entries,rename=files,unlink=keep,full=short --blocks 4 --records 4 'mkdir a' 'mkdir a/a' 'rename a/a a'

      1.3 rename from a directory to an empty directory: left succeeds, right fails with exists
          mkdir a           ok
          mkdir b           ok
          rename a b        left: ok | right: error exists
        Replay: fsdiff replay --left entries,rename=replace,unlink=keep,full=short --right entries,rename=files,unlink=keep,full=short --blocks 4 --records 4 'mkdir a' 'mkdir b' 'rename a b'

      1.4 rename from a file to a directory that isn't empty: left fails with is_directory, right fails with exists
          mkdir a           ok
          create a/a        ok
          rename a/a a      left: error is_directory | right: error exists
        Replay: fsdiff replay --left entries,rename=replace,unlink=keep,full=short --right entries,rename=files,unlink=keep,full=short --blocks 4 --records 4 'mkdir a' 'create a/a' 'rename a/a a'

      1.5 rename from a file to an empty directory: left fails with is_directory, right fails with exists
          create a          ok
          mkdir b           ok
          rename a b        left: error is_directory | right: error exists
        Replay: fsdiff replay --left entries,rename=replace,unlink=keep,full=short --right entries,rename=files,unlink=keep,full=short --blocks 4 --records 4 'create a' 'mkdir b' 'rename a b'

    2. full: short or refuse

      2.1 write on a file: left writes part, right fails with no_space
          create a          ok
          append a 40       wrote 40
          append a 40       left: wrote 24 | right: error no_space
        Replay: fsdiff replay --left entries,rename=replace,unlink=keep,full=short --right entries,rename=replace,unlink=keep,full=refuse --blocks 4 --records 4 'create a' 'append a 40' 'append a 40'

    """
  with_tool(() => {
    draft = allowing("design=entries rename=replace,files unlink=keep full=short,refuse")
    expect run_command("survey {draft} --max-states 49") == CommandResult { stdout: expected }
  })
}

test "each of a survey's pairs has the whole limit to itself" with scenarios {
  expected = """
    Allow:  design=entries,records rename=files,refuse unlink=keep full=short
    Free:   4 blocks of 16 bytes, and 4 records if the design has them
    Names:  a b c
    Calls:  create mkdir unlink rmdir rename link append truncate stat cat list open read write close
    Sizes:  8 or 40 for append and write, 0 or 24 for truncate
    Depth:  3, over 4 pairs. Longer sequences weren't tried.
    Found:  4 distinct disagreements

    1. design: entries or records

      1.1 link from a file to a new name: left fails with unsupported, right succeeds
          create a          ok
          link a b          left: error unsupported | right: ok
        Replay: fsdiff replay --left entries,rename=files,unlink=keep,full=short --right records,rename=files,unlink=keep,full=short --blocks 4 --records 4 'create a' 'link a b'

    2. rename: files or refuse

      2.1 rename from a file to itself: left succeeds, right fails with exists
          create a          ok
          rename a a        left: ok | right: error exists
        Replay: fsdiff replay --left entries,rename=files,unlink=keep,full=short --right entries,rename=refuse,unlink=keep,full=short --blocks 4 --records 4 'create a' 'rename a a'

      2.2 rename from a directory to a file: left fails with not_directory, right fails with exists
          create a          ok
          mkdir b           ok
          rename b a        left: error not_directory | right: error exists
        Replay: fsdiff replay --left entries,rename=files,unlink=keep,full=short --right entries,rename=refuse,unlink=keep,full=short --blocks 4 --records 4 'create a' 'mkdir b' 'rename b a'

      2.3 rename from a file to a file: left succeeds, right fails with exists
          create a          ok
          create b          ok
          rename a b        left: ok | right: error exists
        Replay: fsdiff replay --left entries,rename=files,unlink=keep,full=short --right entries,rename=refuse,unlink=keep,full=short --blocks 4 --records 4 'create a' 'create b' 'rename a b'

    """
  with_tool(() => {
    draft = allowing("rename=files,refuse unlink=keep full=short")
    expect run_command("survey {draft} --depth 3 --max-states 52")
      == CommandResult { stdout: expected }
  })
}

test "a limit that's never reached changes nothing" with scenarios {
  (command, limit) = (each("search", "survey"), each("9", "9223372036854775807"))
  with_tool(() => {
    unlimited = "{command} --names 1 --depth 3"
    expect run_command("{unlimited} --max-states {limit}") == run_command(unlimited)
  })
}

test "a wrong limit is refused by name" with scenarios {
  arguments = each(
    "search --max-states 0",
    "search --max-states -1",
    "search --max-states 1.5",
    "search --max-states 1,000",
    "search --max-states 9223372036854775808",
    "search --max-states",
    "survey --max-states 0",
    "survey --max-states many",
    "replay --max-states 5 'create a'",
  )
  with_tool(() => {
    outcome = run_command(arguments)
    expect outcome.exit_code == 2
      and outcome.stdout == ""
      and outcome.stderr.contains("--max-states")
  })
}

test "a survey that's cut short doesn't blame the design that got further" with scenarios {
  expected = """
    Allow:  design=entries,records rename=replace unlink=keep,revoke full=short
    Free:   4 blocks of 16 bytes, and 4 records if the design has them
    Names:  a b c
    Calls:  create mkdir unlink rmdir rename link append truncate stat cat list open read write close
    Sizes:  8 or 40 for append and write, 0 or 24 for truncate
    Depth:  3, over 4 pairs. Only some longer sequences were tried.
    Limit:  Cut short by --max-states 100.
    Found:  10 distinct disagreements

    1. design: entries or records

      1.1 link from a file to a new name: left fails with unsupported, right succeeds
          create a          ok
          link a b          left: error unsupported | right: ok
        Replay: fsdiff replay --left entries,rename=replace,unlink=keep,full=short --right records,rename=replace,unlink=keep,full=short --blocks 4 --records 4 'create a' 'link a b'

      1.2 create on a new name: left fails with no_space, right succeeds
          create a          ok
          mkdir b           ok
          append a 40       wrote 40
          create c          left: error no_space | right: ok
        Replay: fsdiff replay --left entries,rename=replace,unlink=keep,full=short --right records,rename=replace,unlink=keep,full=short --blocks 4 --records 4 'create a' 'mkdir b' 'append a 40' 'create c'

      1.3 mkdir on a new name: left fails with no_space, right succeeds
          create a          ok
          create b          ok
          append a 40       wrote 40
          mkdir c           left: error no_space | right: ok
        Replay: fsdiff replay --left entries,rename=replace,unlink=keep,full=short --right records,rename=replace,unlink=keep,full=short --blocks 4 --records 4 'create a' 'create b' 'append a 40' 'mkdir c'

      1.4 truncate on a file: left fails with no_space, right succeeds
          create a          ok
          create b          ok
          append a 40       wrote 40
          truncate b 24     left: error no_space | right: ok
        Replay: fsdiff replay --left entries,rename=replace,unlink=keep,full=short --right records,rename=replace,unlink=keep,full=short --blocks 4 --records 4 'create a' 'create b' 'append a 40' 'truncate b 24'

      1.5 write on a file: left fails with no_space, right succeeds
          create a          ok
          truncate a 24     ok
          append a 40       wrote 40
          append a 8        left: error no_space | right: wrote 8
        Replay: fsdiff replay --left entries,rename=replace,unlink=keep,full=short --right records,rename=replace,unlink=keep,full=short --blocks 4 --records 4 'create a' 'truncate a 24' 'append a 40' 'append a 8'

      1.6 write on a file: left fails with no_space, right writes part
          create a          ok
          truncate a 24     ok
          append a 40       wrote 40
          append a 40       left: error no_space | right: wrote 16
        Replay: fsdiff replay --left entries,rename=replace,unlink=keep,full=short --right records,rename=replace,unlink=keep,full=short --blocks 4 --records 4 'create a' 'truncate a 24' 'append a 40' 'append a 40'

      1.7 write on a file: left writes part, right succeeds
          create a          ok
          create b          ok
          mkdir c           ok
          append a 40       left: wrote 32 | right: wrote 40
        Replay: fsdiff replay --left entries,rename=replace,unlink=keep,full=short --right records,rename=replace,unlink=keep,full=short --blocks 4 --records 4 'create a' 'create b' 'mkdir c' 'append a 40'

      1.8 write on a file: they write different parts
          create a          ok
          mkdir b           ok
          mkdir c           ok
          append a 40       left: wrote 16 | right: wrote 32
        Replay: fsdiff replay --left entries,rename=replace,unlink=keep,full=short --right records,rename=replace,unlink=keep,full=short --blocks 4 --records 4 'create a' 'mkdir b' 'mkdir c' 'append a 40'

    2. unlink: keep or revoke

      2.1 read on a file: left succeeds, right fails with stale
          create a          ok
          open a            ok
          unlink a          ok
          read              left: [] | right: error stale
        Cut short before it could tell which rules this needs.
        Replay: fsdiff replay --left entries,rename=replace,unlink=keep,full=short --right entries,rename=replace,unlink=revoke,full=short --blocks 4 --records 4 'create a' 'open a' 'unlink a' 'read'

      2.2 write on a file: left succeeds, right fails with stale
          create a          ok
          open a            ok
          unlink a          ok
          write 8           left: wrote 8 | right: error stale
        Cut short before it could tell which rules this needs.
        Replay: fsdiff replay --left entries,rename=replace,unlink=keep,full=short --right entries,rename=replace,unlink=revoke,full=short --blocks 4 --records 4 'create a' 'open a' 'unlink a' 'write 8'

    """
  with_tool(() => {
    arguments =
      "survey --allow rename=replace --allow unlink=keep,revoke --allow full=short --max-states 100"
    expect run_command(arguments) == CommandResult { stdout: expected }
  })
}

test "a survey that's cut short still names the rules for examples within its depth"
    with scenarios {
  expected = """
    Allow:  design=entries,records rename=replace unlink=keep,revoke full=short,refuse
    Free:   4 blocks of 16 bytes, and 4 records if the design has them
    Names:  a b c
    Calls:  create mkdir unlink rmdir rename link append truncate stat cat list open read write close
    Sizes:  8 or 40 for append and write, 0 or 24 for truncate
    Depth:  4, over 12 pairs. Only some longer sequences were tried.
    Limit:  Cut short by --max-states 1000.
    Found:  21 distinct disagreements

    1. design: entries or records

      1.1 link from a file to a new name: left fails with unsupported, right succeeds
          create a          ok
          link a b          left: error unsupported | right: ok
        Replay: fsdiff replay --left entries,rename=replace,unlink=keep,full=short --right records,rename=replace,unlink=keep,full=short --blocks 4 --records 4 'create a' 'link a b'

      1.2 create on a new name: left fails with no_space, right succeeds
          create a          ok
          mkdir b           ok
          append a 40       wrote 40
          create c          left: error no_space | right: ok
        Replay: fsdiff replay --left entries,rename=replace,unlink=keep,full=short --right records,rename=replace,unlink=keep,full=short --blocks 4 --records 4 'create a' 'mkdir b' 'append a 40' 'create c'

      1.3 mkdir on a new name: left fails with no_space, right succeeds
          create a          ok
          create b          ok
          append a 40       wrote 40
          mkdir c           left: error no_space | right: ok
        Replay: fsdiff replay --left entries,rename=replace,unlink=keep,full=short --right records,rename=replace,unlink=keep,full=short --blocks 4 --records 4 'create a' 'create b' 'append a 40' 'mkdir c'

      1.4 truncate on a file: left fails with no_space, right succeeds
          create a          ok
          create b          ok
          append a 40       wrote 40
          truncate b 24     left: error no_space | right: ok
        Replay: fsdiff replay --left entries,rename=replace,unlink=keep,full=short --right records,rename=replace,unlink=keep,full=short --blocks 4 --records 4 'create a' 'create b' 'append a 40' 'truncate b 24'

      1.5 write on a file: left fails with no_space, right fails with too_large
          create a          ok
          truncate a 24     ok
          append a 40       wrote 40
          append a 40       left: error no_space | right: error too_large
        Seen only with: full=refuse
        Replay: fsdiff replay --left entries,rename=replace,unlink=keep,full=refuse --right records,rename=replace,unlink=keep,full=refuse --blocks 4 --records 4 'create a' 'truncate a 24' 'append a 40' 'append a 40'

      1.6 write on a file: left fails with no_space, right succeeds
          create a          ok
          truncate a 24     ok
          append a 40       wrote 40
          append a 8        left: error no_space | right: wrote 8
        Replay: fsdiff replay --left entries,rename=replace,unlink=keep,full=short --right records,rename=replace,unlink=keep,full=short --blocks 4 --records 4 'create a' 'truncate a 24' 'append a 40' 'append a 8'

      1.7 write on a file: left fails with no_space, right writes part
          create a          ok
          truncate a 24     ok
          append a 40       wrote 40
          append a 40       left: error no_space | right: wrote 16
        Seen only with: full=short
        Replay: fsdiff replay --left entries,rename=replace,unlink=keep,full=short --right records,rename=replace,unlink=keep,full=short --blocks 4 --records 4 'create a' 'truncate a 24' 'append a 40' 'append a 40'

      1.8 write on a file: left writes part, right succeeds
          create a          ok
          create b          ok
          mkdir c           ok
          append a 40       left: wrote 32 | right: wrote 40
        Seen only with: full=short
        Replay: fsdiff replay --left entries,rename=replace,unlink=keep,full=short --right records,rename=replace,unlink=keep,full=short --blocks 4 --records 4 'create a' 'create b' 'mkdir c' 'append a 40'

      1.9 write on a file: they write different parts
          create a          ok
          mkdir b           ok
          mkdir c           ok
          append a 40       left: wrote 16 | right: wrote 32
        Seen only with: full=short
        Replay: fsdiff replay --left entries,rename=replace,unlink=keep,full=short --right records,rename=replace,unlink=keep,full=short --blocks 4 --records 4 'create a' 'mkdir b' 'mkdir c' 'append a 40'

      1.10 create on a new name: left succeeds, right fails with no_space
          create a          ok
          create b          ok
          mkdir c           ok
          create c/a        ok
          create c/b        left: ok | right: error no_space
        Replay: fsdiff replay --left entries,rename=replace,unlink=keep,full=short --right records,rename=replace,unlink=keep,full=short --blocks 4 --records 4 'create a' 'create b' 'mkdir c' 'create c/a' 'create c/b'

      1.11 mkdir on a new name: left succeeds, right fails with no_space
          create a          ok
          create b          ok
          mkdir c           ok
          create c/a        ok
          mkdir c/b         left: ok | right: error no_space
        Replay: fsdiff replay --left entries,rename=replace,unlink=keep,full=short --right records,rename=replace,unlink=keep,full=short --blocks 4 --records 4 'create a' 'create b' 'mkdir c' 'create c/a' 'mkdir c/b'

      1.12 rename from a directory to a new name: left fails with no_space, right succeeds
          create a          ok
          mkdir b           ok
          mkdir b/a         ok
          append a 40       wrote 32
          rename b/a c      left: error no_space | right: ok
        Replay: fsdiff replay --left entries,rename=replace,unlink=keep,full=short --right records,rename=replace,unlink=keep,full=short --blocks 4 --records 4 'create a' 'mkdir b' 'mkdir b/a' 'append a 40' 'rename b/a c'

      1.13 rename from a file to a new name: left fails with no_space, right succeeds
          create a          ok
          mkdir b           ok
          create b/a        ok
          append a 40       wrote 40
          rename b/a c      left: error no_space | right: ok
        Replay: fsdiff replay --left entries,rename=replace,unlink=keep,full=short --right records,rename=replace,unlink=keep,full=short --blocks 4 --records 4 'create a' 'mkdir b' 'create b/a' 'append a 40' 'rename b/a c'

      1.14 rmdir on an empty directory: left fails with not_empty, right succeeds
          mkdir a           ok
          create a/a        ok
          open a/a          ok
          unlink a/a        ok
          rmdir a           left: error not_empty | right: ok
        Cut short before it could tell which rules this needs.
        Replay: fsdiff replay --left entries,rename=replace,unlink=keep,full=short --right records,rename=replace,unlink=keep,full=short --blocks 4 --records 4 'mkdir a' 'create a/a' 'open a/a' 'unlink a/a' 'rmdir a'

    2. unlink: keep or revoke

      2.1 read on a file: left succeeds, right fails with stale
          create a          ok
          open a            ok
          unlink a          ok
          read              left: [] | right: error stale
        Replay: fsdiff replay --left entries,rename=replace,unlink=keep,full=short --right entries,rename=replace,unlink=revoke,full=short --blocks 4 --records 4 'create a' 'open a' 'unlink a' 'read'

      2.2 write on a file: left succeeds, right fails with stale
          create a          ok
          open a            ok
          unlink a          ok
          write 8           left: wrote 8 | right: error stale
        Replay: fsdiff replay --left entries,rename=replace,unlink=keep,full=short --right entries,rename=replace,unlink=revoke,full=short --blocks 4 --records 4 'create a' 'open a' 'unlink a' 'write 8'

      2.3 rmdir on an empty directory: left fails with not_empty, right succeeds
          mkdir a           ok
          create a/a        ok
          open a/a          ok
          unlink a/a        ok
          rmdir a           left: error not_empty | right: ok
        Cut short before it could tell which rules this needs.
        Replay: fsdiff replay --left entries,rename=replace,unlink=keep,full=refuse --right entries,rename=replace,unlink=revoke,full=refuse --blocks 4 --records 4 'mkdir a' 'create a/a' 'open a/a' 'unlink a/a' 'rmdir a'

      2.4 write on a file: left fails with no_space, right fails with stale
          create a          ok
          append a 40       wrote 40
          open a            ok
          unlink a          ok
          write 40          left: error no_space | right: error stale
        Cut short before it could tell which rules this needs.
        Replay: fsdiff replay --left entries,rename=replace,unlink=keep,full=refuse --right entries,rename=replace,unlink=revoke,full=refuse --blocks 4 --records 4 'create a' 'append a 40' 'open a' 'unlink a' 'write 40'

      2.5 write on a file: left writes part, right fails with stale
          create a          ok
          append a 40       wrote 40
          open a            ok
          unlink a          ok
          write 40          left: wrote 24 | right: error stale
        Cut short before it could tell which rules this needs.
        Replay: fsdiff replay --left entries,rename=replace,unlink=keep,full=short --right entries,rename=replace,unlink=revoke,full=short --blocks 4 --records 4 'create a' 'append a 40' 'open a' 'unlink a' 'write 40'

    3. full: short or refuse

      3.1 write on a file: left writes part, right fails with no_space
          create a          ok
          append a 40       wrote 40
          append a 40       left: wrote 24 | right: error no_space
        Replay: fsdiff replay --left entries,rename=replace,unlink=keep,full=short --right entries,rename=replace,unlink=keep,full=refuse --blocks 4 --records 4 'create a' 'append a 40' 'append a 40'

      3.2 write on a file: left writes part, right fails with too_large
          create a          ok
          truncate a 24     ok
          append a 40       wrote 40
          append a 40       left: wrote 16 | right: error too_large
        Seen only with: design=records
        Replay: fsdiff replay --left records,rename=replace,unlink=keep,full=short --right records,rename=replace,unlink=keep,full=refuse --blocks 4 --records 4 'create a' 'truncate a 24' 'append a 40' 'append a 40'

    """
  with_tool(() => {
    arguments = "survey --allow rename=replace --allow unlink=keep,revoke --allow full=short,refuse --max-states 1000"
    expect run_command(arguments) == CommandResult { stdout: expected }
  })
}
