// What `fsdiff search` prints.
import server/scenarios { CommandResult, run_command }
import /src/main { with_tool }
import ./reports { example, expect_report, headings }

// The scope and the depth

test "search prints its scope, and the examples by topic" with scenarios {
  expected = """
    Left:   entries,rename=replace,unlink=refuse,full=short
    Right:  records,rename=replace,unlink=keep,full=short
    Free:   4 blocks of 16 bytes, and 4 records if the design has them
    Names:  a b
    Calls:  create mkdir unlink rmdir rename link stat cat list open read write close
    Sizes:  8 or 40 for append and write, 0 or 24 for truncate
    Depth:  3, through 19 states. Longer sequences weren't tried.
    Found:  2 distinct disagreements

    1. Can a file have more than one name?

      1.1 link from a file to a new name: left fails with unsupported, right succeeds
          create a          ok
          link a b          left: error unsupported | right: ok

    2. What becomes of an open file that loses its last name?

      2.1 unlink on an open file: left fails with busy, right succeeds
          create a          ok
          open a            ok
          unlink a          left: error busy | right: ok

    """
  with_tool(() => {
    scope = "--names 2 --depth 3 --without append --without truncate"
    expect run_command("search --left entries,unlink=refuse {scope}")
      == CommandResult { stdout: expected }
  })
}

test "a report gives its sizes, since others can show more" with scenarios {
  with_tool(() => {
    expect run_command("replay 'create a' 'truncate a 81'").stdout
      .contains("| right: error too_large")

    printed = run_command("search --names 1 --depth 2").stdout
    expect printed.contains("Found:  0 distinct")
    expect printed.contains("Sizes:  8 or 40 for append and write, 0 or 24 for truncate\n")
  })
}

test "the depth is stated even if nothing is found" with scenarios {
  with_tool(() => {
    expect run_command("search --depth 1").stdout.ends_with(
      "Depth:  1, through 1 state. Longer sequences weren't tried.\nFound:  0 distinct disagreements\n"
    )
  })
}

// The states are a blank volume, a closed file and an open one, and an open one that's unlinked.
test "a search that runs out of states says so, and at which depth" with scenarios {
  depth = each("4", "9223372036854775807")
  with_tool(() => {
    outcome = run_command(
      "search --left records --names 1 --blocks 0 --records 1 --without truncate --depth {depth}"
    )
    expect outcome.stdout.contains("Depth:  4, through 4 states. No new state was left,")
  })
}

test "two sides that are alike are searched to the end, and nothing is found" with scenarios {
  with_tool(() => {
    scope = "--names 1 --blocks 0 --records 1 --without truncate --depth 30"
    report = expect_report("search --left records {scope}", "search_no_blocks.txt")
    expect report.ends_with("show nothing more.\nFound:  0 distinct disagreements\n")
  })
}

// Which question an example is listed under

test "the default search lists nothing under the questions about writes" with scenarios {
  with_tool(() => {
    expect headings(expect_report("search", "search_default.txt")) == [
      "1. Can a file have more than one name?",
      "2. What becomes of an open file that loses its last name?",
      "3. What takes up space, and which calls can run out of it?",
    ]
  })
}

test "what only the rename rule causes is listed under taken names" with scenarios {
  with_tool(() => {
    sides = "--left entries,rename=files --right entries"
    report = expect_report("search {sides} --names 2 --depth 3", "search_files_or_replace.txt")
    expect headings(report) == ["1. What does rename do when the new name is taken?"]
  })
}

test "a rename that's refused for an open file's sake is listed under open files" with scenarios {
  with_tool(() => {
    sides = "--left records,unlink=refuse --right records,unlink=revoke"
    report = expect_report("search {sides} --names 2 --depth 4", "search_refuse_or_revoke.txt")
    expect headings(report) == ["1. What becomes of an open file that loses its last name?"]
    expect example(report, "1.2").contains("rename b a        left: error busy | right: ok")
  })
}

test "what only the unlink rule causes is listed under open files" with scenarios {
  with_tool(() => {
    sides = "--left entries,unlink=revoke,full=spill --right entries,full=spill"
    report = expect_report("search {sides} --blocks 2", "search_revoke_or_keep.txt")
    expect headings(report) == ["1. What becomes of an open file that loses its last name?"]
  })
}

test "sides that both spill differ on space, and not on what a write leaves" with scenarios {
  with_tool(() => {
    sides = "--left entries,full=spill --right records,full=spill"
    scope = "--names 2 --blocks 3 --depth 5 --without link"
    expect headings(expect_report("search {sides} {scope}", "search_both_spill.txt")) == [
      "1. What becomes of an open file that loses its last name?",
      "2. What takes up space, and which calls can run out of it?",
    ]
  })
}

test "a write is only listed under the full rule's question if that rule settles it"
    with scenarios {
  with_tool(() => {
    sides = "--left entries,full=short --right records,full=refuse"
    report = expect_report("search {sides} --depth 4", "search_short_or_refuse.txt")
    expect report.contains("\n3. How much of a write goes in")
    expect example(report, "3.1").contains("left: wrote 24 | right: error no_space")

    // This write fits on the right, so they'd disagree under either rule.
    expect report.contains("\n4. What takes up space")
    expect example(report, "4.1").contains("left: wrote 32 | right: wrote 40")
  })
}

test "spill and refuse differ only in what a failed write leaves" with scenarios {
  with_tool(() => {
    sides = "--left records,full=spill --right records,full=refuse"
    scope = "--names 1 --blocks 2 --depth 4"
    report = expect_report("search {sides} {scope}", "search_spill_or_refuse.txt")
    expect headings(report) == ["1. What does a failed write leave behind?"]
  })
}

// A limit on states

test "a search that's cut short says so, and reports what it found" with scenarios {
  with_tool(() => {
    report = expect_report("search --max-states 1498", "search_limit_1498.txt")
    expect report.contains("""
      Depth:  5, through 1,498 states. Longer sequences weren't tried.
      Limit:  Cut short by --max-states 1498.
      Found:  13 distinct disagreements
      """)
  })
}

test "a limit makes a large depth affordable" with scenarios {
  with_tool(() => {
    largest = "--names 4 --blocks 10 --records 7 --depth 20"
    report = expect_report("search {largest} --max-states 602", "search_largest_limit_602.txt")
    expect report.contains("Depth:  4, through 602 states.")
  })
}

test "a search that reaches its depth on its last allowed state isn't cut short" with scenarios {
  with_tool(() => {
    report = expect_report("search --depth 3 --max-states 49", "search_depth_3.txt")
    expect report.contains("Depth:  3, through 49 states.") and not report.contains("Limit:")
  })
}

test "a search that runs out of states on its last allowed one isn't cut short" with scenarios {
  with_tool(() => {
    scope = "--names 1 --blocks 1 --records 1 --depth 30"
    report = expect_report("search {scope} --max-states 11", "search_one_block.txt")
    expect report.contains("11 states. No new state was left") and not report.contains("Limit:")
  })
}

// Depth 2 takes 3 states, and depth 3 takes 9. The example is from the unfinished depth.
test "a search that stops partway states the depth that it finished" with scenarios {
  with_tool(() => {
    printed = run_command("search --left records,unlink=refuse --names 1 --max-states 8").stdout
    expect printed.contains("""
      Depth:  2, through 8 states. Only some longer sequences were tried.
      Limit:  Cut short by --max-states 8.
      Found:  1 distinct disagreement
      """)
    expect printed.ends_with("unlink a          left: error busy | right: ok\n")
  })
}

test "a search that stops partway lists the longer examples that it found" with scenarios {
  with_tool(() => {
    report = expect_report("search --max-states 100", "search_limit_100.txt")
    expect report.contains("Depth:  3, through 100 states.")
    steps = example(report, "2.1").lines().size - 1
    expect steps == 4
  })
}

// Depth 3 takes 49 states, and the 50th shows nothing new.
test "the Depth line says whether any longer sequence was tried" with scenarios {
  (limit, sentence) = each(
    (49, "Longer sequences weren't tried."),
    (50, "Only some longer sequences were tried."),
    (100, "Only some longer sequences were tried."),
  )
  with_tool(() => {
    expect run_command("search --max-states {limit}").stdout
      .contains("Depth:  3, through {limit} states. {sentence}\n")
  })
}
