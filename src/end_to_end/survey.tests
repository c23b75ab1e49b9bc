// What `fsdiff survey` prints.
import server/scenarios { CommandResult, run_command }
import /src/main { with_tool }
import ./reports { example, expect_report, headings }

fn allowing(selections: Str) -> Text { selections.words().map(each => "--allow {each}").join(" ") }

// The header, the sections and their examples

test "a survey shows what one choice causes, and how to replay it" with scenarios {
  expected = """
    Allow:  design=entries rename=replace unlink=keep,revoke full=short
    Free:   0 blocks of 16 bytes, and 4 records if the design has them
    Names:  a b
    Calls:  create mkdir unlink rmdir rename link append truncate stat cat list open read close
    Sizes:  8 or 40 for append and write, 0 or 24 for truncate
    Depth:  5, over 1 pair. No new state was left, so longer sequences show nothing more.
    Found:  2 distinct disagreements

    1. unlink: keep or revoke

      1.1 read on a file: left succeeds, right fails with stale
          create a          ok
          open a            ok
          unlink a          ok
          read              left: [] | right: error stale
        Replay: fsdiff replay --left entries,rename=replace,unlink=keep,full=short --right entries,rename=replace,unlink=revoke,full=short --blocks 0 --records 4 'create a' 'open a' 'unlink a' 'read'

      1.2 create on a new name: left fails with no_space, right succeeds
          create a          ok
          create b          ok
          open a            ok
          unlink a          ok
          create a          left: error no_space | right: ok
        Replay: fsdiff replay --left entries,rename=replace,unlink=keep,full=short --right entries,rename=replace,unlink=revoke,full=short --blocks 0 --records 4 'create a' 'create b' 'open a' 'unlink a' 'create a'

    """
  with_tool(() => {
    draft = allowing("design=entries rename=replace unlink=keep,revoke full=short")
    scope = "--blocks 0 --names 2 --depth 5 --without write"
    expect run_command("survey {draft} {scope}") == CommandResult { stdout: expected }
  })
}

test "a survey of a single setup is its header alone" with scenarios {
  expected = """
    Allow:  design=records rename=files unlink=keep full=spill
    Free:   4 blocks of 16 bytes, and 4 records if the design has them
    Names:  a b c
    Calls:  create mkdir unlink rmdir rename link append truncate stat cat list open read write close
    Sizes:  8 or 40 for append and write, 0 or 24 for truncate
    Depth:  0, over 0 pairs. No new state was left, so longer sequences show nothing more.
    Found:  0 distinct disagreements

    """
  with_tool(() => {
    draft = allowing("design=records rename=files unlink=keep full=spill")
    expect run_command("survey {draft}") == CommandResult { stdout: expected }
  })
}

test "a survey has a section for every two rules, even if it finds nothing" with scenarios {
  with_tool(() => {
    report = expect_report("survey --names 1 --depth 3", "survey_everything.txt")
    expect headings(report).size == 10
    expect report.contains("\n5. unlink: keep or revoke\n\n  None found.\n")
  })
}

test "a survey ignores the order typed, and states its deepest search" with scenarios {
  with_tool(() => {
    draft = allowing("full=refuse,short unlink=refuse rename=refuse")
    scope = "--blocks 1 --records 1 --names 1 --depth 30 --without link --without mkdir"
    report = expect_report("survey {draft} {scope}", "survey_one_block.txt")
    expect report.contains(" rename=refuse unlink=refuse full=short,refuse\n")
    expect report.contains("Depth:  6, over 4 pairs. No new state was left")
  })
}

test "a survey says which other rules a disagreement was seen with" with scenarios {
  with_tool(() => {
    draft = allowing("rename=replace unlink=keep full=short,refuse")
    scope = "--blocks 3 --names 1 --depth 6 --without link --without mkdir"
    report = expect_report("survey {draft} {scope}", "survey_three_blocks.txt")
    expect not example(report, "1.1").contains("Seen only with")
    expect example(report, "1.2").contains("Seen only with: full=short\n")
  })
}

// A limit on states

test "a survey says once that its searches were cut short" with scenarios {
  with_tool(() => {
    draft = allowing("design=entries rename=replace,files unlink=keep full=short,refuse")
    report = expect_report("survey {draft} --max-states 49", "survey_limit_49.txt")
    expect report.count("Limit:  Cut short by --max-states 49.\n") == 1
  })
}

test "each of a survey's pairs has the whole limit to itself" with scenarios {
  with_tool(() => {
    draft = allowing("rename=files,refuse unlink=keep full=short")
    report = expect_report("survey {draft} --depth 3 --max-states 52", "survey_depth_3.txt")
    expect report.contains("Depth:  3, over 4 pairs.") and not report.contains("Limit:")
  })
}

test "a survey that's cut short doesn't blame the design that got further" with scenarios {
  with_tool(() => {
    draft = allowing("rename=replace unlink=keep,revoke full=short")
    report = expect_report("survey {draft} --max-states 100", "survey_limit_100.txt")
    expect example(report, "2.1").contains("Cut short before it could tell which rules this needs.")
    expect not report.contains("Seen only with")
  })
}

test "a survey that's cut short still names the rules for examples within its depth"
    with scenarios {
  with_tool(() => {
    draft = allowing("rename=replace unlink=keep,revoke full=short,refuse")
    report = expect_report("survey {draft} --max-states 1000", "survey_limit_1000.txt")
    expect report.contains("Depth:  4,")

    // The first of these has four calls, and the second has five.
    expect example(report, "1.5").contains("Seen only with: full=refuse\n")
    expect example(report, "1.14").contains("Cut short before it could tell")
  })
}
