# Notes

## Rules that must always hold
1. If I run a reported sequence on blank volumes, I get the disagreement that was reported. In a
   survey, its `Replay:` command prints its steps, on two allowed setups that differ only in its
   section's rules.
2. No shorter sequence over the same calls, names and sizes shows that disagreement, and no
   disagreement within the stated depth is left out. In a survey, both hold for each section, over
   all of its pairs.
3. I'm never shown a difference that's only in block numbers.
4. Every report tells me how deep the search went, even if it found nothing.
5. The file systems do what README.md says, so a disagreement is never just a bug in one of them.
6. If both sides have the same `full` rule, no example is listed under either question about writes.
7. If any two allowed setups disagree on a sequence over a survey's calls, names and sizes within
   its depth, however many choices they differ in, the survey lists an example that's no longer.
8. A `Seen only with` line never leaves out a rule with which one of its section's pairs shows that
   disagreement in as few calls as the example, whatever the limit.
9. No search goes through more than `--max-states` states. Whatever depth I ask for, it takes about
   the memory of a search of that many states without a limit, or less. A limit that cuts nothing
   short changes nothing in the report.

## Other rules

### Commands
- A run that's interrupted or runs out of memory prints no report.
- `--max-states`, like `--depth`, comes after the command, and is refused if it's 2^63 or more.
- `survey` is refused, with the option's name, for an unknown choice or rule, an empty list, a choice
  given twice, a rule twice in one list, or any `--left` or `--right`, even one that gives the default.

### Reports
- Names, sizes and bytes don't make two disagreements different, and nor does whether a file is
  reached by its path or by its handle. If two causes end in the same disagreement, `search` shows
  only the shorter sequence.
- A report is the same on every run. Within a search's question, examples are in the order in which
  they were found, so shorter ones come first.
- An example that comes from running out of room, even in an earlier write, is listed under just one
  question, by the first of these that fits:
  - open files, if giving both sides one side's `unlink` rule makes them agree on all its calls
  - one of the two about writes, if doing so with `full` makes them agree, or they have one design
  - a file's size, if its last call fails or writes less because of the largest size
  - space.
- A survey's choices, rules and sections are in the order of README.md's tables, whatever order was
  typed. Its pairs are ordered by design, then rename, unlink and full, and of equally short examples
  it takes the earliest pair's. In a section, shorter examples come first, then headings in ASCII order.
- `Seen only with` counts every pair whose search found the disagreement, even past the stated depth.
- A survey of a single setup prints its header alone, with depth 0 over 0 pairs.

### Calls
- A listing's order isn't behavior. No call tells the free space or a directory's size either.
- A call's paths are checked first, from left to right. So `open` only fails with `already_open`,
  and `link` on `entries` with `unsupported`, if it would otherwise have worked.
- Under `full=short`, a write of which no byte fits fails. A write of 0 bytes never runs out of space.
- A write that fails at the largest file size says `too_large`, even if the volume is full
  too. Running out of records is `no_space`, as running out of blocks is.
- Renaming something to itself, or to another name of the same file, succeeds and does nothing,
  unless the `rename` option refuses to replace it.
- On `entries`, renaming within a directory never needs space.
- A revoked handle fails `read` and `write` with `stale`, and still has to be closed.
