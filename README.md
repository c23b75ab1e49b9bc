# fsdiff

fsdiff is for people who are drafting a specification of a file interface, and need examples of what
their text leaves unsettled. It makes the same calls on two small file systems, finds the shortest
sequences on which they answer differently, and groups those by the question that the specification
would have to answer.

Both file systems are built in, and live in memory. The design called `entries` keeps a file's details
in its directory entry, as FAT does. The one called `records` keeps them in a separate record, as Unix
does. Each has options for what rename, unlink and a write to a full disk do.

## A first search

Build the program, and then compare the two designs on every sequence of up to three calls. Here the
left side also refuses to unlink a file that's open.

    stet build -o tmp/fsdiff
    tmp/fsdiff search --left entries,unlink=refuse --right records --depth 3

It prints this report:

    Left:   entries,rename=replace,unlink=refuse,full=short
    Right:  records,rename=replace,unlink=keep,full=short
    Free:   4 blocks of 16 bytes, and 4 records if the design has them
    Names:  a b c
    Calls:  create mkdir unlink rmdir rename link append truncate stat cat list open read write close
    Sizes:  8 or 40 for append and write, 0 or 24 for truncate
    Depth:  3, through 49 states. Longer sequences weren't tried.
    Found:  2 distinct disagreements

    1. Can a file have more than one name?

      1.1 link from a file to a new name: left fails with unsupported, right succeeds
          create a          ok
          link a b          left: error unsupported | right: ok

    2. What becomes of an open file that loses its last name?

      2.1 unlink on an open file: left fails with busy, right succeeds
          create a          ok
          open a            ok
          unlink a          left: error busy | right: ok

The header says what was searched, and how deep. Below it is a shortest example of each disagreement.
An example starts from blank volumes, and ends at the first call that the two sides answer differently.
Two disagreements are the same if they have the same kind of call, on the same kinds of thing, with
the same kinds of answer.

The Depth line gives the length up to which every sequence was tried. It also counts the states that
the search went through, where a state is what the two volumes hold after some calls. It ends with one
of three sentences:

- `Longer sequences weren't tried.` The search stopped at the end of that depth.
- `Only some longer sequences were tried.` A limit stopped it partway through the next depth.
- `No new state was left, so longer sequences show nothing more.` The search ran to its end, and the
  line gives the depth at which it did, even if you asked for more. This is only about sequences that
  end at their first disagreement. For example, the designs give different link counts after
  `create a`, `link a b`, `stat a`, but no search lists that, because they already differ at `link`.

To try any calls of your own on blank volumes, use `replay`, which goes on after a disagreement:

    tmp/fsdiff replay 'create a' 'link a b' 'stat a'

It prints each call's answers:

    create a          ok
    link a b          left: error unsupported | right: ok
    stat a            left: file, size 0, links 1 | right: file, size 0, links 2

The third command, `survey`, [compares all that a draft allows](#surveying-a-draft). Every command
exits with 0 whether or not it finds a disagreement, with 2 for a wrong command line, and with 3 if
its output was lost.

## The file systems

Both designs have 16-byte blocks. A blank volume has an empty root and `--blocks` free blocks, which
is 4 by default and at most 10.

| | `entries`, like FAT | `records`, like Unix |
|-|-|-|
| A file's details are in | its directory entry | one of `--records` records (4, at most 7) |
| A directory takes | a block for every two entries, and at least one. It never shrinks | a record and a block |
| A file can have | one name | many names |
| A file's size is limited by | the free blocks | those, and 80 bytes |
| Growing a file by `truncate` | takes blocks | leaves a hole |
| An unlinked file that's kept open holds | its blocks and its entry | its blocks and its record |

`--left` and `--right` each take a design, and then any of these options, with commas between. A
design with a rule for each option is called a setup. By default the left is `entries` and the right
is `records`. Each option's first rule is its default.

| Option | When | Rules |
|-|-|-|
| `rename` | the new name is taken | `replace` a file or an empty directory, replace only `files`, or `refuse` |
| `unlink` | unlink or rename would take an open file's last name | `keep` the file until it's closed, `revoke` its handle, or `refuse` |
| `full` | a write doesn't all fit | write what fits and return the `short` count, `spill` what fits and then fail, or `refuse` it all |

## The calls

A path is a name from `a` to `d`, or two, as in `a/b`. One file can be open at a time.

| Call | What it does |
|-|-|
| `create P`, `mkdir P` | makes a file or a directory under a new name |
| `unlink P`, `rmdir P` | removes one |
| `rename P Q`, `link P Q` | moves a name, or gives a file another |
| `append P N`, `truncate P N` | adds N bytes to a file, or makes its size N, up to 255 |
| `stat P`, `cat P`, `list [P]` | tells a kind, size and link count, a file's bytes, or a directory's names |
| `open P`, `read`, `write N`, `close` | opens a file, reads it all, adds N bytes to it, or closes it |

A search tries every call over the first `--names` names, up to `--depth` calls in a row. By default
that's three names and seven calls. It writes 8 or 40 bytes, and truncates to 0 or 24. Other sizes can
show a disagreement sooner, or show one that these don't. `--without CALL` leaves out a kind of call.

## Surveying a draft

A draft allows many setups, and when `search` compares two, one cause can hide another. `survey`
searches every pair of allowed setups that differ in just one choice: `design`, `rename`, `unlink` or
`full`. `--allow CHOICE=RULE,RULE` allows only those rules, and a choice that isn't named allows all.
The other options are those of `search`, without `--left` and `--right`. This draft has settled
rename and full disks, and lets an open file be unlinked:

    tmp/fsdiff survey --allow rename=replace --allow unlink=keep,revoke --allow full=short

This is part of its report:

    Allow:  design=entries,records rename=replace unlink=keep,revoke full=short
    Depth:  7, over 4 pairs. Longer sequences weren't tried.
    Found:  32 distinct disagreements

    2. unlink: keep or revoke

      2.3 rmdir on an empty directory: left fails with not_empty, right succeeds
          mkdir a           ok
          create a/a        ok
          open a/a          ok
          unlink a/a        ok
          rmdir a           left: error not_empty | right: ok
        Seen only with: design=entries
        Replay: fsdiff replay --left entries,rename=replace,unlink=keep,full=short --right entries,rename=replace,unlink=revoke,full=short --blocks 4 --records 4 'mkdir a' 'create a/a' 'open a/a' 'unlink a/a' 'rmdir a'

Every two allowed rules of one choice get a section, with the earlier rule on the left. It has a
shortest example of each disagreement that any of its pairs shows. `Found` counts the examples, so a
disagreement that's in two sections counts twice. `Depth` is the greatest of any pair's search,
unless `--max-states` cuts one short.

`Seen only with` gives the rules that those pairs had, for each other choice that allows more. No
other rule shows the disagreement in as few calls as the example, or within the stated depth, but a
longer sequence may show it with other rules too.

## Time, memory and limits

A search keeps all of its states in memory, and each depth can have several times as many as the last.
To keep them few and small, each state is renumbered into a canonical form, and each different block
is stored once for all states. Even so, raise the depth a step at a time, or set a limit.

A survey runs one search at a time. So it takes as long as all of them together, but only has one's
states in memory. It still needs more memory than its largest search would alone.

If standard error is a terminal, a search prints a line there after each depth that it finishes. **A
survey prints no progress, and one that's run to the end, such as `survey --depth 99`, is very slow.**
That survey has 81 pairs with `records` on both sides, and just one of them can take over a minute.

### Choosing a limit

`--max-states N` stops a search once it has gone through N states, counted as its Depth line counts
them. Whatever depth you ask for, it takes about the memory of any other search of N states.

- For `search`, allow 60 MB, and 230 bytes for each state. For 1 GB, choose `--max-states 4000000`.
- For `survey`, allow 100 MB, and 300 bytes for each state. For 1 GB, choose `--max-states 3000000`.

These allowances are measured, and not proved. Each is at least 20% above the most that any run took.
The worst sides are both `records`, and the worst limits are at or just above a power of two, where
the table of states doubles. `slow/memory.py` measures both allowances again, in about 20 minutes.

The allowances and the runs below are for peak resident memory, on Linux with four cores, and a MB is
1,000,000 bytes. A cap on address space, such as `ulimit -v` or `-d`, has to be higher. `LARGEST`
stands for `--names 4 --blocks 10 --records 7`.

| Command | Size | Time | Memory | Allowance |
|-|-|-:|-:|-:|
| `search --depth 15`, to the end | 118,490 states | 0.6 s | 23 MB | |
| `search --blocks 6 --records 5 --depth 20`, to the end | 6,296,325 states | 36 s | 0.7 GB | |
| `search LARGEST --depth 9` | 8,088,044 states | 63 s | 1.1 GB | |
| `search LARGEST --depth 20 --max-states 1000000` | its limit | 9 s | 172 MB | 290 MB |
| `search LARGEST --depth 20 --left records --max-states 132000` | its limit | 1 s | 63 MB | 90 MB |
| `search LARGEST --depth 20 --left records --max-states 525000` | its limit | 5 s | 141 MB | 181 MB |
| `search LARGEST --depth 20 --left records --max-states 4200000` | its limit | 41 s | 825 MB | 1,026 MB |
| `survey` | 189 pairs | 28 s | 37 MB | |
| `survey LARGEST` | 189 pairs | 7 min | 127 MB | |
| `survey LARGEST --depth 20 --max-states 100000` | 189 pairs | 3 min | 81 MB | 130 MB |
| `survey LARGEST --depth 20 --max-states 525000` | 189 pairs | 17 min | 208 MB | 258 MB |
| `survey LARGEST --depth 20 --allow rename=replace --max-states 3000000` | 45 pairs | 25 min | 573 MB | 1,000 MB |

Surveys with limits above 525,000, up to 4,194,304, were only measured on drafts that have fewer than
all 189 pairs.

### When a limit cuts a run short

A search that would have gone through more states is cut short, and its report says so. Otherwise
the limit changes nothing.

    Depth:  7, through 1,000,000 states. Only some longer sequences were tried.
    Limit:  Cut short by --max-states 1000000.
    Found:  18 distinct disagreements

`Depth` is the last one that it finished, so no disagreement within it is left out. If it stopped
partway through the next, it also lists what it had found there. Those examples are one call longer
than `Depth`, and are still shortest ones, but other disagreements of that length may be missing.

In a survey, each pair's search has N states of its own, so they can stop at different depths. If any
is cut short, the report has the Limit line, and `Depth` is the least of those that were. A section
lists a longer example only if all its pairs went far enough to rule out a shorter one. If one of them
was cut short before it had tried every sequence as long as the example, then any `Seen only with`
line gives way to this one:

    Cut short before it could tell which rules this needs.

The Depth line says `Only some longer sequences were tried.` if any search behind the report tried a
sequence that's longer than `Depth`, whether or not that showed anything. If none did, as when a
search's limit falls just at the end of a depth, it says `Longer sequences weren't tried.`

## What's proved, checked and tested

Here a sequence starts from blank volumes, has only the report's calls, names and sizes, and ends at
its first disagreement. So nothing is proved about a difference that only shows after another one.

**These are proved, if the canonical form is faithful,** which means that a call does the same to a
state's canonical form as to the state. That condition is only tested. The claims are on
`Search.examples` and in src/survey.stet, and src/sequence.stet defines their terms.
- No shorter sequence shows an example's disagreement.
- The search finds every disagreement that a sequence within the stated depth shows.
- If a report's Depth line says that longer ones show nothing more, they don't, at any length.
- In a survey, those three hold for each section, over all the pairs of allowed setups that differ
  only in its rules.
- The rules that a survey gathers for a `Seen only with` line include those of each of the section's
  pairs that shows the disagreement in as few calls, unless one was cut short before it had tried
  every sequence that long. Printing that line, or the one that then replaces it, is only tested.
- If any two allowed setups disagree within a survey's depth, however many choices they differ in,
  it finds an example that's no longer. That example may be of another disagreement.

**These are proved, with no such condition:**
- A search is of the designs, options, names and kinds of call that you asked for. It tries each
  call over them, with the sizes above, and no other. It finds no disagreement twice.
- Its report states a depth, and that's the one you asked for, unless no state was left sooner or
  it was cut short.
- A search goes through no more than `--max-states` states, and stores at most one more. How much
  memory that takes isn't proved, but `slow/memory.py` measures it against the allowances above.
- A search is only cut short once it has gone through that many states and still has more to try.
  Its report then has the Limit line.
- A survey has the names and calls that you asked for, and gives each pair's search your limit. It
  states the depth that you asked for, unless no state was left sooner or it has the Limit line.
- A survey has a section for every two allowed rules of a choice. Each example is from two allowed
  setups that differ only in its section's rules.
- A call that fails changes nothing, unless it's a write under `full=spill`.

These proofs are about runs that finish. None says that the program can't panic or run out of
memory.

**These are checked on every run,** and the program stops if a check fails:
- Each example is run again on blank volumes, without the canonical form or the shared blocks. It
  has to give the disagreement that the search found, at its last call and no sooner. It's proved
  that no example gets past without that run, and that its answers and its disagreement are that
  run's.
- Each state that's stored or looked up has the blank volumes' options and ends, and nothing past
  those ends has changed. Given that, it's proved that a state comes back as it was stored, and is
  never taken for another.

**These are only tested:**
- The canonical form is faithful. That's tried on every sequence of up to six calls with the default
  options, on every layout of some volumes of two names and two blocks, and on long random histories
  with any options. `slow/faithful.sh` tries every sequence of the default search, which has seven.
- The file systems do what this page says, and block numbers never make a disagreement. Both designs
  are compared with a model that has no block numbers, on the same small volumes and on random
  histories. So are whole searches, example by example.
- A blank volume has the free blocks and records that you asked for, and each side gets each call and
  is credited with its own answer. The proofs start from that code.
- Disagreements count as the same just when this page says so. The proofs use the program's own rule,
  and the model has a separate one to compare it with.
- No state is counted twice, and a report is the same on any number of cores.
- A limit leaves a search's order as it is, cuts it short just if it would have gone through more
  states, and otherwise changes nothing in the report.
- A survey has the Limit line just if a pair's search is cut short, and then states as great a depth
  as its searches allow.
- The Depth line says that some longer sequences were tried just if they were.
- An example is listed under a question that could have caused it, and under one about writes only if
  the sides differ in their `full` rule.
- `--allow` allows the rules that it names, and a survey has the right order, ties, counts,
  `Seen only with` lines and `Replay` commands. A script puts whole surveys together from what `search`
  prints, compares them with what `survey` prints, and runs each command. `slow/survey.sh` does so for
  the default survey.
- The command line is read correctly, and the rest of a report's text is right. That includes its
  counts, its calls, names and sizes, and that it prints every example. A script replays each printed
  example on the volumes that its report names, and checks its heading's call and outcomes.

`stet prove --thorough` checks the proofs, and `stet test --thorough --scripts` runs the tests and the
scripts in test/. Each command's tests are in src/end_to_end/, with the long reports that they expect
in its reports/ folder. Run the scripts in slow/ by hand, from the project's top.
