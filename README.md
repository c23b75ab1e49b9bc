# fsdiff

Finds short call sequences on which two small file systems behave differently, and groups them by
the question that a specification would have to answer.

    stet build -o tmp/fsdiff

    tmp/fsdiff search
    tmp/fsdiff search --left entries,rename=refuse,unlink=revoke --right records,full=refuse
    tmp/fsdiff search --left records,full=spill --names 2 --depth 20 --without link
    tmp/fsdiff search --names 4 --blocks 10 --records 7 --depth 20 --max-states 1000000
    tmp/fsdiff survey
    tmp/fsdiff replay 'mkdir a' 'create a/a' 'open a/a' 'unlink a/a' 'rmdir a'

`search` prints what it searched and how deep, and then a shortest example of each disagreement.
`replay` makes any calls on blank volumes, and prints the answers. This is part of the first report:

    Depth:  7, through 18,385 states. Longer sequences weren't tried.
    Found:  15 distinct disagreements

    2. What becomes of an open file that loses its last name?

      2.1 rmdir on an empty directory: left fails with not_empty, right succeeds
          mkdir a           ok
          create a/a        ok
          open a/a          ok
          unlink a/a        ok
          rmdir a           left: error not_empty | right: ok

An example ends at the first call that the two sides answer differently. Two disagreements are the
same if they have the same kind of call, on the same kinds of thing, with the same kinds of answer.

The exit code is 0 whether or not any is found, 2 for a wrong command line, and 3 if output was lost.

## Surveying a draft

A draft allows many setups, and when `search` compares two, one cause can hide another. `survey`
searches every pair of allowed setups that differ in just one choice: `design`, `rename`, `unlink` or
`full`. `--allow CHOICE=RULE,RULE` allows only those rules, and a choice that isn't named allows all.
The other options are those of `search`, without `--left` and `--right`. This draft has settled
rename and full disks, and lets an open file be unlinked:

    tmp/fsdiff survey --allow rename=replace --allow unlink=keep,revoke --allow full=short

This is part of its report:

    Allow:  design=entries,records rename=replace unlink=keep,revoke full=short
    Depth:  7, over 4 pairs. Longer sequences weren't tried.
    Found:  32 distinct disagreements

    2. unlink: keep or revoke

      2.3 rmdir on an empty directory: left fails with not_empty, right succeeds
          mkdir a           ok
          create a/a        ok
          open a/a          ok
          unlink a/a        ok
          rmdir a           left: error not_empty | right: ok
        Seen only with: design=entries
        Replay: fsdiff replay --left entries,rename=replace,unlink=keep,full=short --right entries,rename=replace,unlink=revoke,full=short --blocks 4 --records 4 'mkdir a' 'create a/a' 'open a/a' 'unlink a/a' 'rmdir a'

Every two allowed rules of one choice get a section, with the earlier rule on the left. It has a
shortest example of each disagreement that any of its pairs shows. `Found` counts the examples, so a
disagreement that's in two sections counts twice. `Depth` is the greatest of any pair's search,
unless `--max-states` cuts one short.

`Seen only with` gives the rules that those pairs had, for each other choice that allows more. No
other rule shows the disagreement in as few calls as the example, or within the stated depth, but a
longer sequence may show it with other rules too.

## The file systems

Both have 16-byte blocks, and start with an empty root and `--blocks` free ones (4, at most 10).

| | `entries`, like FAT | `records`, like Unix |
|-|-|-|
| A file's details are in | its directory entry | one of `--records` records (4, at most 7) |
| A directory takes | a block for every two entries, and at least one. It never shrinks | a record and a block |
| A file can have | one name | many names |
| A file's size is limited by | the free blocks | those, and 80 bytes |
| Growing a file by `truncate` | takes blocks | leaves a hole |
| An unlinked file that's kept open holds | its blocks and its entry | its blocks and its record |

`--left` and `--right` each take a design, and then any of these options, with commas between. By
default the left is `entries` and the right is `records`. Each option's first rule is its default.

| Option | When | Rules |
|-|-|-|
| `rename` | the new name is taken | `replace` a file or an empty directory, replace only `files`, or `refuse` |
| `unlink` | unlink or rename would take an open file's last name | `keep` the file until it's closed, `revoke` its handle, or `refuse` |
| `full` | a write doesn't all fit | write what fits and return the `short` count, `spill` what fits and then fail, or `refuse` it all |

## The calls

A path is a name from `a` to `d`, or two, as in `a/b`. One file can be open at a time.

| Call | What it does |
|-|-|
| `create P`, `mkdir P` | makes a file or a directory under a new name |
| `unlink P`, `rmdir P` | removes one |
| `rename P Q`, `link P Q` | moves a name, or gives a file another |
| `append P N`, `truncate P N` | adds N bytes to a file, or makes its size N, up to 255 |
| `stat P`, `cat P`, `list [P]` | tells a kind, size and link count, a file's bytes, or a directory's names |
| `open P`, `read`, `write N`, `close` | opens a file, reads it all, adds N bytes to it, or closes it |

A search tries every call over the first `--names` names (3), up to `--depth` calls in a row (7). It
writes 8 or 40 bytes, and truncates to 0 or 24. Other sizes can show a disagreement sooner, or show
one that these don't. `--without CALL` leaves out a kind of call.

## How large a search can be

Each state is renumbered into a canonical form, and each different block is stored once for all
states. A volume has only so many states, so a deep search can run out of them, and then says that
longer sequences show nothing more. All states stay in memory, at up to about 190 bytes each, and a
search was measured to need up to 45 MB besides. So raise the depth a step at a time, or set a limit,
as below. These times are for four cores.

| Options for `search` | States | Time | Memory |
|-|-:|-:|-:|
| `--depth 15`, which is to the end | 118,490 | 0.6 s | 23 MB |
| `--blocks 6 --records 5 --depth 20`, to the end | 6,296,325 | 36 s | 0.7 GB |
| `--names 4 --blocks 10 --records 7 --depth 9` | 8,088,044 | 63 s | 1.1 GB |

A survey runs one search at a time. So it takes as long as all of them together, but only has one's
states in memory. It still needs more than its largest search would alone, as measured below.

| Options for `survey` | Pairs | Time | Memory |
|-|-:|-:|-:|
| none | 189 | 28 s | 37 MB |
| `--names 4 --blocks 10 --records 7` | 189 | 7 min | 127 MB |

## Setting a limit on states

`--max-states N` stops a search once it has gone through N states, counted as its Depth line counts
them. Whatever depth you ask for, it takes about the memory of any other search of N states.

- For `search`, allow 60 MB, and 230 bytes for each state. For 1 GB, choose `--max-states 4000000`.
- For `survey`, allow 100 MB, and 300 bytes for each state. For 1 GB, choose `--max-states 3000000`.

These allowances are measured, and not proved. They're for peak resident memory, on Linux with four
cores, and a MB is 1,000,000 bytes. Each is at least 20% above the most that any run took. The worst
sides are both `records`, and the worst limits are at or just above a power of two, where the table
of states doubles. A cap on address space, such as `ulimit -v` or `-d`, has to be higher.

| With `--names 4 --blocks 10 --records 7 --depth 20` | Allowance | Used | Time |
|-|-:|-:|-:|
| `search --max-states 1000000` | 290 MB | 172 MB | 9 s |
| `search --left records --max-states 132000` | 90 MB | 63 MB | 1 s |
| `search --left records --max-states 525000` | 181 MB | 141 MB | 5 s |
| `search --left records --max-states 4200000` | 1,026 MB | 825 MB | 41 s |
| `survey --max-states 100000` | 130 MB | 81 MB | 3 min |
| `survey --max-states 525000` | 258 MB | 208 MB | 17 min |
| `survey --allow rename=replace --max-states 3000000`, 45 pairs | 1,000 MB | 573 MB | 25 min |

Surveys with larger limits, up to 4,194,304, were only measured on drafts that have fewer pairs.
`slow/memory.py` measures both allowances again, in about 20 minutes.

A search that would have gone through more states is cut short, and its report says so. Otherwise
the limit changes nothing.

    Depth:  7, through 1,000,000 states. Only some longer sequences were tried.
    Limit:  Cut short by --max-states 1000000.
    Found:  18 distinct disagreements

`Depth` is the last one that it finished, so no disagreement within it is left out. If it stopped
partway through the next, it also lists what it had found there. Those examples are one call longer
than `Depth`, and are still shortest ones, but other disagreements of that length may be missing.

In a survey, each pair's search has N states of its own, so they can stop at different depths. If any
is cut short, the report has the Limit line, and `Depth` is the least of those that were. A section
lists a longer example only if all its pairs went far enough to rule out a shorter one. If one of them
was cut short before it had tried every sequence as long as the example, then any `Seen only with`
line gives way to this one:

    Cut short before it could tell which rules this needs.

The Depth line says `Only some longer sequences were tried.` if any search behind the report tried a
sequence that's longer than `Depth`, whether or not that showed anything. If none did, as when a
search's limit falls just at the end of a depth, it says `Longer sequences weren't tried.`

## What's proved, checked and tested

Here a sequence starts from blank volumes, has only the report's calls, names and sizes, and ends at
its first disagreement. So nothing is proved about a difference that only shows after another one.

**Proved, if the canonical form is faithful,** which means that a call does the same to a state's
canonical form as to the state. That condition is only tested. The claims are on `Search.examples`
and in src/survey.stet, and src/sequence.stet defines their terms.
- No shorter sequence shows an example's disagreement.
- The search finds every disagreement that a sequence within the stated depth shows.
- If a report's Depth line says that longer ones show nothing more, they don't, at any length.
- In a survey, those three hold for each section, over all the pairs of allowed setups that differ
  only in its rules.
- The rules that a survey gathers for a `Seen only with` line include those of each of the section's
  pairs that shows the disagreement in as few calls, unless one was cut short before it had tried
  every sequence that long. Printing that line, or the one that then replaces it, is only tested.
- If any two allowed setups disagree within a survey's depth, however many choices they differ in,
  it finds an example that's no longer. That example may be of another disagreement.

**Proved, with no such condition:**
- A search is of the designs, options, names and kinds of call that you asked for. It tries each
  call over them, with the sizes above, and no other. It finds no disagreement twice.
- Its report states a depth, and that's the one you asked for, unless no state was left sooner or
  it was cut short.
- A search goes through no more than `--max-states` states, and stores at most one more. How much
  memory that takes isn't proved, and was only measured by hand.
- A search is only cut short once it has gone through that many states and still has more to try.
  Its report then has the Limit line.
- A survey has the names and calls that you asked for, and gives each pair's search your limit. It
  states the depth that you asked for, unless no state was left sooner or it has the Limit line.
- A survey has a section for every two allowed rules of a choice. Each example is from two allowed
  setups that differ only in its section's rules.
- A call that fails changes nothing, unless it's a write under `full=spill`.

These proofs are about runs that finish. None says that the program can't panic or run out of
memory.

**Checked on every run,** and the program stops if a check fails:
- Each example is run again on blank volumes, without the canonical form or the shared blocks. It
  has to give the disagreement that the search found, at its last call and no sooner. It's proved
  that no example gets past without that run, and that its answers and its disagreement are that
  run's.
- Each state that's stored or looked up has the blank volumes' options and ends, and nothing past
  those ends has changed. Given that, it's proved that a state comes back as it was stored, and is
  never taken for another.

**Only tested:**
- That the canonical form is faithful. It's tried on every sequence of up to six calls in the
  default world, on every layout of some worlds of two names and two blocks, and on long random
  histories with any options. `slow/faithful.sh` tries every sequence of the default search, which
  has seven.
- That the file systems do what this page says, and that block numbers never make a disagreement.
  Both designs are compared with a model that has no block numbers, in the same small worlds and on
  random histories. So are whole searches, example by example.
- That a blank volume has the free blocks and records that you asked for, and that each side gets
  each call and is credited with its own answer. The proofs start from that code.
- Which disagreements count as the same. The proofs use the program's own rule, and the model has a
  separate one to compare it with.
- That no state is counted twice, and that a report is the same on any number of cores.
- That a limit leaves a search's order as it is, cuts it short just if it would have gone through
  more states, and otherwise changes nothing in the report.
- That a survey has the Limit line just if a pair's search is cut short, and then states as great a
  depth as its searches allow.
- That the Depth line says that some longer sequences were tried just if they were.
- That an example is listed under a question that could have caused it, and under one about writes
  only if the sides differ in their `full` rule.
- Which rules `--allow` allows, and a survey's order, ties, counts, `Seen only with` lines and
  `Replay` commands. A script puts whole surveys together from what `search` prints, compares them
  with what `survey` prints, and runs each command. `slow/survey.sh` does so for the default survey.
- Reading the command line, and the rest of a report's text. That includes its counts, its calls,
  names and sizes, and that it prints every example. A script replays each printed example on the
  volumes that its report names, and checks its heading's call and outcomes.
