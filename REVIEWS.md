# Reviews

## 2027-01-08, at edfd184

### Bugs

1. **A limit that's chosen by README.md's allowance can run out of memory.**
   - Input: `search --names 4 --blocks 10 --records 7 --depth 20`, with the options below.
   - Right answer: a report, within "25 MB, and 150 bytes for each state". That's what README.md says
     to allow, for any sides, so that a user can choose an N for their machine.
   - What it did: it took up to 28% more, in peak resident memory. For 1 GB the allowance gives
     6,500,000 states. Under `ulimit -d 1048576`, that search stopped after 30 s with `stopped: Memory`,
     exit code 102 and no report, with these sides and with the default ones. That limit counts
     addresses, but the last row is over 1 GiB without it too.

   | Options | Allowance | Used |
   |-|-:|-:|
   | `--max-states 1050000` | 183 MB | 202 MB |
   | `--max-states 4200000` | 655 MB | 750 MB |
   | `--left records,unlink=revoke --max-states 100000` | 40 MB | 51 MB |
   | `--left records,unlink=revoke --max-states 4200000` | 655 MB | 826 MB |
   | `--left records,unlink=revoke --max-states 6500000` | 1,000 MB | 1,103 MB |

   The three limited searches in README.md's table take what it says. I saw no breach of rule 10 of
   NOTES.md, since searches without a limit also pass README.md's "100 to 150 bytes each": with that
   `--left` and `--depth 8`, 2,442,066 states took 458 MB.

2. **A disagreement that only the `unlink` option causes is listed under failed writes.**
   - Input: `search --left entries,unlink=revoke,full=spill --right entries,full=spill --blocks 2`.
     It also happens with `--depth 8` in place of `--blocks 2`, and with `records` on both sides.
   - Right answer: its examples 2.1 and 2.2 go under "What becomes of an open file that loses its last
     name?". NOTES.md puts an example there if a side runs out of room, and giving both the same
     `unlink` rule would make them agree. These sides differ in nothing else, and `replay` shows them
     agreeing under either rule.
   - What it did: it listed both under "What does a failed write leave behind?", on which the two
     sides have the same rule. 2.1 is `create a`, `create b`, `append a 8`, `open a`, `unlink a`,
     `append b 40` (`no_space` on both), `stat b` (size 32 and 16). 2.2 ends in `cat b`.

### For the owner to decide

- **Should a survey that's cut short print `Seen only with` under an example that's longer than its
  depth?** README.md says that the line only holds within the depth, so I don't count this as a bug.
  But it can blame a choice that plays no part. In `survey --max-states 1000` (depth 4), example 5.3 is
  `mkdir a`, `create a/a`, `open a/a`, `unlink a/a`, `rmdir a`, with `Seen only with: design=entries
  full=refuse`. It has no write, and the same five calls disagree in the same way under `full=short`.
  A group could think that forbidding `full=refuse` settles it. Limits of 100, 2000 and 10000 give such
  lines too.
- **Should "longer sequences show nothing more" say that a sequence ends at its first disagreement?**
  `search --depth 99` says that, and has no example for `stat`, though `create a`, `link a b`, `stat a`
  gives two link counts. The rule is settled, but someone who's only given the report isn't told it.

### What I tried without finding a bug

- A separate model in Python, with no block numbers, matched 3,000 random replays of 400 calls, with
  any setups and free space, and sizes from 0 to 255.
- It also matched 1,200 random searches with `--names`, `--without`, `--depth` and `--max-states`, in
  their examples, states, depths and Limit lines. Where one wasn't cut short, a limit of just its
  states changed nothing, and one fewer cut it short.
- 73 limited surveys against unlimited ones, in three worlds. None missed an example within its depth
  or listed a longer one, and every `Replay` command printed its steps.
- One search for each of the 2,916 ordered pairs of setups. None panicked. Their headings led to bug 2.
- Odd numbers, wrong and repeated options, no calls, no free space, and a full or closed output.

## 2027-01-08, at 33d1bde

The code is as it was for the review above, so its two bugs still stand. I looked where it didn't.

### Bugs

1. **`open` doesn't check its path first while a file is open.** This is a small one. Both sides give
   the same answer, so it only shows in `replay`, and changes no report.
   - Input: `replay 'create a' 'open a' 'open b' 'open a/b'`.
   - Right answer: `error missing` for `open b`, and `error not_directory` for `open a/b`, as when no
     file is open. NOTES.md says "A call's paths are checked first", and makes no exception.
   - What it did: it answered `error already_open` to both.

### For the owner to decide

- **Should a write be listed under "How much of a write goes in…" when no answer to that question
  would settle it?** The default `search` lists four there, though both sides have `full=short`. 3.1 is
  `create a`, `create b`, `mkdir c`, `append a 40`, which differs because the root of `entries` has
  taken a block. 3.3 differs because `truncate` leaves a hole on `records`. With `full=spill` or
  `full=refuse` on both sides, those two still disagree. A group could pick a `full` rule, and think
  that they were settled. No heading asks how much space a directory or a hole takes.
- **Should the default `search` list 4.8 under the open-file question?** It's `create a`, `mkdir b`,
  `create b/a`, `append a 40`, `open a`, `rename b/a a`, under "Which other calls can run out of
  space?". As in 2.1 and 2.2, an open file keeps its entry. With `unlink=revoke` or `unlink=refuse` on
  both sides, they agree. NOTES.md puts such an example under `unlink` "if giving both sides the same
  rule would make them agree", but these already share `keep`, so I don't count it as a bug.
- **Should README.md give a survey its own memory allowance?** It only says "some to spare", and an
  allowance that's mended for searches (bug 1 of the review above) could still be too low for a
  survey. These are for `--names 4 --blocks 10 --records 7 --depth 20`, with `records` on both sides,
  except that the 189 pairs have both designs. The growth slows, so it doesn't look like a leak.

  | `--max-states` | One search | A survey |
  |-:|-:|-|
  | 100000 | 50 MB | 55 MB for 3 pairs, 63 MB for 18, 71 MB for 81, and 79 MB for 189 |
  | 1000000 | 208 MB | 243 MB for 9 pairs, and 263 MB for 81 |

- **Should README.md warn that a survey to the end is slow, or a survey show its progress?** The
  default search ends in under a second, but `survey --depth 99` had printed nothing when I stopped it
  after 500 s. The two `records` pairs that I tried each have 5,595,832 states, and take over 70 s and
  658 MB. A survey has 81 pairs of that design.

### What I tried without finding a bug

- 1,500 random searches, with any free space, each run again with its sides swapped. The examples,
  their questions and the Depth line were the same both ways.
- A separate model in Python, in which each difference between the designs can be switched by itself,
  gave the answers of all their 13,324 examples, apart from file contents, which I didn't compare. It
  also told each example's cause, which led to the first two questions. Bug 2 of the review above also
  shows between sides of different designs.
- 150 random drafts in small worlds, surveyed to the end, against their pairs' searches. Examples,
  order, ties, `Seen only with` and Depth lines all matched.
- Eleven limits on the default survey. No section said `None found.` when one of its pairs had found
  something.
- A limited search and a limited survey on one to four cores, progress lines on a terminal, and Ctrl-C
  and SIGTERM while busy.
- The memory of README.md's three unlimited searches and its default survey, and of small limits just
  past the end of a depth.
- Moving an open file's directory out of any path's reach and back, the largest file on a full volume,
  and calls with odd spaces or bytes.
