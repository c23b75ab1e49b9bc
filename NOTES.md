# Notes

## Open questions
- **Do "the same calls" have the same sizes?** We say yes, and a report gives its sizes. With any
  size, `create a`, `truncate a 80` shows in two calls what takes the default report four, and
  `truncate a 81` shows something that it lacks. The sizes could be an option, at the cost of many
  more states.
- **Does a sequence go on after a disagreement?** We say no. A sequence *shows* a disagreement if
  its last call is the first that the volumes answer differently. What follows from a difference
  that the caller has already seen would only bury the causes. So even a search that runs to its end
  leaves out the link counts that differ after `create a`, `link a b`, `stat a`.
- **When are two disagreements the same?** When the kind of call, what its paths named, and the two
  kinds of answer are all the same. Names, sizes and bytes don't count, and nor does whether a file
  is read or written by its path or by its handle. So if two causes end in the same disagreement,
  only the one with the shorter sequence is shown. The default report never shows that an unlinked
  file's entry can make `create` fail. Counting the cause too would make reports longer.
- **Is the order of a listing behavior?** We say no. Like a block number, it only says where
  something was put. No call tells the free space or a directory's size either.
- **Should a search that's interrupted or runs out of memory report the depths that it finished?**
  We say no: it prints no report, and has to be run again with a smaller depth. It could instead
  stop at Ctrl-C or at a limit on states.

## Rules that must always hold
1. If I run a reported sequence on blank volumes, I get the disagreement that was reported.
2. No shorter sequence over the same calls, names and sizes shows that disagreement.
3. No disagreement within the stated depth is left out.
4. I'm never shown a difference that's only in block numbers.
5. Every report tells me how deep the search went, even if it found nothing.
6. The file systems do what README.md says, so a disagreement is never just a bug in one of them.

## Other rules
- The report is the same on every run and on any number of cores. Within a topic, shorter examples
  come first.
- An example in which a side runs out of room is listed under the `unlink` or else the `full`
  option's question, if giving both sides the same rule would make them agree. Sides of one design
  are never said to differ on a file's size, or on which calls need space. An example that has two
  causes is only listed under one.
- A call that fails changes nothing, except for a write under `full=spill`.
- Under `full=short`, a write of which no byte fits fails. A write of 0 bytes never runs out of space.
- A write that fails at the largest file size says `too_large`, even if the volume is full
  too. Running out of records is `no_space`, as running out of blocks is.
- A call's paths are checked first, from left to right. So on `entries`, `link` only fails with
  `unsupported` if it would otherwise have worked.
- Renaming something to itself, or to another name of the same file, succeeds and does nothing,
  unless the `rename` option refuses to replace it.
- On `entries`, renaming within a directory never needs space.
- A revoked handle fails `read` and `write` with `stale`, and still has to be closed.
- `replay` goes on after a disagreement.
- A search that runs out of states reports the depth at which it did, and not the one asked for.
- If standard error is a terminal, a search prints a line there after each depth.
