# Notes

## Open questions
- **Does a sequence go on after a disagreement?** We say no. A sequence *shows* a disagreement if
  its last call is the first that the volumes answer differently. What follows from a difference
  that the caller has already seen would only bury the causes.
- **When are two disagreements the same?** When the kind of call, what its paths named, and the two
  kinds of answer are all the same. Names, sizes and bytes don't count, and nor does whether a file
  is read or written by its path or by its handle. So if two causes end in the same disagreement,
  only the one with the shorter sequence is shown.
- **Is the order of a listing behavior?** We say no. Like a block number, it only says where
  something was put. No call tells the free space or a directory's size either.

## Rules that must always hold
1. If I run a reported sequence on blank volumes, I get the disagreement that was reported.
2. No shorter sequence over the same calls and names shows that disagreement.
3. No disagreement within the stated depth is left out.
4. I'm never shown a difference that's only in block numbers.
5. Every report tells me how deep the search went, even if it found nothing.
6. The file systems do what README.md says, so a disagreement is never just a bug in one of them.
