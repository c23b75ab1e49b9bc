#!/bin/sh
# Tries the built program, $PROGRAM. It runs in an empty folder.
set -eu

"$PROGRAM" replay 'create a' 'link a b' > out
grep -qxF 'link a b          left: error unsupported | right: ok' out

"$PROGRAM" --help | grep -q usage

# The default world is searched to its end, with the same report on one core as on all of them.
"$PROGRAM" search --depth 99 > all
STET_CORES=1 "$PROGRAM" search --depth 99 > one
cmp all one
grep -q '^Depth:  15, through 118,490 states\. No new state was left' all

# The largest world.
"$PROGRAM" search --names 4 --blocks 10 --records 7 --depth 7 > out
grep -q '^Depth:  7, ' out

# With a limit it can be asked for any depth, and stops at the same place on any number of cores.
"$PROGRAM" search --names 4 --blocks 10 --records 7 --depth 20 --max-states 6000 > all
STET_CORES=1 "$PROGRAM" search --names 4 --blocks 10 --records 7 --depth 20 --max-states 6000 > one
cmp all one
grep -q '^Depth:  5, through 6,000 states\. ' all

# A limit of just the states that a search needs changes nothing.
"$PROGRAM" search --names 4 --blocks 10 --records 7 --depth 5 > all
"$PROGRAM" search --names 4 --blocks 10 --records 7 --depth 5 --max-states 4347 > out
cmp all out
grep -q '^Depth:  5, through 4,347 states\. ' out
