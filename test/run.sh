#!/bin/sh
# Tries the built program, $PROGRAM. It runs in an empty folder.
set -eu

"$PROGRAM" replay 'create a' 'link a b' > out
grep -qxF 'link a b          left: error unsupported | right: ok' out

"$PROGRAM" --help | grep -q usage

# The default world is searched to its end, with the same report on one core as on all of them.
"$PROGRAM" search --depth 99 > all
STET_CORES=1 "$PROGRAM" search --depth 99 > one
cmp all one
grep -q '^Depth:  15, through 118,490 states\. No new state was left' all

# The largest world.
"$PROGRAM" search --names 4 --blocks 10 --records 7 --depth 7 > out
grep -q '^Depth:  7, ' out
