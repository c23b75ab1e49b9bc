#!/bin/sh
# Tries the built program, $PROGRAM. It runs in an empty folder.
set -eu

"$PROGRAM" replay 'create a' 'link a b' > out
grep -qxF 'link a b          left: error unsupported | right: ok' out

"$PROGRAM" --help | grep -q usage
