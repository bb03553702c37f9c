#!/bin/sh
# Runs the built program, $PROGRAM, in an empty folder.
set -eu

printf '0:00 -10 80 0\n0:05 -10 80 0\n' | "$PROGRAM" > out
grep -q '^# 300 s' out

"$PROGRAM" --help | grep -q usage
