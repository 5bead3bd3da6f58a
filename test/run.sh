#!/bin/sh
# Runs the built program, $PROGRAM, in an empty folder.
set -e

"$PROGRAM" > out
grep -q '^Tue 31 Dec' out
