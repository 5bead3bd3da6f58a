#!/bin/sh
# Runs the built program, $PROGRAM, in an empty folder.
set -e

"$PROGRAM" --full > out
grep -q '^  Tue 31 Dec' out
