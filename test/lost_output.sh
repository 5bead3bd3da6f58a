#!/bin/sh
# Loses the report of the built program, $PROGRAM, to real pipes and a full disk.
set -e
. "$(dirname "$0")/helpers.sh"

# The report overfills a pipe, so some of it is lost however late the reader leaves.
job='--moves 1000000 --worst 5000 --full'
"$PROGRAM" $job --save read > /dev/null

for lines in 0 8 20; do
  run $job --save "after_$lines" | head -n $lines > /dev/null
  ended_with 141
  cmp read "after_$lines"
done

run --race read --save raced --worst 5000 | head -n 1 > /dev/null
ended_with 141
cmp read raced

# A sheet that can't be written is reported, even if it was bound for the same pipe.
for unwritable in lost/sheet /dev/stdout /dev/fd/1; do
  run $job --save $unwritable | head -n 8 > /dev/null
  ended_with 1 "can't write the sheet .*$unwritable"
done

if [ -w /dev/full ]; then
  for arguments in '--moves 0' --help "$job --save full"; do
    run $arguments > /dev/full
    ended_with 1 'output was lost'
  done
  cmp read full

  run $job --save lost/sheet > /dev/full
  ended_with 1 'output was lost' "can't write the sheet .*lost/sheet"
fi

# With nothing to save, it stops at once. These moves would take days.
run --moves 1000000000000 | true
ended_with 141
