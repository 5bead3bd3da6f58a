#!/bin/sh
# Loses the report of the built program, $PROGRAM, to real pipes and a full disk.
set -e

# Runs the program, and leaves its exit code and its messages in files, since it's in a pipeline.
run() {
  code=0
  timeout 100 "$PROGRAM" "$@" 2> errors || code=$?
  echo "$code" > code
}

ended_with() { [ "$(cat code)" -eq "$1" ] && [ "$(wc -l < errors)" -eq "$2" ]; }

# The report overfills a pipe, so some of it is lost however late the reader leaves.
job='--moves 1000000 --worst 5000 --full'
"$PROGRAM" $job --save read > /dev/null

for lines in 0 8 20; do
  run $job --save "after_$lines" | head -n $lines > /dev/null
  ended_with 141 0
  cmp read "after_$lines"
done

# A sheet that can't be written is reported, even if it was bound for the same pipe.
for unwritable in lost/sheet /dev/stdout /dev/fd/1; do
  run $job --save $unwritable | head -n 8 > /dev/null
  ended_with 1 1
  grep -q "can't write the sheet .*$unwritable" errors
done

if [ -w /dev/full ]; then
  run $job --save full > /dev/full
  ended_with 1 1
  grep -q 'output was lost' errors
  cmp read full

  run $job --save lost/sheet > /dev/full
  ended_with 1 2
  grep -q 'output was lost' errors
  grep -q "can't write the sheet .*lost/sheet" errors
fi

# With nothing to save, it stops at once. These moves would take days.
run --moves 1000000000000 | true
ended_with 141 0
