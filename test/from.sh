#!/bin/sh
# Goes on annealing from saved sheets with the built program, $PROGRAM, on a whole year's almanac.
set -e
. "$(dirname "$0")/helpers.sh"

# Runs the program, and prints the word times that the naive layout's rival waited.
waiting() {
  "$PROGRAM" "$@" --worst 1 > report
  tail -n 1 report | sed 's/.* //' | tr -d ,.
}

"$PROGRAM" --month 2 --save february > /dev/null
[ "$(waiting --race february --save raced)" -eq 9572059 ]

# With no moves, every word stays where it was.
"$PROGRAM" --from february --moves 0 --save unmoved > /dev/null
cmp raced unmoved

# A few moves build on the sheet. At the naive layout's temperatures they reach about 9,270,000.
for seed in 1 2 3; do
  [ "$(waiting --from february --moves 100000 --seed $seed)" -lt 9150000 ]
done

# A sheet is improved in place, run after run, and each run saves the layout that it raced.
cp february mine
before=9572059
for moves in 1000 1000 100000 10000000; do
  after=$(waiting --from mine --save mine --moves $moves)
  [ "$after" -lt "$before" ]
  [ "$(waiting --race mine)" -eq "$after" ]
  before=$after
done

expect_the_same_result() {
  for sheet in "$1" "$2"; do
    "$PROGRAM" --from "$sheet" --moves 100000 --save "$sheet.saved" > report
    untimed report > "$sheet.report"
  done
  cmp "$1.report" "$2.report"
  cmp "$1.saved" "$2.saved"
}

# It makes no difference how the lines are written or ordered, or whether unmoved words are listed.
sort -k2 february | awk '{ split($2, at, ":"); printf "0%d\t%d:%d\r\n", $1, at[1], at[2] }' > terse
expect_the_same_result february terse
printf '5 61:00\n14 00:07\n7 00:05\n' > short
"$PROGRAM" --race short --save whole > /dev/null
expect_the_same_result short whole
