#!/bin/sh
# Saves a whole year's annealed layout with the built program, $PROGRAM, and races it again.
set -e
. "$(dirname "$0")/helpers.sh"

# The same almanac gives the same race, and the same sheet.
"$PROGRAM" --save saved --worst 5000 > annealed
"$PROGRAM" --race saved --save again --worst 5000 > raced
cmp saved again
sed '/^ANNEALING/,/^$/d; s/annealed/sheet/' annealed | tr -s ' ' > expected
tr -s ' ' < raced | cmp - expected

# The columns add up to the report's figures.
visits=$(awk '{ total += $4 } END { printf "%d", total }' saved)
waited=$(awk '{ total += $5 } END { printf "%d", total }' saved)
tr -d , < annealed > figures
grep -q "^  Profile: $visits visits" figures
grep -q "^  Word times spent waiting: naive [0-9]* annealed $waited\.$" figures

# The costliest waits are the sheet's own lines.
awk '$5 > 0 { print "  " $0 }' saved | LC_ALL=C sort -k5,5nr -k1,1n > expected
sed '1,/^  word place/d; $d' annealed | cmp - expected

# It serves for another year and place, and its lines can come in any order, through a pipe.
elsewhere='--full --year 2100 --latitude -77.85 --longitude 166.67 --zone 12'
sort -r saved | "$PROGRAM" $elsewhere --race /dev/stdin > moved
"$PROGRAM" $elsewhere --moves 0 > unmoved
expect_the_same_almanac moved unmoved
grep -q 'The sheet layout is 3\.' moved

# A command that fails sends no sheet down its pipe, so the next one saves none.
"$PROGRAM" --from missing --save /dev/stdout 2> /dev/null | run --race /dev/stdin --save again
ended_with 2 '/dev/stdin: the sheet is empty'
cmp saved again

# A sheet can be of any length.
{ cat saved; yes '; a comment' | head -n 1000000; echo '0 0:0'; } > long
run --race long
ended_with 2 'line 1003775: '

mkdir folder
run --race folder
ended_with 2 "can't read the sheet .*folder"
for unwritable in folder lost/sheet saved/sheet; do
  run --race saved --save $unwritable > /dev/null
  ended_with 1 "can't write the sheet .*$unwritable"
done
