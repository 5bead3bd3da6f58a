#!/bin/sh
# Saves a whole year's annealed layout with the built program, $PROGRAM, and races it again.
set -e

exits_with() {
  wanted=$1
  shift
  code=0
  "$PROGRAM" "$@" > output 2> errors || code=$?
  [ "$code" -eq "$wanted" ] || { echo "exit code $code for: $*"; exit 1; }
}

# The same almanac gives the same race, and the same sheet.
"$PROGRAM" --save saved --worst 5000 > annealed
"$PROGRAM" --race saved --save again --worst 5000 > raced
cmp saved again
sed '/^ANNEALING/,/^$/d; s/annealed/sheet/' annealed | tr -s ' ' > expected
tr -s ' ' < raced | cmp - expected

# The columns add up to the report's figures.
visits=$(awk '{ total += $4 } END { printf "%d", total }' saved)
waited=$(awk '{ total += $5 } END { printf "%d", total }' saved)
tr -d , < annealed > figures
grep -q "^  Profile: $visits visits" figures
grep -q "^  Word times spent waiting: naive [0-9]* annealed $waited\.$" figures

# The costliest waits are the sheet's own lines.
awk '$5 > 0 { print "  " $0 }' saved | LC_ALL=C sort -k5,5nr -k1,1n > expected
sed '1,/^  word place/d; $d' annealed | cmp - expected

# It serves for another year and place, and its lines can come in any order, through a pipe.
elsewhere='--full --year 2100 --latitude -77.85 --longitude 166.67 --zone 12'
sort -r saved | "$PROGRAM" $elsewhere --race /dev/stdin > moved
"$PROGRAM" $elsewhere --moves 0 > unmoved
for run in moved unmoved; do
  sed -n '/^THE ALMANAC/,/^THE RACE/p' "$run" > "$run.pages"
done
cmp moved.pages unmoved.pages
grep -q 'The sheet layout is 3\.' moved

# It's saved even if the reader leaves, which this one does before a report that overfills the pipe.
"$PROGRAM" --race saved --save unread --worst 5000 | head -n 1 > /dev/null
cmp saved unread

# A command that fails sends no sheet down its pipe, so the next one saves none.
"$PROGRAM" --from missing --save /dev/stdout 2> /dev/null |
  exits_with 2 --race /dev/stdin --save again
grep -q '/dev/stdin: the sheet is empty' errors
cmp saved again

# A sheet can be of any length.
{ cat saved; yes '; a comment' | head -n 1000000; echo '0 0:0'; } > long
exits_with 2 --race long
grep -q 'line 1003775: ' errors

mkdir folder
exits_with 2 --race folder
grep -q "can't read the sheet .*folder" errors
for unwritable in folder lost/sheet saved/sheet; do
  exits_with 1 --race saved --save $unwritable
  grep -q "can't write the sheet .*$unwritable" errors
done
