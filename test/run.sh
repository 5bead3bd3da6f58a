#!/bin/sh
# Runs the built program, $PROGRAM, at its real size: ten million moves on a whole year's almanac.
set -e
. "$(dirname "$0")/helpers.sh"

started=$(date +%s)
"$PROGRAM" --full > annealed
took=$(($(date +%s) - started))
echo "the default run took $took s"
[ "$took" -le 30 ]

grep -q '^  Tried 10,000,000 moves' annealed
grep -q '^  Both layouts printed the same 401 lines\.$' annealed

# The annealed layout reaches about 3.6 times the naive one's speed. Single moves stop short of 3.52.
awk '/times as fast/ { ratio = $5 } END { exit !(ratio >= 3.52) }' annealed

# The almanac is the same as in a run where nothing is moved.
"$PROGRAM" --full --moves 0 > unmoved
grep -q "It's a dead heat" unmoved
expect_the_same_almanac annealed unmoved
[ "$(almanac_pages annealed | grep -c '%')" -eq 365 ]

# The ends of every range work.
"$PROGRAM" --year 1900 --latitude 90 --longitude 180 --zone -12 --moves 100000 > /dev/null
"$PROGRAM" --year 2100 --latitude -90 --longitude -180 --zone 14 --moves 100000 > /dev/null
