# What the scripts here share. This file has no #! line, so it isn't run by itself.

# Runs the built program, $PROGRAM, and leaves its exit code and its messages in files, so that they
# can be checked even if it was in a pipeline.
run() {
  code=0
  timeout 100 "$PROGRAM" "$@" 2> errors || code=$?
  echo "$code" > code
}

# Takes the exit code that the last `run` should have had, and a pattern for each of its messages.
ended_with() {
  [ "$(cat code)" -eq "$1" ] || fail "the exit code was $(cat code), and not $1"
  shift
  [ "$(wc -l < errors)" -eq $# ] || fail "expected $# messages"
  for pattern in "$@"; do
    grep -q "$pattern" errors || fail "no message has: $pattern"
  done
}

fail() {
  echo "$1"
  cat errors
  exit 1
}

# Prints a report without the time that the annealing took, which is all that varies.
untimed() { sed 's/ in [0-9.]* s\./ in some time./' "$1"; }

almanac_pages() { sed -n '/^THE ALMANAC/,/^THE RACE/p' "$1"; }

expect_the_same_almanac() {
  almanac_pages "$1" > pages
  almanac_pages "$2" | cmp - pages
}
