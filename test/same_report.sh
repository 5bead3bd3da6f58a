#!/bin/sh
# The same options give the same report. These checksums also pin each seed's layout.
set -e
. "$(dirname "$0")/helpers.sh"

check() {
  wanted=$1
  shift
  "$PROGRAM" "$@" > report
  got=$(untimed report | cksum)
  [ "$got" = "$wanted" ] || { echo "the report has changed for: $*"; exit 1; }
}

check '1785860029 33784' --full
check '602962713 6736' --year 2100 --latitude -90 --longitude -180 --zone 14 --moves 1000000 --seed -3
check '3104334703 6943' --year 1969 --month 7 --latitude 28.6 --longitude -80.6 --zone -4 \
  --moves 999999 --seed 7
check '720627712 6925' --year 2024 --latitude 69.65 --longitude 18.96 --zone 1 \
  --moves 50000000 --seed 42
