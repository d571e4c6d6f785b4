#!/bin/sh
# Runs the built program, $PROGRAM, on searches that the plain version would take up to an hour over. The
# checksums are of what an earlier version printed, which simulated every schedule from start to end.
# It takes a few seconds on an optimized build, and minutes on any other.
set -eu

examples=$(dirname "$0")/../examples

expect_checksum() {
  expected=$1
  shift
  "$PROGRAM" "$@" > out
  [ "$(cksum < out)" = "$expected" ] || { echo "$*: the output has changed"; grep -A 1 '^Zone' out; exit 1; }
}

expect_checksum '1470189427 5566' "$examples/twelve_zones.json"
expect_checksum '172597692 13646060' "$examples/twelve_zones.json" --all

sed 's/^  "zones"/  "search": { "max_holds": 3, "max_minutes": 360 }, "zones"/' "$examples/blade.json" > three.json
expect_checksum '909143173 1466' three.json
