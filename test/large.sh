#!/bin/sh
# Runs the built program, $PROGRAM, on searches that the plain version would take up to an hour over. The
# checksums catch any change in what it prints. If the physics changes, take new ones from --plain.
# It takes a few seconds on an optimized build, and minutes on any other.
set -eu

examples=$(dirname "$0")/../examples

expect_checksum() {
  expected=$1
  shift
  "$PROGRAM" "$@" > out
  [ "$(cksum < out)" = "$expected" ] || { echo "$*: the output has changed"; grep -A 1 '^Zone' out; exit 1; }
}

expect_checksum '1745411653 5566' "$examples/twelve_zones.json"
expect_checksum '1878195370 13646061' "$examples/twelve_zones.json" --all

sed 's/^  "zones"/  "search": { "max_holds": 3, "max_minutes": 360 }, "zones"/' "$examples/blade.json" > three.json
expect_checksum '3986782814 1466' three.json
