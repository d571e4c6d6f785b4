#!/bin/sh
# Runs the built program, $PROGRAM, on searches that the plain version would take up to an hour over. The
# checksums catch any change in what it prints. If the physics changes, take new ones from --plain.
# It takes a few seconds on an optimized build, and minutes on any other.
set -eu

examples=$(dirname "$0")/../examples

expect_checksum() {
  expected_code=$1
  expected=$2
  shift 2
  code=0
  "$PROGRAM" "$@" > out || code=$?
  [ "$code" = "$expected_code" ] || { echo "$*: expected exit code $expected_code, but got $code"; exit 1; }
  [ "$(cksum < out)" = "$expected" ] || { echo "$*: the output has changed"; grep -A 1 '^Zone' out; exit 1; }
}

# One of the twelve zones is a tenth of a degree over the limit in the finer run.
expect_checksum 4 '1134618450 5696' "$examples/twelve_zones.json"
expect_checksum 4 '1218208861 14180840' "$examples/twelve_zones.json" --all

# The passes with no wait, with their times, peaks and order, are those of a search that tries no waits.
test "$(grep ', peak ' out | grep -v ': wait ' | cksum)" = '18495478 13640483'

sed 's/^  "zones"/  "search": { "max_holds": 3, "max_minutes": 360 }, "zones"/' "$examples/blade.json" > three.json
expect_checksum 0 '3440365311 1466' three.json
