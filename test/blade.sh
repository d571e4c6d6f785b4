#!/bin/sh
# Plans the whole example blade with the built program, $PROGRAM, and so with real vector
# instructions on all cores. It takes a few seconds on an optimized build, and far longer on any other.
set -eu

blade=$(dirname "$0")/../examples/blade.json

"$PROGRAM" "$blade" > plan
grep -F '7,732 of 35,435 schedules pass' plan
grep -Fx 'Open the mold after 252 min (4 h 12 min).' plan

# README.md's first block of text is this whole plan.
sed -e '1,/^```text$/d' -e '/^```$/,$d' "$(dirname "$0")/../README.md" | diff - plan

# The plain version would take minutes on all of those, so the two are compared on fewer holds.
sed 's/^  "zones"/  "search": { "hold_step_minutes": 150, "ramp_speeds": 2 }, "zones"/' "$blade" > fewer.json
"$PROGRAM" fewer.json --all > vector
"$PROGRAM" fewer.json --all --plain > plain
diff plain vector
test "$(grep -c ', peak ' vector)" -gt 1000

# Without --all, most passes are only counted, as long as a zone has over 1,024 schedules.
"$PROGRAM" fewer.json > vector
"$PROGRAM" fewer.json --plain > plain
diff plain vector
grep -F 'of 1,561 schedules pass' vector
