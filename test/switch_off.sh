#!/bin/sh
# Runs the built program, $PROGRAM, on the whole example blade with switch_off.
set -eu

blade=$(dirname "$0")/../examples/blade.json
sed 's/^  "zones"/  "switch_off": true, "zones"/' "$blade" > job.json

"$PROGRAM" job.json --all > switched
grep -F 'cured;' switched > rows
diff - rows <<'END'
  174     cured; switch the heater off
  148     cured; switch the heater off
END

# Only those rows and the tables of layers differ.
"$PROGRAM" "$blade" --all > kept
test "$(grep -Ev 'cured;| mm ' switched | cksum)" = "$(grep -Ev 'cured;| mm ' kept | cksum)"
