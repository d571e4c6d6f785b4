#!/bin/sh
# Runs the built program, $PROGRAM, on the example's root at 85 mm, with the whole default search.
# Only a schedule that begins with a wait can cure it.
set -eu
. "$(dirname "$0")/example_zone"

example_zone root | sed 's/"thickness_mm": 60/"thickness_mm": 85/' > job.json

"$PROGRAM" job.json > plan
diff - plan <<'END'
Zone root: 329 min (5 h 29 min)
  656 of 35,435 schedules pass, 34,111 overheat, 668 stay soft

  minute  heater
  0       wait 225 min at 25 °C
  225     ramp to 85 °C in 60 min
  285     hold 44 min

  layer    thickness  peak      cure at 329 min
  gelcoat  0.6 mm     86.34 °C  no resin
  glass    85 mm      94.83 °C  95.02%

Open the mold after 329 min (5 h 29 min).
END
