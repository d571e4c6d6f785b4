#!/bin/sh
# Runs the built program, $PROGRAM, on the example's spar in a cold hall, where its mold needs a quarter
# of an hour to reach the temperature that the timetable starts at.
set -eu
. "$(dirname "$0")/example_zone"

# The owner gave this plan for a heat of 430.2, so that's kept in place of the example's 430.
example_zone spar '"variants": [{ "name": "winter", "room_c": 10 }], "search": { "max_minutes": 240 }' |
  sed 's/"heat_j_per_g": 430/"heat_j_per_g": 430.2/' > job.json

"$PROGRAM" job.json > plan
diff - plan <<'END'
Zone spar: 192 min (3 h 12 min)
  122 of 7,883 schedules pass, 5,065 overheat, 2,696 stay soft

  minute  heater
  0       ramp to 50 °C in 75 min
  75      hold 60 min
  135     ramp to 95 °C in 45 min
  180     hold 12 min

  layer    thickness  peak      cure at 192 min
  gelcoat  0.6 mm     95.00 °C  no resin
  glass    2 mm       94.76 °C  95.05%
  carbon   30 mm      97.55 °C  95.50%
  glass    2 mm       96.06 °C  95.35%

  variant  still pass  time     peak      cure at 192 min
  nominal  319         184 min  97.55 °C  96.74%
  winter   122         192 min  95.00 °C  95.05%

Open the mold after 192 min (3 h 12 min).
END
