#!/bin/sh
# Runs the built program, $PROGRAM, on the example's root with a cure target of 50%. It has so much heat
# left to give that it still needs the mold's cooling after it has cured.
set -eu
. "$(dirname "$0")/example_zone"

example_zone root | sed 's/"min_cure_percent": 95/"min_cure_percent": 50/' > example.json
"$PROGRAM" example.json > plan
grep -Fx 'Open the mold after 194 min (3 h 14 min).' plan  # README.md quotes this.

# The owner gave this plan for a heat of 430.7, so that's kept in place of the example's 430.
example_zone root '"search": { "max_minutes": 240 }' |
  sed -e 's/"min_cure_percent": 95/"min_cure_percent": 50/' \
    -e 's/"heat_j_per_g": 430/"heat_j_per_g": 430.7/' > job.json

"$PROGRAM" job.json > plan
diff - plan <<'END'
Zone root: 174 min (2 h 54 min)
  994 of 7,883 schedules pass, 6,324 overheat, 565 stay soft

  minute  heater
  0       ramp to 40 °C in 15 min
  15      hold 135 min
  150     ramp to 60 °C in 20 min
  170     hold 4 min
  174     cured; keep 60 °C until the mold opens

  layer    thickness  peak      cure at 195 min
  gelcoat  0.6 mm     63.02 °C  no resin
  glass    60 mm      99.33 °C  65.74%

Open the mold after 195 min (3 h 15 min).
Opening any sooner would let a zone scorch.
END
