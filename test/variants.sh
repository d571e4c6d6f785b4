#!/bin/sh
# Runs the built program, $PROGRAM, on the example's root with four variants.
set -eu

examples=$(dirname "$0")/../examples

"$PROGRAM" "$examples/variants.json" > plan
diff - plan <<'END'
Zone root: 361 min (6 h 1 min)
  47 of 2,588 schedules pass, 1,906 overheat, 635 stay soft

  minute  heater
  0       ramp to 35 °C in 20 min
  20      hold 120 min
  140     ramp to 95 °C in 180 min
  320     hold 41 min

  layer    thickness  peak      cure at 361 min
  gelcoat  0.6 mm     95.00 °C  no resin
  glass    60 mm      99.24 °C  95.03%

  variant    still pass  time     peak      cure at 361 min
  nominal    223         320 min  95.00 °C  96.23%
  hot batch  202         320 min  99.24 °C  97.89%
  summer     202         320 min  95.00 °C  97.50%
  winter     47          361 min  98.19 °C  95.03%
  thick      47          320 min  95.00 °C  96.56%

Open the mold after 361 min (6 h 1 min).
END

"$PROGRAM" "$examples/variants.json" --all > vector
"$PROGRAM" "$examples/variants.json" --all --plain > plain
diff plain vector
