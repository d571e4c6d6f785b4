#!/bin/sh
# Runs the built program, $PROGRAM, on the example's root with four variants.
set -eu

examples=$(dirname "$0")/../examples

"$PROGRAM" "$examples/variants.json" > plan
diff - plan <<'END'
Zone root: 359 min (5 h 59 min)
  49 of 2,588 schedules pass, 1,906 overheat, 633 stay soft

  minute  heater
  0       ramp to 35 °C in 20 min
  20      hold 120 min
  140     ramp to 95 °C in 180 min
  320     hold 39 min

  layer    thickness  peak      cure at 359 min
  gelcoat  0.6 mm     95.00 °C  no resin
  glass    60 mm      99.24 °C  95.01%

  variant    still pass  time     peak      cure at 359 min
  nominal    223         320 min  95.00 °C  96.19%
  hot batch  202         320 min  99.24 °C  97.87%
  summer     202         320 min  95.00 °C  97.48%
  winter     49          359 min  98.40 °C  95.01%
  thick      49          320 min  95.00 °C  96.52%

Open the mold after 359 min (5 h 59 min).
END

"$PROGRAM" "$examples/variants.json" --all > vector
"$PROGRAM" "$examples/variants.json" --all --plain > plain
diff plain vector
