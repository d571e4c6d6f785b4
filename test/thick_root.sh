#!/bin/sh
# Runs the built program, $PROGRAM, on the example's root at 85 mm, with the whole default search.
# Only a schedule that begins with a wait can cure it.
set -eu

cat > job.json <<'END'
{
  "room_c": 25,
  "limit_c": 100,
  "min_cure_percent": 95,
  "resin": {
    "heat_j_per_g": 430,
    "a1_per_s": 2.0e4, "e1_kj_per_mol": 53,
    "a2_per_s": 1.2e5, "e2_kj_per_mol": 54,
    "m": 0.8, "n": 1.4
  },
  "materials": {
    "gelcoat": { "conductivity_w_per_m_k": 0.2, "density_kg_per_m3": 1200, "specific_heat_j_per_kg_k": 1400, "resin_mass_percent": 0 },
    "glass": { "conductivity_w_per_m_k": 0.35, "density_kg_per_m3": 1900, "specific_heat_j_per_kg_k": 1100, "resin_mass_percent": 28 }
  },
  "zones": [
    {
      "name": "root",
      "layers": [
        { "material": "gelcoat", "thickness_mm": 0.6 },
        { "material": "glass", "thickness_mm": 85 }
      ],
      "heater": { "max_c": 95, "max_ramp_c_per_hour": 60, "max_heating_w_per_m2": 1500, "max_cooling_w_per_m2": 800 },
      "top_loss_w_per_m2_k": 10
    }
  ]
}
END

"$PROGRAM" job.json > plan
diff - plan <<'END'
Zone root: 329 min (5 h 29 min)
  656 of 35,435 schedules pass, 34,111 overheat, 668 stay soft

  minute  heater
  0       wait 225 min at 25 °C
  225     ramp to 85 °C in 60 min
  285     hold 44 min

  layer    thickness  peak      cure at 329 min
  gelcoat  0.6 mm     86.34 °C  no resin
  glass    85 mm      94.83 °C  95.02%

Open the mold after 329 min (5 h 29 min).
END
