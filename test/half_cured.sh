#!/bin/sh
# Runs the built program, $PROGRAM, on the example's root with a cure target of 50%. It has so much heat
# left to give that it still needs the mold's cooling after it has cured.
set -eu

cat > job.json <<'END'
{
  "room_c": 25,
  "limit_c": 100,
  "min_cure_percent": 50,
  "resin": { "heat_j_per_g": 430.7, "a1_per_s": 20000.0, "e1_kj_per_mol": 53, "a2_per_s": 120000.0, "e2_kj_per_mol": 54, "m": 0.8, "n": 1.4 },
  "materials": {
    "gelcoat": { "conductivity_w_per_m_k": 0.2, "density_kg_per_m3": 1200, "specific_heat_j_per_kg_k": 1400, "resin_mass_percent": 0 },
    "glass": { "conductivity_w_per_m_k": 0.35, "density_kg_per_m3": 1900, "specific_heat_j_per_kg_k": 1100, "resin_mass_percent": 28 }
  },
  "zones": [
    {
      "name": "root",
      "layers": [
        { "material": "gelcoat", "thickness_mm": 0.6 },
        { "material": "glass", "thickness_mm": 60 }
      ],
      "heater": { "max_c": 95, "max_ramp_c_per_hour": 60, "max_heating_w_per_m2": 1500, "max_cooling_w_per_m2": 800 },
      "top_loss_w_per_m2_k": 10
    }
  ],
  "search": { "max_minutes": 240 }
}
END

"$PROGRAM" job.json > plan
diff - plan <<'END'
Zone root: 174 min (2 h 54 min)
  994 of 7,883 schedules pass, 6,324 overheat, 565 stay soft

  minute  heater
  0       ramp to 40 °C in 15 min
  15      hold 135 min
  150     ramp to 60 °C in 20 min
  170     hold 4 min
  174     cured; keep 60 °C until the mold opens

  layer    thickness  peak      cure at 195 min
  gelcoat  0.6 mm     63.02 °C  no resin
  glass    60 mm      99.33 °C  65.74%

Open the mold after 195 min (3 h 15 min).
Opening any sooner would let a zone scorch.
END
