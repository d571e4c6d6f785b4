#!/bin/sh
# Runs the built program, $PROGRAM, on the example's spar in a cold hall, where its mold needs a quarter
# of an hour to reach the temperature that the timetable starts at.
set -eu

cat > job.json <<'END'
{
  "room_c": 25,
  "limit_c": 100,
  "min_cure_percent": 95,
  "resin": { "heat_j_per_g": 430.2, "a1_per_s": 20000.0, "e1_kj_per_mol": 53, "a2_per_s": 120000.0, "e2_kj_per_mol": 54, "m": 0.8, "n": 1.4 },
  "materials": {
    "gelcoat": { "conductivity_w_per_m_k": 0.2, "density_kg_per_m3": 1200, "specific_heat_j_per_kg_k": 1400, "resin_mass_percent": 0 },
    "glass": { "conductivity_w_per_m_k": 0.35, "density_kg_per_m3": 1900, "specific_heat_j_per_kg_k": 1100, "resin_mass_percent": 28 },
    "carbon": { "conductivity_w_per_m_k": 0.6, "density_kg_per_m3": 1550, "specific_heat_j_per_kg_k": 1050, "resin_mass_percent": 33 }
  },
  "zones": [
    {
      "name": "spar",
      "layers": [
        { "material": "gelcoat", "thickness_mm": 0.6 },
        { "material": "glass", "thickness_mm": 2 },
        { "material": "carbon", "thickness_mm": 30 },
        { "material": "glass", "thickness_mm": 2 }
      ],
      "heater": { "max_c": 95, "max_ramp_c_per_hour": 60, "max_heating_w_per_m2": 1500, "max_cooling_w_per_m2": 800 },
      "top_loss_w_per_m2_k": 4
    }
  ],
  "variants": [{ "name": "winter", "room_c": 10 }],
  "search": { "max_minutes": 240 }
}
END

"$PROGRAM" job.json > plan
diff - plan <<'END'
Zone spar: 192 min (3 h 12 min)
  122 of 7,883 schedules pass, 5,065 overheat, 2,696 stay soft

  minute  heater
  0       ramp to 50 °C in 75 min
  75      hold 60 min
  135     ramp to 95 °C in 45 min
  180     hold 12 min

  layer    thickness  peak      cure at 192 min
  gelcoat  0.6 mm     95.00 °C  no resin
  glass    2 mm       94.76 °C  95.05%
  carbon   30 mm      97.55 °C  95.50%
  glass    2 mm       96.06 °C  95.35%

  variant  still pass  time     peak      cure at 192 min
  nominal  319         184 min  97.55 °C  96.74%
  winter   122         192 min  95.00 °C  95.05%

Open the mold after 192 min (3 h 12 min).
END
