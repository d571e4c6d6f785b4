{
  "room_c": 25,
  "limit_c": 100,
  "min_cure_percent": 90,
  "resin": {
    "heat_j_per_g": 430,
    "a1_per_s": 2.0e4, "e1_kj_per_mol": 53,
    "a2_per_s": 1.2e5, "e2_kj_per_mol": 54,
    "m": 0.8, "n": 1.4
  },
  "materials": {
    "glass": { "conductivity_w_per_m_k": 0.35, "density_kg_per_m3": 1900, "specific_heat_j_per_kg_k": 1100, "resin_mass_percent": 28 }
  },
  "zones": [
    {
      "name": "thick",
      "layers": [{ "material": "glass", "thickness_mm": 24 }],
      "heater": { "max_c": 90, "max_ramp_c_per_hour": 60, "max_heating_w_per_m2": 1500, "max_cooling_w_per_m2": 800 },
      "top_loss_w_per_m2_k": 5
    },
    {
      "name": "thin",
      "layers": [{ "material": "glass", "thickness_mm": 4 }],
      "heater": { "max_c": 90, "max_ramp_c_per_hour": 60, "max_heating_w_per_m2": 1500, "max_cooling_w_per_m2": 800 },
      "top_loss_w_per_m2_k": 5
    }
  ],
  "search": { "max_minutes": 180, "temperature_step_c": 20, "hold_step_minutes": 45, "ramp_speeds": 1 }
}
