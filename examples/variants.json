{
  "room_c": 25,
  "limit_c": 100,
  "min_cure_percent": 95,
  "resin": {
    "heat_j_per_g": 430,
    "a1_per_s": 2.0e4, "e1_kj_per_mol": 53,
    "a2_per_s": 1.2e5, "e2_kj_per_mol": 54,
    "m": 0.8, "n": 1.4
  },
  "materials": {
    "gelcoat": { "conductivity_w_per_m_k": 0.2, "density_kg_per_m3": 1200, "specific_heat_j_per_kg_k": 1400, "resin_mass_percent": 0 },
    "glass": { "conductivity_w_per_m_k": 0.35, "density_kg_per_m3": 1900, "specific_heat_j_per_kg_k": 1100, "resin_mass_percent": 28 }
  },
  "zones": [
    {
      "name": "root",
      "layers": [
        { "material": "gelcoat", "thickness_mm": 0.6 },
        { "material": "glass", "thickness_mm": 60 }
      ],
      "heater": { "max_c": 95, "max_ramp_c_per_hour": 60, "max_heating_w_per_m2": 1500, "max_cooling_w_per_m2": 800 },
      "top_loss_w_per_m2_k": 10
    }
  ],
  "search": { "max_minutes": 480, "temperature_step_c": 10, "hold_step_minutes": 30 },
  "variants": [
    { "name": "hot batch", "heat_percent": 105, "speed_percent": 110 },
    { "name": "summer", "room_c": 30 },
    { "name": "winter", "room_c": 20, "speed_percent": 92 },
    { "name": "thick", "thickness_percent": 103 }
  ]
}
