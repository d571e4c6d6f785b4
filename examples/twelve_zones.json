{
  "room_c": 25,
  "limit_c": 100,
  "min_cure_percent": 95,
  "resin": {
    "heat_j_per_g": 430,
    "a1_per_s": 2.0e4, "e1_kj_per_mol": 53,
    "a2_per_s": 1.2e5, "e2_kj_per_mol": 54,
    "m": 0.8, "n": 1.4
  },
  "materials": {
    "gelcoat": { "conductivity_w_per_m_k": 0.2, "density_kg_per_m3": 1200, "specific_heat_j_per_kg_k": 1400, "resin_mass_percent": 0 },
    "glass": { "conductivity_w_per_m_k": 0.35, "density_kg_per_m3": 1900, "specific_heat_j_per_kg_k": 1100, "resin_mass_percent": 28 },
    "carbon": { "conductivity_w_per_m_k": 0.6, "density_kg_per_m3": 1550, "specific_heat_j_per_kg_k": 1050, "resin_mass_percent": 33 },
    "balsa": { "conductivity_w_per_m_k": 0.08, "density_kg_per_m3": 250, "specific_heat_j_per_kg_k": 1600, "resin_mass_percent": 35 }
  },
  "zones": [
    {
      "name": "root 80",
      "layers": [
        { "material": "gelcoat", "thickness_mm": 0.6 },
        { "material": "glass", "thickness_mm": 80 }
      ],
      "heater": { "max_c": 95, "max_ramp_c_per_hour": 60, "max_heating_w_per_m2": 1500, "max_cooling_w_per_m2": 800 },
      "top_loss_w_per_m2_k": 10
    },
    {
      "name": "root 70",
      "layers": [
        { "material": "gelcoat", "thickness_mm": 0.6 },
        { "material": "glass", "thickness_mm": 70 }
      ],
      "heater": { "max_c": 95, "max_ramp_c_per_hour": 60, "max_heating_w_per_m2": 1500, "max_cooling_w_per_m2": 800 },
      "top_loss_w_per_m2_k": 10
    },
    {
      "name": "root 60",
      "layers": [
        { "material": "gelcoat", "thickness_mm": 0.6 },
        { "material": "glass", "thickness_mm": 60 }
      ],
      "heater": { "max_c": 95, "max_ramp_c_per_hour": 60, "max_heating_w_per_m2": 1500, "max_cooling_w_per_m2": 800 },
      "top_loss_w_per_m2_k": 10
    },
    {
      "name": "root 45",
      "layers": [
        { "material": "gelcoat", "thickness_mm": 0.6 },
        { "material": "glass", "thickness_mm": 45 }
      ],
      "heater": { "max_c": 95, "max_ramp_c_per_hour": 60, "max_heating_w_per_m2": 1500, "max_cooling_w_per_m2": 800 },
      "top_loss_w_per_m2_k": 10
    },
    {
      "name": "spar 45",
      "layers": [
        { "material": "gelcoat", "thickness_mm": 0.6 },
        { "material": "glass", "thickness_mm": 2 },
        { "material": "carbon", "thickness_mm": 45 },
        { "material": "glass", "thickness_mm": 2 }
      ],
      "heater": { "max_c": 95, "max_ramp_c_per_hour": 60, "max_heating_w_per_m2": 1500, "max_cooling_w_per_m2": 800 },
      "top_loss_w_per_m2_k": 4
    },
    {
      "name": "spar 35",
      "layers": [
        { "material": "gelcoat", "thickness_mm": 0.6 },
        { "material": "glass", "thickness_mm": 2 },
        { "material": "carbon", "thickness_mm": 35 },
        { "material": "glass", "thickness_mm": 2 }
      ],
      "heater": { "max_c": 95, "max_ramp_c_per_hour": 60, "max_heating_w_per_m2": 1500, "max_cooling_w_per_m2": 800 },
      "top_loss_w_per_m2_k": 4
    },
    {
      "name": "spar 25",
      "layers": [
        { "material": "gelcoat", "thickness_mm": 0.6 },
        { "material": "glass", "thickness_mm": 2 },
        { "material": "carbon", "thickness_mm": 25 },
        { "material": "glass", "thickness_mm": 2 }
      ],
      "heater": { "max_c": 95, "max_ramp_c_per_hour": 60, "max_heating_w_per_m2": 1500, "max_cooling_w_per_m2": 800 },
      "top_loss_w_per_m2_k": 4
    },
    {
      "name": "spar 15",
      "layers": [
        { "material": "gelcoat", "thickness_mm": 0.6 },
        { "material": "glass", "thickness_mm": 2 },
        { "material": "carbon", "thickness_mm": 15 },
        { "material": "glass", "thickness_mm": 2 }
      ],
      "heater": { "max_c": 95, "max_ramp_c_per_hour": 60, "max_heating_w_per_m2": 1500, "max_cooling_w_per_m2": 800 },
      "top_loss_w_per_m2_k": 4
    },
    {
      "name": "tip 40",
      "layers": [
        { "material": "gelcoat", "thickness_mm": 0.6 },
        { "material": "glass", "thickness_mm": 2 },
        { "material": "balsa", "thickness_mm": 40 },
        { "material": "glass", "thickness_mm": 2 }
      ],
      "heater": { "max_c": 90, "max_ramp_c_per_hour": 90, "max_heating_w_per_m2": 800 },
      "top_loss_w_per_m2_k": 6
    },
    {
      "name": "tip 25",
      "layers": [
        { "material": "gelcoat", "thickness_mm": 0.6 },
        { "material": "glass", "thickness_mm": 2 },
        { "material": "balsa", "thickness_mm": 25 },
        { "material": "glass", "thickness_mm": 2 }
      ],
      "heater": { "max_c": 90, "max_ramp_c_per_hour": 90, "max_heating_w_per_m2": 800 },
      "top_loss_w_per_m2_k": 6
    },
    {
      "name": "tip 15",
      "layers": [
        { "material": "gelcoat", "thickness_mm": 0.6 },
        { "material": "glass", "thickness_mm": 2 },
        { "material": "balsa", "thickness_mm": 15 },
        { "material": "glass", "thickness_mm": 2 }
      ],
      "heater": { "max_c": 90, "max_ramp_c_per_hour": 90, "max_heating_w_per_m2": 800 },
      "top_loss_w_per_m2_k": 6
    },
    {
      "name": "tip 6",
      "layers": [
        { "material": "gelcoat", "thickness_mm": 0.6 },
        { "material": "glass", "thickness_mm": 2 },
        { "material": "balsa", "thickness_mm": 6 },
        { "material": "glass", "thickness_mm": 2 }
      ],
      "heater": { "max_c": 90, "max_ramp_c_per_hour": 90, "max_heating_w_per_m2": 800 },
      "top_loss_w_per_m2_k": 6
    }
  ]
}
