{
  "utc_offset_minutes": 0,
  "usual_ration_liters": 60000,
  "usual_evaporation_mm": [0.8, 1.3, 2.3, 3.4, 4.5, 5.5, 6, 5.2, 3.7, 2.2, 1.1, 0.7],
  "crops": {
    "apple": [
      { "name": "bloom", "month": 4, "day": 1, "coefficient": 0.5 },
      { "name": "fruit-growth", "month": 5, "day": 20, "coefficient": 0.95 },
      { "name": "after-harvest", "month": 9, "day": 25, "coefficient": 0.7 },
      { "name": "dormant", "month": 11, "day": 15, "coefficient": 0.2 }
    ]
  },
  "blocks": [
    {
      "name": "north",
      "crop": "apple",
      "start": "2027-01-01",
      "start_percent": 100,
      "area_m2": 4000,
      "wetted_m2": 1400,
      "flow_liters_per_hour": 9000,
      "max_pulse_mm": 2,
      "intake_mm_per_hour": 3,
      "layers": [
        { "depth_mm": 300, "holds_percent": 16, "roots_percent": 55 },
        { "depth_mm": 300, "holds_percent": 15, "roots_percent": 30 },
        { "depth_mm": 400, "holds_percent": 13, "roots_percent": 15 }
      ]
    },
    {
      "name": "ridge",
      "crop": "apple",
      "start": "2027-01-01",
      "start_percent": 100,
      "area_m2": 2500,
      "wetted_m2": 800,
      "flow_liters_per_hour": 6000,
      "max_pulse_mm": 3,
      "intake_mm_per_hour": 5,
      "layers": [
        { "depth_mm": 300, "holds_percent": 10, "roots_percent": 70 },
        { "depth_mm": 300, "holds_percent": 8, "roots_percent": 30 }
      ]
    }
  ]
}
