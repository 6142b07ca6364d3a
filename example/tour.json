{
  "utc_offset_minutes": 0,
  "usual_ration_liters": 60000,
  "usual_evaporation_mm": [5, 5, 5, 5, 5, 5, 5, 5, 5, 5, 5, 5],
  "crops": { "lemon": [{ "name": "evergreen", "month": 1, "day": 1, "coefficient": 1 }] },
  "blocks": [
    {
      "name": "north", "crop": "lemon", "start": "2027-01-01", "start_percent": 90,
      "area_m2": 1000, "wetted_m2": 1000,
      "flow_liters_per_hour": 3600, "max_pulse_mm": 3, "intake_mm_per_hour": 6,
      "layers": [{ "depth_mm": 1000, "holds_percent": 10, "roots_percent": 100 }]
    },
    {
      "name": "ridge", "crop": "lemon", "start": "2027-01-01", "start_percent": 80,
      "area_m2": 1000, "wetted_m2": 1000,
      "flow_liters_per_hour": 3600, "max_pulse_mm": 3, "intake_mm_per_hour": 6,
      "layers": [{ "depth_mm": 1000, "holds_percent": 10, "roots_percent": 100 }]
    }
  ]
}
