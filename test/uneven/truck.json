{
  "name": "Uneven rig",
  "limit_c": 338,
  "margin_c": 15,
  "rolling_percent": 0.6,
  "drag_area_m2": 5.5,
  "axles": [
    {"name": "steer", "load_kg": 5400, "capacity_kj_per_c": 37, "parked_w_per_c": 31, "extra_w_per_c_per_kmh": 1.16},
    {"name": "drive 1", "load_kg": 7700, "capacity_kj_per_c": 34, "parked_w_per_c": 20, "extra_w_per_c_per_kmh": 0.88},
    {"name": "drive 2", "load_kg": 7700, "capacity_kj_per_c": 32, "parked_w_per_c": 16, "extra_w_per_c_per_kmh": 0.37},
    {"name": "trailer 1", "load_kg": 7300, "capacity_kj_per_c": 46, "parked_w_per_c": 21, "extra_w_per_c_per_kmh": 0.54},
    {"name": "trailer 2", "load_kg": 7300, "capacity_kj_per_c": 30, "parked_w_per_c": 37, "extra_w_per_c_per_kmh": 0.64}
  ],
  "gears": [
    {"name": "5th", "low_kmh": 18, "high_kmh": 28, "low_kw": 160, "high_kw": 300},
    {"name": "6th", "low_kmh": 25, "high_kmh": 38, "low_kw": 160, "high_kw": 300},
    {"name": "7th", "low_kmh": 34, "high_kmh": 52, "low_kw": 160, "high_kw": 300},
    {"name": "8th", "low_kmh": 46, "high_kmh": 70, "low_kw": 160, "high_kw": 300},
    {"name": "9th", "low_kmh": 62, "high_kmh": 95, "low_kw": 160, "high_kw": 300},
    {"name": "10th", "low_kmh": 80, "high_kmh": 120, "low_kw": 160, "high_kw": 300}
  ],
  "conditions": [
    {"name": "poor cooling", "cooling_percent": 50},
    {"name": "weak engine brake, cold wind", "engine_percent": 52, "cooling_percent": 200}
  ]
}
