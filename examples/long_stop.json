{"name": "Long stop", "air_c": 18, "start_c": 60, "stretches": [
  {"name": "A", "min_kmh": 20, "max_kmh": 80, "grades": [{"meters": 4500, "percent": -4}],
   "pullout": {"name": "P", "max_minutes": 120}},
  {"name": "B", "min_kmh": 20, "max_kmh": 100, "grades": [{"meters": 4000, "percent": -5}]},
  {"name": "C", "min_kmh": 40, "max_kmh": 100, "grades": [{"meters": 3000, "percent": -6}],
   "pullout": {"name": "Q", "max_minutes": 30}},
  {"name": "D", "min_kmh": 30, "max_kmh": 60, "grades": [{"meters": 3000, "percent": 3}]},
  {"name": "E", "min_kmh": 30, "max_kmh": 60, "grades": [{"meters": 4000, "percent": -6}]},
  {"name": "F", "min_kmh": 50, "max_kmh": 80, "grades": [{"meters": 5500, "percent": -8}]}]}
