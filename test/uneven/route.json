{
  "name": "Six hills",
  "air_c": 15,
  "start_c": 40,
  "stretches": [
    {"name": "hill 1", "min_kmh": 45, "max_kmh": 80, "grades": [{"meters": 1287, "percent": 0.9}, {"meters": 2149, "percent": -8.0}]},
    {"name": "hill 2", "min_kmh": 35, "max_kmh": 60, "grades": [{"meters": 3371, "percent": -6.1}, {"meters": 2169, "percent": -3.8}], "pullout": {"name": "pullout 1", "max_minutes": 10}},
    {"name": "hill 3", "min_kmh": 45, "max_kmh": 80, "grades": [{"meters": 965, "percent": -1.7}, {"meters": 897, "percent": 1.9}]},
    {"name": "hill 4", "min_kmh": 35, "max_kmh": 70, "grades": [{"meters": 3040, "percent": 0.1}, {"meters": 941, "percent": -1.7}], "pullout": {"name": "pullout 2", "max_minutes": 10}},
    {"name": "hill 5", "min_kmh": 45, "max_kmh": 60, "grades": [{"meters": 3331, "percent": -8.1}, {"meters": 3161, "percent": -3.3}]},
    {"name": "hill 6", "min_kmh": 35, "max_kmh": 80, "grades": [{"meters": 3811, "percent": -7.4}, {"meters": 763, "percent": -3.1}]}
  ]
}
