{
  "name": "Silver Pass to Riverton",
  "air_c": 18,
  "start_c": 60,
  "stretches": [
    {"name": "Silver Pass climb", "max_kmh": 60,
     "grades": [{"meters": 6000, "percent": 3}, {"meters": 5000, "percent": 5.5}],
     "pullout": {"name": "Summit brake check", "max_minutes": 30}},
    {"name": "Upper canyon", "min_kmh": 40, "max_kmh": 80,
     "grades": [{"meters": 2500, "percent": -5}, {"meters": 4000, "percent": -7}, {"meters": 1500, "percent": -6}],
     "pullout": {"name": "Miner's turnout", "max_minutes": 20}},
    {"name": "Lower canyon", "min_kmh": 50, "max_kmh": 80,
     "grades": [{"meters": 3000, "percent": -7}, {"meters": 800, "percent": -2}, {"meters": 3500, "percent": -7}],
     "pullout": {"name": "Elk Creek rest area", "max_minutes": 45}},
    {"name": "Elk Flats", "min_kmh": 60, "max_kmh": 100,
     "grades": [{"meters": 9000, "percent": -0.5}, {"meters": 7000, "percent": 0.5}]},
    {"name": "Crow Ridge climb", "max_kmh": 55,
     "grades": [{"meters": 7000, "percent": 5}],
     "pullout": {"name": "Crow Ridge chain-up", "max_minutes": 15}},
    {"name": "The switchbacks", "min_kmh": 20, "max_kmh": 50,
     "grades": [{"meters": 2200, "percent": -8}, {"meters": 600, "percent": -4}, {"meters": 2400, "percent": -9}]},
    {"name": "Riverton grade", "min_kmh": 40, "max_kmh": 90,
     "grades": [{"meters": 6500, "percent": -5}, {"meters": 3000, "percent": -1}]}
  ]
}
