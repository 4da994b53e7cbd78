"""Writes the load that TICKET.md describes: python3 bench/make_tour.py FOLDER [SEED]"""
import json
import pathlib
import random
import sys

CONDITIONS = [
    {"name": "as serviced"},
    {"name": "worn drums", "capacity_percent": 85, "cooling_percent": 90},
    {"name": "weak trailer", "grip_percent": {"trailer 1": 60, "trailer 2": 60}},
    {"name": "weak engine brake", "engine_percent": 75},
    {"name": "weak steer", "grip_percent": {"steer": 65}},
    {"name": "dragging drive", "grip_percent": {"drive 1": 120}},
    {"name": "caked with mud", "cooling_percent": 75},
    {"name": "tired all round", "engine_percent": 88, "capacity_percent": 93, "cooling_percent": 92},
]


def stretch(rng, number, kind, slope, min_kmh, max_kmh):
    grades, percent = [], slope
    for _ in range(rng.randint(30, 45 if kind == "descent" else 75)):
        percent += 0.3 * (slope - percent) + rng.uniform(-0.8, 0.8)
        grades.append({"meters": 100, "percent": round(percent, 1)})
    made = {"name": f"{kind} {number}", "min_kmh": min_kmh, "max_kmh": max_kmh, "grades": grades}
    if kind == "descent" or rng.random() < 0.1:
        made["pullout"] = {"name": f"turnout {number}", "max_minutes": rng.choice([15, 20, 30, 45, 60])}
    return made


def drive(rng, name):
    stretches = []

    def add(kind, count, slopes, min_kmhs, max_kmhs):
        for _ in range(count):
            limits = rng.choice(min_kmhs), rng.choice(max_kmhs)
            stretches.append(stretch(rng, len(stretches) + 1, kind, rng.uniform(*slopes), *limits))

    while len(stretches) < 170:
        add("valley", rng.randint(2, 5), (-1, 1), [40, 50, 60], [90, 100, 105])
        add("climb", rng.randint(2, 4), (3, 6), [30, 40], [55, 60, 70])
        add("descent", rng.randint(2, 5), (-7, -5), [45, 55], [70, 80, 90])
    return {"name": name, "air_c": rng.randint(5, 20), "start_c": 40, "stretches": stretches[:170]}


folder = pathlib.Path(sys.argv[1])
folder.mkdir(parents=True, exist_ok=True)
rng = random.Random(int(sys.argv[2]) if len(sys.argv) > 2 else 1)
truck = json.loads((pathlib.Path(__file__).parent.parent / "examples/truck.json").read_text())
(folder / "truck.json").write_text(json.dumps({**truck, "conditions": CONDITIONS}))
for night in 1, 2:
    (folder / f"night{night}.json").write_text(json.dumps(drive(rng, f"Night {night}")))
