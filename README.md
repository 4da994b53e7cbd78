# Brakes on the Mountain Road

A command that plans a loaded truck's way over the mountains. It tries speeds, gears and cooling stops side by side in SIMD lanes, following each axle's brake heat from hill to hill in every brake condition that you list. It prints the quickest tested plan that has enough margin, and the places where that margin is thinnest.

    stet build -o tmp/brakes
    tmp/brakes examples/truck.json examples/route.json
    tmp/brakes examples/truck.json examples/route.json --loads 5200,6000,6000,5000,5000

The first prints [examples/sheet.txt](examples/sheet.txt), which has this in it:

    Quickest tested plan: 1:22:39, 13 min of it in pullouts
    At km  Stretch                         km/h  Gear    Takes  Peak C  End C  Margin C
      0.0  Silver Pass climb                 55  8th   0:12:00      60     38       169
     11.0  Upper canyon                      52  7th   0:09:14     135    135       103
     19.0  STOP 13 min at Miner's turnout              0:13:00     157    111       103
     19.0  Lower canyon                      52  7th   0:08:25     215    215        23

Peak and End are the hottest brake's temperature in any condition. Margin is how far under the limit the brakes would be after an emergency stop at the row's worst point. A plan passes only if that's always more than `margin_c`.

**The speeds aren't maximums.** The engine brakes less at lower revs, so going slower in the same gear can heat the brakes more. On the example, taking The switchbacks at 25 km/h for 38, still in 6th, lets a later emergency stop reach 262 C, over the limit. If you're held up downhill, measure the brakes at the next pullout and plan again. Every sheet warns of this.

| Option | |
|-|-|
| `--loads KG,KG,...` | Tonight's axle loads, in the order of the truck's axles, in whole kg from 100 to 1,000,000. |
| `--temps C,C,...` | Each axle's measured temperature, in the same order, from -100 to 1,000. Decimals are allowed. These replace `start_c` in every condition. If one is at or above the limit less the margin, there's no plan: let the brakes cool, and measure again. |
| `--from PULLOUT` | The truck is parked at the pullout with exactly this name, so only the road after it is planned. It needs `--temps`. |
| `--waited MIN` | The whole minutes already spent there when the brakes were measured, from 0 (the default) to 1,440. It needs `--from`. |
| `--rest MIN` | The driver rests for at least this many whole minutes, from 1 to 1,440. It needs `--rest-at`. |
| `--rest-at PULLOUT` | The rest is at the pullout with exactly this name. It needs `--rest`. |
| `--step KMH` | Tests each multiple of this speed (5 by default), as well as each stretch's two limits and each gear's top speed, wherever the road and some gear allow them. Whatever the step, it also tests the slowest speed that the stretch and some gear allow. |
| `--width N` | After each speed or wait, follows up to about this many plans for each brake (256 by default). Time and memory grow with it, and can reach gigabytes near its limit of a million. |

An option that's given twice is bad input, even with the same value.

It exits with 0 for a plan, 1 if none passes, 2 for bad input, and 3 if the sheet couldn't be written. With no plan, standard output is empty, and standard error says which stretch, measurement or rest is in the way. A smaller `--step` may still find one.

On four cores, a night of 800 km in 170 stretches, with five axles and eight conditions, takes about this much. A route of 10,000 km takes about 0.4 s and 20 MB.

| Options | Time | Memory |
|-|-|-|
| None | 0.04 s | 15 MB |
| `--step 1` | 0.12 s | 20 MB |
| `--step 1 --width 1024` | 0.4 s | 65 MB |

## Planning from measured brakes
At a pullout, measure each axle's brakes and plan again:

    tmp/brakes examples/truck.json examples/route.json --from "Miner's turnout" --temps 210,210,210,210,210

    From        Miner's turnout at km 19.0, parked 0 of 20 min
    ...
    At km  Stretch                            km/h  Gear    Takes  Peak C  End C  Margin C
     19.0  STOP 19 min at Miner's turnout                 0:19:00     210    125        50
     19.0  Lower canyon                         52  7th   0:08:25     223    223        15

The plan may open with a wait there, of up to the pullout's `max_minutes` less `--waited`. If that leaves nothing, it leaves at once. Times count from the measurement, and distances from the route's start. The name has to be that of just one pullout, which isn't at the route's end. `--temps` alone plans the whole route, with no opening wait.

A cold brake among hot ones has often failed. So when the hottest of the `--temps` is at least 50 degrees above the air, each axle that's less than half as far above the air gets a line in the heading:

    Check       trailer 2 is cold, and may not be braking. This plan counts on it, and may be unsafe

**That changes neither the plan nor the exit code, so the plan still counts on that axle's brakes.** To plan without them, set the axle's grip to 0 in every condition in the truck's file, as in `"grip_percent": {"trailer 2": 0}`, and run the command again. The other axles then take its share of the heat. Lower `emergency_m_per_s2` too, if the truck can no longer stop that hard. The line has no second sentence for such an axle, or in a refusal.

## Fitting in the driver's rest
A rest cools the brakes like any stop, so a plan that counts on it can be quicker than one that has it added by hand:

    tmp/brakes examples/truck.json examples/route.json --rest 30 --rest-at "Elk Creek rest area"

    Rest        at least 30 min at Elk Creek rest area
    ...
    Quickest tested plan: 1:42:15, 39 min of it in pullouts
    ...
     26.3  STOP 30 min at Elk Creek rest area              0:30:00     245    107        15

A run plans one rest. The plan stops there for longer if that's quicker, or gets it through. The name has to be that of just one pullout, which isn't at the route's end or behind that of `--from`.

If `--from` names the same pullout, `--waited` counts toward the rest, and the opening wait makes up the remainder. If there's none, the truck may leave at once. Time at any other pullout doesn't count.

A rest never overrides a pullout's `max_minutes`. If it would take a longer stay than that, there's no plan.

## What the crew supplies
Both files are JSON, in metric units. Start from the examples, whose numbers are made up. An unknown field is refused.

| Truck | |
|-|-|
| `name`, `limit_c`, `margin_c` | The temperature limit, and the degrees to keep in hand after an emergency stop. |
| `axles` | Each has a `name`, and a whole `load_kg` from 100 to 1,000,000. Its brakes together take `capacity_kj_per_c` to warm by a degree. For each degree above the air, they shed `parked_w_per_c`, and `extra_w_per_c_per_kmh` more for each km/h. |
| `gears` | Each has a `name`, and runs from `low_kmh` to `high_kmh`. Its engine braking goes in a straight line from `low_kw` to `high_kw`. |
| `conditions` | Each has a `name`, and may set `engine_percent`, `cooling_percent`, `capacity_percent`, and `grip_percent` by axle name. All are 100 by default. |
| `emergency_m_per_s2` | How hard the truck can stop in its worst condition (3 by default). |
| `rolling_percent`, `drag_area_m2` | Help from the tires and the air (none by default). |

| Route | |
|-|-|
| `name`, `air_c`, `start_c` | The temperatures of the air, and of the brakes as the truck sets off, unless you give `--temps`. |
| `stretches` | Each has a `name`, a `max_kmh`, and optionally a `min_kmh`. A plan holds one speed and one gear through a stretch, so divide the route wherever it's safe to shift. |
| a stretch's `grades` | Each has whole `meters` along the road, and a `percent`. **Downhill is negative.** |
| a stretch's `pullout` | Optional, and at the stretch's end. It has a `name`, and the `max_minutes` that you may stay. |

## How far to trust it
The sheet is only as good as your numbers and a simple heat model, which hasn't been compared with real brakes. It says nothing about stopping distance or grip on the road. [NOTES.md](NOTES.md) has its assumptions.

**Even a short steep ramp makes the whole plan more cautious.** Every emergency stop and every pull-in is reckoned on the route's steepest downgrade, however short that is and however far away, even behind you. So one ramp can mean lower speeds or longer stops anywhere on the route, or no plan at all.

A *reading* is one axle's temperature in one condition. One is taken as each stretch begins, at the end of each grade, and at both ends of each stop, including an opening wait. With `--temps`, each axle begins at its measurement, in every condition. src/heat.stet defines the readings, with the heat carried from each to the next.

Everything below that's called checked or proved rests on three things that are only tested:
- Reading your files and options, and working out which stretches are ahead of a pullout.
- The heat model in src/physics.stet: each axle's share of the braking, and what a grade, a wait or an emergency stop does to it.
- Turning the plan and its figures into the sheet's text, including its speeds, gears, minutes and times.

**Checked on every run.** The search's answer is driven again, a grade at a time, and has to keep these rules. It's proved that no sheet is printed otherwise.
- It stops only at listed pullouts, for whole minutes, and no longer than they allow. If it opens with a wait, that and `--waited` together are no longer than the pullout allows.
- It has the whole of any `--rest` in one stop, at the pullout that `--rest-at` names. If `--from` names that one too, `--waited` and the opening wait add up to at least the rest.
- Each speed is one that the stretch and the gear allow.
- Every reading of every axle, in every condition, is under the limit, and leaves more than the margin after an emergency stop.
- Each measurement is itself under the limit by more than the margin.

It's also proved that the test for a rest that's too long for its pullout never rules out a plan that keeps these rules.

**Proved of the sheet's figures.**
- The schedule has a row for any opening wait, and for each stretch ahead and each stop, in order. No reading in a row is hotter than its Peak or has less than its Margin, and no brake ends hotter than its End. No measurement is hotter than the first row's Peak.
- Each thinnest place is a reading of the axle and condition that it names, at that distance, and isn't shown cooler than that reading.
- No reading on the road at that distance has less margin than the place shows, on either stretch if two meet there.
- No reading on the drive through its stretch has less margin than it shows, either. Where two stretches meet, that's true of at least one of them, which may not be the one that's named. For the first place, it's true of every stretch.

The thinnest places don't cover stops or opening waits, so a STOP row can have less margin than any of them.

**Proved of the search's parts.** These decide whether a plan is found, and how quick it is. That they add up to the quickest plan is only tested. A fault here could give you a slower plan, no plan or a panic, but the check above would still stop an unsafe plan.

| Proved | Only tested, or taken for granted |
|-|-|
| The speeds to be tested are just those that `--step` describes above, each once, so a stretch's slowest crawl is among them. Each is tried in a gear that spares every brake as much as any other would, on every grade. | That the search tries every one of those speeds, and every wait. That it picks the tallest such gear. |
| The search's quick sums never make the brakes too cool: a plan that keeps its margin by them keeps it in the check too. | That the search keeps each plan's heats with that plan. That a stretch has at most a million grades, and the figures are in the ranges that `is_ordinary` and `opens_ordinarily` list in src/allowance.stet. |
| Where the search judges many plans at once, by their least and greatest heats, it counts as many getting through as it would one at a time. | That every heat is a number, and never NaN. |
| A step of the search only counts toward "covering every combination" if it kept as many plans as got through. | The same, and that no plan is kept twice. |
| The quick test that skips unpromising plans, once it's set up, never skips one that the search would have kept. | That the search sets it up and uses it rightly, for the same brakes. That the figures are in the ranges that `is_in_range` lists in src/gate.stet. |
| Forgetting the plans that were dropped changes no speed, gear or wait in those that are still followed. | That those were recorded rightly in the first place. |

**Only tested.**
- That nothing between two readings is hotter. That and the heat model are compared with sums done by hand, and with a separate model that takes small steps of time.
- That the plan is the quickest tested, and that a plan is found when there is one. On small trips, the search is compared with trying every plan, including trips that are made to need one stop, or two, trucks with gaps between their gears, trips from a pullout, and trips with a rest. On longer ones it follows only the most promising, and the sheet says so.
- That the search's quick sums run only a shade hot. A plan with 0.02 °C to spare is still found, on short trips with figures from anywhere in their ranges.
- That the shortcuts together change nothing. The search's plan, its refusal and its count of trials are compared with those of a plain version, src/plain.tests, that drives every trial. They're also compared with answers that were recorded on a whole tour. The order of the plans, the range of their heats and the last choice among them are each compared with a look at every plan.
- That the sheet's figures are no more cautious than rounding makes them, which places come after the first, and which stretch is named where two meet. The places are compared with those of the plain version.
- That a refusal shows the coolest attempt. On small trips, it's compared with trying every plan.
- Which brakes get a Check line, and whether it says that the plan counts on them.
- The warning about speeds, and the text of a refusal.

## The code
In src/, `truck` and `route` read the files, `measured` reads and judges the measurements, and `physics` is the heat model. `plan` checks the search's answer, which `tracing` drives again to take the readings that `heat` defines. `margins`, `figures` and `sheet` write it up. The longer proofs are in src/proofs/. `search` takes the route a stretch at a time, with these:

| Module | |
|-|-|
| `rows` | The vector. A lane is one plan's speeds, gears and stops, for one axle in one condition. |
| `moves`, `allowance` | Boil each speed, gear and wait down to one step for each brake, which errs hot. |
| `convoy`, `history` | Hold the plans that are being followed, and how each came to be. |
| `shortlist` | Picks the plans to go on with, for a batch of moves on each core. |
| `spread` | Finds the range of heats that a move leads to, mostly from bounds on blocks of plans. |
| `lineup`, `gate` | Give `shortlist` the plans in order of time, less those that no move could keep. |

bench/ has a tour to time it on, and bench/tour.sh says how. That and test/tour.sh need Python 3.
