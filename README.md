# Brakes on the Mountain Road

This command plans a loaded truck's way over the mountains so that its brakes don't overheat. It tells you what speed and gear to hold on each stretch, and where to stop and let the brakes cool. You get the quickest tested plan that leaves room for an emergency stop, in every brake condition that you list. If no plan passes, none is offered.

**The sheet is only as good as your numbers and a simple heat model, which hasn't been compared with real brakes.** It says nothing about stopping distance or grip on the road. [NOTES.md](NOTES.md) has its assumptions.

## Planning a night
Build the command, and give it a truck's file and a route's file:

    stet build -o tmp/brakes
    tmp/brakes examples/truck.json examples/route.json

For tonight's axle loads, add an option such as `--loads 5200,6000,6000,5000,5000`.

## Reading the sheet
The example prints [examples/sheet.txt](examples/sheet.txt), whose schedule begins like this:

    Quickest tested plan: 1:22:39, 13 min of it in pullouts
    At km  Stretch                         km/h  Gear    Takes  Peak C  End C  Margin C
      0.0  Silver Pass climb                 55  8th   0:12:00      60     38       169
     11.0  Upper canyon                      52  7th   0:09:14     135    135       103
     19.0  STOP 13 min at Miner's turnout              0:13:00     157    111       103

Each row is a stretch or a stop. Peak and End are the hottest brake's temperature in any condition, during the row and at its end. Margin is how far under the limit the brakes would be after an emergency stop at the row's worst point. A plan passes only if that's always more than the truck's `margin_c`. Temperatures are rounded up to whole degrees, and margins down.

**The speeds aren't maximums.** The engine brakes less at lower revs, so going slower in the same gear can heat the brakes more. On the example, taking The switchbacks at 25 km/h instead of 38, still in 6th, lets a later emergency stop reach 262 C, over the limit. If you're held up downhill, measure the brakes at the next pullout and plan again.

"Thinnest margins" lists up to five places on the road. It leaves out stops and waits, so a STOP row can have less margin than any of them.

The last line says if the search followed only the most promising plans, as it does when there are too many to try. Then a quicker plan may exist, or one may exist where none is offered. **A larger `--width` is worth trying when a plan has a long stop.** On this 24 km route, the default gives 2:38:56, and `--width 4096` gives 1:54:06:

    tmp/brakes examples/truck.json examples/long_stop.json --width 4096

If no plan passes, the command says which stretch, measurement or rest is in the way. A smaller `--step` may still find a plan.

## The truck's file and the route's file
Both files are JSON, in metric units. Start from the examples, whose numbers are made up. An unknown field is refused.

The truck has a `name`, a temperature limit `limit_c`, and `margin_c` degrees to keep in hand after an emergency stop.
- Each of its `axles` has a `name` and a whole `load_kg` from 100 to 1,000,000. Its brakes together take `capacity_kj_per_c` to warm by a degree. For each degree above the air, they shed `parked_w_per_c`, and `extra_w_per_c_per_kmh` more for each km/h.
- Each of its `gears` has a `name`, and runs from `low_kmh` to `high_kmh`. Its engine braking goes in a straight line from `low_kw` to `high_kw`.
- Each of its `conditions` has a `name`, and may set `engine_percent`, `cooling_percent`, `capacity_percent`, and `grip_percent` by axle name. All are 100 by default.
- `emergency_m_per_s2` is how hard it can stop in its worst condition (3 by default).
- `rolling_percent` and `drag_area_m2` give the help from the tires and the air (none by default).

The route has a `name`, the air's temperature `air_c`, and the brakes' starting temperature `start_c`.
- Each of its `stretches` has a `name`, a `max_kmh` and an optional `min_kmh`. A plan holds one speed and one gear through a stretch, so divide the route wherever it's safe to shift. Shifting on a downgrade is risky.
- Each of a stretch's `grades` has whole `meters` along the road, and a `percent`. **Downhill is negative.**
- A stretch may end at a `pullout`, which has a `name` and the `max_minutes` that you may stay.

**Even a short steep ramp makes the whole plan more cautious.** Every emergency stop and every pull-in is reckoned on the route's steepest downgrade, however short that is and however far away, even behind you. So one ramp can mean lower speeds or longer stops anywhere on the route, or no plan at all.

## Options
- `--loads KG,KG,...` gives the axle loads, in the order of the truck's axles, in whole kg from 100 to 1,000,000.
- `--temps C,C,...` gives each axle's measured temperature, in the same order, from -100 to 1,000. These may have decimals, and replace `start_c` in every condition.
- `--from PULLOUT` plans only the road after that pullout. It needs `--temps`.
- `--waited MIN` gives the whole minutes already spent there when the brakes were measured, from 0 (the default) to 1,440. It needs `--from`.
- `--rest MIN` and `--rest-at PULLOUT` go together. They ask for a rest of at least that many whole minutes, from 1 to 1,440.
- `--step KMH` tests each multiple of this speed (5 by default), each stretch's two limits and each gear's top speed, wherever the road and some gear allow them. The slowest speed that they allow is always tested too.
- `--width N` follows up to about this many plans for each brake, after each speed or wait (256 by default). Time and memory grow with it, and can reach gigabytes near its limit of a million.

A pullout's name has to match exactly one pullout, which isn't at the route's end. An option that's given twice is bad input, even with the same value.

The command exits with 0 for a plan, 1 if none passes, 2 for bad input, and 3 if the sheet couldn't be written. With no plan, standard output is empty, and the reason goes to standard error.

## Planning again from measured brakes
At a pullout, measure each axle's brakes and plan again:

    tmp/brakes examples/truck.json examples/route.json --from "Miner's turnout" --temps 210,210,210,210,210

That plan opens with a wait of 19 minutes. An opening wait can last up to the pullout's `max_minutes` less `--waited`. If that leaves nothing, the truck leaves at once. Times count from the measurement, and distances from the route's start. `--temps` alone plans the whole route, with no opening wait.

If a measurement is at or above the limit less the margin, there's no plan. Let the brakes cool, and measure again.

A cold brake among hot ones has often failed. So when the hottest of the `--temps` is at least 50 degrees above the air, each axle that's less than half as far above the air gets a line in the heading:

    Check       trailer 2 is cold, and may not be braking. This plan counts on it, and may be unsafe

**That changes neither the plan nor the exit code, so the plan still counts on that axle's brakes.** To plan without them, set the axle's grip to 0 in every condition in the truck's file, as in `"grip_percent": {"trailer 2": 0}`, and run the command again. The other axles then take its share of the heat. Lower `emergency_m_per_s2` too, if the truck can no longer stop that hard. The line has no second sentence for such an axle, or in a refusal.

## Fitting in the driver's rest
A rest cools the brakes like any stop, so a plan that counts on it can be quicker than one that has it added by hand:

    tmp/brakes examples/truck.json examples/route.json --rest 30 --rest-at "Elk Creek rest area"

That plan takes 1:42:15. A run plans one rest, and makes it longer if that's quicker, or gets the truck through. The pullout can't be behind that of `--from`.

If `--from` names the same pullout, `--waited` counts toward the rest, and the opening wait makes up the remainder. If there's none, the truck may leave at once. Time at any other pullout doesn't count.

A rest never overrides a pullout's `max_minutes`. If it would take a longer stay than that, there's no plan.

## What is proved, and what is only tested
*Proved* means shown for every input, and *tested* means tried on examples and random trips. The program works out a *reading*, which is one axle's temperature in one condition, as each stretch begins, at the end of each grade, and at both ends of each stop or opening wait. With `--temps`, each axle begins at its measurement, in every condition.

Everything below that's called checked or proved rests on three things that are only tested:
- The program reads your files and options rightly, and knows which stretches are ahead of a pullout.
- The heat model rightly works out each axle's share of the braking, and what a grade, a wait or an emergency stop does to it.
- The sheet's text matches the plan and its figures, including its speeds, gears, minutes and times.

### Checked on every run
Before it prints a plan, the program follows it again, a grade at a time, and checks these rules. It's proved that no sheet is printed for a plan that breaks one.
- The plan stops only at listed pullouts, for whole minutes, and no longer than they allow. If it opens with a wait, that and `--waited` together are no longer than the pullout allows.
- The plan has the whole of any `--rest` in one stop, at the pullout that `--rest-at` names. If `--from` names that one too, `--waited` and the opening wait add up to at least the rest.
- Each speed is one that the stretch and the gear allow.
- Every reading of every axle, in every condition, is under the limit, and leaves more than the margin after an emergency stop.
- Each measurement is itself under the limit by more than the margin.

It's also proved that refusing a rest as too long for its pullout never rules out a plan that keeps these rules.

### Proved of the sheet's figures
- The schedule has a row for any opening wait, and for each stretch ahead and each stop, in order. No reading in a row is hotter than its Peak or has less than its Margin, and no brake ends hotter than its End. No measurement is hotter than the first row's Peak.
- Each thinnest place is a reading of the axle and condition that it names, at that distance, and isn't shown cooler than that reading.
- No reading on the road at that distance has less margin than the place shows, on either stretch if two meet there.
- No reading on the drive through its stretch has less margin than it shows, either. Where two stretches meet, that's true of at least one of them, which may not be the one that's named. For the first place, it's true of every stretch.

### Only tested
- No brake is hotter between two readings than at both of them.
- If the search covers every combination, it finds the quickest plan, even one with just 0.02 °C to spare. A fault there could give you a slower plan, no plan or a crash, but the check above would still stop an unsafe plan.
- The sheet's figures are no more cautious than rounding makes them.
- The right thinnest places follow the first, and the right stretch is named where two meet.
- The Check lines and the warning about speeds are right.
- A refusal gives the right reason, and shows the coolest attempt.

## For programmers
The search tries speeds, gears and stops side by side in SIMD lanes. The parts below decide whether a plan is found, and how quick it is. That they add up to the quickest plan is only tested.

| Proved | Only tested, or taken for granted |
|-|-|
| The speeds to be tested are just those that `--step` describes above, each once, so a stretch's slowest crawl is among them. Each is tried in a gear that spares every brake as much as any other would, on every grade. | That the search tries every one of those speeds, and every wait. That it picks the tallest such gear. |
| The search's quick sums never make the brakes too cool: a plan that keeps its margin by them keeps it in the check too. | That the search keeps each plan's heats with that plan. That a stretch has at most a million grades, and the figures are in the ranges that `is_ordinary` and `opens_ordinarily` list in src/allowance.stet. |
| Where the search judges many plans at once, by their least and greatest heats, it counts as many getting through as it would one at a time. | That every heat is a number, and never NaN. |
| A step of the search only counts toward "covering every combination" if it kept as many plans as got through. | The same, and that no plan is kept twice. |
| The quick test that skips unpromising plans, once it's set up, never skips one that the search would have kept. | That the search sets it up and uses it rightly, for the same brakes. That the figures are in the ranges that `is_in_range` lists in src/gate.stet. |
| Forgetting the plans that were dropped changes no speed, gear or wait in those that are still followed. | That those were recorded rightly in the first place. |

The heat model is compared with sums done by hand, and with src/model.tests, which takes small steps of time. On small trips, plans and refusals are compared with trying every plan. To show that the shortcuts change nothing, answers, thinnest places and counts of trials are compared with src/plain.tests, which drives every trial, and with a recorded tour. src/main.tests and src/command/ test the whole command.

In src/, `truck`, `route` and `measured` read the input, `trip` has the rules for waits and rests, and `physics` is the heat model. `search` takes the route a stretch at a time, using `rows`, `moves`, `allowance`, `convoy`, `history`, `shortlist`, `spread`, `lineup` and `gate`, each of which begins by saying what it does. `plan` checks the answer, which `tracing` drives again to take the readings that `heat` defines. `margins`, `figures` and `sheet` write it up. The longer proofs are in src/proofs/.

On four cores, a night of 800 km with five axles and eight conditions takes about 0.04 s and 15 MB, or 0.4 s and 65 MB with `--step 1 --width 1024`. A route of 10,000 km takes about 0.4 s and 20 MB. bench/ has a tour to time it on, and bench/tour.sh says how. That and test/tour.sh need Python 3.
