# Reviews

## 2027-01-09, after `--rest` was added (f69568b)
One small bug, in the list of thinnest places. I found no unsafe plan, no short or misplaced rest, and no panic. "The example" below is examples/truck.json with examples/route.json.

### Bug: where two stretches meet, the wider of their margins can be listed
**Input.** The example, with no options. examples/sheet.txt has the same row.

**Right answer.** A row for km 54.5 shows a margin of 60. The plan goes from 38 to 70 km/h there, and an emergency stop from 70 takes drive 2 from 159 to 200 C. NOTES.md says, "Where two stretches meet, the place is listed once, with the thinner of their margins", and rule 7 says that no margin looks wider than was worked out.

**What it did.** It lists km 54.5 with a margin of 89, and the 60 is nowhere on the sheet:

     54.5  The switchbacks   drive 2  weak engine brake       159          171        89

The example's truck shows it in two stretches too, on this route:

    {"name": "r", "air_c": 18, "start_c": 120, "stretches": [
      {"name": "Bends", "max_kmh": 25, "grades": [{"meters": 1000, "percent": -15}]},
      {"name": "Straight", "max_kmh": 100, "grades": [{"meters": 100, "percent": -5}]}]}

Km 1.0 is listed with a margin of 52, and should have 18. Change the -5 to -4, and it's listed with 18, though the plan and the heat at km 1.0 are the same. The harm is small: the plan is safe, the schedule is right, and the next stretch has a row that's thinner still.

### For the owner to decide
- **A second rest silently replaces the first.** On the example, `--rest 30 --rest-at "Elk Creek rest area" --rest 15 --rest-at "Miner's turnout"` exits with 0, and the plan drives past Elk Creek. The heading shows only the 15 minutes. It's usual for an option's last value to win, but a driver who splits a rest might type just this. Should it exit with 2?
- **A plan still counts on a brake that it says may not be braking.** The example with `--from "Miner's turnout" --temps 210,210,210,210,20` has a Check line, exit code 0 and a margin of 15. If trailer 2 really has no grip, following that plan takes an emergency stop in Lower canyon to 287 C by my model, against a limit of 260. With that grip set to 0, the program offers no plan. The ticket asked for this and README.md warns of it, but the sheet doesn't say that its margins depend on that brake.
- **"Thinnest margins" leaves out an opening wait.** The example with `--from "Elk Creek rest area" --temps 244,244,244,244,244 --rest 45 --rest-at "Elk Creek rest area"` has a margin of 16 in its STOP row, but the list begins at 37. The truck is parked there, and the ticket asked for places on the stretches ahead.
- **A rest that's longer than its pullout allows gets no plan,** as NOTES.md's open question says. `--rest 46` at Elk Creek, which allows 45, is refused, even with `--from` there and `--waited 45`. With `--waited 46` there's a plan.

### What I tried
- **A separate model,** written for this review, on about 33,000 random trips of 2 to 5 stretches. They mixed `--rest`, `--from`, `--waited`, `--temps` and `--step`, with gaps between gears, no cooling, and hot air. Every plan kept its margin and its rest, and its total, Peak, End and Margin matched. The model also looked for the quickest plan in every gear, on all but 283 trips that were too large for it. It differed on 11, each by a plan with under 0.006 C to spare, which is the allowance for rounding.
- **The default width against `--width 4096`,** on 3,727 pieces of the benchmark's tour, each with a rest. The default never missed a plan that the wider search found, but was up to 194 s slower, in 3 h 16 min. Once, asking for a rest that the plan already had made it 7 s slower. The owner has already accepted following only the most promising plans.
- **Figures at the ends of their ranges,** in about 62,000 runs, of which 3,149 had a plan: no panic, NaN or hang.
- **The options' edges:** rests of 0, 1,441 and 30.5, `--waited` on each side of the rest and of the pullout's limit, missing and repeated options, and negative or malformed temperatures.
- **Files:** repeated and misspelled fields, nulls, a byte order mark, CRLF, names in other scripts, a file cut short, pipes, and a full or closed standard output.
- **Size:** 10,000 km, 6,400 stretches of 10 m, 800 km with a day allowed at every pullout, and `--width 1000000`. The slowest run took 10 s, to refuse a stretch of 20,000 grades after a day-long pullout, with `--step 1`.

## 2027-01-09, a second look (ff888a2)
I found no new bug. The code hasn't changed since the review above, so its bug and its questions still stand.

### For the owner to decide
- **Driving slower than the sheet says can overheat the brakes, and nothing warns of it.** The engine brakes less at lower revs, so a row's km/h isn't a maximum, though a driver may well read it as one. Follow the example's sheet, but take The switchbacks at 25 km/h for 38, still in 6th. The road and the gear both allow that. The brakes leave it at 220 C for 159, and an emergency stop on Riverton grade then reaches 262 C, against a limit of 260. These are the program's own figures, with each stretch's speed pinned, 5th gear removed, the 13 minutes given as a rest, and the limit raised. The plan as printed is safe. Should the sheet or README.md say to shift down when held up, or to measure again?
- **The default width can cost 45 minutes on a short route.** You accepted following only the most promising plans, and the sheet does say so, but the review above saw a loss of 194 s at most. With the example's truck, this 24 km gets 2:38:56, with 87 minutes at P. `--width 4096` gets 1:54:06, with 42 minutes there, and takes under 0.01 s. It isn't the allowance for rounding: with `margin_c` at 15.1, the two are 2:39:29 and 2:00:37. Such a loss is rare, at over 5 minutes on 8 of 40,000 random routes. Should a short route get a wider search by default?

      {"name": "r", "air_c": 18, "start_c": 60, "stretches": [
        {"name": "A", "min_kmh": 20, "max_kmh": 80, "grades": [{"meters": 4500, "percent": -4}],
         "pullout": {"name": "P", "max_minutes": 120}},
        {"name": "B", "min_kmh": 20, "max_kmh": 100, "grades": [{"meters": 4000, "percent": -5}]},
        {"name": "C", "min_kmh": 40, "max_kmh": 100, "grades": [{"meters": 3000, "percent": -6}],
         "pullout": {"name": "Q", "max_minutes": 30}},
        {"name": "D", "min_kmh": 30, "max_kmh": 60, "grades": [{"meters": 3000, "percent": 3}]},
        {"name": "E", "min_kmh": 30, "max_kmh": 60, "grades": [{"meters": 4000, "percent": -6}]},
        {"name": "F", "min_kmh": 50, "max_kmh": 80, "grades": [{"meters": 5500, "percent": -8}]}]}

- **Loads typed in tonnes get a plan at full speed.** The example with `--loads 5,8,8,7,7` exits with 0, with no stops and margins of 199 or more. At those speeds, the example's real load takes the brakes to 539 C. The option does say KG, and the heading shows "Load 35 kg", but that's the only sign. Should a load that no truck could have be refused, or get a Check line?

### What I tried
- **A new separate model, for the parts of the output that the last review doesn't list:** each row's gear, the thinnest places' axles, conditions, figures and order, and a refusal's stretch and coolest attempt. Where the search covered every combination, it also checked the count of trials and the choice among equally quick plans. That was 30,000 trips of up to 3 stretches, with 1 to 9 axles, 1 to 7 conditions, and shuffled gears with odd engine curves. About 7,100 were refusals. It left out 142 as too large or within 0.02 C of the margin, and agreed on the rest. It didn't judge the known bug.
- **Changes that shouldn't matter,** on 1,500 trips of 4 to 15 stretches: reordering the axles, gears and conditions, giving each condition twice, cutting each grade in two, and running on one core. No schedule or verdict changed.
- **Plans that the default width misses.** It never refused a trip that `--width 4096` could plan, in 10,000 with uneven trucks and 40,000 with the example's. On about 1,900 more, I lowered the limit until it refused. `--width 8192` got further by 0.05 C on just one, and by 0.2 C on none.
- **Text and files:** an axle named twice in `grip_percent`, wrong JSON types, numbers with points or exponents, and pullout names with dashes, joiners or direction marks. Also swapped files, a route given twice in one file, a link and a folder. Each worked, or exited with 2 and said why.
- **Size, by the truck:** on 800 km, 54 gears with a grade every 10 m took 5 s with `--step 1`. 12 axles in 250 conditions took 5 s, or 34 s with `--step 1`. The tour's truck took 4 s and 240 MB at `--width 65536`.
