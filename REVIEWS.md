# Reviews

## 2027-01-09, after `--rest` was added (f69568b)
One small bug, in the list of thinnest places. I found no unsafe plan, no short or misplaced rest, and no panic. "The example" below is examples/truck.json with examples/route.json.

### Bug: where two stretches meet, the wider of their margins can be listed
**Input.** The example, with no options. examples/sheet.txt has the same row.

**Right answer.** A row for km 54.5 shows a margin of 60. The plan goes from 38 to 70 km/h there, and an emergency stop from 70 takes drive 2 from 159 to 200 C. NOTES.md says, "Where two stretches meet, the place is listed once, with the thinner of their margins", and rule 7 says that no margin looks wider than was worked out.

**What it did.** It lists km 54.5 with a margin of 89, and the 60 is nowhere on the sheet:

     54.5  The switchbacks   drive 2  weak engine brake       159          171        89

The example's truck shows it in two stretches too, on this route:

    {"name": "r", "air_c": 18, "start_c": 120, "stretches": [
      {"name": "Bends", "max_kmh": 25, "grades": [{"meters": 1000, "percent": -15}]},
      {"name": "Straight", "max_kmh": 100, "grades": [{"meters": 100, "percent": -5}]}]}

Km 1.0 is listed with a margin of 52, and should have 18. Change the -5 to -4, and it's listed with 18, though the plan and the heat at km 1.0 are the same. The harm is small: the plan is safe, the schedule is right, and the next stretch has a row that's thinner still.

### For the owner to decide
- **A second rest silently replaces the first.** On the example, `--rest 30 --rest-at "Elk Creek rest area" --rest 15 --rest-at "Miner's turnout"` exits with 0, and the plan drives past Elk Creek. The heading shows only the 15 minutes. It's usual for an option's last value to win, but a driver who splits a rest might type just this. Should it exit with 2?
- **A plan still counts on a brake that it says may not be braking.** The example with `--from "Miner's turnout" --temps 210,210,210,210,20` has a Check line, exit code 0 and a margin of 15. If trailer 2 really has no grip, following that plan takes an emergency stop in Lower canyon to 287 C by my model, against a limit of 260. With that grip set to 0, the program offers no plan. The ticket asked for this and README.md warns of it, but the sheet doesn't say that its margins depend on that brake.
- **"Thinnest margins" leaves out an opening wait.** The example with `--from "Elk Creek rest area" --temps 244,244,244,244,244 --rest 45 --rest-at "Elk Creek rest area"` has a margin of 16 in its STOP row, but the list begins at 37. The truck is parked there, and the ticket asked for places on the stretches ahead.
- **A rest that's longer than its pullout allows gets no plan,** as NOTES.md's open question says. `--rest 46` at Elk Creek, which allows 45, is refused, even with `--from` there and `--waited 45`. With `--waited 46` there's a plan.

### What I tried
- **A separate model,** written for this review, on about 33,000 random trips of 2 to 5 stretches. They mixed `--rest`, `--from`, `--waited`, `--temps` and `--step`, with gaps between gears, no cooling, and hot air. Every plan kept its margin and its rest, and its total, Peak, End and Margin matched. The model also looked for the quickest plan in every gear, on all but 283 trips that were too large for it. It differed on 11, each by a plan with under 0.006 C to spare, which is the allowance for rounding.
- **The default width against `--width 4096`,** on 3,727 pieces of the benchmark's tour, each with a rest. The default never missed a plan that the wider search found, but was up to 194 s slower, in 3 h 16 min. Once, asking for a rest that the plan already had made it 7 s slower. The owner has already accepted following only the most promising plans.
- **Figures at the ends of their ranges,** in about 62,000 runs, of which 3,149 had a plan: no panic, NaN or hang.
- **The options' edges:** rests of 0, 1,441 and 30.5, `--waited` on each side of the rest and of the pullout's limit, missing and repeated options, and negative or malformed temperatures.
- **Files:** repeated and misspelled fields, nulls, a byte order mark, CRLF, names in other scripts, a file cut short, pipes, and a full or closed standard output.
- **Size:** 10,000 km, 6,400 stretches of 10 m, 800 km with a day allowed at every pullout, and `--width 1000000`. The slowest run took 10 s, to refuse a stretch of 20,000 grades after a day-long pullout, with `--step 1`.
