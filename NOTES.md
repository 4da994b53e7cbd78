# Notes

## Rules that must always hold
1. On a plan that I'm given, no axle's brakes reach the temperature limit, anywhere on the way, in any of the brake conditions. Wherever I have to make an emergency stop, they're still under the limit afterward, by more than the margin that I asked for. If I measured them, that holds from those very measurements onward.
2. I'm only told to stop at a listed pullout, for whole minutes, and never so long that my whole stay is more than it allows. That goes for an opening wait too.
3. A plan that I'm given always has my whole rest, in one piece, at the pullout that I named.
4. I'm never told to drive at a speed that the road or the gear doesn't allow.
5. If no plan passes, I'm not given one.
6. No tested plan that passes, and has any rest that I asked for, is quicker than the one on the sheet, unless it passes by less than the search's allowance for rounding.
7. The sheet never makes the brakes look cooler, or a margin wider, than was measured or worked out. Where two stretches meet, a listed place shows no more margin than I have there on either.
8. In every stretch that's tried, the slowest speed that the road and my gears allow is among those tested.
9. If the search followed only the most promising plans, the sheet or the refusal says so. A refusal for a stretch that no gear suits needn't, nor one for a measurement that's too hot or a rest that's too long, since those hold of every plan.
10. Every sheet warns me that going slower in the same gear can heat the brakes more.
11. A sheet that counts on a brake that it calls cold says so.
12. No option that I give is silently replaced by another.

## Other rules

### The heat model
- An emergency stop is a full stop from the planned speed, at any point, with no help from the engine, the air or the tires.
- A stop absorbs the truck's energy of motion, 5% more for its turning parts, and the height that it loses while stopping. Pulling in at a pullout heats the brakes as much as an emergency stop, and slowing for a stretch as much as that part of one.
- A plan sets off from a standstill. At a pullout, the measurements already include the heat of pulling in.
- Axles share the braking in proportion to load times grip. Brakes don't fade below the limit.
- The air's temperature is the same all along the route. Drag is reckoned in thin air, at 0.9 kg/m³.
- Changing speed takes no time, and the truck is taken to hold its speed uphill. So times are a little short, and a slow climb should be given a low `max_kmh`.

### The search
- The search errs hot, by an allowance for rounding of about 0.001 °C a stretch. A plan that passes by less than that may be missed, even if it's the only one. That goes for a measurement within 0.003 °C of leaving too little margin, too.
- At each speed, the gear that spares the brakes most is used. Where that makes no difference, it's the tallest.
- Each whole minute of a stop or an opening wait is tested, up to what the pullout allows. At the rest's pullout, driving past and waits that leave the rest short aren't. A pullout at the end of the route is never used.
- The count of trials has one for each plan, speed or wait, and condition that was tested, even where bounds settled many at a time.
- Of equally quick plans that are followed to the end, the one that ends with the most margin is chosen.

### The sheet
- An opening wait is the first STOP row, and its Peak and Margin take in the measurements. It counts toward the total and the minutes in pullouts, and `--waited` counts toward neither.
- Each stretch that's driven has one thinnest place. Where that's at the meeting of two such stretches, with or without a stop between, it's listed once, and shows the thinnest reading there from either. So a stretch may be named more than once.
- If the two margins at a meeting differ only by the arithmetic's rounding, which is up to 0.000000001 °C, the row names the stretch whose thinnest place it is, or the earlier if it's that of both. It still has the thinner margin.
- Places are chosen and ordered by their unrounded margins, thinnest first, and then by distance.

### Refusals
- A measurement that leaves too little margin is refused ahead of any other refusal. That names the hottest axle, and the first of them on a tie.
- A rest that's too long for its pullout is refused next, ahead of any stretch, and with no trials. It isn't refused if `--waited` already covers it.
- Only a stretch ahead of the truck can cause a refusal. One that no gear suits gets a single line, with no heading, and so no Rest or Check lines.
- For a stretch that's too hot, the refusal shows the coolest attempt: of all the plans that were followed that far, at all of its tested speeds, the one with the most margin at its worst point.
- The rest itself can be what's in the way, if the air is hot enough to use up the margin, or the brakes arrive within the allowance for rounding. That refusal names the pullout, and shows no coolest attempt.

### Input
- A measurement that's just on a threshold, as its decimals are written, counts as on it: 68.1 is 50 above 18.1. So differences of under 0.00000000001 °C are ignored there.
- `--help` prints the help as soon as it's reached, so giving it twice isn't an error.
- The number of axles, gears, conditions, stretches and grades isn't limited. Each figure has a wide range, such as speeds up to 300 km/h, temperatures from -100 to 1,000 °C and stops of up to a day, and an error gives the range.
