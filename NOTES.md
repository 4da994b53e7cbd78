# Notes

## Open questions about the spec
- Where two stretches meet, do margins that "differ only by rounding" include those that just print as the same whole degree? For now it means only the arithmetic's rounding. So a reading that's half a degree thinner takes the row, even if the margin prints the same.

## Rules that must always hold
1. On a recommended plan, no axle's brakes reach the temperature limit, anywhere on the way, in any of the brake conditions.
2. Wherever I have to make an emergency stop, the brakes are still under the limit afterward, by more than the margin that I asked for.
3. I'm only told to stop at a listed pullout, for whole minutes, and for no longer than it allows.
4. I'm never told to drive at a speed that the road or the gear doesn't allow.
5. If no plan passes, I'm not given one.
6. No tested plan that passes, and has any rest that I asked for, is quicker than the one on the sheet, unless it passes by less than the search's allowance for rounding.
7. The sheet never makes the brakes look cooler, or a margin wider, than was measured or worked out.
8. In every stretch that's tried, the slowest speed that the road and my gears allow is among those tested.
9. If the search followed only the most promising plans, the sheet or the refusal says so. A refusal for a stretch that no gear suits needn't, nor one for a measurement that's too hot or a rest that's too long, since those hold of every plan.
10. A plan from measured brakes keeps its margin from those very measurements onward, on every axle and in every condition.
11. An opening wait never takes my whole stay past what the pullout allows.
12. A plan that I'm given always has my whole rest, in one piece, at the pullout that I named.
13. Every sheet warns me that going slower in the same gear can heat the brakes more.
14. A sheet that counts on a brake that it calls cold says so.
15. No option that I give is silently replaced by another.
16. No listed place shows more margin than I have at that spot, on either stretch that meets there.

## Other rules
- The search tries every combination while it can, and after that follows only the best trade-offs between time and heat. Then a quicker plan may exist, or one may exist where none is offered.
- The search errs hot, by an allowance for rounding of about 0.001 °C a stretch. A plan that passes by less than that may be missed, even if it's the only one. That goes for a measurement within 0.003 °C of leaving too little margin, too.
- A plan holds one speed and one gear through each stretch. Shifting on a downgrade is risky, so the crew decides where it may be done, by how they divide the route.
- An emergency stop is a full stop from the planned speed, at any point, with no help from the engine, the air or the tires. Every emergency stop and pull-in is reckoned on the whole route's steepest downgrade, even if that's behind the truck.
- Axles share the braking in proportion to load times grip. Brakes don't fade below the limit.
- Brakes lose heat in proportion to how much warmer they are than the air, whose temperature is the same all along the route.
- A stop absorbs the truck's energy of motion, 5% more for its turning parts, and the height that it loses while stopping. Pulling in at a pullout heats the brakes as much as an emergency stop, and slowing for a stretch as much as that part of one.
- Drag is reckoned in thin air, at 0.9 kg/m³.
- Changing speed takes no time, and the truck is taken to hold its speed uphill. So times are a little short, and a slow climb should be given a low `max_kmh`.
- At each speed, the gear that spares the brakes most is used. Where that makes no difference, it's the tallest.
- The sheet's count of trials has one for each plan, move and condition that was tried. Most are settled many at a time, by bounds that give just the answer that driving each would.
- Of equally quick plans that are followed to the end, the one that ends with the most margin is chosen.
- A refusal shows the coolest attempt at the stretch that's in the way: of all the plans that were followed that far, at all of its tested speeds, the one with the most margin at its worst point.
- A pullout at the end of the route is never used.
- A plan from a pullout sets off from rest, and the measurements already include the heat of pulling in. Only the stretches ahead are driven, so one behind can't cause a refusal, or be a thinnest place.
- An opening wait is tested for each whole minute, and counted in the trials, like any other. It's the sheet's first STOP row, whose Peak and Margin take in the measurements. It counts toward the total and the minutes in pullouts, and `--waited` counts toward neither.
- A measurement that leaves too little margin is refused ahead of any other refusal. That names the hottest axle, and the first of them on a tie.
- At the rest's pullout, each whole minute from the rest, or what `--waited` leaves of it, up to what the pullout allows is tested and counted in the trials. Driving past and shorter waits aren't.
- A rest that's too long for its pullout is refused ahead of any stretch, with exit code 1 and no trials. If `--waited` already covers it, the truck may leave at once.
- The rest itself can be what's in the way, if the air is hot enough to use up the margin, or the brakes arrive within the allowance for rounding. That refusal names the pullout, and shows no coolest attempt.
- A measurement that's just on a threshold, as its decimals are written, counts as on it: 68.1 is 50 above 18.1. So differences of under 0.00000000001 °C are ignored there.
- `--help` prints the help as soon as it's reached, so giving it twice isn't an error.
- A refusal for a stretch that no gear suits is one line. It has no heading, and so no Rest or Check lines.
- Each stretch has one thinnest place, and stops and opening waits have none. Where that's at the meeting of two stretches that are driven, with or without a stop between, it's listed once, and shows the thinnest reading there from either. So a stretch may be named more than once.
- If the two margins at a meeting are within 0.000000001 °C, the row names the stretch whose thinnest place it is, or the earlier if it's that of both. It still has the thinner margin.
- The sheet lists the five places whose rows have the least margin, thinnest first. That goes by the margins before they're rounded, and then by distance. Temperatures are rounded up to whole degrees, and margins down.
- The number of axles, gears, conditions, stretches and grades isn't limited. Each figure has a wide range, such as speeds up to 300 km/h, temperatures from -100 to 1,000 °C and stops of up to a day, and an error gives the range.
