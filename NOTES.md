# Notes

## Open questions about the spec
- **How far does "tested" have to reach?** A long route has too many combinations to drive them all. The search drives them all while it can, and after that carries on only the best trade-offs between time and heat. So a quicker plan may exist, or one may exist where none is offered. The sheet says which kind of search it was.
- **How much room does an emergency stop need?** The spec doesn't say. Here it's a full stop from the planned speed, at any point, reckoned on the route's steepest downgrade and with no help from the engine, the air or the tires.
- **Where may the driver change speed and gear?** Shifting on a downgrade is risky, so the crew decides, by dividing the route into stretches. A plan holds one speed and one gear through each.

## Rules that must always hold
1. On a recommended plan, no axle's brakes reach the temperature limit, anywhere on the route, in any of the brake conditions.
2. Wherever I have to make an emergency stop, the brakes are still under the limit afterward, by more than the margin that I asked for.
3. I'm only told to stop at a listed pullout, for whole minutes, and for no longer than it allows.
4. I'm never told to drive at a speed that the road or the gear doesn't allow.
5. If no plan passes, I'm not given one.
6. No tested plan that passes is quicker than the one on the sheet.
7. The sheet never makes the brakes look cooler, or a margin wider, than was worked out.
