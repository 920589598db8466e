# Notes

## Open questions about the spec
- **Does a bend add skew?** The spec has both legs take the same steps along each route segment, so here it doesn't. Both legs are as long as the centerline, as if the pair had been length-matched, and the skew is the weave's alone. The alternative is to walk each leg's own length, which would add about 3 ps for each unmatched right angle on README's board.
- **What does "a seed for how much the bundles wander" set?** A seed can't be an amount. Here `--seed` chooses the pattern, and `--wander` sets how far a bundle may stray.
- **Where does the cloth lie under the route?** The spec doesn't say, and a board house can't either, so the seed chooses that too. A fixed place could center the pair on a bundle and report no skew for the riskiest route.
- **What kind of line is it?** The spec gives no stack-up, and an impedance needs one. The pair is taken to be a centered stripline, and `--planes` sets the distance between its planes. That changes the impedance but not the skew.
- **Should a coarse step be refused?** The spec sets no limit, so any step is accepted, with no warning. One near the pitch keeps landing on the same part of the weave: on README's board, `--angle 10 0,0 100,0` gives -0.635 ps, but -6.164 ps with `--step 0.42`. The alternative is to warn of, or refuse, a step above about a quarter of the pitch.

## Rules that must always hold
1. Every part of my route is counted once. The steps cover each segment exactly, and only a segment's last step is shortened.
2. The local dielectric constant is never outside the values that I gave for resin and glass.
3. The skew that I'm told is the sum of the steps' delay differences, and is also the difference of the two legs' total delays, to the femtosecond.
4. A fine step doesn't round my delay or my skew away.
5. The same options and seed always give me the same board, numbers and picture.

## Other rules
- Numbers other than the angle and the seed have at most 6 decimal places. A segment's length is rounded to the nearest nanometer, and a delay per length to the nearest femtosecond per meter.
- Lengths are at most 10 m, coordinates are within 10 m of the origin, and dielectric constants are from 1 to 1000. That keeps a step's delay within 64 bits.
- The resin's constant may be higher than the glass's.
- A bundle can't be wider than the pitch, or wander further than the pitch. Where bundles wander into each other, they fill their layer and no more, and the glass that doesn't fit is left out.
- The square that a leg's constant is averaged over is lined up with the cloth, whichever way the trace runs, and the bundles are taken to be straight inside it.
- If an option is given twice, the last one counts.
- A route needs two different points. A point that repeats the one before it is ignored.
- The route turns about its 0,0, so moving a route moves it on the cloth.
- A step takes its values from its midpoint. What's left of a femtosecond is carried into that leg's next step.
- There's no limit on the number of steps. Memory stays the same, and time grows with the steps and with the number of bundles under a trace.
- The close-up shows the middle of the longest segment, and draws cloth that's too fine to see as a tint. The grid on the route's map shows the weave's direction, and not its pitch.
- The map gives a corner's distance only where that wouldn't cover the close-up's label or an earlier corner's.
- A wrong command line exits with 2. If the plots can't be saved, it exits with 1 and prints no skew. If the summary can't be written to standard output, it exits with 101, or with 141 if a pipe was closed. On standard error, that goes unreported.
- The summary goes to standard error whenever the plots' file is standard output, by any name.
