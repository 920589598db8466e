# Notes

## Open questions about the spec
- Should a study warn when `--laminate` leaves glass out of a try that isn't the one named? The warning is for "the summarized board", so for now it doesn't. Yet such a try still counts toward the worst, the median and the verdict, with a skew that may be too low. It takes a constant near where the loss starts, or a route that meets few crossings.

## Rules that must always hold
1. Every part of my route is counted once. The steps cover each segment exactly, and only a segment's last step is shortened.
2. The local dielectric constant is never outside the values that I gave for resin and glass.
3. The skew that I'm told is the sum of the steps' delay differences, and is also the difference of the two legs' total delays, to the femtosecond.
4. A fine step doesn't round my delay or my skew away.
5. The same options and seed always give me the same board, numbers and picture.
6. I'm never given a skew from a coarse step without the warning, on the terminal or in the picture, and I'm never warned otherwise. A step is coarse when it's more than a tenth of the pitch, compared exactly.
7. A warning changes no number, no exit code and nothing in the summary.
8. I'm told `met` just when some angle has no board over budget, and then the chosen angle has none. Every board counts once.
9. A study's try has exactly the skew of a single run with its angle and seed. The summary and plots are those of the try named.
10. `--laminate` moves no bundle and no step. If the mean share of glass that it asks for is the cloth's own, every number is as it would be without it.
11. Adding a tolerance never lowers an angle's worst, median or number over budget, so it never turns `missed` into `met`. Without a tolerance, a board's one try is the angle itself.
12. I'm never given a summary or picture with glass left out by `--laminate` without that warning, and never get it otherwise. Glass is left out when, in some step of the summarized board, either leg's scaled and rounded share is more than all glass.

## Other rules
- Both legs are as long as the centerline, whatever its bends.
- `--seed` chooses the pattern of the bundles' wander, and `--wander` the amount.
- The seed also chooses where the cloth lies under the route.
- The line is a centered stripline. `--planes` changes its impedance, but not the skew.
- Only the pitch and the step decide whether a step is coarse, however short the route is, and the default step counts like any other.
- Each warning goes to standard error once, after the summary, even when the summary or the plots go there too. So with `-o /dev/stderr`, it follows `</svg>`. A run with wrong options, or whose plots can't be saved, gives none. The picture has it under its title, where it covers no other text. If both apply, the step's comes first.
- Numbers have at most 6 decimal places, apart from the budget, which has 3, and a single run's angle, which has any number. Zeros at the end don't count. A segment's length is rounded to the nearest nanometer, and a delay per length to the nearest femtosecond per meter.
- Lengths are at most 10 m, coordinates are within 10 m of the origin, and dielectric constants are from 1 to 1000. That keeps a step's delay within 64 bits.
- The resin's constant may be higher than the glass's.
- `--laminate` lies from the resin's constant to the glass's, both included, whichever is higher. If those are equal, it changes no number.
- It multiplies each step's share of glass, in whole millionths, by the wanted mean, (DK − resin) / (glass − resin), over the cloth's own, which is 2/3 × bundle width / pitch whatever the wander. That's rounded once, to the nearest millionth with halves up, and is never more than all glass.
- A study uses `--laminate` for every board, but it doesn't make a run a study. The picture lists it, after the glass and resin, only when it's given.
- A bundle can't be wider than the pitch, or wander further than the pitch. Where bundles wander into each other, they fill their layer and no more, and the glass that doesn't fit is left out.
- The square that a leg's constant is averaged over is lined up with the cloth, whichever way the trace runs, and the bundles are taken to be straight inside it.
- If an option is given twice, the last one counts.
- A route needs two different points. A point that repeats the one before it is ignored.
- The route turns about its 0,0, so moving a route moves it on the cloth.
- A step takes its values from its midpoint. What's left of a femtosecond is carried into that leg's next step.
- There's no limit on the number of steps, or on a run's time. Memory doesn't grow with the steps. Time grows with them, with the number of bundles under a trace, and with a study's distinct tries at each of its angles.
- The close-up shows the middle of the longest segment, and draws cloth that's too fine to see as a tint. The grid on the route's map shows the weave's direction, and not its pitch.
- The map gives a corner's distance only where that wouldn't cover the close-up's label or an earlier corner's.
- A wrong command line exits with 2. If the plots can't be saved, it exits with 1 and prints no skew. If the summary can't be written to standard output, it exits with 101, or with 141 if a pipe was closed. On standard error, that goes unreported.
- The early look at the plots' path covers the default, skew.svg, and refuses any path that ends in `/`, `/.` or `/..`. It doesn't cover permissions, or a link that leads into a missing folder. Those fail at the end.
- A warning is still given when the run exits with 101, since the picture was saved. A warning that can't be written goes unreported.
- The summary goes to standard error whenever the plots' file is standard output, by any name.
- All of a study's text is its summary, for the rules on streams, failed saves and the warnings. It's printed at once, after the plots are saved. A run that misses its budget exits with 3 only where it would otherwise exit with 0.
- A study's option makes the run a study even at its default value, as `--boards 1` does.
- The limit of 360 is on the numbers that are given, BY among them. The tolerance can take a try's angle past it. Angles aren't wrapped, so 359 is further from 0 than 2 is.
- A board's offset in the spread is the tolerance × (2k − (N − 1)) / (N − 1), for board k of N, rounded toward zero to a millionth of a degree.
- A direction's length is the sum of its segments' rounded lengths. Its angle is worked out in floats, so one that's within about 10⁻¹³° of a half millionth may round either way.
- An angle's worst board has the lowest seed in a tie, and only then the lowest angle. Its median is the middle size of skew, or the larger of the middle two.
- A budget is held in femtoseconds, as a skew is, so one that doesn't fit in 64 bits (over 9 × 10¹⁵ ps) is refused.
- A study's picture is its worst board's, and also gives the chosen angle, the number of boards, the tolerance and any verdict. With several angles, it has a chart of worst and median by angle, which marks the choice and any budget. No text covers another.
- That chart's scale is logarithmic, so that 0.5 ps can be told from 1 ps beside 170 ps. A skew or a budget of 0 has a line of its own, under the scale.
