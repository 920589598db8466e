# Notes

## Rules that must always hold
1. Every part of my route is counted once. The steps cover each segment exactly, and only a segment's last step is shortened.
2. The local dielectric constant is never outside the values that I gave for resin and glass.
3. The skew that I'm told is the sum of the steps' delay differences, and is also the difference of the two legs' total delays, to the femtosecond.
4. A fine step doesn't round my delay or my skew away.
5. The same options and seed always give me the same board, numbers and picture.
6. I get a warning, on the terminal and in the picture, just when it applies to the board that's summarized. It changes no number, no exit code and nothing in the summary.
   - A step is coarse when it's more than a tenth of the pitch, compared exactly, however short the route is.
   - Glass is left out when, in some step, either leg's scaled and rounded share is more than all glass. A study warns of that only for the try that it names, even if another try loses glass.
   - Each warning goes to standard error once, last, even when the summary or the plots go there too, or the summary is lost. A run with wrong options, or whose plots can't be saved, gives none.
7. I'm told `met` just when some angle has no board over budget, and then the chosen angle has none. Every board counts once.
8. A study's try has exactly the skew of a single run with its angle and seed. The summary and plots are those of the try named.
9. `--laminate` moves no bundle and no step. If the mean share of glass that it asks for is the cloth's own, every number is as it would be without it.
10. Adding a tolerance never lowers an angle's worst, median or number over budget, so it never turns `missed` into `met`.

## Other rules

### Options
- If an option is given twice, the last one counts.
- Numbers have at most 6 decimal places, apart from the budget, which has 3, and a single run's angle, which has any number. Zeros at the end don't count.
- Lengths are at most 10 m, coordinates are within 10 m of the origin, and dielectric constants are from 1 to 1000. That keeps a step's delay within 64 bits. A budget that doesn't fit in 64 bits of femtoseconds (over 9 × 10¹⁵ ps) is refused.
- The resin's constant may be higher than the glass's. `--laminate` may equal either, and if they're equal, it changes no number.
- A bundle can't be wider than the pitch, or wander further than the pitch.
- A route needs two different points. A point that repeats the one before it is ignored.
- There's no limit on the number of steps, or on a run's time. Memory doesn't grow with the steps. Time grows with them, with the number of bundles under a trace, and with a study's distinct tries.

### The walk
- The route turns about its 0,0, so moving a route moves it on the cloth.
- A segment's length is rounded to the nearest nanometer, and a delay per length to the nearest femtosecond per meter.
- A step takes its values from its midpoint. What's left of a femtosecond is carried into that leg's next step.
- The square that a leg's constant is averaged over is lined up with the cloth, whichever way the trace runs, and the bundles are taken to be straight inside it.
- Where bundles wander into each other, they fill their layer and no more. The glass that doesn't fit is left out, with no warning.
- A share of glass is in whole millionths. `--laminate` scales it by the same factor whatever the wander, and rounds it once, with halves up.
- `--planes` changes the impedance, but not the skew.

### Studies
- A study's option makes the run a study even at its default value, as `--boards 1` does.
- The limit of 360 is on the numbers that are given, BY among them. The tolerance can take a try's angle past it. Angles aren't wrapped, so 359 is further from 0 than 2 is.
- A board's offset in the spread is the tolerance × (2k − (N − 1)) / (N − 1), for board k of N, rounded toward zero to a millionth of a degree.
- A direction's length is the sum of its segments' rounded lengths. Its angle is worked out in floats, so one that's within about 10⁻¹³° of a half millionth may round either way.
- An angle's worst board has the lowest seed in a tie, and only then the lowest angle. Its median is the middle size of skew, or the larger of the middle two.

### Output
- The summary, which in a study is all of its text, is printed once the plots are saved. It goes to standard error whenever the plots' file is standard output, by any name.
- A summary or a warning that can't be written to standard error goes unreported.
- The early look at the plots' path covers the default, skew.svg, and refuses any path that ends in `/`, `/.` or `/..`. Bad permissions, and a link into a missing folder, only fail at the end.

### The picture
- No text covers another. So the map gives a corner's distance only where that wouldn't cover the close-up's label or an earlier corner's.
- The grid on the map shows the weave's direction, and not its pitch.
- The close-up shows the middle of the longest segment, and draws cloth that's too fine to see as a tint.
- The list of inputs has the laminate's constant, after the glass and resin, only when it's given.
- A study's picture gives the chosen angle, the number of boards, the tolerance and any verdict. Its chart marks the choice and any budget, and has a line under its scale for a skew or a budget of 0.
