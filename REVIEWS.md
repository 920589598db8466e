# Reviews

## 2027-01-07, of c9c25d9: no bug found

Tried, on the built program:
- 400 random boards with no wander, with and without `--laminate`, against a model written for this
  review. Every delay and skew agreed to 0.001 ps.
- 3,000 random runs, half of them studies, from usual boards to the options' limits. None panicked,
  the only ones refused had a single point, and every picture was well-formed. Each study's named
  board gave the same summary in a single run. In 496 of the pictures, measured in a browser, no
  text covered another or left the page.
- Odd spellings of numbers, points and ranges, repeated options, and a route of 60,001 points.
- Saving to a folder, to links, to a full disk and to both streams, a save cut short over an old
  picture, and six runs saving to one file at once.

### For the owner to decide

Each of these is what README.md or NOTES.md says, but can pass a design that should fail. `$board`
is README's.

1. **A high `--laminate` gives less skew than the ticket's scaling, with no warning.** It's the open
   question in NOTES.md, but the notes give only its effect on the board's average constant.
   `$board --wander 0 --laminate 5 --budget 75 0,0 50,0` gives -70.746 ps and `met`. Without the
   stop at all glass, the scaling gives -87.778 ps. At 6.1 the skew falls again, to -63.341 ps. An
   open cloth meets this at a usual datasheet's value: with `--pitch 0.45 --bundle-width 0.15
   --laminate 4.4`, it's -78.748 ps against -91.261 ps. Should such a run be warned of, or refused?
2. **`--tolerance` does nothing without `--boards`, yet the picture lists it beside `met`.**
   `$board --angle 3 --tolerance 3 --budget 5 0,0 50,0` gives 3.289 ps and `met`, and the picture
   says "Tolerance ±3°". The same seed at 0°, which is in that tolerance, has 57.033 ps, and
   `--boards 50` finds it. A few boards can also straddle the bad angle: `--angle 0.5 --tolerance 3
   --boards 2` gives 2.078 ps and `met`. Should a tolerance with so few boards be warned of?
3. **A coarse step can meet a budget, and exit with 0.** `$board --wander 0 --step 0.42 --budget 55
   0,0 50,0` gives -53.554 ps and `met`, and the default step gives -58.452 ps and `missed`. The
   warning is printed, but a script that reads only the exit code or the summary won't see it.
