# Reviews

## 2027-01-07, of c9c25d9: no bug found

Tried, on the built program:
- 400 random boards with no wander, with and without `--laminate`, against a model written for this
  review. Every delay and skew agreed to 0.001 ps.
- 3,000 random runs, half of them studies, from usual boards to the options' limits. None panicked,
  the only ones refused had a single point, and every picture was well-formed. Each study's named
  board gave the same summary in a single run. In 496 of the pictures, measured in a browser, no
  text covered another or left the page.
- Odd spellings of numbers, points and ranges, repeated options, and a route of 60,001 points.
- Saving to a folder, to links, to a full disk and to both streams, a save cut short over an old
  picture, and six runs saving to one file at once.

### For the owner to decide

Each of these is what README.md or NOTES.md says, but can pass a design that should fail. `$board`
is README's.

1. **A high `--laminate` gives less skew than the ticket's scaling, with no warning.** It's the open
   question in NOTES.md, but the notes give only its effect on the board's average constant.
   `$board --wander 0 --laminate 5 --budget 75 0,0 50,0` gives -70.746 ps and `met`. Without the
   stop at all glass, the scaling gives -87.778 ps. At 6.1 the skew falls again, to -63.341 ps. An
   open cloth meets this at a usual datasheet's value: with `--pitch 0.45 --bundle-width 0.15
   --laminate 4.4`, it's -78.748 ps against -91.261 ps. Should such a run be warned of, or refused?
2. **`--tolerance` does nothing without `--boards`, yet the picture lists it beside `met`.**
   `$board --angle 3 --tolerance 3 --budget 5 0,0 50,0` gives 3.289 ps and `met`, and the picture
   says "Tolerance ±3°". The same seed at 0°, which is in that tolerance, has 57.033 ps, and
   `--boards 50` finds it. A few boards can also straddle the bad angle: `--angle 0.5 --tolerance 3
   --boards 2` gives 2.078 ps and `met`. Should a tolerance with so few boards be warned of?
3. **A coarse step can meet a budget, and exit with 0.** `$board --wander 0 --step 0.42 --budget 55
   0,0 50,0` gives -53.554 ps and `met`, and the default step gives -58.452 ps and `missed`. The
   warning is printed, but a script that reads only the exit code or the summary won't see it.

## 2027-01-07, of 7d12919: no bug found

This looked where the review above didn't. Tried, on the built program:
- 200 random boards with wander, up to a whole pitch, half with `--laminate`. The share of glass
  worked out from the bundles that the close-up draws matches the plotted one to 0.014.
- 40 impedances against a field solver written for this review. They agree to 0.001%.
- 300 routes with wander, reversed, split in two, and turned against `--angle`. The skews agree to
  0.001 ps. The longest step with no warning is within 0.04 ps of a 0.002 mm step.
- The ticket's two rules. 400 runs and studies without `--laminate` gave the same bytes as a build
  of b8a291e, and 100 with the cloth's own mean gave the same summary as without it. README's
  averages are right too, and so are all 24 given cases.
- A study on 1, 2 and 4 cores, runs stopped by signals over an old picture, closed streams, slow
  pipes and an appended log. Five pictures, with an arc and a serpentine among them, read by eye.

### For the owner to decide

Each of these is what README.md or NOTES.md says. The three above are still open.

1. **Adding `--tolerance` can turn `missed` into `met`, and choose the worst angle.** This is the
   second point above, but with a fair number of boards. An even number puts no board at the angle
   itself, and a long route's bad angles are narrow enough to fall between two boards.
   `$board --boards 10 --angles 0:6:2 --tolerance 2 --budget 50 0,0 300,0` chooses angle 0, with
   29.612 ps and `met`. At exactly 0°, 9 of those 10 seeds are over budget, and the worst has
   344.011 ps. With `--boards 11`, it chooses angle 4. Should a study always try the angle itself,
   and any in the tolerance that line a segment up with the weave?
2. **A bend's own skew is left out, and can be more than the budget.** `$board --boards 50 --angle 15
   --tolerance 1 --budget 2 0,0 30,0 30,30` gives 1.166 ps and `met`. Unless the pair is
   length-matched, that square corner makes one leg 0.44 mm longer, which is about 3 ps. README says
   that bends add no skew, but only NOTES.md says that this assumes matched lengths. Should README?
3. **A mistyped `-o` loses a whole study.** `$board --boards 2000 --angles 0:9:1 -o nope/x.svg 0,0
   300,0` works for 31 s on 4 cores, and then exits with 1 and prints no result. A study of an hour
   would go the same way. Should the folder be checked first?
