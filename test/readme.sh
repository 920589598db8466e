#!/bin/sh
# Runs README.md's examples, and expects what it says that they give.
set -eu
. "$(dirname "$0")/helpers.sh"

# Runs twice, and expects the same picture and summary both times.
run_twice() {
  run "$@"
  first=$PWD
  run "$@"
  cmp "$first/skew.svg" skew.svg
  cmp "$first/summary" summary
}

run_twice --angle 1 0,0 60,0 75,15 110,15
diff - summary <<END
route    116.213203 mm in 5,811 steps
P delay  791.486 ps
N delay  797.234 ps
skew     -5.748 ps (N arrives later)
END

run --laminate 3.6 --angle 1 0,0 60,0 75,15 110,15
grep -qx 'skew     -3.015 ps (N arrives later)' summary

run_twice --boards 50 --angles 0:6:2 --tolerance 1 --budget 5 0,0 50,0
diff - summary <<END
angle 0: worst 58.247 ps, median 51.645 ps, 50 of 50 over budget
angle 2: worst 12.584 ps, median 3.342 ps, 12 of 50 over budget
angle 4: worst 3.289 ps, median 1.494 ps, 0 of 50 over budget
angle 6: worst 1.818 ps, median 1.046 ps, 0 of 50 over budget
chosen   angle 4, whose worst board is --angle 3 --seed 1
route    50 mm in 2,500 steps
P delay  340.268 ps
N delay  343.557 ps
skew     -3.289 ps (N arrives later)
budget   5.000 ps, met
END

# A bend adds no skew, since the pair is taken to be length-matched.
run --boards 50 --angle 15 --tolerance 1 --budget 2 0,0 30,0 30,30
grep -qx 'budget   2.000 ps, met' summary
