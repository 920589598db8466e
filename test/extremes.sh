#!/bin/sh
# Runs the longest routes, the extremes of every option and the largest studies.
set -eu
. "$(dirname "$0")/helpers.sh"

# The longest segment, and a route with many corners.
run -10000,-10000 10000,10000
grep -qx 'route    28284.271247 mm in 1,414,214 steps' summary
run $(seq 0 5000 | awk '{ print $1 / 10 "," $1 % 2 }')

# The smallest and largest values of each option.
least=0.000001
run 0,0 0,$least
run --step $least 0,0 0.1,0
run --step 10000 --glass 1000 --resin 1000 -10000,-10000 10000,10000
run --glass 1 --resin 1000 --wander 0.42 --bundle-width 0.42 0,0 10,0
run --pitch $least --bundle-width $least --width $least --spacing $least 9999,9999 10000,10000
run --pitch 10000 --bundle-width $least --wander 10000 0,0 10,0
run --pitch 10000 --bundle-width 10000 --width 10000 --spacing 10000 --planes $least 0,0 10,0
run --width $least --spacing 10000 --planes 10000 0,0 10,0
run --angle -1e300 --seed 18446744073709551615 0,0 10,0 0,0

# A laminate's constant on the longest segment, and the most and least scaling.
run --laminate 6.1 -10000,-10000 10000,10000
run --glass 1000 --resin 1 --laminate 1000 --pitch 10000 --bundle-width 10000 0,0 10,0
run --glass 1 --resin 1000 --laminate 1 --bundle-width $least --width 0.42 0,0 10,0
run --glass 1000 --resin 1 --laminate 1.000001 --bundle-width 0.42 0,0 10,0

# Runs a study of 1,000 angles on a route, and then a single run of the try that it names.
run_sweep() {
  route=$1
  shift
  run --angles -360:360:0.720001 --seed 18446744073709541616 "$@" $route
  study=$PWD/summary
  [ "$(grep -c '^angle ' "$study")" -eq 1000 ]
  run $(sed -n 's/^chosen .* whose worst board is //p' "$study") $route
  tail -n 4 "$study" | cmp - summary
}

# The most boards, with the last seeds. With the widest tolerance, that's slow/largest_study.sh.
run_sweep '0,0 0.02,0' --boards 10000 --tolerance 1

# The most tries of a board: the widest tolerance, and ten main directions of the same length.
ten_ways=$(printf '%s\n' 0,0 1105,0 1104,47 1100,105 1092,169 1073,264 1071,272 1020,425 1001,468 \
  975,520 952,561 | awk -F, '{ x += $1; y += $2; print x "e-5," y "e-5" }')
run_sweep "$ten_ways" --boards 10 --tolerance 360
