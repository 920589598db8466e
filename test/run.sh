#!/bin/sh
# Runs the built program, $PROGRAM, in an empty folder: on a usual board, a long route, the
# extremes of every option and the largest studies.
set -eu

stack_up='--pitch 0.42 --bundle-width 0.25 --glass 6.1 --resin 3 --width 0.1 --spacing 0.12'

# Prints the femtoseconds on one line of the summary.
femtoseconds() {
  sed -n "s/^$1  *\(-\{0,1\}[0-9]*\)\.\([0-9]*\) ps.*/\1\2/p" out | sed 's/^\(-\{0,1\}\)0*\([0-9]\)/\1\2/'
}

# Runs the program, and checks that its numbers agree and that its picture is whole and small.
run() {
  echo "running with $*"
  rm -f skew.svg
  "$PROGRAM" $stack_up "$@" > out
  [ "$(femtoseconds skew)" -eq $(($(femtoseconds 'P delay') - $(femtoseconds 'N delay'))) ]
  [ "$(tail -n 1 skew.svg)" = '</svg>' ]
  [ "$(wc -c < skew.svg)" -lt 1000000 ]
  if grep -qiE '\b(nan|inf|infinity)\b' skew.svg; then exit 1; fi
}

# The example in README.md, which gives the same output every time.
run --angle 1 0,0 60,0 75,15 110,15
cat > expected <<END
route    116.213203 mm in 5,811 steps
P delay  791.486 ps
N delay  797.234 ps
skew     -5.748 ps (N arrives later)
END
diff expected out
mv skew.svg first.svg
run --angle 1 0,0 60,0 75,15 110,15
cmp first.svg skew.svg

# The longest segment, and a route with many corners.
run -10000,-10000 10000,10000
grep -qx 'route    28284.271247 mm in 1,414,214 steps' out
run $(seq 0 5000 | awk '{ print $1 / 10 "," $1 % 2 }')

# The smallest and largest values of each option.
least=0.000001
run 0,0 0,$least
run --step $least 0,0 0.1,0
run --step 10000 --glass 1000 --resin 1000 -10000,-10000 10000,10000
run --glass 1 --resin 1000 --wander 0.42 --bundle-width 0.42 0,0 10,0
run --pitch $least --bundle-width $least --width $least --spacing $least 9999,9999 10000,10000
run --pitch 10000 --bundle-width $least --wander 10000 0,0 10,0
run --pitch 10000 --bundle-width 10000 --width 10000 --spacing 10000 --planes $least 0,0 10,0
run --width $least --spacing 10000 --planes 10000 0,0 10,0
run --angle -1e300 --seed 18446744073709551615 0,0 10,0 0,0

# A laminate's constant: README.md's example, the longest segment, and the most and least scaling.
run --laminate 3.6 --angle 1 0,0 60,0 75,15 110,15
grep -qx 'skew     -3.015 ps (N arrives later)' out
run --laminate 6.1 -10000,-10000 10000,10000
run --glass 1000 --resin 1 --laminate 1000 --pitch 10000 --bundle-width 10000 0,0 10,0
run --glass 1 --resin 1000 --laminate 1 --bundle-width $least --width 0.42 0,0 10,0
run --glass 1000 --resin 1 --laminate 1.000001 --bundle-width 0.42 0,0 10,0

# The plots can be thrown away.
"$PROGRAM" $stack_up -o /dev/null 0,0 1,0 | grep -q '^skew '

# Wherever the plots go, they and the summary both arrive whole. If the plots go to standard output,
# by any name, they're all that's there, and the summary goes to standard error.
run 0,0 1,0
mv skew.svg plots.svg
: > nothing
ln -s /dev/stdout link

# Takes the name for -o, the files that standard output and standard error have to match, and the
# other arguments. It tries standard output as a pipe and as a file.
expect_streams() {
  plots=$1 on_stdout=$2 on_stderr=$3
  shift 3
  echo "sending the plots to $plots"
  "$PROGRAM" $stack_up -o "$plots" "$@" 2> errors | cat > printed
  cmp "$on_stdout" printed
  cmp "$on_stderr" errors
  "$PROGRAM" $stack_up -o "$plots" "$@" 2> errors > printed
  cmp "$on_stdout" printed
  cmp "$on_stderr" errors
}

expect_streams other.svg out nothing 0,0 1,0
expect_streams /dev/null out nothing 0,0 1,0
expect_streams /dev/stderr out plots.svg 0,0 1,0
for name in /dev/stdout /dev/fd/1 link; do expect_streams $name plots.svg out 0,0 1,0; done

# Standard output can be the very file that the plots replace.
"$PROGRAM" $stack_up 0,0 1,0 2> errors > skew.svg
cmp plots.svg skew.svg
cmp out errors

# A coarse step's warning comes once, after the summary, wherever that goes.
echo 'weave-skew: warning: --step is more than a tenth of --pitch, so this skew may be far off' > warning
coarse='--wander 0 --angle 10 --step 2.4187 0,0 100,0'
run $coarse 2> errors
cmp warning errors
mv skew.svg plots.svg
cat out warning > both
expect_streams /dev/null out warning $coarse
expect_streams /dev/stdout plots.svg both $coarse

# It stays on standard error even when the plots go there.
cat plots.svg warning > warned_plots
expect_streams /dev/stderr out warned_plots $coarse

# In a stream that has both, the summary comes first.
"$PROGRAM" $stack_up $coarse 2>&1 | cmp both -
"$PROGRAM" $stack_up $coarse > printed 2>&1
cmp both printed

# The warning changes no exit code, even if it or the summary can't be written.
"$PROGRAM" $stack_up $coarse > printed 2> /dev/full
cmp out printed
code=0
"$PROGRAM" $stack_up $coarse > /dev/full 2> errors || code=$?
[ $code -eq 101 ]

# The warning about glass that's left out follows the same rules, and comes last.
cp warning warnings
echo 'weave-skew: warning: --laminate asks for more glass than these bundles hold, so this skew may be too low' >> warnings
lossy="--laminate 6.1 $coarse"
run $lossy 2> errors
cmp warnings errors
mv skew.svg plots.svg
cat out warnings > both
cat plots.svg warnings > warned_plots
expect_streams /dev/stdout plots.svg both $lossy
expect_streams /dev/stderr out warned_plots $lossy
"$PROGRAM" $stack_up $lossy 2>&1 | cmp both -
"$PROGRAM" $stack_up $lossy > printed 2> /dev/full
cmp out printed
code=0
"$PROGRAM" $stack_up $lossy > /dev/full 2> errors || code=$?
[ $code -eq 101 ]
grep -q 'warning: --laminate' errors

# Takes the exit code to expect, and the arguments.
expect_exit() {
  wanted=$1 code=0
  shift
  "$PROGRAM" $stack_up "$@" || code=$?
  [ $code -eq $wanted ]
}

# A study's text is its summary, however long it is. This one misses its budget.
missed='--angles 0:0.999:0.001 --boards 1000 --budget 0 --step 1 0,0 1,0'
expect_exit 3 $missed > out 2> errors
[ "$(wc -l < out)" -eq 1006 ]
cmp warning errors
mv skew.svg plots.svg
cat out warning > both
cat plots.svg warning > warned_plots
expect_exit 3 -o /dev/stdout $missed > printed 2> errors
cmp plots.svg printed
cmp both errors
expect_exit 3 -o /dev/stderr $missed > printed 2> errors
cmp out printed
cmp warned_plots errors

# A miss doesn't hide a summary that's lost, and a slow reader doesn't hide a miss.
expect_exit 101 $missed > /dev/full 2> errors
expect_exit 101 --budget 0 0,0 1,0 > /dev/full 2> errors
{ expect_exit 3 $missed 2> errors && touch exited_with_3; } | { sleep 3; cmp out -; }
[ -e exited_with_3 ]

# Runs a study of 1,000 angles on a route, and then a single run of the try that it names.
run_sweep() {
  route=$1
  shift
  run --angles -360:360:0.720001 --seed 18446744073709541616 "$@" $route
  [ "$(grep -c '^angle ' out)" -eq 1000 ]
  tail -n 4 out > expected
  run $(sed -n 's/^chosen .* whose worst board is //p' out) $route
  cmp expected out
}

# The most boards, with the last seeds. With the widest tolerance, that's slow/largest_study.sh.
run_sweep '0,0 0.02,0' --boards 10000 --tolerance 1

# The most tries of a board: the widest tolerance, and ten main directions of the same length.
ten_ways=$(printf '%s\n' 0,0 1105,0 1104,47 1100,105 1092,169 1073,264 1071,272 1020,425 1001,468 \
  975,520 952,561 | awk -F, '{ x += $1; y += $2; print x "e-5," y "e-5" }')
run_sweep "$ten_ways" --boards 10 --tolerance 360

# The study in README.md, which gives the same output every time.
run --boards 50 --angles 0:6:2 --tolerance 1 --budget 5 0,0 50,0
cat > expected <<END
angle 0: worst 58.247 ps, median 51.645 ps, 50 of 50 over budget
angle 2: worst 12.584 ps, median 3.342 ps, 12 of 50 over budget
angle 4: worst 3.289 ps, median 1.494 ps, 0 of 50 over budget
angle 6: worst 1.818 ps, median 1.046 ps, 0 of 50 over budget
chosen   angle 4, whose worst board is --angle 3 --seed 1
route    50 mm in 2,500 steps
P delay  340.268 ps
N delay  343.557 ps
skew     -3.289 ps (N arrives later)
budget   5.000 ps, met
END
diff expected out
mv skew.svg first.svg
run --boards 50 --angles 0:6:2 --tolerance 1 --budget 5 0,0 50,0
cmp first.svg skew.svg

# README.md's example of a bend, which adds no skew since the pair is taken to be length-matched.
run --boards 50 --angle 15 --tolerance 1 --budget 2 0,0 30,0 30,30
grep -qx 'budget   2.000 ps, met' out
