# What the scripts beside this one share. Each starts in an empty folder, with the built program's
# path in $PROGRAM.

top=$PWD

# The board of README.md's examples. A later option overrides one of these.
readme_board='--pitch 0.42 --bundle-width 0.25 --glass 6.1 --resin 3 --width 0.1 --spacing 0.12'

# Runs that are warned of a coarse step, and of both that and lost glass.
coarse_run='--wander 0 --angle 10 --step 2.4187 0,0 100,0'
lossy_run="--laminate 6.1 $coarse_run"

# A study with a coarse step, which misses its budget. Its summary has 1,006 lines.
missed_study='--angles 0:0.999:0.001 --boards 1000 --budget 0 --step 1 0,0 1,0'

# Moves to an empty folder, so that no case sees another's files.
new_folder() { cd "$(mktemp -d "$top/case.XXXXXX")"; }

# Takes the exit code to expect, and runs the program with the other arguments.
expect_exit() {
  wanted=$1 code=0
  shift
  "$PROGRAM" $readme_board "$@" || code=$?
  [ $code -eq $wanted ]
}

# Prints the femtoseconds on one line of the file `summary`.
femtoseconds() {
  sed -n "s/^$1  *\(-\{0,1\}[0-9]*\)\.\([0-9]*\) ps.*/\1\2/p" summary |
    sed 's/^\(-\{0,1\}\)0*\([0-9]\)/\1\2/'
}

# Expects the numbers in `summary` to agree, and skew.svg to be whole and small.
expect_sound_results() {
  [ "$(femtoseconds skew)" -eq $(($(femtoseconds 'P delay') - $(femtoseconds 'N delay'))) ]
  [ "$(tail -n 1 skew.svg)" = '</svg>' ]
  [ "$(wc -c < skew.svg)" -lt 1000000 ]
  if grep -qiE '\b(nan|inf|infinity)\b' skew.svg; then exit 1; fi
}

# Expects a run to succeed in a new folder, and leaves its `summary` and skew.svg there.
run() {
  echo "running with $*"
  new_folder
  expect_exit 0 "$@" > summary
  expect_sound_results
}
