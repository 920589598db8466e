#!/bin/sh
# Sends the plots to files and to both streams. Wherever they go, the plots, the summary and any
# warnings have to arrive whole, once each and in order.
set -eu
. "$(dirname "$0")/helpers.sh"

step_warning='weave-skew: warning: --step is more than a tenth of --pitch, so this skew may be far off\n'
glass_warning='weave-skew: warning: --laminate asks for more glass than these bundles hold, so this skew may be too low\n'

# Takes the name for -o, and the files that standard output and standard error have to match. It
# tries try_streams's run with standard output as a pipe and as a file.
expect_streams() {
  echo "sending the plots to $1"
  rm -f exited_well
  { expect_exit $exit_code -o "$1" $arguments 2> errors && touch exited_well; } | cat > printed
  [ -e exited_well ]
  cmp "$2" printed
  cmp "$3" errors

  expect_exit $exit_code -o "$1" $arguments 2> errors > printed
  cmp "$2" printed
  cmp "$3" errors
}

# Takes a run's arguments, its exit code, the number of lines in its summary, and its warnings.
try_streams() {
  arguments=$1 exit_code=$2 lines=$3
  echo "running with $arguments"
  new_folder
  printf '%b' "$4" > warnings

  # A plain run gives the summary and the plots that the others have to match.
  expect_exit $exit_code $arguments > summary 2> errors
  expect_sound_results
  [ "$(wc -l < summary)" -eq $lines ]
  cmp warnings errors
  mv skew.svg plots
  cat summary warnings > summary_then_warnings
  cat plots warnings > plots_then_warnings

  expect_streams other.svg summary warnings
  expect_streams /dev/null summary warnings
  expect_streams /dev/stderr summary plots_then_warnings

  # If the plots go to standard output, by any name, they're all that's there.
  ln -s /dev/stdout link
  for name in /dev/stdout /dev/fd/1 link; do expect_streams $name plots summary_then_warnings; done

  # Standard output can be the very file that the plots replace.
  expect_exit $exit_code $arguments 2> errors > skew.svg
  cmp plots skew.svg
  cmp summary_then_warnings errors

  # In a pipe or a file that has both streams, the summary comes first.
  expect_exit $exit_code $arguments 2>&1 | cmp summary_then_warnings -
  expect_exit $exit_code $arguments > printed 2>&1
  cmp summary_then_warnings printed
}

try_streams '0,0 1,0' 0 4 ''
try_streams "$coarse_run" 0 4 "$step_warning"
try_streams "$lossy_run" 0 4 "$step_warning$glass_warning"
try_streams "$missed_study" 3 1006 "$step_warning"
