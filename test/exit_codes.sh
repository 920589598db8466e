#!/bin/sh
# Checks the exit code when a stream is full or its reader is slow.
set -eu
. "$(dirname "$0")/helpers.sh"

# Takes a run's arguments, and the option that its last warning names.
try_full_streams() {
  run $1

  # A warning that can't be written changes nothing.
  expect_exit 0 $1 > printed 2> /dev/full
  cmp summary printed

  # A summary that can't be written gives 101, and the warning is still given.
  expect_exit 101 $1 > /dev/full 2> errors
  grep -q "warning: $2" errors
}

try_full_streams "$coarse_run" --step
try_full_streams "$lossy_run" --laminate

# A miss doesn't hide a summary that's lost, whether that's long or short.
new_folder
expect_exit 101 $missed_study > /dev/full 2> errors
expect_exit 101 --budget 0 0,0 1,0 > /dev/full 2> errors

# A slow reader doesn't hide a miss. This summary is too long to fit in the pipe.
new_folder
expect_exit 3 $missed_study > summary
{ expect_exit 3 $missed_study 2> errors && touch exited_with_3; } | { sleep 3; cmp summary -; }
[ -e exited_with_3 ]
