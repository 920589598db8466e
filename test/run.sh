#!/bin/sh
# Runs the built program, $PROGRAM, in an empty folder.
set -eu

"$PROGRAM" 0,0 100,0 > out
grep -qx 'route: 100 mm in 5,000 steps' out
