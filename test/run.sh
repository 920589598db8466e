#!/bin/sh
# Runs the built program, $PROGRAM, in an empty folder.
set -eu

stack_up='--pitch 0.42 --bundle-width 0.25 --glass 6.1 --resin 3 --width 0.1 --spacing 0.12'

"$PROGRAM" $stack_up 0,0 100,0 > out
grep -qx 'route    100 mm in 5,000 steps' out
