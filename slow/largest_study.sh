#!/bin/sh
# Runs ten million boards, with the widest tolerance and the last seeds, through the built program.
# That's a hundred million tries, which is too slow for test/. After `stet build`, run it from the
# project's top.
set -eu

run() {
  "${PROGRAM:-tmp/main}" --pitch 0.42 --bundle-width 0.25 --glass 6.1 --resin 3 --width 0.1 \
    --spacing 0.12 -o /dev/null "$@" 0,0 0.02,0
}

study=$(run --boards 10000 --angles -360:360:0.720001 --tolerance 360 --seed 18446744073709541616)
[ "$(echo "$study" | grep -c '^angle ')" -eq 1000 ]

# A single run of the try that it names gives the same summary.
named=$(echo "$study" | sed -n 's/^chosen .* whose worst board is //p')
[ "$(run $named)" = "$(echo "$study" | tail -n 4)" ]
