#!/bin/sh
# Gives -o every path of up to three names, on a real disk. One that can't be a file has to be
# refused before any board is walked, with nothing changed. Any other has to be saved.
set -eu
. "$(dirname "$0")/helpers.sh"

# Either of these would run for hours.
endless_run='--step 0.000001 -10000,0 10000,0'
endless_study='--boards 10000 --angles 0:999e-3:1e-3 0,0 10000,0'

names='folder file new to_folder to_file to_new . ..'
"$PROGRAM" $readme_board -o plots.svg 0,0 1,0 > summary

# The working folder is deep enough that no path leaves the tree.
make_tree() {
  cd "$top"
  rm -rf tree
  mkdir -p tree/a/b/c/folder
  cd tree/a/b/c
  echo old > file
  for name in folder file new; do ln -s $name to_$name; done
}

list_tree() { ls -AlR --full-time "$top/tree"; }

expect_refused() {
  code=0
  timeout 20 "$PROGRAM" $readme_board "$@" > "$top/printed" 2> "$top/errors" || code=$?
  if [ $code -ne 1 ]; then echo "exited with $code: $*"; exit 1; fi
  [ ! -s "$top/printed" ]
  [ "$(wc -l < "$top/errors")" -eq 1 ]
  grep -q "^weave-skew: can't save the plots: " "$top/errors"
}

try() {
  if [ -d "$1" ] || [ ! -d "$(dirname "$1")" ] || [ "$1" != "${1%/}" ]; then
    before=$(list_tree)
    expect_refused -o "$1" $endless_run
    expect_refused -o "$1" $endless_study
    [ "$(list_tree)" = "$before" ]
  else
    "$PROGRAM" $readme_board -o "$1" 0,0 1,0 2>&1 | cmp "$top/summary" -
    cmp "$top/plots.svg" "$1"
    make_tree
  fi
}

make_tree
for first in $names; do
  try $first
  try $first/
  try "$PWD/$first"
  for second in $names; do
    try $first/$second
    for third in $names; do try $first/$second/$third; done
  done
done

# The default name is looked at too.
mkdir skew.svg
expect_refused $endless_study
