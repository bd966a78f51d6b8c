#!/bin/sh
# Draws the most extreme counts as finely as the limits allow, where rounding errors are worst. It
# takes about five minutes. Set PROGRAM to the built program.
set -eu

for counts in '3 7' '7 3' '3 999' '3 1000' '1000 3' '1000 1000'; do
  set -- $counts
  echo "$1 sides, $2 to a corner"
  test "$("$PROGRAM" -p "$1" -q "$2" --width 1000 --smallest 0.001 --detail 50 | tail -n 1)" = '</svg>'
done
