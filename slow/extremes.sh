#!/bin/sh
# Draws the most extreme counts as finely as the limits allow, where rounding errors are worst, and
# counts the tiles. It takes about seven minutes. Set PROGRAM to the built program.
set -eu

for counts in '3 7' '7 3' '3 999' '3 1000' '1000 3' '1000 1000'; do
  python3 "$(dirname "$0")/../test/census.py" $counts
done
