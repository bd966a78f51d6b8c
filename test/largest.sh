#!/bin/sh
# Draws the default tiling as finely as the limits allow, which is over two million tiles, and counts
# them. The program checks every corner before it writes, so a finished file also means that those
# all came out right.
set -eu

python3 "$(dirname "$0")/census.py" 5 4
