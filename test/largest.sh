#!/bin/sh
# Draws the default tiling as finely as the limits allow, which is over two million tiles. The
# program checks every corner before it writes, so a finished file means that they all came out right.
set -eu

test "$("$PROGRAM" --width 1000 --smallest 0.001 --detail 50 | tail -n 1)" = '</svg>'
