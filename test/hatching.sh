#!/bin/sh
# Draws a motif that's shaded by one long zigzag, as a plotter's hatching is. It takes a few
# seconds, and many minutes if the time grows with the square of the line's length.
set -eu

awk 'BEGIN {
  printf "<svg><polyline fill=\"none\" stroke=\"black\" stroke-width=\".1\" points=\""
  for (i = 0; i < 40000; i++) printf "%f %d ", i / 40, i % 2 * 500
  print "\"/></svg>"
}' > hatching.svg

timeout 60 "$PROGRAM" hatching.svg --smallest 50 -o design.svg
[ "$(grep -c 'class="detailed"' design.svg)" = 11 ]
