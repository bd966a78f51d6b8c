#!/bin/sh
# Draws 200 white spots whose strokes are as wide as they are, or wider. The design and its plates
# each take a few seconds, and are about as large as if the spots had no strokes.
set -eu

for width in 2 3; do
  awk -v width=$width 'BEGIN {
    printf "<svg><ellipse rx=\"90\" ry=\"60\"/>"
    paints = "fill=\"white\" stroke=\"white\" stroke-width=\"" width "\""
    for (x = -60; x <= 54; x += 6)
      for (y = -30; y <= 24; y += 6) printf "<circle cx=\"%d\" cy=\"%d\" r=\"1\" %s/>", x, y, paints
    print "</svg>"
  }' > spots.svg

  timeout 30 "$PROGRAM" spots.svg -o design.svg
  [ "$(wc -c < design.svg)" -lt 20000000 ]
  timeout 30 "$PROGRAM" spots.svg --plates plates-$width > list
  [ "$(wc -l < list)" = 4 ]
done
