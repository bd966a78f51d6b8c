#!/bin/sh
# Draws a disk under 2,000 white strokes that reach far beyond it: side by side, crossing each other
# and as one zigzag. Each takes a few seconds, and has to leave the disk at its full size. Each is
# also drawn as a tracing that's far too large for the built-in fish.
set -eu

for kind in slanting crossing zigzag; do
  awk -v kind=$kind 'BEGIN {
    printf "<svg><circle r=\"500\"/>"
    printf "<g fill=\"none\" stroke=\"white\" stroke-width=\".3\" stroke-linecap=\"round\">"
    if (kind == "zigzag") printf "<path d=\"M"
    for (i = 0; i < 2000; i++) {
      at = i * 7 % 2000 / 2 - 500
      tilt = kind == "crossing" && i % 2 ? -40 : 40
      if (kind == "zigzag") printf "%f %d ", i / 2 - 500, i % 2 ? 900 : -900
      else printf "<path d=\"M%f -900v1800\" transform=\"rotate(%d)\"/>", at, tilt
    }
    if (kind == "zigzag") printf "\"/>"
    print "</g></svg>"
  }' > hatched.svg

  timeout 60 "$PROGRAM" hatched.svg --smallest 50 -o design.svg
  [ "$(grep -c 'class="detailed"' design.svg)" = 11 ]

  # The central disk's outline starts at its top, 43.7 mm above the center.
  grep -qE 'fill="#f2794b" d="M-?[0-9]{1,2} -58[0-9]{2}l' design.svg

  timeout 60 "$PROGRAM" --plain hatched.svg --detail 99 --smallest 50 -o design.svg
  [ "$(grep -c 'class="plain".*fill="#f[26]' design.svg)" = 11 ]
done
