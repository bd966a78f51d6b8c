#!/bin/sh
# Makes the plates of the default tiling as finely as the limits allow, which is over two million
# tiles. It takes about a minute, and 2 GB of disk. Set PROGRAM to the built program.
set -eu

folder=$(mktemp -d)
trap 'rm -r "$folder"' EXIT
cd "$folder"

"$PROGRAM" --width 1000 --detail 50 --smallest 0.001 --plates plates > list
[ "$(cut -d ' ' -f 2 list | tr '\n' ' ')" = '#f6e7c1 #f2794b #175066 #10263f ' ]
for file in plates/*; do [ "$(tail -n 1 "$file")" = '</svg>' ]; done

# Each tile's fish is on one of the two inks' plates, each of which has nine lines of its own.
tiles=$(grep -c '^<g class' plates/proof.svg)
[ "$(cat plates/plate-1.svg plates/plate-2.svg | wc -l)" = $((tiles + 18)) ]
echo "$tiles tiles"
