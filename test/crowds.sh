#!/bin/sh
# Windows of thousands of pieces, whose background starts as one piece with thousands of holes.
set -eu

# Prints the first line of the list, once it has checked that nothing is flagged.
mended() {
  timeout 30 "$PROGRAM" - -o design.svg > list
  grep -q '^Nothing is flagged' list
  head -n 1 list
}

{
  echo "radius 2000 repeat 60 mirrored background ivory"
  for y in $(seq 400 20 1980); do echo "polygon red 0,$((y - 6)) via 6,$y 0,$((y + 6))"; done
} > beads.glass

summary=$(mended < beads.glass)
[ "$summary" = '4,861 pieces from 3 templates, with 4,860 added lines.' ]
