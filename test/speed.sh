#!/bin/sh
# Small designs that are hard on the search for lines. None should take more than a few seconds.
set -eu

finishes() {
  echo "$1 background ivory" > design.glass
  timeout 30 "$PROGRAM" design.glass -o design.svg > list 2>&1 || {
    echo "it failed or was too slow: $1"
    exit 1
  }
}

# A plain border that's as wide as the cutter's limit.
finishes 'radius 1000 repeat 2 polygon blue 0,0 995@0 via 995@90 995@180'

# Hundreds of copies of flaws that no line can mend.
finishes 'radius 150 repeat 360 polygon red 60@0 79@0.75 77@0.5 129@0.5 17@0'

# Hundreds of long necks, where every line that would help makes a tail.
finishes 'radius 250 repeat 329 polygon red 0.28,43.1 2.73,229.8 3.8,180.8 3.79,197.9 -0.14,116.2'

# Borders on each side of the limit.
for inner in 395.4 395.2 395.12 395.06 395 394.9 394.5; do
  finishes "radius 400 repeat 2 polygon blue 0,0 $inner@0 via $inner@90 $inner@180"
  finishes "radius 400 repeat 4 mirrored polygon blue 0,0 $inner@0 via $inner@20 $inner@45"
done

# Random polygons in narrow wedges. Every awk gives the same ones.
awk 'function pick(count) { seed = seed * 16807 % 2147483647; return seed % count }
BEGIN {
  seed = 1
  for (design = 0; design < 40; design++) {
    radius = 100 + pick(400); repeats = 90 + pick(271); halves = 1 + pick(2)
    printf "radius %d repeat %d %s polygon red", radius, repeats, halves == 2 ? "mirrored" : ""
    for (corners = 3 + pick(3); corners > 0; corners--) {
      printf " %d@%.3f", pick(radius), 360 / repeats / halves * pick(5) / 4
    }
    print ""
  }
}' > designs
while read -r design; do finishes "$design"; done < designs
