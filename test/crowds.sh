#!/bin/sh
# Windows of thousands of pieces, whose background starts as one piece with thousands of holes.
set -eu

# Runs design.glass with these options, and leaves its list.
finishes() {
  timeout 30 "$PROGRAM" design.glass -o design.svg "$@" > list || {
    echo "it failed or was too slow: $(head -n 2 design.glass) $*"
    exit 1
  }
}

mended() {
  finishes
  grep -q '^Nothing is flagged' list
}

# A bead on the first mirror at each of these places: BEAD_RADIUS FIRST STEP LAST.
beads() {
  for y in $(seq "$2" "$3" "$4"); do echo "polygon red 0,$((y - $1)) via $1,$y 0,$((y + $1))"; done
}

{ echo "radius 2000 repeat 60 mirrored background ivory"; beads 6 400 20 1980; } > design.glass
mended
grep -q '^4,861 pieces from 3 templates, with 4,860 added lines' list

# With no line to be had, each hole is flagged.
finishes --longest 0
grep -q ': hole at .* and 4799 more' list

# Beads that are nearer to each other than the neck limit, and larger ones that are nearest the rim.
for string in "6 400 15 1180" "8 387 25 1187"; do
  { echo "radius 1200 repeat 60 mirrored background ivory"; beads $string; } > design.glass
  mended
done

# A pinwheel of spirals, and a lattice that has few copies of each bead.
awk 'function bead(x, y) {
  printf "polygon red %.1f,%.1f via %.1f,%.1f %.1f,%.1f via %.1f,%.1f\n",
    x, y - 6, x + 6, y, x, y + 6, x - 6, y > file
}
BEGIN {
  file = "spirals.glass"
  print "radius 1400 repeat 48 background ivory" > file
  for (y = 400; y < 1380; y += 20) bead(10 + y * y / 12000, y)

  file = "lattice.glass"
  print "radius 700 repeat 4 mirrored background ivory" > file
  for (x = 20; x < 500; x += 40) for (y = x + 40; x * x + y * y < 680 * 680; y += 40) bead(x, y)
}'

for design in spirals lattice; do
  mv "$design.glass" design.glass
  mended
done
