#!/bin/sh
# Makes a window of over a thousand pieces, and checks the picture against its cut list.
set -eu

# Rings of four-pointed stars, each of which is a hole in the background.
awk 'BEGIN {
  pi = atan2(0, -1)
  print "radius 600 repeat 12 mirrored background ivory"
  for (ring = 4; ring <= 12; ring++) {
    count = int(ring * pi / 12)
    for (star = 0; star < count; star++) {
      angle = pi / 12 * (star + 0.5) / count
      printf "polygon gold"
      for (corner = 0; corner < 8; corner++) {
        reach = corner % 2 ? 17 : 8
        twist = ring + star + corner * pi / 4
        printf " %.1f,%.1f", 45 * ring * sin(angle) + reach * cos(twist), 45 * ring * cos(angle) + reach * sin(twist)
      }
      print ""
    }
  }
}' > stars.glass

"$PROGRAM" stars.glass -o stars.svg > list
grep -q '^Nothing is flagged' list

pieces=$(grep -c 'class="piece"' stars.svg)
[ "$pieces" -gt 1000 ]

# Each template's quantity is how often its number is in the picture.
awk '$1 ~ /^[0-9]+$/ && NF == 4 { print $1, $2 }' list > listed
sed -n 's/.*class="number".*>\([0-9]*\)r*<.*/\1/p' stars.svg | sort -n | uniq -c | awk '{ print $2, $1 }' > drawn
diff listed drawn
[ "$(awk '{ total += $2 } END { print total }' listed)" = "$pieces" ]

# With no added lines, the background has hundreds of holes, and is spread over dozens of pages.
for longest in 0 600; do
  "$PROGRAM" stars.glass -o plain.svg --longest "$longest" > plain
  "$PROGRAM" stars.glass -o stars.svg --longest "$longest" --patterns stars.html --heart 5 > list
  cmp plain.svg stars.svg
  head -n "$(wc -l < plain)" list | cmp - plain

  # Each template's label is on just the pages that the list gives.
  awk '$1 == "template" && $7 ~ /^page/ {
    split($8, page, /[-,]/)
    for (at = page[1]; at <= ($7 == "page" ? page[1] : page[2]); at++) print $2 + 0, at
  }' list > listed
  awk -F '[>, <]+' '/>Page / { page = $6 } />Template / { print $6, page }' stars.html |
    sort -n -k 1 -k 2 > drawn
  [ -s listed ]
  diff listed drawn
done

# A string of 98 beads on each of four mirrors, with a cut through each bead and each gap. Every
# cut is asked for a hundred times.
awk 'BEGIN {
  print "radius 3000 repeat 4 mirrored background ivory"
  for (y = 0; y < 2970; y += 30) {
    if (y > 0) printf "polygon red 0,%d 10,%d 0,%d\n", y, y + 10, y + 20
    for (time = 0; time < 100; time++) printf "cut 0,%d cut 0,%.2f\n", y + 10, y + 25 + time / 100
  }
}' > beads.glass

"$PROGRAM" beads.glass -o beads.svg --longest 0 > list 2> warnings
[ ! -s warnings ]
grep -q '^788 pieces from 2 templates, with 788 added lines' list
[ "$(grep -c 'class="added"' beads.svg)" = 788 ]
