#!/bin/sh
# Cuts a window of over a thousand pieces, and checks the picture against its cut list.
set -eu

# Rings of four-pointed stars, each of which is a hole in the background.
awk 'BEGIN {
  pi = atan2(0, -1)
  print "radius 600 repeat 12 mirrored background ivory"
  for (ring = 4; ring <= 12; ring++) {
    count = int(ring * pi / 12)
    for (star = 0; star < count; star++) {
      angle = pi / 12 * (star + 0.5) / count
      printf "polygon gold"
      for (corner = 0; corner < 8; corner++) {
        reach = corner % 2 ? 17 : 8
        twist = ring + star + corner * pi / 4
        printf " %.1f,%.1f", 45 * ring * sin(angle) + reach * cos(twist), 45 * ring * cos(angle) + reach * sin(twist)
      }
      print ""
    }
  }
}' > stars.glass

"$PROGRAM" stars.glass -o stars.svg > list
grep -q '^Nothing is flagged' list

pieces=$(grep -c 'class="piece"' stars.svg)
[ "$pieces" -gt 1000 ]

# Each template's quantity is how often its number is in the picture.
awk '$1 ~ /^[0-9]+$/ && NF == 4 { print $1, $2 }' list > listed
sed -n 's/.*class="number".*>\([0-9]*\)r*<.*/\1/p' stars.svg | sort -n | uniq -c | awk '{ print $2, $1 }' > drawn
diff listed drawn
[ "$(awk '{ total += $2 } END { print total }' listed)" = "$pieces" ]
