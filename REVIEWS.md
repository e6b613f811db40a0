# Reviews

Fixed since: bugs 1 to 3 of the first review, bugs 1 and 2 of the second, and its question about a
drawn dent. The other findings stand.

## 2027-01-08, at 41e5155

### What was tried
- 80,000 random designs with cuts and varied options, read back from the SVG by a separate checker:
  area, colors, corner flags, loose leads, quantities, and that each cut and its turned copies are in
  the picture or have a warning. There was no panic, and no cut was lost without a warning.
- 100,000 more, for new tails, new too-thin pieces and false warnings.
- 5,000 for the patterns' areas, the fit of pieces that share a number, and reordered or doubled cuts.
  Chromium prints the listed number of pages, on both papers.
- A cut's point at the edge of each rule, odd options, and large windows, outlines and borders.
- A design that's empty, doubled, cut short or has CRLF, the picture as input, a full disk, and
  outputs that reach the design or each other through links.

### Bugs, worst first

**1. Strings of beads take minutes.** This makes 60 strings of 80 round beads, each 12 mm across:

    { echo "radius 2000 repeat 60 mirrored background ivory"
      for y in $(seq 400 20 1980); do echo "polygon red 0,$((y-6)) via 6,$y 0,$((y+6))"; done
    } > beads.glass
    tmp/main beads.glass -o beads.svg

It should take seconds: README.md says about seven for 5,000 pieces, and this has neither hundreds of
repeats nor thin glass. It took 6½ minutes, for 4,861 pieces from 3 templates. Even `--longest 0`,
which adds no line, took 69 seconds. With `radius 1000 repeat 36 mirrored` and `seq 200 20 980`, it
took 33 seconds for 1,477 pieces.

**2. Added lines give a tail to a piece that had none.**

    radius 100
    repeat 6 mirrored
    background ivory
    polygon red 60@26 75@10 30@21
    polygon teal 85@0 75@15 15@0
    cut 40@30

No piece should have a tail (rule 8 in NOTES.md), since `--longest 0` shows none, with the cut or
without it. With no options, it lists `template 6: thin tail at 24.1,41.7 and 11 more`. Measured
separately, that point is 25 mm or more from any circle with room, so the flag is right. It's rare:
one of the 180,000 designs, and moving the red corners by up to half a millimeter and degree hides it.

**3. A cut that's in the picture is said not to be made, for a reason that the picture disproves.**

    radius 100
    repeat 2
    background ivory
    polygon ivory 0,10 10,32 0,40
    polygon red 0,70 20,85 0,100
    cut 0,55

The picture has an added lead from 0,0 to 0,70, between two pieces, which takes in all of the cut. So
there should be no warning. It says `line 6: this cut isn't made, since it would have the same piece
on both sides`. Likewise, this gets "it would give a thin tail", though the picture has an added lead
from 0,0 to 0,25.3 and nothing is flagged:

    radius 60
    repeat 8
    background ivory
    polygon red 0,-11 via 20,9 0,29
    polygon red 0,13 6,48 0,55
    cut 14.2@0

**4. Under another name for standard output, the cut list spoils the picture, or is lost.**

    tmp/main examples/hearts.glass -o /proc/self/fd/1 > a.svg    # or a link to /dev/stdout
    tmp/main examples/hearts.glass -o b.svg > b.svg

The list should go to standard error, as with `-o /dev/stdout`, or the run should be refused. Both
exit with 0. a.svg has the list after `</svg>`, so it isn't valid XML, and the second list is nowhere.

### For the owner to decide
These follow README.md and NOTES.md, but could hurt.
- **A lead that isn't in the picture can stop a cut.** With `repeat 4`, the first design of bug 3 has
  its cut refused, because it would end on the ivory polygon's lead. That lead is then removed, with
  no warning. A cut can also be refused as "within 0.1 mm of a drawn lead" that's gone.
- **A sunburst can't be made with cuts.** `radius 300 repeat 36 background ivory cut 0,100` gives one
  600 mm disk and a warning, since each 10° ray would have a tail. Should it be made, and flagged?
- **A cut may make a tail worse, with no warning.** `radius 150 repeat 4 mirrored background ivory
  polygon green 0,30 1,33 1,90 via 14,110 0,135 cut 0,110` splits a 2 mm stem into two of 1 mm. They're
  still flagged. But the heart leaves nothing of them, so a piece that's 105 mm long gets a pattern of
  about 40 mm, and neither the list nor the label says that a part is gone.
- **"Nothing is flagged" can come with "no glass is left".** That happens to the border of `radius 100
  repeat 4 mirrored background ivory polygon red 0,0 95@0 via 95@20 95@45`, with `--heart 5` and
  `--patterns`.

## 2027-01-08, at 11f18f2

This looked where the review above didn't. Its bugs weren't tried again.

### What was tried
- 12,000 random designs of circles, rings, petals and stems, typed to one decimal. A separate checker
  measured each template for necks, tails, thinness, holes and deep curves. The only wrong flags were
  those of deep curves, and some necks with little room on one side. Both are below.
- 12,000 more with patterns, any heart and varied `--corner`. There was no panic, no added line made a
  point under 15°, and with `--heart 0` each pattern had the legend's size.
- 1,200 designs with one shape at three places and slants. It always got one template.
- Traced outlines of up to 5,000 points, and the examples at 50 times their size or with `--corner 0`.
  None took over five seconds.
- Arcs that close on themselves, odd colors and line ends, the picture as Chromium draws it, and `-o`
  as a pipe, a link, a folder or standard error.

### Bugs, worst first

**1. A piece wraps nearly all the way round a circle, and "Nothing is flagged".** This is a 40 mm
roundel with a triangle in it. The triangle's corners are on the circle, to one decimal, and none is
outside it.

    radius 100
    repeat 4
    background ivory
    polygon red 35,20 via 55,40 35,60 via 15,40
    polygon gold 15.7,34.8 40.2,59.3 49.1,25.9

The ivory meets a true circle, so over 170° of it is a deep inward curve, which NOTES.md says is cut
or flagged. Without the triangle, each roundel gets three lines, as it should. With it, template 1 is
one piece with four keyholes, each of which goes 334° round its roundel and has an 8 mm mouth. That
can't be cut, and there's no flag or warning. With the last two lines swapped, the triangle is covered
and doesn't show at all, but the keyholes are still there, at 324°. Of 400 such roundels with a
triangle, 65 left over 185° unflagged. Of 400 plain ones, none did.

**2. An arc that goes a full turn can come out as a different circle, with no warning.**

    radius 100
    repeat 4
    background ivory
    polygon red 20@45 via 20@225 20@405

This should be a disk of radius 20, as it is with `20@404.9`, or with `20@0 via 20@180 20@360`. Or it
should be refused, as `0,20 via 0,-20 0,20` is. It exits with 0 and draws a red ratchet in five pieces,
whose edge runs from 16 to 25 mm from the center. `50@-45 via 50@135 50@315` gives a cushion that
reaches only 36 to 40 mm. Of 96 such circles, with four radii and a start every 15°, 38 were wrong, 35
were refused and 23 were right.

**3. In the legend, a long color name pushes the size under the next thumbnail.** It's only cosmetic.

    radius 600 repeat 6 mirrored background ivory
    polygon lightgoldenrodyellow 0,0 500@0 via 400@20 300@30

Each entry should be readable. In Chromium, template 2's thumbnail hides the "mm" of "600 × 520 mm",
and template 3's is drawn over the end of the next. `mediumspringgreen` does it too.

### For the owner to decide
These follow NOTES.md, or it doesn't say, but they could hurt.
- **A slight dent that's really drawn hides a deep curve too.** In `radius 80 repeat 5 mirrored
  background ivory polygon red 33,43 via 36,46 33,49 via 30,46`, the bead is 0.3 mm off the seam. The
  ivory goes 338° round it, and nothing is flagged. Should turning back by 1° be enough to end a curve?
- **A deep, narrow notch passes if its tip is rounded.** `radius 100 repeat 4 mirrored background ivory
  polygon red 0,0 0,40 via 2.5,41 3.5,43.3 10,110 110@45` leaves one red disk with four slots, each
  60 mm deep and 7 mm wide near the tip. No line is added, and nothing is flagged.
- **A waist under a wide, flat head isn't a neck.** In `radius 100 repeat 4 mirrored background ivory
  polygon red 0,40 10,40 1.5,60 15,62 15,64 0,64`, a 30 mm bar hangs on 3 mm of glass. With
  `--longest 0 --corner 90`, that piece has flags for its corners, but none for a neck or a tail.
- **With old Mac line ends (CR alone), the first `//` drops the rest of the design.** If the radius,
  repeat and background come before it, that gives a blank window, with exit 0 and no warning.
