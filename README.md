# Glass That Can Be Cut

This command turns a drawing of a round window into a stained glass design that you can really cut.

Glass breaks along simple scores, so a piece with a deep notch or a thin neck may be impossible to
make. You draw one wedge of the window as colored polygons. The command repeats it, merges matching
glass where the wedges meet, and adds short, symmetrical lead lines wherever a piece would be too hard
to cut. You get a true-size picture as SVG, a list of the pieces to cut, and patterns to print if you
want them.

## Your first window

Build the command, which writes it to tmp/main.

    stet build

Save this design as tmp/star.glass. The window is 200 mm across and has five repeats. Each repeat is a
wedge and its mirror image, so the gold triangle is half of one point of a star.

    radius 100
    repeat 5 mirrored
    background ivory
    polygon gold 0,0 80@0 30@36

The triangle starts at the center, goes 80 mm toward 12 o'clock, and comes back by a point that's 30 mm
from the center and 36° clockwise. Now run the command.

    tmp/main tmp/star.glass -o tmp/star.svg

It saves the picture, which you can open in a browser, and prints the cut list.

    10 pieces from 2 templates, with 10 added lines.

    template  quantity  reversed  glass
           1         5         0  gold
           2         5         0  ivory

    Nothing is flagged.

The star's notches would have been too sharp to cut, so it's now five kites, and the background is
in five pieces too. In the picture, each added line has a pale core.

Pieces of the same shape and glass share a **template**, and each piece shows its template's number.
A number such as `4r` means template 4 reversed, or turned face down. The quantity includes those.

If the command finds no line to mend a place, it **flags** it with a red ring, and the list says what's
there. You can see that by allowing only short lines.

    tmp/main tmp/star.glass -o tmp/star.svg --longest 25

Now the star stays whole.

    6 pieces from 2 templates, with 5 added lines.

    template  quantity  reversed  glass
           1         1         0  gold
           2         5         0  ivory

    Flagged as too hard to cut:
      template 1: sharp inward corner at 17.6,24.3 and 4 more

There are four larger designs in examples/.

## Drawing a design

A design needs a radius, a number of repeats and a background, and can have any number of polygons.
This one gives the star a round center.

    radius 100           // In millimeters, from 10 to 10000.
    repeat 5 mirrored    // From 2 to 360. Leave out `mirrored` for a pinwheel.
    background ivory     // A CSS color name, or hex such as #208080.

    polygon gold  0,0 80@0 30@36
    polygon teal  0,0 15@0 via 15@18 15@36

- A point is `X,Y`, with y upward from the center, or `DISTANCE@DEGREES`, clockwise from 12 o'clock.
- The wedge runs clockwise from 12 o'clock for 360° / repeats, or half of that if it's mirrored. Its
  two straight sides are the **seams**. Anything outside the wedge or the rim is trimmed off.
- A later polygon covers an earlier one, and a polygon can go on over several lines.
- `A via B C` is an arc from A through B to C. At the end of a polygon, `via B` arcs back to its start.
- An arc can't go a full turn. It's a mistake if its ends are under 0.001 mm apart, however they're
  written. Draw a circle as two arcs, such as `35,20 via 55,40 35,60 via 15,40`.
- Near the center, where the wedge is under 0.2 mm wide, points are moved to the center. With 360
  repeats that reaches 11 mm, or 23 if it's mirrored, and colors can be wrong out to twice as far.
  You get a warning for each polygon that has a point moved by more than 1 mm. A design is refused
  if its wedge is under 0.21 mm wide even at the rim.

### Your own cuts

Matching glass merges across a seam, so you can't draw a lead there. Ask for one with `cut`. This is
examples/hearts.glass, which has one lead down the middle of each heart.

    radius 120
    repeat 5 mirrored
    background #f4e9c8

    polygon #d83a56  0,0 78@28 via 98@15 76@0
    cut 0,60

- The point has to be inside the rim, and within 0.1 mm of just one of the wedge's two seams.
- The lead runs along that seam, both ways, to the first drawn lead, the rim or the center.
- There can be any number of cuts, in any order. Two on the same stretch are one.
- A cut is an added line, so it has a pale core, is counted in the list, and is in the lead to buy.
- Your cuts come first, whatever `--longest` says, and the program then mends what's left.

A cut is left out, with a warning that gives its line and the reason, if:
- its point is within 0.1 mm of a drawn lead;
- it would leave a piece that's too thin, or give a thin tail to a piece that had none as you drew it;
- it would still have the same piece on both sides after the mending, as one line to a hole does.

There's no warning if the cut's whole stretch ends up as an added line anyway, whoever chose that line.
A point on a lead that's in the picture has no stretch, so it always gets one.

## Options

| Option | Default | What it means |
|-|-|-|
| `-o FILE` | | Saves the picture. Without it, the picture is printed, and the list goes to standard error. |
| `--corner DEGREES` | 30 | The sharpest inward turn that you can cut. Straight is 0, and a square notch is 90. |
| `--neck MM` | 5 | The thinnest glass that you can cut, measured along the middle of the lead. |
| `--longest MM` | the radius | The longest line for the program to add. With 0, you just see your own cuts, and what's wrong. |
| `--lead MM` | 3 | How wide to draw the lead. |
| `--patterns FILE` | | Also saves true-size patterns, as one HTML file. |
| `--heart MM` | 1.5 | How thick the lead's heart is, from 0 to 5. The heart is the wall between two pieces of glass. |
| `--paper NAME` | `a4` | What the patterns are printed on, `a4` or `letter`. |

The command exits with 0 even if there are flags. It exits with 1 for a mistake in the design or over
200 pages of patterns, with 2 for a wrong option or a file that can't be read, and with 3 if it couldn't
write its output. With 1 or 2, nothing is written. The patterns can't go to the design file, or where
the picture or the list goes.

## Patterns

Add `--patterns` to get shapes that you can print and cut the glass from.

    tmp/main tmp/star.glass -o tmp/star.svg --patterns tmp/star.html

The cut list then also gives each pattern's size and pages, and the glass and lead to buy.

    10 pieces from 2 templates, with 10 added lines.

    template  quantity  reversed  glass
           1         5         0  gold
           2         5         0  ivory

    Nothing is flagged.

    Patterns on 1 A4 page, less a 1.5 mm heart:
      template 1: 73 × 33 mm, page 1
      template 2: 94 × 75 mm, page 1

    To buy, before waste:
      gold: 65 cm²
      ivory: 234 cm²
      lead: 0.9 m, and 0.7 m for the rim

Print the file from a browser at its actual size, and check the 100 mm bar with a ruler. A pattern is
its template less half the heart all round, holes included. It's face up, so turn it over for the
pieces with an `r`. Its label has its number, glass, quantity, how many are reversed, and its flags.

Patterns that fit a page come first. Each larger one follows on its own grid of pages, which overlap
by 10 mm. Tape them so that the gray crosses meet.

The heart changes no piece, added line, flag or picture. **`--neck` is still measured along the middle
of the lead**, so if you can cut 5 mm and the heart is 1.5, say `--neck 6.5`. If the list says that a
pattern "falls apart", it has a neck that's no wider than the heart, and its parts are drawn in place.
If it says "no glass is left", the heart takes up the whole piece.

## What's too hard to cut

- A **sharp inward corner** turns into the glass by more than `--corner`.
- A **thin neck** is narrower than `--neck`, and has wider glass on both sides.
- A **hole** is where one piece goes all the way round another.
- A piece is **too thin** if it has no room for a circle as wide as `--neck`.
- A **deep inward curve** is any stretch of outline, with no sharp inward corner, that turns inward by
  more than 170° in all, with its outward turns taken off. So a dent or a scallop doesn't end one. It's
  divided, or gets one flag, at its middle corner. A narrow, round-tipped notch that turns by under
  170° can pass, however far in it goes. A lower `--corner` catches more of those.
- Glass is in a **thin tail** if it's more than four times `--neck`, or 20 mm by default, from the edge
  of the nearest circle as wide as `--neck` that fits in its piece. That's measured through the glass,
  give or take 10%. So a straight-sided point of 10° is a tail, and one of 15° isn't. Each tail is
  flagged at its farthest point, unless it's a long neck or a too-thin piece that's flagged as that.

No line is added to mend a tail, or if it would give one to a piece that had none. So a long neck in
such a piece stays whole, and flagged. NOTES.md has the finer rules.

## Known limits

- If `-o` names standard output in another way, as in `-o b.svg > b.svg`, the picture is spoiled or
  the cut list is lost.
- If a design's lines end with CR alone, the first `//` drops the rest of the design.
- A hair-thin polygon of two arcs, such as `10,50 via 10.02,55 10,60 via 9.98,55`, is refused as
  having too few points.
- A long color name can run under the next thumbnail in the legend.
- A thin waist under a wide, flat head isn't flagged as a neck.
- A `cut` may split a flagged tail so thinly that its pattern loses it, with no warning.
- The cut list can say "Nothing is flagged" even though "no glass is left" of a pattern.

The examples take under a tenth of a second, and a window of 5,000 pieces takes up to about ten
seconds. A thousand round beads with `repeat 2` take half a minute, and so can a few polygons with
hundreds of repeats. Meters of glass that's just under `--neck` can take longer still, and so can
thousands of holes that no line can mend. Patterns add little to those times.

## What's proved, and what's only tested

### Proved

The compiler proves these for every run that finishes. They're about what the program works out.
Reading your design, measuring lengths and angles, and drawing or printing the results are only tested.

- A corner that turns inward by more than your limit, plus 0.01°, is flagged.
- Every added line is repeated under each turn and reflection of the window, in the program's own
  coordinates. It's only tested that those match real turns and reflections, and that no part of a line
  is lost as others are added.
- The template quantities add up to the number of pieces, and each counts the pieces that have that
  template. How many are reversed is only tested.
- The last check of your cuts warns of each one that it doesn't find in the window, and of no other.
  It's only tested that it's given every cut, finds the right ones, and gets the right reason to you.
- The spaces for patterns on a page are inside its printed area, and at least 5 mm apart. It's only
  tested that every pattern gets a space, and fits in it.
- A large pattern's grid of pages has room for its rectangle, and no grid with fewer pages has.

### Checked on every run

- Nothing is written unless the pieces fill the window, with no gap or overlap. It's proved that no run
  skips this check, and that it passes only if each side of a piece faces just one other or is within
  0.25 mm of the rim. The rest of the check is only tested.
- Each finished piece that one of the program's lines ends on is measured for tails. If it has gained
  one, the lines are chosen again more carefully. None of this is proved.

### Only tested

Most of these are tested on the examples and on random designs, against a slow, plain model that has
its own geometry. Only a few fixed designs have the largest radius or hundreds of repeats. The known
limits above are the exceptions that have been found.

- Each neck, hole, deep curve, tail and too-thin piece that's left is flagged. The model doesn't ask
  for a neck's flag if the glass barely widens, and it may accept one flag for several tails.
- No added line gives a piece its first tail.
- No corner or neck is left flagged if one line straight across would plainly mend it, in a piece with
  no hole.
- The pieces have the right colors, merge across seams, and fit their templates within 0.35 mm. Colors
  aren't compared within 0.5 mm of a drawn side, or where the wedge is under 1 mm wide.
- Each added line really divides two pieces, and only your own cuts are longer than `--longest`.
- Each cut is in the picture or has a warning, but never both, and their order doesn't matter. That a
  cut is left out only when it has to be is tested on chosen designs.
- The picture and the cut list, when they're read back, agree with the pieces and with each other.
- Each template has one complete pattern, true to size and on the pages that the list gives. No
  patterns overlap, and the margins are blank.
- The sizes and the amounts to buy are right for simple shapes.

To run the proofs and the tests yourself, use `stet prove` and `stet test --scripts`.
