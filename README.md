# Glass That Can Be Cut

Draw one wedge of a round window as colored polygons. This command repeats it, merges matching glass
across the seams, and adds short, symmetrical lead lines wherever a piece would be too hard to cut.
It writes a true-size SVG, with the pieces numbered by template, and a cut list. It can also save
patterns to print and cut the glass from.

    stet build                                        # writes tmp/main
    tmp/main examples/blossom.glass -o tmp/blossom.svg
    tmp/main examples/snowflake.glass --longest 20 > tmp/snowflake.svg

The first prints this cut list. Without `-o`, the SVG is printed, and the list goes to standard error.

    49 pieces from 8 templates, with 18 added lines.

    template  quantity  reversed  glass
           1         1         0  #f6c026
           2         6         0  #f7a8b0
           3         6         0  #d83a56
           4        12         6  #d83a56
           5         6         0  #3f9a58
           6         6         0  #f4e9c8
           7         6         0  #7fb8e0
           8         6         0  #2a5db0

    Nothing is flagged.

In the picture, an added lead has a pale core. `4r` is template 4 turned face down, and the quantity
includes those. A red ring flags a place that it found no line to mend, and the list says what's there.

| Option | Default | |
|-|-|-|
| `--corner DEGREES` | 30 | The sharpest inward turn that you can cut. Straight is 0, and a square notch is 90. |
| `--neck MM` | 5 | The thinnest glass that you can cut. It's measured along the middle of the lead, so add the heart to it. |
| `--longest MM` | the radius | The longest line for the program to add. With 0, you just see your own cuts, and what's wrong. |
| `--lead MM` | 3 | How wide to draw the lead. |
| `--patterns FILE` | | Also saves true-size patterns, as one HTML file. |
| `--heart MM` | 1.5 | How thick the lead's heart is, from 0 to 5. |
| `--paper NAME` | `a4` | What the patterns are printed on, `a4` or `letter`. |

A **deep inward curve** is any stretch of outline, with no sharp inward corner, that turns inward by
more than 170° in all, with its outward turns taken off. So a dent or a scallop doesn't end one. It's
divided, or gets one flag, at its middle corner. A narrow, round-tipped notch that turns by under 170°
can pass, however far in it goes. A lower `--corner` catches more of those.

Glass is in a **thin tail** if it's more than four times `--neck`, or 20 mm by default, from the edge
of the nearest circle as wide as `--neck` that fits in its piece. That's measured through the glass,
give or take 10%. So a straight-sided point of 10° is a tail, and one of 15° isn't. Each tail is
flagged at its farthest point, unless it's a long neck or a too-thin piece that's flagged as that.
No line is added to mend a tail, or if it would give one to a piece that had none. So a long neck
in such a piece stays whole, and flagged.

It exits with 0 even if there are flags, 1 for a mistake in the design or over 200 pages of patterns,
2 for a wrong option or a file that can't be read, and 3 if it couldn't write its output. The patterns
can't go to the design file, or where the picture or the list goes. With 1 or 2, nothing is written.

## Patterns

    tmp/main examples/blossom.glass -o tmp/blossom.svg --patterns tmp/blossom.html

Print the file from a browser at its actual size, and check the 100 mm bar with a ruler. A pattern is
its template less half the heart all round, holes included. It's face up, so turn it over for the
pieces with an `r`. Its label has its number, glass, quantity, how many are reversed, and its flags.

Patterns that fit a page come first. Each larger one follows on its own grid of pages, which overlap
by 10 mm: tape them so that the gray crosses meet. The cut list gains each pattern's size and pages,
and the glass and lead to buy.

    Patterns on 3 A4 pages, less a 1.5 mm heart:
      template 1: 233 × 233 mm, pages 2-3
      template 2: 29 × 19 mm, page 1, falls apart
      template 3: no glass is left

    To buy, before waste:
      gold: 425 cm²
      red: 7 cm²
      lead: 1.0 m, and 0.9 m for the rim

The heart changes no piece, added line, flag or picture. **`--neck` is still measured along the middle
of the lead**, so if you can cut 5 mm and the heart is 1.5, say `--neck 6.5`. A pattern that "falls
apart" has a neck that's no wider than the heart, and its parts are drawn in place.

## A design

    radius 100           // In millimeters, from 10 to 10000.
    repeat 5 mirrored    // From 2 to 360. Leave out `mirrored` for a pinwheel.
    background ivory     // A CSS color name, or hex such as #208080.

    polygon gold  0,0 80@0 30@36
    polygon teal  0,0 15@0 via 15@18 15@36

- A point is `X,Y`, with y upward from the center, or `DISTANCE@DEGREES`, clockwise from 12 o'clock.
- The wedge runs clockwise from 12 o'clock for 360° / repeats, or half of that if it's mirrored.
  Anything outside the wedge or the rim is trimmed off.
- Near the center, where the wedge is under 0.2 mm wide, points are moved to the center. With 360
  repeats that reaches 11 mm, or 23 if it's mirrored, and colors can be wrong out to twice as far.
  You get a warning for each polygon that has a point moved by more than 1 mm. A design is refused
  if its wedge is under 0.21 mm wide even at the rim.
- A later polygon covers an earlier one, and a polygon can go on over several lines.
- `A via B C` is an arc from A through B to C. At the end of a polygon, `via B` arcs back to its start.
- An arc can't go a full turn. It's a mistake if its ends are under 0.001 mm apart, however they're
  written. Draw a circle as two arcs, such as `35,20 via 55,40 35,60 via 15,40`.

### Your own cuts

Matching glass merges across a seam, so you can't draw a lead there. Ask for one with `cut`. This is
examples/hearts.glass, which has one lead down the middle of each heart.

    radius 120
    repeat 5 mirrored
    background #f4e9c8

    polygon #d83a56  0,0 78@28 via 98@15 76@0
    cut 0,60

- The point has to be inside the rim, and within 0.1 mm of just one of the wedge's two seams.
- The lead runs along that seam, both ways, to the first drawn lead, the rim or the center.
- There can be any number of cuts, in any order. Two on the same stretch are one.
- A cut is an added line, so it has a pale core, is counted in the list, and is in the lead to buy.
- Your cuts come first, whatever `--longest` says, and the program then mends what's left.

A cut is left out, with a warning that gives its line and the reason, if:
- its point is within 0.1 mm of a drawn lead;
- it would leave a piece that's too thin, or give a thin tail to a piece that had none as you drew it;
- it would still have the same piece on both sides after the mending, as one line to a hole does.

There's no warning if the cut's whole stretch ends up as an added line anyway, whoever chose that line.
A point on a lead that's in the picture has no stretch, so it always gets one.

## Known limits

- If `-o` names standard output in another way, as in `-o b.svg > b.svg`, the picture is spoiled or
  the cut list is lost.
- If a design's lines end with CR alone, the first `//` drops the rest of the design.
- A hair-thin polygon of two arcs, such as `10,50 via 10.02,55 10,60 via 9.98,55`, is refused as
  having too few points.
- A long color name can run under the next thumbnail in the legend.
- A thin waist under a wide, flat head isn't flagged as a neck.
- A `cut` may split a flagged tail so thinly that its pattern loses it, with no warning.
- The cut list can say "Nothing is flagged" even though "no glass is left" of a pattern.

## What's proved, and what's only tested

Proved, for every run that finishes. These are about what the program works out. Reading your design,
measuring lengths and angles, and drawing or printing the results are only tested.
- A corner that turns inward by more than your limit, plus 0.01°, is flagged.
- Every added line, yours or the program's, is repeated under each turn and reflection of the window.
  That's proved in the program's own whole-number coordinates. That those match real turns and
  reflections, and that no part of a line is lost as others are added, are only tested.
- The last check of your cuts warns of each one that it doesn't find in the window, with its line
  number, and of no other. The rest of "every cut is in the picture, or has a true warning" is only
  tested: that every cut reaches that check, that it finds just those that are there, and that its
  warnings reach you with the right reason.
- The template quantities add up to the number of pieces, and each is the number of pieces that have
  that template. How many are reversed is only tested.
- The spaces that are set aside for patterns on a page are inside its area, and at least 5 mm apart.
  That every pattern gets a space, and fits in it, is only tested.
- A large pattern's grid of pages has room for its rectangle, with overlaps of 10 mm. No grid with
  fewer pages has room for it, either way round.

Checked on every run, before anything is written:
- The pieces fill the window, with no gap or overlap. It's proved that no run skips this check. It's
  also proved that it passes only if there are pieces, no side is there twice, and each side has a
  matching one facing it or is within 0.25 mm of the rim. Its other parts are only tested: the total
  area, that no two sides of a piece cross, and that each hole is in its piece's glass. So is that good
  designs pass. It doesn't look at colors.
- Each finished piece that one of the program's lines ends on is measured for tails, just as it is for
  its flags. If it has gained one, the lines are chosen again, with that check after each. None of
  this is proved.

The rest is only tested, mostly against a plain model that has its own geometry. The known limits
above are the exceptions that have been found.
- Each neck, hole, deep curve and too-thin piece that's left is flagged. The model asks for a neck's
  flag only if there's room for 1.1 times `--neck` on both sides, or a hole beside it. For deep curves,
  it adds up every stretch of outline, and asks for just the flags that are described above.
- Each thin tail is flagged, and each such flag is in a tail. The model measures from every corner and
  the middle of every side. Unless that's in a dead end 2.5 times `--neck` deep, it accepts any neck's
  or tail's flag on the piece. That a tail has just one flag, at its tip, and a long neck has none, is
  tested on stems, hooks, forks and spurs of any width, length and slant.
- A piece that has a tail was cut from one that had a tail as it was drawn. That's also tried on
  pieces that are stretched until they only just have none.
- No corner or neck is left flagged if one line straight across would plainly mend it, in a piece
  with no hole. Unless the piece has a tail, that line has to leave no long, thin glass. The examples,
  and roomy stars, dumbbells, horseshoes, flowers and plain or dented disks, end with no flag. So do
  borders and bent strips that are exactly as wide as `--neck`.
- The pieces have the right colors, merge across seams and fit their templates within 0.35 mm. Colors
  and seams aren't compared within 0.5 mm of a drawn side, or where the wedge is under 1 mm wide.
- Every lead is symmetrical. The added lines are real borders between pieces, and there are no other
  new borders.
- Each `cut` has a warning if and only if added lines don't run all along it, and no other added line
  is over `--longest`. The model takes the drawn leads that end a cut from the program. The order of
  the cuts doesn't matter. That a cut is left out only when it has to be is tested on chosen designs,
  and between roomy ornaments.
- The SVG and the cut list are read back. Each piece, added lead, ring and number is in its place,
  and the quantities match the numbers in the picture. The legend's sizes are checked for rectangles.
- The patterns file is read back, and its pages are taped together. Each template has one complete
  pattern, face up and true to size, on the pages that the list gives. It's the glass that's half the
  heart from the outline, within 0.05 mm, and leaves that much in every place with its number, within
  0.4 mm. No patterns overlap, labels are clear of every line, and the margins are blank. That's tried
  on the examples, and on random designs up to a radius of 400, with any heart and either paper.
- The amounts to buy, and that a pattern's rectangle is its smallest, are tested on simple shapes.

The model runs on the examples and on random designs, with arcs, cuts, and cutters from the whole range
of the options. Up to a radius of 400 and 16 repeats, the seeds are generated. For a radius of 10000,
or up to 360 repeats, they're a fixed few that are quick. A piece with very many holes is mended a
patch at a time. The model tries that on small crowds, and the largest are checked for time and flags.

The examples take under a tenth of a second, and a window of 5,000 pieces up to about ten seconds,
even if they're strings of round beads. It's slower with fewer repeats: 1,000 beads with `repeat 2`
take half a minute. With hundreds of repeats, a few polygons usually take under a second, but can take
half a minute. Meters of glass that's just under `--neck` can take longer still, and so can thousands
of holes that no line can mend. Patterns add little to those times.
