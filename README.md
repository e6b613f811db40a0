# Glass That Can Be Cut

Draw one wedge of a round window as colored polygons. This command repeats it, merges matching glass
across the seams, and adds short, symmetrical lead lines wherever a piece would be too hard to cut.
It writes a true-size SVG, with the pieces numbered by template, and a cut list.

    stet build                                        # writes tmp/main
    tmp/main examples/blossom.glass -o tmp/blossom.svg
    tmp/main examples/snowflake.glass --longest 20 > tmp/snowflake.svg

The first prints this cut list. Without `-o`, the SVG is printed, and the list goes to standard error.

    49 pieces from 8 templates, with 18 added lines.

    template  quantity  reversed  glass
           1         1         0  #f6c026
           2         6         0  #f7a8b0
           3         6         0  #d83a56
           4        12         6  #d83a56
           5         6         0  #3f9a58
           6         6         0  #f4e9c8
           7         6         0  #7fb8e0
           8         6         0  #2a5db0

    Nothing is flagged.

In the picture, an added lead has a pale core. `4r` is template 4 turned face down, and the quantity
includes those. A red ring flags a place that no line could mend, and the list says what's there.

| Option | Default | |
|-|-|-|
| `--corner DEGREES` | 30 | The sharpest inward turn that you can cut. Straight is 0, and a square notch is 90. |
| `--neck MM` | 5 | The thinnest glass that you can cut. |
| `--longest MM` | the radius | The longest line to add. With 0, you just see what's wrong. |
| `--lead MM` | 3 | How wide to draw the lead. |

It exits with 0 even if there are flags, 1 for a mistake in the design, 2 for a wrong option or a file
that can't be read, and 3 if it couldn't write its output.

## A design

    radius 100           // In millimeters, from 10 to 10000.
    repeat 5 mirrored    // From 2 to 360. Leave out `mirrored` for a pinwheel.
    background ivory     // A CSS color name, or hex such as #208080.

    polygon gold  0,0 80@0 30@36
    polygon teal  0,0 15@0 via 15@18 15@36

- A point is `X,Y`, with y upward from the center, or `DISTANCE@DEGREES`, clockwise from 12 o'clock.
- The wedge runs clockwise from 12 o'clock for 360° / repeats, or half of that if it's mirrored.
  Anything outside the wedge or the rim is trimmed off.
- A later polygon covers an earlier one, and a polygon can go on over several lines.
- `A via B C` is an arc from A through B to C. At the end of a polygon, `via B` arcs back to its start.

## What's proved, and what's only tested

Proved, for every run that finishes:
- A corner that turns inward by more than the limit, plus 0.01°, is among its piece's flags.
  Measuring the angle is only tested.
- Each turn or reflection of the window takes every added line to an added line. That's proved in
  whole-number polar coordinates. That those moves match real turns and reflections is only tested.
- The template quantities add up to the number of pieces, and each is the number of pieces that have
  that template.

The rest is only tested, mostly against a plain model on the examples and on random designs:
- Necks, holes and deep curves are found, and cuts mend the examples with no flag left.
- The pieces fill the window in the right colors, merge across seams and fit their templates.
- The added lines are real borders between pieces, and there are no other new borders.
- The SVG and the cut list say what was worked out.

The examples take under a tenth of a second, and a window of 5,000 pieces about seven seconds. Hundreds
of repeats of an intricate wedge can take minutes.
