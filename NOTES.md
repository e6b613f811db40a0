# Notes

## Open questions about the spec
None.

## Rules that must always hold
1. No piece has an inward corner beyond the cutter's limit, a deep inward curve, a thin neck, a hole
   or a thin tail, unless it's flagged.
2. Every added line is repeated under the window's symmetry.
3. Added lines, the hobbyist's or the program's, never give a tail to a piece that had none. A long
   neck counts as no tail.
4. The template quantities add up to exactly the number of pieces, and every piece fits its template.
5. The pieces fill the window, with no gap or overlap, in the colors that were drawn.
6. No lead is left on a seam where the glass matches on both sides, unless it's an added line.
7. Every cut is in the picture or has a warning, and the picture never disproves the warning.
8. Every template has exactly one pattern, complete and true to size, on the pages that the list
   gives, unless no glass is left. No two patterns overlap, and nothing is drawn in a margin.
9. Glass cut to a pattern fits every place that has its number, face down for `r`, leaving half the
   heart all round, within 0.4 mm.
10. The heart changes no piece, added line, flag or picture.

## Other rules that a user would notice

### Designs
- Colors match if they have the same value, however they're spelled. A transparent one is refused.
- Matching glass merges only across seams, so a lead can be drawn between two pieces of the same glass.
- Points within 0.1 mm of each other, a seam or the rim are joined. If that never settles, or the
  finished pieces wouldn't fill the window, it exits with 1 and says where.
- Arcs and the rim become straight sides within 0.03 mm of the curve. An arc turns by up to 10° at
  each corner, so a lower `--corner` adds lines along arcs too.
- An arc can't go through one of its own ends, however they're written.
- Where a polygon crosses itself, a part that it goes round twice is outside it.
- A polygon that doesn't show gets a warning.

### Cuts
- A cut's point may be exactly 0.1 mm from its seam, on either side. The rim doesn't count as a drawn
  lead.
- A lead that has the same piece on both sides is removed. Cuts come before that, so such a lead still
  ends a cut, and stays if they divide the glass together. A cut whose point is on one that's removed
  has no warning if added lines run through that point, all the way between the leads that are left.
- Where two cuts can't both be made, the one that starts nearer the center is, and then the one that
  ends nearer, and then the one at 12 o'clock.
- A warning's reason is about the cut at the time that it was tried, and not the finished window.

### Flags
- A corner is also measured from 1.5 mm away on each side, so a tight curve counts as a sharp corner.
- Where deep inward curves overlap, the one that turns the most has the flag. So two share a flag if
  the outline between them turns back by less than either turns in. A junction on a straight side
  isn't counted in finding the middle corner.
- A neck needs room on each side for a whole circle that's 1.5 times as wide as the neck, or as wide
  as `--neck` if that's less, and at least 1.1 times the neck. So a tapering point or tail isn't one.
  Necks within `--neck` of each other share a flag.
- "Too thin" is measured give or take 3%. Such a piece is never divided, and no added line makes one.
  Glass that's exactly as wide as `--neck` is divided like any other, so an added line can make a
  piece that's 1.5% narrower.
- A long neck's flag stands for the way from one place with room for the circle to another, and any
  bend or bump within twice `--neck` of that way. A longer spur is a tail. So is a dead end, even if
  it's pinched or ends in a small bead, and so has a neck's flag too. If such a way doesn't widen
  enough to be a neck, it's flagged as a tail, at its middle.
- A tail that forks is one tail if the fork is itself in the tail, and otherwise two.
- A template's tails are listed after its other flags.

### Added lines
- The program's lines are straight. They're chosen one at a time, so they aren't always the fewest,
  and a flag doesn't mean that no set of lines could mend it. But a corner or a neck isn't left flagged
  if one line straight across from it would plainly do, and gives its piece no first tail. A piece
  that has a tail may be divided so that its parts have more.
- No line that the program chooses makes a point sharper than 15°. A `cut` may, as a drawn lead may.
- In a piece with over 20 holes and thousands of corners, a hole's lines go to its neighbors if any
  such line helps, even if a longer one would help more.
- An added line that another one ends on is counted as two.

### Templates and patterns
- Pieces of one glass share a template if their outlines agree within 0.15 mm. Numbers run outward
  from the center, by where each piece's middle is. A template that's within 0.15 mm of its own mirror
  image is never turned over, so a reflected piece can be up to 0.3 mm from it.
- The picture and its legend are measured along the middle of the lead. A size, there or for a pattern,
  is the smallest rectangle that holds the shape, rounded up to millimeters.
- Glass that's exactly as wide as the heart leaves nothing. Nor does a part of a pattern that would
  be under 0.04 mm wide everywhere, unless the heart is 0. If no template has any glass left, the
  patterns file has no pages.
- A label names each kind of flag that any piece of its template has. It's in the pattern if there's
  room, and otherwise below it, to its right, or at the top of a page that has no other pattern. A
  glass whose name is over 40 letters long is given in hex.
- A pattern never goes back to an earlier page. It shares the page of the one before it if room is
  found for it and its label.
- A pattern's grid has all of its pages, even one that no outline crosses.

### Options and files
- `--heart` and `--paper` are checked even without `--patterns`, and then do nothing.
- The patterns are saved first. So if they can't be, nothing else is written, and if the picture
  can't be, they stay.
- `--out` can't be the design file, even if that's redirected to standard input.
- With `--out /dev/stdout`, the cut list goes to standard error, as it does with no `--out`.
