# Notes

## Open questions about the spec
- **What is "the cutter's limit"?** It's taken to be how far an outline may turn inward at one
  corner, where a straight edge turns by 0°. The user sets it, and the default is 30°.
- **Do matching polygons merge inside the wedge too?** The spec only says "across the seams". Here
  they don't, so that a hobbyist can draw a lead line between two pieces of the same glass.
- **What shares a template?** Pieces of the same shape and the same glass do, even if one of them
  has to be cut with the template turned over.

## Rules that must always hold
1. No piece has an inward corner beyond my cutter's limit, unless it's flagged.
2. No piece has a thin neck or a hole, unless it's flagged.
3. Every added line is repeated under the window's symmetry.
4. The template quantities add up to exactly the number of pieces, and every piece fits its template.
5. The pieces fill the window, with no gap or overlap, in the colors that I drew.
6. No lead is left on a seam where the glass matches on both sides, unless it was added as a cut.
