// Checks that a pattern is the glass that's at least half the heart from its template's outline.
import ./geometry { Point, Segment, point }
import ./ruler { Outlines }

const tolerance = 0.05

// The two are in the same place, and the pattern has the outlines of all its parts.
pub fn expect_inset(template: Outlines, pattern: Outlines, heart: F64) {
  (walls, drawn, margin) = (ruler.sides(template), ruler.sides(pattern), heart / 2.0)
  for side in drawn {
    for at in [side.start, ruler.middle(side)] {
      expect ruler.clearance(walls, at).is_near(margin, tolerance / 5.0)
    }
  }

  // No outline is missing, or there twice.
  for at in probes(walls, margin + 1.01 * tolerance) + probes(walls, margin - 1.01 * tolerance) {
    clearance = ruler.clearance(walls, at)
    if clearance.is_near(margin, tolerance) { continue }
    expect ruler.is_inside(drawn, at) == (clearance > margin)
  }
}

// Points that are this far in from each side, and all round each corner.
fn probes(walls: [Segment], depth: F64) -> List<Point> {
  walls.flat_map(wall => {
    along = wall.end - wall.start
    inward = point(-along.y, along.x) * (depth / along.length())
    [0.1, 0.5, 0.9].map(fraction => wall.start + along * fraction + inward)
      + [-2.0, -1.0, 0.3].map(angle => wall.start + ruler.turned(inward, angle))
  })
}
