// Everything that makes a piece too hard to cut.
import ./corners { CornerLimit }
import ./geometry { Point, rounding_error }
import ./necks { NeckLimit }
import ./shape { Shape, Vertex, room_slack }
import ./tails

// What the cutter can manage, and the longest line that may be added.
pub data Limits { corner: CornerLimit = 30.0, neck: NeckLimit = 5.0, longest: F64 = F64.infinity() }

// The cases are in the order that they're best mended in.
pub table Kind | label: Str {
  too_thin     | "too thin"
  neck         | "thin neck"
  corner       | "sharp inward corner"
  deep_curve   | "deep inward curve"
  hole         | "hole"
  tail         | "thin tail"
}

// `severity` is at least 1, and falls when a line mends part of the flaw. Such a line would begin
// at one of `starts`.
pub data Flaw { kind: Kind, at: Point, severity: F64, starts: List<Vertex> }

// What to look for: all of each deep curve, or just its parts that are deep without turning back by
// more than a dent does.
pub table Curves | most_back: F64 {
  round          | 10.0
  whole          | F64.infinity()
}

// All but the tails. No line is added to mend those, so they take no part in pricing a line.
pub fn find(shape: Shape, limits: Limits, curves: Curves = :whole) -> List<Flaw> {
  var flaws = List<Flaw>()

  // The margin keeps this flag off every copy of a part that a line was allowed to make.
  if not shape.has_room(room_slack * limits.neck) {
    flaws.push(Flaw { kind: :too_thin, at: shape.deepest_spot().at, severity: 1.0, starts: [] })
  } else {
    for neck in necks.find(shape, limits.neck) {
      flaws.push(Flaw { kind: :neck, at: neck.middle(), severity: 1.0, starts: [neck.vertex] })
    }
  }

  for vertex in shape.vertices() {
    if not corners.is_sharp(shape, vertex, limits.corner) { continue }
    severity = 1.0 + shape.inward_turn(vertex) / 180.0
    flaws.push(Flaw { kind: :corner, at: shape.point(vertex), severity, starts: [vertex] })
  }

  flaws.append(find_deep_curves(shape, limits, curves))

  for hole in holes(shape) {
    // A hole that touches nothing takes two lines to open.
    severity = if hole.size == shape.outlines[hole[0].outline].size { 2.0 } else { 1.0 }
    flaws.push(Flaw { kind: :hole, at: shape.point(hole[0]), severity, starts: hole })
  }

  flaws
}

pub fn find_deep_curves(shape: Shape, limits: Limits, curves: Curves) -> List<Flaw> {
  corners.deep_curves(shape, limits.corner, curves.most_back).map(curve => {
    // The square makes a line in the middle of a curve count for more than one near its end. With
    // the outward turns taken off, each half of a scalloped curve would be nearly as bad as all of
    // it.
    inward = curve.vertices.sum(vertex => max(shape.inward_turn(vertex), 0.0))
    severity = (inward / corners.max_curve_turn).powi(2)
    Flaw {
      kind: :deep_curve,
      at: shape.point(curve.middle_corner(shape)),
      severity,
      starts: curve.vertices,
    }
  })
}

// `others` are what `find` gave for this shape, which can be slow to find again.
pub fn find_tails(shape: Shape, limits: Limits, others: [Flaw]) -> List<Flaw> {
  if others.any(flaw => flaw.kind == :too_thin) { return [] }

  flagged_necks = others.filter(flaw => flaw.kind == :neck).map(flaw => flaw.at)
  tails.find(shape, limits.neck, flagged_necks)
    .map(at => Flaw { kind: :tail, at, severity: 1.0, starts: [] })
}

pub fn has_tail(shape: Shape, limits: Limits) -> Bool {
  find_tails(shape, limits, find(shape, limits)).size > 0
}

// The clockwise loops in a shape's outlines. A hole that touches the outside at one point, or is
// tied to it by one line, is a loop in the first outline.
fn holes(shape: Shape) -> List<List<Vertex>> {
  var loops = List<List<Vertex>>()
  for outline, points in shape.outlines {
    var path = List<Vertex>(), seen = Set<(u64, u64)>()
    for index, at in points {
      is_new = seen.add((at.x.bits(), at.y.bits()))
      if not is_new
          and path.find_last_where(earlier => points[earlier.index] == at) is some(start) {
        loops.push(path.split_off(start))
      }

      path.push(Vertex { outline, index })
    }

    loops.push(path)
  }

  loops.filter(vertices => {
    geometry.signed_area(vertices.map(vertex => shape.point(vertex))) < -rounding_error
  })
}
