// Paints a design's polygons into its wedge, and finds the lines where one meets another.
import ./design { Design, GlassId, Polygon }
import ./geometry { Point, Segment, point, polar, rounding_error }
import ./network { weld_distance }
import ./regions
import ./symmetry { Edge }

// How far the straight lines of the rim may stray from a circle.
const rim_error = 0.03

// A point that's this near the center can be moved to it without a warning.
const unnoticed_move = 1.0

// What shows in some part of the wedge.
pub type Layer = background | polygon(Size)

pub fn Layer.glass(self, design: Design) -> GlassId {
  match self {
    :background => design.background
    :polygon(at) => design.polygons[at].glass
  }
}

// The layer on the left of each edge. An edge on the rim or a seam only faces into the wedge.
pub fn paint(design: Design) -> Map<Edge, Layer> {
  outlines = design.polygons.map(polygon => snapped_outline(design, polygon))
  segments = border(design) + outlines.flat_map(outline => clipped_sides(design, outline))
  edges = network.untangle(design.symmetry, segments).flat_map(line => [line, line.reversed()])
  var layers = Map<Edge, Layer>()
  for cell in regions.trace(design.symmetry, edges) {
    // What was drawn within the center's reach is gone, so it mustn't choose the cell's layer.
    spot = cell.shape.deepest_spot().at
    inside = spot * max(center_reach(design) / spot.length(), 1.0)
    top = outlines.find_last_where(outline => geometry.encloses(outline, inside))
    for edge in cell.edges() {
      layers[edge] = if top is some(at) { :polygon(at) } else { :background }
    }
  }

  layers
}

// Whatever is nearer to the center than this is moved to it, since the wedge has no room there.
pub fn center_reach(design: Design) -> F64 {
  2.0 * weld_distance / design.symmetry.wedge_width(1.0)
}

// Whether that moves a corner of the polygon, or a point where it crosses a seam, by enough to see.
pub fn loses_detail(design: Design, polygon: Polygon) -> Bool {
  clipped_sides(design, snapped_outline(design, polygon)).any(side => {
    [side.start, side.end].any(at => unnoticed_move < at.length() < center_reach(design))
  })
}

fn snapped_outline(design: Design, polygon: Polygon) -> List<Point> {
  polygon.corners.map(corner => snapped(design, corner))
}

// A corner that nearly lies on a seam or the rim was meant to.
fn snapped(design: Design, corner: Point) -> Point {
  is_on_rim = (corner.length() - design.radius).abs() < weld_distance
  at = if is_on_rim { corner * (design.radius / corner.length()) } else { corner }
  moved = design.symmetry.point(design.symmetry.node(at, weld_distance))

  // In a narrow wedge, the center draws in points from far away. That would swing a corner's sides
  // round, so it's left until they've been clipped.
  if geometry.distance(moved, corner) < 2.0 * weld_distance { moved } else { corner }
}

// The two seams and the rim.
fn border(design: Design) -> List<Segment> {
  angle = design.symmetry.wedge_angle()
  steps = geometry.arc_steps(design.radius, angle, rim_error)
  rim = List.filled_by(steps + 1, step => polar(design.radius, angle * F64(step) / F64(steps)))
  geometry.sides([point(0.0, 0.0)] + rim)
}

fn clipped_sides(design: Design, outline: [Point]) -> List<Segment> {
  geometry.sides(outline).filter_map(side => clipped(design, side))
}

// The part of a segment that's in the wedge.
fn clipped(design: Design, segment: Segment) -> Segment? {
  center = point(0.0, 0.0)
  first_seam = Segment { start: point(0.0, 1.0), end: center }
  second_seam = Segment { start: center, end: polar(1.0, design.symmetry.wedge_angle()) }
  within_radius(try left_of(try left_of(segment, first_seam), second_seam), design.radius)
}

fn left_of(segment: Segment, line: Segment) -> Segment? {
  (a, b) = (line.offset(segment.start), line.offset(segment.end))
  if min(a, b) > -rounding_error { return segment }
  if max(a, b) < rounding_error { return none }

  crossing = segment.at(a / (a - b))
  if a > 0.0 {
    Segment { ..segment, end: crossing }
  } else {
    Segment { ..segment, start: crossing }
  }
}

fn within_radius(segment: Segment, radius: F64) -> Segment? {
  length = segment.length()
  if length < rounding_error { return none }

  // The chord is measured along the segment's line, as fractions of the segment.
  middle = -segment.start.dot(segment.direction()) / (length * length)
  half_chord_squared = radius * radius - segment.at(middle).length_squared()
  if half_chord_squared <= 0.0 { return none }

  half_chord = half_chord_squared.sqrt() / length
  (from, to) = (max(middle - half_chord, 0.0), min(middle + half_chord, 1.0))
  if from < to { Segment { start: segment.at(from), end: segment.at(to) } } else { none }
}
