// Finds the narrow places where a piece would snap in two.
import ./corners
import ./geometry { Point, Segment, distance, rounding_error }
import ./shape { Shape, Vertex }

// The width of the thinnest glass that can be cut.
pub type NeckLimit = F64 where 0.5 <= it <= 1000.0, "must be from 0.5 to 1000"

// `across` runs from the vertex to the side that starts at `far_side`.
pub data Neck { vertex: Vertex, far_side: Vertex, across: Segment }

// The narrowest comes first. A tapering point isn't a neck, since it doesn't widen again.
pub fn find(shape: Shape, limit: NeckLimit) -> List<Neck> {
  vertices = shape.vertices()
  narrows = vertices
    .filter(vertex => corners.is_inward(shape, vertex))
    .filter_map(vertex => narrows_at(shape, vertices, vertex, limit))
    .sorted_by(neck => neck.across.length())

  var necks = List<Neck>()
  for neck in narrows {
    if necks.any(known => distance(known.middle(), neck.middle()) < limit) { continue }
    if vertices.any(side => shape.side_from(side).crossing(neck.across) is not none) { continue }
    if neck.widens_on_both_sides(shape, limit) { necks.push(neck) }
  }

  necks
}

pub fn Neck.middle(self) -> Point { @across.at(0.5) }

// The shortest way across the glass from an inward corner, if it's under the limit.
fn narrows_at(shape: Shape, sides: [Vertex], vertex: Vertex, limit: F64) -> Neck? {
  start = shape.point(vertex)
  (back, ahead) = (-shape.side_to(vertex).direction(), shape.side_from(vertex).direction())
  var best: Neck? = none, best_width = limit - rounding_error
  for far_side in sides {
    side = shape.side_from(far_side)
    if not side.bounds().grown(limit).has(start) or side.offset(start) < rounding_error { continue }

    // If the outline gets any nearer on either side of this corner, the neck is elsewhere.
    across = Segment { start, end: side.nearest(start) }
    if max(across.direction().dot(back), across.direction().dot(ahead)) > rounding_error {
      continue
    }

    if across.length() >= best_width { continue }
    best = Neck { vertex, far_side, across }
    best_width = across.length()
  }

  best
}

fn Neck.widens_on_both_sides(self, shape: Shape, limit: F64) -> Bool {
  // Beside a hole, both sides are the same glass.
  if @vertex.outline != @far_side.outline { return true }

  width = @across.length()
  wider = max(1.1 * width, min(1.5 * width, limit))
  @part(shape, @vertex, @far_side).has_room(wider)
    and @part(shape, shape.step(@far_side, 1), @vertex).has_room(wider)
}

// The glass on one side of the neck, from one vertex round to another.
fn Neck.part(self, shape: Shape, from: Vertex, to: Vertex) -> Shape {
  steps = (to.index - from.index).floor_mod(shape.outlines[from.outline].size)
  Shape {
    outlines: [List.filled_by(steps + 1, at => shape.point(shape.step(from, at))) + [@across.end]],
  }
}
