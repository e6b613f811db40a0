// Finds the inward corners and curves that a score can't follow.
import ./geometry { Point }
import ./shape { Shape, Vertex }

// How many degrees an outline may turn inward at one corner.
pub type CornerLimit = F64 where 0.0 <= it <= 170.0, "must be from 0 to 170"

// Turns that differ by less than this many degrees are the same.
pub const angle_error = 0.01

// Corners that are closer than this act as one, so rounding off a notch's tip doesn't hide it.
const wheel_reach = 1.5

// Glass can't be broken out of a bay that curves round by more degrees than this.
pub const max_bay_turn = 170.0

// A bay ends where the outline turns outward by this many degrees, at one corner or over several.
const bay_end_turn = 1.0

pub fn is_inward(shape: Shape, vertex: Vertex) -> Bool { shape.inward_turn(vertex) > angle_error }

pub fn is_sharp(shape: Shape, vertex: Vertex, limit: CornerLimit) -> Bool {
  shape.inward_turn(vertex) > limit + angle_error
    or (is_inward(shape, vertex) and rounded_turn(shape, vertex) > limit + angle_error)
}

// The inward turn that's seen from a little way along the outline on each side.
fn rounded_turn(shape: Shape, vertex: Vertex) -> F64 {
  at = shape.point(vertex)
  -geometry.turn(at - within_reach(shape, vertex, -1), within_reach(shape, vertex, 1) - at)
}

// The point that's wheel_reach along the outline, forward for 1 and backward for -1. It stops short
// of halfway round, so that the two are never the same point.
fn within_reach(shape: Shape, vertex: Vertex, direction: Int) -> Point {
  var at = shape.point(vertex), left = wheel_reach
  for steps in 1..=(shape.outlines[vertex.outline].size - 1) / 2 {
    next = shape.point(shape.step(vertex, direction * steps))
    length = geometry.distance(at, next)
    if length >= left { return at.mix(next, left / length) }
    left -= length
    at = next
  }

  at
}

// A stretch of outline with only gentle inward corners, and the sum of their turns.
pub data Bay { vertices: List<Vertex> = [], turn: F64 = 0.0 }

// A sharp corner ends a bay too, since it needs a cut of its own.
pub fn deep_bays(shape: Shape, limit: CornerLimit) -> List<Bay> {
  var bays = List<Bay>()
  for outline, points in shape.outlines {
    vertices = List.filled_by(points.size, index => Vertex { outline, index })
    is_end = vertices.map(vertex => {
      shape.inward_turn(vertex) < -bay_end_turn or is_sharp(shape, vertex, limit)
    })

    start = is_end.find(true)
      else vertices.find_where(vertex => shape.inward_turn(vertex) < -angle_error)
      else 0

    // `outward` is how far the outline has turned back since the bay was at its deepest.
    var bay = Bay {}, outward = 0.0
    for steps in 0..vertices.size {
      vertex = shape.step(vertices[start], steps)
      outward -= shape.inward_turn(vertex)
      if is_end[vertex.index] or outward > min(bay.turn, bay_end_turn) {
        bays.push(replace(edit bay, Bay {}))
        outward = 0.0
        continue
      }

      if outward < 0.0 { bay.turn -= replace(edit outward, 0.0) }
      if is_inward(shape, vertex) or not bay.vertices.is_empty() { bay.vertices.push(vertex) }
    }

    bays.push(bay)
  }

  bays.filter(bay => bay.turn > max_bay_turn + angle_error)
}
