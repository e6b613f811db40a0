// Finds the inward corners and curves that a score can't follow.
import ./geometry { Point }
import ./shape { Shape, Vertex }

// How many degrees an outline may turn inward at one corner.
pub type CornerLimit = F64 where 0.0 <= it <= 170.0, "must be from 0 to 170"

// Turns that differ by less than this many degrees are the same.
pub const angle_error = 0.01

// Corners that are closer than this act as one, so rounding off a notch's tip doesn't hide it.
const wheel_reach = 1.5

// Glass can't be broken out of an inward curve that turns by more degrees than this.
pub const max_curve_turn = 170.0

// Only rounding makes a straight line turn by this many degrees.
const straight = 0.000_1

pub fn is_inward(shape: Shape, vertex: Vertex) -> Bool { shape.inward_turn(vertex) > angle_error }

pub fn is_sharp(shape: Shape, vertex: Vertex, limit: CornerLimit) -> Bool {
  shape.inward_turn(vertex) > limit + angle_error
    or (is_inward(shape, vertex) and rounded_turn(shape, vertex) > limit + angle_error)
}

// The inward turn that's seen from a little way along the outline on each side.
fn rounded_turn(shape: Shape, vertex: Vertex) -> F64 {
  at = shape.point(vertex)
  -geometry.turn(at - within_reach(shape, vertex, -1), within_reach(shape, vertex, 1) - at)
}

// The point that's wheel_reach along the outline, forward for 1 and backward for -1. It stops short
// of halfway round, so that the two are never the same point.
fn within_reach(shape: Shape, vertex: Vertex, direction: Int) -> Point {
  var at = shape.point(vertex), left = wheel_reach
  for steps in 1..=(shape.outlines[vertex.outline].size - 1) / 2 {
    next = shape.point(shape.step(vertex, direction * steps))
    length = geometry.distance(at, next)
    if length >= left { return at.mix(next, left / length) }
    left -= length
    at = next
  }

  at
}

// A stretch of outline with no sharp inward corner. `turn` has its outward turns taken off.
pub data DeepCurve { vertices: List<Vertex>, turn: F64 }

// Each curve is as deep as it can be, and none overlaps another. To find just the round parts of
// them, give `most_back`, which ends a curve where the outline has turned back by that many
// degrees.
pub fn deep_curves(
  shape: Shape,
  limit: CornerLimit,
  most_back: F64 = F64.infinity(),
) -> List<DeepCurve> {
  var curves = List<DeepCurve>()
  for outline, points in shape.outlines {
    // No deep curve can go past a sharp corner, which needs a line of its own.
    turns = List.filled_by(points.size, index => {
      vertex = Vertex { outline, index }
      if is_sharp(shape, vertex, limit) { -F64.infinity() } else { shape.inward_turn(vertex) }
    })

    start = after_most_outward(turns)
    round = turns[start..] + turns[..start]
    var found = List<DeepCurve>(), from = 0
    while from < round.size {
      (count, turn) = deepest_start(round[from..], most_back)
      if turn > max_curve_turn + angle_error {
        first = Vertex { outline, index: (start + from) % points.size }
        found.push(DeepCurve {
          vertices: List.filled_by(count, steps => shape.step(first, steps)),
          turn,
        })
      }

      from += max(count, 1)
    }

    // They're listed from the outline's first outward corner, since rounding can decide `start`.
    first_out = turns.find_where(turn => turn < -angle_error) else 0
    curves.append(
      found.sorted_by(curve => (curve.vertices[0].index - first_out).floor_mod(points.size))
    )
  }

  curves
}

// Where to open a loop of turns so that no deep curve is broken. Going round twice finds a stretch
// that runs on past the loop's end.
fn after_most_outward(turns: [F64]) -> Int {
  var outward = 0.0, most = 0.0, start = 0
  for at in 0..2 * turns.size {
    outward = max(outward - turns[at % turns.size], 0.0)
    if outward > most + straight {
      most = outward
      start = (at + 1) % turns.size
    }
  }

  start
}

// How many of the first turns add up to the most, and their sum. It stops once they've canceled
// out, since what follows is as deep without them.
fn deepest_start(turns: [F64], most_back: F64) -> (Int, F64) {
  var sum = 0.0, deepest = 0.0, count = 0
  for at, turn in turns {
    sum += turn
    if sum < straight or deepest - sum > most_back { break }
    if sum > deepest + straight {
      deepest = sum
      count = at + 1
    }
  }

  (count, deepest)
}

// A node partway along a straight side doesn't count as a corner.
pub fn DeepCurve.middle_corner(self, shape: Shape) -> Vertex {
  corners = @vertices.filter(vertex => shape.inward_turn(vertex).abs() >= straight)
  corners[corners.size / 2]
}
