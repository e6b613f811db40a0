// Finds the glass that's at least some margin from a shape's outlines.
//
// A track runs beside each outline, at that margin. Where the glass is too narrow, the tracks cross
// and double back. What's left is the glass that they still go round once.
import random
import ./gauge { Gauge }
import ./geometry { Bounds, Point, Segment, point, rounding_error }
import ./shape { Shape }

// A track goes round an inward corner in straight steps of at most this many degrees.
const pivot_step = 5.0

// Below this many degrees, the tracks of two sides are too nearly in line to cross cleanly.
const gentle_turn = 1.0

// Designs are full of coincidences, such as three tracks through one point. So each corner of a
// track is moved at random by up to this much, which is far too little to see.
const jitter = 0.000_01

// This keeps the jitter from leaving anything of a strip that's exactly twice the margin wide.
const extra_margin = 10.0 * jitter

// A part that's nowhere this deep is only a speck or a hair.
const least_depth = 0.02

// The parts that are left, in their places. There may be none.
pub fn parts(shape: Shape, margin: F64) -> List<Shape> {
  if margin == 0.0 { return [shape] }

  cores = outlines(shape, margin + least_depth).map(outline => outline[0])
  assemble(outlines(shape, margin)).filter(part => cores.any(core => part.has(core)))
}

// The outlines of all that's left, with the glass on their left.
fn outlines(shape: Shape, margin: F64) -> List<List<Point>> {
  var rng = random.new(0)
  tracks = shape.with_sorted_holes().outlines.map(outline => {
    track(outline, margin + extra_margin).map(at => at + point(rng.float(), rng.float()) * jitter)
  })

  measure = Gauge.new(tracks.flat_map(each => geometry.sides(each)))
  uncrossed(tracks, measure).filter(each => {
    geometry.signed_area(each).abs() > rounding_error and windings(measure, just_left_of(each)) == 1
  })
}

fn track(outline: [Point], margin: F64) -> List<Point> {
  var path = List<Point>(), before = geometry.side(outline, outline.size - 1)
  for after in geometry.sides(outline) {
    path.append(track_corner(before, after, margin))
    before = after
  }

  path
}

// The way from beside one side to beside the next.
fn track_corner(before: Segment, after: Segment, margin: F64) -> List<Point> {
  (corner, turn) = (after.start, geometry.turn(before.direction(), after.direction()))

  // Going back through an outward corner keeps the count right, however short its sides are.
  if turn > gentle_turn or margin * turn.to_radians() > min(before.length(), after.length()) {
    return [corner + before.normal() * margin, corner, corner + after.normal() * margin]
  }

  // The steps touch the true arc from outside, so they never come too near to the corner.
  steps = max((turn.abs() / pivot_step).ceil().to_int() else panic("the turn is finite"), 1)
  step = (turn / F64(steps)).to_radians()
  arm = before.normal() * (margin / (step / 2.0).cos())
  List.filled_by(steps, at => {
    angle = (F64(at) + 0.5) * step
    corner + arm.rotate(point(angle.cos(), angle.sin()))
  })
}

// Follows the tracks, changing to the other one at every crossing. That makes loops which don't
// cross, so the tracks go round all that's just left of a loop equally often.
fn uncrossed(tracks: [List<Point>], measure: Gauge) -> List<List<Point>> {
  var stops = List<Point>(), next = List<Int>(), position = 0
  var first_visits = Map<(Int, Int), Int>(), switches = List<(Int, Int)>()
  for path in tracks {
    start = stops.size
    for side in geometry.sides(path) {
      stops.push(side.start)
      for (fraction, other) in crossings(side, measure) {
        if other > position {
          first_visits[(position, other)] = stops.size
        } else {
          switches.push((first_visits[(other, position)], stops.size))
        }

        stops.push(side.at(fraction))
      }

      position += 1
    }

    for stop in start + 1..stops.size { next.push(stop) }
    next.push(start)
  }

  for (a, b) in switches { next.swap(a, b) }
  cycles(next).map(cycle => cycle.map(stop => stops[stop]))
}

// How far along a side each other one crosses it, and that one's position, in order.
fn crossings(side: Segment, measure: Gauge) -> List<(F64, Int)> {
  var found = List<(F64, Int)>()
  measure.each_near(side.bounds(), (position, other) => {
    is_joined = other == side or other.start == side.end or other.end == side.start
    if not is_joined and side.meeting(other) is some((fraction, _)) {
      found.push((fraction, position))
    }
  })

  found.sorted_by(((fraction, _)) => fraction)
}

// `next` has the position that follows each one.
fn cycles(next: [Int]) -> List<List<Int>> {
  var found = List<List<Int>>(), is_seen = List.filled(next.size, false)
  for first in 0..next.size {
    var cycle = List<Int>(), at = first
    while not is_seen[at] {
      is_seen[at] = true
      cycle.push(at)
      at = next[at]
    }

    if not cycle.is_empty() { found.push(cycle) }
  }

  found
}

fn just_left_of(path: [Point]) -> Point {
  longest = geometry.sides(path).max_by(side => side.length()) else panic("it has sides")
  longest.at(0.5) + longest.normal() * (jitter / 10_000.0)
}

// How often the tracks go round a point counterclockwise, less how often they go clockwise.
fn windings(measure: Gauge, at: Point) -> Int {
  var count = 0
  measure.each_near(Bounds { low: at, high: point(F64.infinity(), at.y) }, (_, side) => {
    if side.passes_right_of(at) {
      count += if side.end.y > side.start.y { 1 } else { -1 }
    }
  })

  count
}

// Puts each hole in the smallest outline that's round it.
fn assemble(loops: [List<Point>]) -> List<Shape> {
  var shapes = loops
    .filter(each => geometry.signed_area(each) > 0.0)
    .sorted_by(outer => geometry.signed_area(outer))
    .map(outer => Shape { outlines: [outer] })
  for hole in loops.filter(each => geometry.signed_area(each) < 0.0) {
    around = shapes.find_where(part => geometry.encloses(part.outlines[0], hole[0]))
    shapes[around else panic("a hole has glass round it")].outlines.push(hole)
  }

  shapes
}
