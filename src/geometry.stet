// Points, segments and polygons in the plane. Lengths are in millimeters, x runs to the right, and
// y runs up.
import vectors { Vec2 }

pub type Point = Vec2<F64>

// Lengths below this are only rounding error.
pub const rounding_error = 0.000_001

// To whole millimeters. A hair over one is only rounding error.
pub fn rounded_up(length: F64) -> Int {
  (length - 0.001).ceil().to_int() else panic("the length is finite")
}

// Rounding can leave -0, which would print with its sign. Adding 0 changes only that value.
pub fn without_minus_zero(length: F64) -> F64 { length + 0.0 }

pub fn point(x: F64, y: F64) -> Point { Vec2 { x, y } }

// The angle is in radians, clockwise from 12 o'clock.
pub fn polar(radius: F64, angle: F64) -> Point { point(radius * angle.sin(), radius * angle.cos()) }

// The angle that `polar` takes, from -pi to pi.
pub fn clock_angle(at: Point) -> F64 { at.x.atan2(at.y) }

pub fn distance(a: Point, b: Point) -> F64 { (a - b).length() }

// The turn from one direction to another, from -180 to 180 degrees. A left turn is positive.
pub fn turn(from: Point, to: Point) -> F64 { from.cross(to).atan2(from.dot(to)).to_degrees() }

// The counterclockwise angle from one direction to another, from 0 to 360 degrees.
pub fn sweep(from: Point, to: Point) -> F64 { turn(from, to).floor_mod(360.0) }

pub data Segment { start: Point, end: Point }

pub fn Segment.direction(self) -> Point { @end - @start }

pub fn Segment.length(self) -> F64 { @direction().length() }

// The direction straight out to the left, with a length of 1.
pub fn Segment.normal(self) -> Point { @direction().perpendicular() / @length() }

pub fn Segment.at(self, fraction: F64) -> Point { @start + @direction() * fraction }

pub fn Segment.nearest(self, to: Point) -> Point {
  length_squared = @direction().length_squared()
  if length_squared == 0.0 { return @start }
  @at(((to - @start).dot(@direction()) / length_squared).clamp(0.0, 1.0))
}

pub fn Segment.distance_to(self, to: Point) -> F64 { distance(@nearest(to), to) }

// How far a point is to the left of this segment's line. It's negative on the right.
pub fn Segment.offset(self, of: Point) -> F64 { @direction().cross(of - @start) / @length() }

// Whether a ray to the right from the point crosses this segment. Its upper end doesn't count.
pub fn Segment.passes_right_of(self, at: Point) -> Bool {
  (@start.y > at.y) != (@end.y > at.y) and @at((at.y - @start.y) / @direction().y).x > at.x
}

fn Segment.separates_ends(self, other: Segment) -> Bool {
  (a, b) = (@offset(other.start), @offset(other.end))
  min(a, b) < -rounding_error and max(a, b) > rounding_error
}

// Where two segments cross. Those that only touch, or run along each other, don't cross.
pub fn Segment.crossing(self, other: Segment) -> Point? {
  if not @separates_ends(other) or not other.separates_ends(self) { return none }
  (a, b) = (other.offset(@start), other.offset(@end))
  @at(a / (a - b))
}

// How far along each of two segments they meet, as fractions. Unlike `crossing`, this allows
// nothing for rounding error, so a line can't slip out of a polygon through a corner.
pub fn Segment.meeting(self, other: Segment) -> (F64, F64)? {
  // If they're in line, rounding alone decides which side of one the other's ends are on.
  if not @bounds().overlaps(other.bounds()) { return none }
  (try @passing(other), try other.passing(self))
}

// How far along this segment it passes from one side of a line to the other.
fn Segment.passing(self, line: Segment) -> F64? {
  from = line.direction().cross(@start - line.start)
  to = line.direction().cross(@end - line.start)
  if (from > 0.0) == (to > 0.0) { none } else { from / (from - to) }
}

// The shortest distance between two segments.
pub fn Segment.gap(self, other: Segment) -> F64 {
  if @crossing(other) is not none { return 0.0 }
  min(
    min(@distance_to(other.start), @distance_to(other.end)),
    min(other.distance_to(@start), other.distance_to(@end)),
  )
}

pub data Bounds { low: Point, high: Point }

pub fn Bounds.of(points: [Point]) -> Bounds {
  require points.size > 0

  var bounds = Bounds { low: points[0], high: points[0] }
  for at in points {
    bounds = Bounds { low: bounds.low.min(at), high: bounds.high.max(at) }
  }

  bounds
}

pub fn Segment.bounds(self) -> Bounds { Bounds { low: @start.min(@end), high: @start.max(@end) } }

pub fn Bounds.center(self) -> Point { (@low + @high) / 2.0 }

pub fn Bounds.size(self) -> Point { @high - @low }

pub fn Bounds.grown(self, margin: F64) -> Bounds {
  Bounds { low: @low - point(margin, margin), high: @high + point(margin, margin) }
}

pub fn Bounds.joined(self, other: Bounds) -> Bounds {
  Bounds { low: @low.min(other.low), high: @high.max(other.high) }
}

pub fn Bounds.distance_to(self, at: Point) -> F64 { distance(at.max(@low).min(@high), at) }

pub fn Bounds.has(self, at: Point) -> Bool {
  @low.x <= at.x <= @high.x and @low.y <= at.y <= @high.y
}

pub fn Bounds.overlaps(self, other: Bounds) -> Bool {
  @low.x <= other.high.x
    and other.low.x <= @high.x
    and @low.y <= other.high.y
    and other.low.y <= @high.y
}

// Whether any of this segment is in the bounds. It's quicker than clipping it.
pub fn Segment.enters(self, bounds: Bounds) -> Bool {
  (along, size) = (@direction(), bounds.size())
  breadth = along.x.abs() * size.y + along.y.abs() * size.x
  @bounds().overlaps(bounds) and 2.0 * along.cross(bounds.center() - @start).abs() <= breadth
}

// The part of this segment that's in the bounds. An end that's in them stays exactly as it was.
pub fn Segment.clipped(self, bounds: Bounds) -> Segment? {
  var part = self
  for (outward, corner) in [
    (point(-1.0, 0.0), bounds.low),
    (point(0.0, -1.0), bounds.low),
    (point(1.0, 0.0), bounds.high),
    (point(0.0, 1.0), bounds.high),
  ] {
    (from, to) = ((part.start - corner).dot(outward), (part.end - corner).dot(outward))
    if from > 0.0 and to > 0.0 { return none }
    if from > 0.0 { part.start = part.at(from / (from - to)) }
    if to > 0.0 { part.end = part.at(from / (from - to)) }
  }

  part
}

// The side of a polygon that starts at the given corner.
pub fn side(polygon: [Point], corner: Int) -> Segment {
  next = if corner + 1 == polygon.size { 0 } else { corner + 1 }
  Segment { start: polygon[corner], end: polygon[next] }
}

pub fn sides(polygon: [Point]) -> List<Segment> {
  List.filled_by(polygon.size, corner => side(polygon, corner))
}

// It's positive if the polygon runs counterclockwise.
pub fn signed_area(polygon: [Point]) -> F64 {
  var twice = 0.0
  for corner in 0..polygon.size {
    edge = side(polygon, corner)
    twice += (edge.start - polygon[0]).cross(edge.end - polygon[0])
  }

  twice / 2.0
}

// Uses the even-odd rule, so a part that the polygon goes round twice is outside it.
pub fn encloses(polygon: [Point], at: Point) -> Bool {
  var is_inside = false
  for corner in 0..polygon.size {
    if side(polygon, corner).passes_right_of(at) { is_inside = not is_inside }
  }

  is_inside
}

// The smallest convex polygon that holds these points, counterclockwise.
pub fn hull(points: [Point]) -> List<Point> {
  sorted = points.sorted_by(at => (at.x, at.y))
  half_hull(sorted) + half_hull(sorted.reversed())
}

// The path from the first point to the last that only turns left, without its end.
fn half_hull(points: [Point]) -> List<Point> {
  var path = List<Point>()
  for next in points {
    while path is [.., a, b] and (b - a).cross(next - b) <= 0.0 { _ = path.pop() }
    path.push(next)
  }

  _ = path.pop()
  path
}

// The cosine and sine of the turn that fits these points in the smallest rectangle, with its long
// way across the page. That rectangle always lies along a side of the hull.
pub fn flat_turn(points: [Point]) -> Point {
  corners = hull(points)
  var best_turn = point(1.0, 0.0), best_area = F64.infinity()
  for edge in sides(corners) {
    rotation = point(edge.direction().x, -edge.direction().y) / edge.length()
    size = Bounds.of(corners.map(at => at.rotate(rotation))).size()
    if size.x * size.y >= best_area { continue }
    best_area = size.x * size.y
    best_turn = if size.x < size.y { rotation.perpendicular() } else { rotation }
  }

  best_turn
}

// How many equal chords keep within `error` of an arc. The angle is in radians.
pub fn arc_steps(radius: F64, angle: F64, error: F64) -> Int {
  steps = angle * (radius / (8.0 * error)).sqrt()
  max(steps.ceil().to_int() else panic("the arc is finite"), 1)
}

// The center of the circle through three points. It's none if they're in a straight line.
pub fn circle_center(a: Point, b: Point, c: Point) -> Point? {
  (u, v) = (b - a, c - a)
  if u.cross(v) == 0.0 { return none }
  normal = u * v.length_squared() - v * u.length_squared()
  a + point(-normal.y, normal.x) / (2.0 * u.cross(v))
}
