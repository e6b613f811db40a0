// Slow, plain measurements for the model. They share no code with the program's own geometry, so a
// mistake there can't be made on both sides of a test.
import math { tau }
import ./geometry { Point, Segment, point }

// The outlines of some glass, which is on their left.
pub type Outlines = List<List<Point>>

pub fn is_same(a: Point, b: Point) -> Bool { (a - b).length_squared() < 0.000_1 * 0.000_1 }

// The angle is in radians, clockwise.
pub fn turned(at: Point, angle: F64) -> Point {
  point(at.x * angle.cos() + at.y * angle.sin(), at.y * angle.cos() - at.x * angle.sin())
}

pub fn mirrored(at: Point) -> Point { point(-at.x, at.y) }

// Radians clockwise from 12 o'clock, from 0 to a full turn.
pub fn bearing(at: Point) -> F64 { (tau / 4.0 - at.y.atan2(at.x)).floor_mod(tau) }

pub fn middle(line: Segment) -> Point { (line.start + line.end) / 2.0 }

pub fn length(line: Segment) -> F64 { (line.end - line.start).length() }

// Degrees from 0 to 180.
pub fn angle_between(a: Point, b: Point) -> F64 {
  (a.dot(b) / (a.length() * b.length())).clamp(-1.0, 1.0).acos().to_degrees()
}

// How many degrees an outline turns to the right, into the glass, at one corner.
pub fn inward_turn(outline: [Point], index: Int) -> F64 {
  before = outline[index] - outline[(index + outline.size - 1) % outline.size]
  after = outline[(index + 1) % outline.size] - outline[index]
  if before.cross(after) < 0.0 {
    angle_between(before, after)
  } else {
    -angle_between(before, after)
  }
}

pub fn sides(outlines: [List<Point>]) -> List<Segment> {
  outlines.flat_map(outline => List.filled_by(outline.size, index => {
    Segment { start: outline[index], end: outline[(index + 1) % outline.size] }
  }))
}

pub fn area(sides: [Segment]) -> F64 { sides.sum(side => side.start.cross(side.end)) / 2.0 }

pub fn nearest(line: Segment, to: Point) -> Point {
  along = line.end - line.start
  if (to - line.start).dot(along) <= 0.0 { return line.start }
  if (to - line.end).dot(along) >= 0.0 { return line.end }
  line.start + along * ((to - line.start).dot(along) / along.dot(along))
}

pub fn distance(lines: [Segment], to: Point) -> F64 {
  var least = F64.infinity()
  for line in lines {
    least = min(least, (nearest(line, to) - to).length_squared())
  }

  least.sqrt()
}

// How far along the first line the second one meets it, as a fraction.
pub fn meeting(a: Segment, b: Segment) -> F64? {
  (u, v, offset) = (a.end - a.start, b.end - b.start, b.start - a.start)
  (along_a, along_b) = (offset.cross(v) / u.cross(v), offset.cross(u) / u.cross(v))
  if 0.0 <= along_a <= 1.0 and 0.0 <= along_b <= 1.0 { along_a } else { none }
}

// Counts the sides that pass above the point.
pub fn is_inside(sides: [Segment], at: Point) -> Bool {
  above = sides.count(side => {
    (side.start.x > at.x) != (side.end.x > at.x)
      and ((side.start - at).cross(side.end - at) > 0.0) == (side.start.x > at.x)
  })

  above % 2 == 1
}

// The radius of the largest circle round a point that fits in the glass. It's negative outside.
pub fn clearance(sides: [Segment], at: Point) -> F64 {
  if is_inside(sides, at) { distance(sides, at) } else { -distance(sides, at) }
}

// If it's true, a circle this wide fits in the glass. If it's false, one that's 2% wider doesn't.
pub fn has_room(sides: [Segment], width: F64) -> Bool {
  var squares = Deque<(Point, F64)>()
  reach = sides.map(side => (side.start - sides[0].start).length()).max() else 0.0
  squares.push_back((sides[0].start, reach))
  while squares.pop_front() is some((center, half_side)) {
    radius = clearance(sides, center)
    if radius >= width / 2.0 { return true }
    if radius + 1.42 * half_side < 1.02 * width / 2.0 { continue }
    for (x, y) in [(-0.5, -0.5), (-0.5, 0.5), (0.5, -0.5), (0.5, 0.5)] {
      squares.push_back((center + point(x, y) * half_side, half_side / 2.0))
    }
  }

  false
}

// Some of the places where a circle this wide fits, found by rolling it along each side.
pub fn wide_spots(sides: [Segment], width: F64) -> List<Point> {
  var taken = Set<(Int, Int)>()
  sides
    .flat_map(side => {
      along = side.end - side.start
      inward = point(-along.y, along.x) * (0.501 * width / along.length())
      stops = (4.0 * along.length() / width).ceil().to_int_clamped(1, 12)
      List.filled_by(stops, stop => side.start + along * ((F64(stop) + 0.5) / F64(stops)) + inward)
    })
    .filter(at => {
      cell = square(at * (8.0 / width))
      not taken.has(cell) and clearance(sides, at) >= width / 2.0 and taken.add(cell)
    })
}

// Some lines, which can be looked up by their ends. Each is filed under its middle.
pub type Lines { all: List<Segment>, by_square: Map<(Int, Int), List<Int>> }

fn square(at: Point) -> (Int, Int) {
  (at.x.floor().to_int_clamped(), at.y.floor().to_int_clamped())
}

pub fn Lines.of(all: [Segment]) -> Lines {
  var by_square = Map<(Int, Int), List<Int>>()
  for index, line in all {
    for (x, y) in [(-0.001, -0.001), (-0.001, 0.001), (0.001, -0.001), (0.001, 0.001)] {
      by_square.get_or_insert(square(middle(line) + point(x, y)), []).push_unique(index)
    }
  }

  Lines { all: copy all, by_square }
}

// The positions of the lines that join two points, in either direction.
pub fn Lines.find(self, a: Point, b: Point) -> List<Int> {
  nearby = @by_square.get(square((a + b) / 2.0)) else return []
  nearby.filter(index => {
    line = @all[index]
    (is_same(line.start, a) and is_same(line.end, b))
      or (is_same(line.start, b) and is_same(line.end, a))
  })
}

test "the ruler measures a notched square" {
  outline = [
    point(0.0, 0.0),
    point(40.0, 0.0),
    point(40.0, 40.0),
    point(20.0, 20.0),
    point(0.0, 40.0),
  ]
  notched = sides([outline])
  expect area(notched) == 1200.0
  expect inward_turn(outline, 3) == 90.0 and inward_turn(outline, 0) == -90.0
  expect clearance(notched, point(20.0, 15.0)) == 5.0
  expect clearance(notched, point(43.0, 44.0)) == -5.0

  // The largest circle is 23.4 wide, between a corner and the notch.
  expect has_room(notched, 22.9) and not has_room(notched, 23.5)
  expect wide_spots(notched, 15.0).size > 0 and wide_spots(notched, 23.5).is_empty()
}
