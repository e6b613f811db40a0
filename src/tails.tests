import ./flaws { Limits }
import ./geometry { point }
import ./report
import ./shapes { arc, points, polygon, tile }

fn tips(shape: Shape) -> List<Text> {
  found = flaws.find_tails(shape, Limits {}, flaws.find(shape, Limits {}))

  // The quick test may miss a tail, but mustn't see one that isn't there.
  if found.is_empty() and shape.has_room(5.0) {
    expect not shape.vertices().any(vertex => is_plainly_in_tail(shape, vertex, 5.0))
  }

  found.map(flaw => report.coordinates(flaw.at)).sorted()
}

// A square, with these corners in its right side.
fn square_with(limb: [(F64, F64)]) -> Shape {
  polygon([(0.0, 15.0), (-30.0, 15.0), (-30.0, -15.0), (0.0, -15.0)] + limb)
}

fn Shape.with_hole(self, corners: [(F64, F64)]) -> Shape {
  Shape { outlines: @outlines + [points(corners)] }
}

fn spike(degrees: F64) -> Shape {
  Shape {
    outlines: [[point(0.0, 0.0), geometry.polar(9000.0, degrees.to_radians()), point(0.0, 9000.0)]],
  }
}

test "a straight-sided point is a tail at 10°, and not at 15°" {
  expect tips(spike(each(0.05, 1.0, 10.0))) == ["0,0"]
  expect tips(spike(15.0)) == []
}

test "a horn between touching arcs is a tail if it's long" {
  (radius, count) = each((20.0, 0), (200.0, 1))
  left = arc(radius, 0, 90, 2).map(at => at - point(radius, 0.0))
  right = left.reversed()[1..].map(at => point(-at.x, at.y))
  expect tips(Shape { outlines: [left + right + [point(0.0, 2.0 * radius)]] })
    == List.filled(count, "0,0")
}

test "a strip is a tail only if it would be too thin by itself" {
  (width, count) = each((5.0, 0), (4.9, 0), (4.8, 1), (0.1, 1))
  expect tips(square_with([(0.0, 0.0), (900.0, 0.0), (900.0, width), (0.0, width)])).size == count
}

test "the quick test sees the end of a long stem, and not of a short one" {
  length = F64(each(1..40))
  stem = square_with([(0.0, 0.0), (length, 0.0), (length, 2.0), (0.0, 2.0)])
  is_plain = is_plainly_in_tail(stem, Vertex { outline: 0, index: 5 }, 5.0)
  if tips(stem).is_empty() { expect not is_plain }
  if length > 26.0 { expect is_plain }
}

test "a piece that only just has room still has its tail" {
  width = each(4.86, 4.9, 5.0)
  key = polygon([(0.0, 0.0), (90.0, 0.0), (width, 1.0), (width, width), (0.0, width)])
  expect tips(key) == if key.has_room(room_slack * 5.0) { ["90,0"] } else { [] }
}

test "a tail with a hole in it is one tail" {
  at = each(10.0, 40.0, 76.0)
  stem = square_with([(0.0, 0.0), (80.0, 0.0), (82.0, 2.0), (80.0, 4.0), (0.0, 4.0)])
  expect tips(stem.with_hole([(at, 1.5), (at, 2.5), (at + 3.0, 2.0)])) == ["82,2"]
}

test "a long neck isn't a tail, beside a hole or with a slot in it" {
  frame = tile(120.0, 60.0)
  expect tips(frame.with_hole([(2.0, 2.0), (2.0, 58.0), (90.0, 58.0), (90.0, 2.0)])) == []

  bar = square_with([
    (0.0, 0.0),
    (100.0, 0.0),
    (120.0, -20.0),
    (120.0, 20.0),
    (100.0, 4.0),
    (0.0, 4.0),
  ])
  expect tips(bar.with_hole([(25.0, 1.5), (25.0, 2.5), (75.0, 2.0)])) == []
}

// The circle fits at each end, but that isn't enough wider to make the strip a neck.
test "long, thin glass between two rooms is a tail if it isn't flagged as a neck" {
  top = [(120.0, 5.0), (111.0, 5.0), (110.0, 4.7), (10.0, 4.7), (9.0, 5.0), (0.0, 5.0)]
  strip = polygon([(0.0, 0.0), (120.0, 0.0)] + top)
  expect necks.find(strip, 5.0) == []
  expect find(strip, 5.0, []).map(at => at.x.round()) == [60.0]
}

test "a hole that touches the outside leaves a horn on each side" {
  corners = [(0.0, 0.0), (90.0, 0.0), (90.0, 60.0), (-90.0, 60.0), (-90.0, 0.0)]
  expect tips(polygon(corners + [(0.0, 0.0), (-70.0, 7.0), (70.0, 7.0)])) == ["0,0", "0,0"]
}

// A hole's first line has the same piece on both sides.
test "the way to a tail doesn't cross a line that ties a hole to the outside" {
  foot = each(17.0, 18.3, 19.0, 19.4)
  hole: List<(F64, F64)> = [(20.0, 2.0), (20.0, 40.0), (80.0, 40.0), (80.0, 2.0), (20.0, 2.0)]
  tied = [(0.0, 0.0), (foot, 0.0)] + hole + [(foot, 0.0), (100.0, 0.0), (100.0, 60.0), (0.0, 60.0)]
  start = each(0..tied.size)
  expect tips(polygon(tied[start..] + tied[..start])) == ["{foot},0"]
}
