import ./shapes { segment }

test "a hull is convex, and is made of the points that it holds" (corners: List<(i8, i8)>) {
  points = ([(0, 0), (1, 0), (0, 1)] + corners).map(((x, y)) => point(F64(x), F64(y)))
  outline = hull(points)
  expect outline.size >= 3 and outline.all(at => points.has(at))
  expect sides(outline).all(edge => points.all(at => edge.offset(at) >= 0.0))
}

test "angles run clockwise from 12 o'clock" {
  expect distance(polar(2.0, 0.0), point(0.0, 2.0)) < rounding_error
  expect distance(polar(2.0, F64(90).to_radians()), point(2.0, 0.0)) < rounding_error
  expect clock_angle(polar(5.0, 1.25)).is_near(1.25, rounding_error)
}

test "a left turn is positive, and a sweep goes the long way round a right turn" {
  expect turn(point(1.0, 0.0), point(0.0, 3.0)) == 90.0
  expect turn(point(1.0, 0.0), point(0.0, -3.0)) == -90.0
  expect sweep(point(1.0, 0.0), point(0.0, -3.0)) == 270.0
}

test "segments that only touch or overlap don't cross" {
  base = segment(0.0, 0.0, 4.0, 0.0)
  expect base.crossing(segment(1.0, -1.0, 1.0, 3.0)) == point(1.0, 0.0)
  expect base.crossing(segment(1.0, 0.0, 1.0, 3.0)) is none
  expect base.crossing(segment(2.0, 0.0, 6.0, 0.0)) is none
  expect base.crossing(segment(5.0, -1.0, 5.0, 1.0)) is none
}

test "a gap is measured between the nearest points" {
  base = segment(0.0, 0.0, 4.0, 0.0)
  expect base.gap(segment(1.0, -1.0, 1.0, 3.0)) == 0.0
  expect base.gap(segment(1.0, 2.0, 1.0, 3.0)) == 2.0
  expect base.gap(segment(7.0, 4.0, 9.0, 9.0)) == 5.0
}

test "a notch is outside its polygon" {
  notched = [point(0.0, 0.0), point(4.0, 0.0), point(4.0, 4.0), point(2.0, 2.0), point(0.0, 4.0)]
  expect signed_area(notched) == 12.0
  expect signed_area(notched.reversed()) == -12.0
  expect encloses(notched, point(1.0, 2.0))
  expect not encloses(notched, point(2.0, 3.0))
}

test "segments that are in line, but apart, don't meet at any slant" {
  for tenths in 0..3600 {
    angle = (F64(tenths) / 10.0).to_radians()
    near = Segment { start: polar(1.0, angle), end: polar(3.4, angle) }
    expect near.meeting(Segment { start: polar(9.0, angle), end: polar(61.0, angle) }) is none
  }
}

test "a segment is clipped to some bounds" {
  bounds = Bounds { low: point(0.0, 0.0), high: point(4.0, 2.0) }
  expect segment(-4.0, -1.0, 12.0, 3.0).clipped(bounds) == segment(0.0, 0.0, 4.0, 1.0)
  expect segment(3.0, 4.0, 6.0, 1.0).clipped(bounds) is none

  edge = segment(0.1, 2.0, 3.3, 2.0)
  expect edge.clipped(bounds) == edge
}
