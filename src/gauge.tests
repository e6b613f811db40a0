import ./geometry { point }
import ./shape { Shape }
import ./shapes

// The corners are on a coarse grid, so the point is often level with one, or on a side.
test "a gauge agrees with measuring every side" (corners: List<(i8, i8)>, x: i8, y: i8) {
  outline = (corners + [(0, 0)]).map(((across, up)) => point(F64(across / 8), F64(up / 8)))
  shape = Shape { outlines: [outline, shapes.arc(9.0, 0, 350, 10)] }
  at = point(F64(x) / 4.0, F64(y) / 4.0)
  expect shape.gauge().depth(at).is_near(shape.depth(at), 0.000_000_001)
  expect shape.gauge().is_near(at, 1.234) == (shape.depth(at).abs() <= 1.234)
}

test "a gauge visits the sides that are near, with their positions" (x: i8, y: i8, reach: u8) {
  sides = geometry.sides(shapes.arc(90.0, 0, 355, 5))
  bounds = Bounds.of([point(F64(x), F64(y))]).grown(F64(reach))
  var visited = List<Segment>()
  Gauge.new(sides).each_near(bounds, (position, side) => {
    expect sides[position] == side
    visited.push(side)
  })

  expect visited == sides.filter(side => side.bounds().overlaps(bounds))
}

test "a gauge finds each side that's near a line, and no other" (from: (i8, i8), to: (i8, i8)) {
  sides = geometry.sides(shapes.arc(90.0, 0, 355, 5))
  line = Segment { start: point(F64(from.0), F64(from.1)), end: point(F64(to.0), F64(to.1) + 0.5) }
  gauge = Gauge.new(sides)
  for position, side in sides {
    expect gauge.any_along(line, 3.21, at => at == position) == (side.gap(line) < 3.21)
  }
}
