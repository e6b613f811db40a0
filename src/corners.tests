import ./shapes { arc, points, polygon }

fn sharp_indexes(shape: Shape, limit: CornerLimit) -> List<Int> {
  shape.vertices().filter(vertex => is_sharp(shape, vertex, limit)).map(vertex => Int(vertex.index))
}

// A block with a bite out of its top. The bite's points run from right to left.
fn bitten(bite: [Point]) -> Shape {
  Shape { outlines: [points([(-50.0, 0.0), (-50.0, -50.0), (50.0, -50.0), (50.0, 0.0)]) + bite] }
}

test "a notch is sharp if it turns by more than the limit, and a point never is" {
  notched = polygon([(0.0, 0.0), (40.0, 0.0), (40.0, 40.0), (20.0, 20.0), (0.0, 40.0)])
  expect sharp_indexes(notched, each(0.0, 30.0, 89.9)) == [3]
  expect sharp_indexes(notched, each(90.0, 170.0)) == []
}

test "a straight side is never sharp" {
  expect sharp_indexes(polygon([(0.0, 0.0), (1.1, 3.3), (3.0, 9.0), (-5.0, 9.0)]), 0.0) == []
}

test "a tight curve is sharp, though each of its corners is gentle" {
  expect sharp_indexes(bitten(arc(2.0, 110, 250, 10)), 30.0).size > 0
  expect sharp_indexes(bitten(arc(20.0, 110, 250, 10)), 30.0) == []
}

test "an inward curve is deep once it nears half a circle" {
  expect deep_curves(bitten(arc(20.0, 100, 260, 10)), 30.0).is_empty()

  [curve] = deep_curves(bitten(arc(20.0, 80, 280, 10)), 30.0) else panic("there's one deep curve")
  expect curve.vertices.size == 19 and curve.turn.is_near(190.0, angle_error)
}

test "a round hole is one deep curve" {
  ring = Shape { outlines: [arc(50.0, 0, 350, 10).reversed(), arc(20.0, 0, 350, 10)] }
  expect deep_curves(ring, 30.0).map(curve => curve.turn.round()) == [360.0]
}

// The deep curves in a row of inward turns, 10 mm apart. A sharp corner ends the row on each side.
fn curve_turns(turns: [F64], most_back: F64 = F64.infinity()) -> List<F64> {
  var path: List<Point> = [geometry.point(0.0, 0.0)], heading = 0.0
  for turn in [0.0, 120.0] + turns + [120.0] {
    heading += turn
    path.push(path[path.size - 1] + geometry.polar(10.0, heading.to_radians()))
  }

  deep_curves(Shape { outlines: [path] }, 100.0, most_back)
    .filter(curve => 2 <= curve.vertices[0].index < 2 + turns.size)
    .map(curve => curve.turn.round())
}

test "a deep curve goes on through an outward turn, unless that cancels the part on one side" {
  expect curve_turns([95.0, -19.0, 95.0]) == [171.0]
  expect curve_turns([95.0, -20.0, 95.0]) == []
  expect curve_turns([90.0, 90.0, -179.0, 90.0, 90.0]) == [181.0]
  expect curve_turns([90.0, 90.0, -90.0, -90.0, 90.0, 90.0]) == [180.0, 180.0]
  expect curve_turns([90.0, 90.0, 90.0, -100.0, -100.0, 90.0, 90.0]) == [270.0, 180.0]
  expect curve_turns([90.0, 90.0, -100.0, -100.0, 90.0, 90.0, 90.0]) == [180.0, 270.0]
}

test "a sharp corner ends a deep curve, and so may turning back" {
  expect curve_turns([90.0, 101.0, 90.0]) == []
  expect curve_turns([90.0, 90.0, -20.0, -20.0, 90.0, 90.0], 45.0) == [320.0]
  expect curve_turns([90.0, 90.0, -25.0, -25.0, 90.0, 90.0], 45.0) == [180.0, 180.0]
}
