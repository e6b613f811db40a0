import ./shapes { points, polygon, square }

fn widths(shape: Shape, limit: NeckLimit) -> List<F64> {
  find(shape, limit).map(neck => neck.across.length().round_to(3))
}

test "an hourglass has one neck, if its waist is under the limit" {
  hourglass =
    polygon([(0.0, 0.0), (40.0, 0.0), (22.0, 20.0), (40.0, 40.0), (0.0, 40.0), (18.0, 20.0)])
  expect widths(hourglass, 5.0) == [4.0]
  expect widths(hourglass, 4.0) == []
}

test "a notch that nearly reaches a straight side makes a neck" {
  expect widths(polygon([(0.0, 0.0), (80.0, 0.0), (80.0, 20.0), (40.0, 2.0), (0.0, 20.0)]), 5.0)
    == [2.0]
}

test "a corridor has a neck at each end" {
  dumbbell = polygon([
    (0.0, 0.0),
    (90.0, 0.0),
    (90.0, 20.0),
    (70.0, 20.0),
    (70.0, 3.0),
    (20.0, 3.0),
    (20.0, 20.0),
    (0.0, 20.0),
  ])

  expect widths(dumbbell, 5.0) == [3.0, 3.0]
}

test "a tapering point isn't a neck" {
  expect widths(polygon([(0.0, 0.0), (90.0, 0.0), (60.0, 1.0), (30.0, 4.0), (0.0, 30.0)]), 5.0)
    == []
}

test "a narrow slot is a gap, and not a neck" {
  slotted = polygon([
    (0.0, 0.0),
    (41.0, 0.0),
    (41.0, 40.0),
    (21.0, 40.0),
    (21.0, 20.0),
    (20.0, 20.0),
    (20.0, 40.0),
    (0.0, 40.0),
  ])

  expect widths(slotted, 5.0) == []
}

test "a hole near the outside makes a neck" {
  outside = square(0.0, 60.0)
  hole = points([(30.0, 1.0), (20.0, 30.0), (40.0, 30.0)])
  expect widths(Shape { outlines: [outside, hole] }, 5.0) == [1.0]
}

test "a neck is found beside the narrower mouth of a small pocket" {
  pocketed = polygon([
    (-40.0, 0.0),
    (-40.0, -20.0),
    (-1.5, -4.0),
    (-2.0, -14.0),
    (2.0, -14.0),
    (1.5, -4.0),
    (40.0, -20.0),
    (40.0, 0.0),
  ])
  expect widths(pocketed, 5.0) == [4.0]
}
