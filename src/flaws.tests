import ./shapes { points, polygon, tile }

// With so high a limit, no right angle is sharp.
fn kinds(shape: Shape) -> List<Kind> {
  find(shape, Limits { corner: 170.0, neck: 5.0 })
    .map(flaw => flaw.kind)
    .filter(kind => kind != :deep_curve)
}

const square = [(0.0, 0.0), (60.0, 0.0), (60.0, 60.0), (0.0, 60.0)]

test "a square has no flaws" {
  expect find(polygon(square), Limits { corner: 0.0, neck: 5.0 }) == []
}

test "a piece that's nowhere as wide as the limit is too thin" {
  expect kinds(tile(60.0, 4.5)) == [:too_thin]
  expect kinds(tile(60.0, 5.0)) == []
}

test "a hole is a flaw, even if it touches the outside or is tied to it" {
  hole = [(20.0, 20.0), (30.0, 40.0), (40.0, 20.0)]
  expect kinds(Shape { outlines: [points(square), points(hole)] }) == [:hole]
  expect kinds(polygon(square + [(0.0, 0.0)] + hole + [(20.0, 20.0)])).has(:hole)
  expect kinds(polygon(square + [(0.0, 0.0), (20.0, 40.0), (40.0, 20.0)])) == [:hole]
}
