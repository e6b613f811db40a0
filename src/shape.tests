import ./shapes { rectangle, square, tile }

// A square frame that's 2 wide on three sides, and 12 wide on the right.
fn frame() -> Shape {
  hole = rectangle(2.0, 2.0, 18.0, 28.0).reversed()
  Shape { outlines: [square(0.0, 30.0), hole] }
}

test "a hole isn't part of a shape" {
  expect frame().area() == 900.0 - 416.0
  expect frame().depth(point(1.0, 15.0)) == 1.0
  expect frame().depth(point(5.0, 15.0)) == -3.0
}

test "the deepest spot is in the widest part" {
  spot = frame().deepest_spot()
  expect spot.at.x > 18.0 and spot.depth >= 6.0 / 1.1
}

test "a hairline has a spot inside it" {
  hairline = Shape { outlines: [[point(0.0, 0.0), point(300.0, 200.0), point(300.0, 200.1)]] }
  expect hairline.has(hairline.deepest_spot().at)
}

test "a strip has room for its own width, and not for much more" (width: u8) {
  side = F64(width) + 1.0
  strip = tile(side, 400.0)
  expect strip.has_room(side)
  expect not strip.has_room(side * 1.04)
  expect strip.centroid().x.is_near(side / 2.0, geometry.rounding_error)
}

test "a curved strip is labeled in its middle" {
  strip = Shape { outlines: [shapes.arc(100.0, 0, 60, 2) + shapes.arc(120.0, 0, 60, 2).reversed()] }
  expect geometry.distance(strip.label_spot().at, geometry.polar(110.0, F64(30).to_radians())) < 3.0
}

test "a tilted rectangle is laid flat" {
  tilted = tile(10.0, 40.0).mapped(at => at.rotate(geometry.polar(1.0, F64(25).to_radians())))
  bounds = tilted.laid_flat().bounds()
  expect geometry.distance(bounds.size(), point(40.0, 10.0)) < 0.01
}
