import ./shapes { polygon, tile }

fn slanted(shape: Shape, slant: u8) -> Shape {
  shape.mapped(at => at.rotate(geometry.polar(1.0, F64(slant))) + point(300.0, -70.0))
}

type TileSide = Int where 1 <= it <= 300
type WholeHeart = Int where 0 <= it <= 5

test "a tile's pattern is smaller by the heart, with its longer side first" (
  a: TileSide,
  b: TileSide,
  heart: WholeHeart,
  slant: u8,
) {
  found = Pattern.of(slanted(tile(F64(a), F64(b)), slant), F64(heart))
  expect (found is none) == (min(a, b) <= heart)

  pattern = found else return
  expect pattern.size == Extent { width: max(a, b) - heart, height: min(a, b) - heart }
  expect pattern.area().is_near(F64((a - heart) * (b - heart)), 0.2)
  expect pattern.parts[0].centroid().length() < 0.001 and not pattern.falls_apart()
}

test "a triangle's pattern lies as it does in the legend" (slant: u8) {
  triangle = slanted(polygon([(0.0, 0.0), (100.0, 0.0), (20.0, 60.0)]), slant)
  legend = triangle.laid_flat().bounds().size()
  pattern = Pattern.of(triangle, each(0.0, 1.5)) else panic("glass is left")
  size = pattern.parts[0].bounds().size()
  expect (size.x / size.y).is_near(legend.x / legend.y, 0.001)
}

test "a pattern's rectangle is its own, and leaves out a stem that's lost" {
  stem = [(9.5, 30.0), (9.5, 200.0), (8.5, 200.0), (8.5, 30.0)]
  leaf = polygon([(0.0, 0.0), (50.0, 0.0), (50.0, 30.0)] + stem + [(0.0, 30.0)])
  expect Pattern.of(leaf, 1.5)?.size == Extent { width: 49, height: 29 }
}

test "the parts of a pattern that falls apart stay in place" {
  half = [(10.0, 0.5), (10.0, 5.0), (20.0, 5.0), (20.0, -5.0), (10.0, -5.0), (10.0, -0.5)]
  dumbbell = polygon((half + half.map(((x, y)) => (-x, -y))).reversed())
  pattern = Pattern.of(dumbbell, 2.0) else panic("glass is left")
  expect pattern.falls_apart() and pattern.size == Extent { width: 38, height: 8 }
  expect pattern.turned().size == Extent { width: 8, height: 38 }
}
