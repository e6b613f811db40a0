import ./geometry { point }
import ./shape { Shape }
import ./shapes

// The corners are on a coarse grid, so the point is often level with one, or on a side.
test "a gauge agrees with measuring every side" (corners: List<(i8, i8)>, x: i8, y: i8) {
  outline = (corners + [(0, 0)]).map(((across, up)) => point(F64(across / 8), F64(up / 8)))
  shape = Shape { outlines: [outline, shapes.arc(9.0, 0, 350, 10)] }
  at = point(F64(x) / 4.0, F64(y) / 4.0)
  expect shape.gauge().depth(at).is_near(shape.depth(at), 0.000_000_001)
}
