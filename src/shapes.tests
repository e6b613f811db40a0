// Shapes for other tests.
import ./geometry { Point, point, polar, without_minus_zero }
import ./shape { Shape }

pub fn points(corners: [(F64, F64)]) -> List<Point> { corners.map(((x, y)) => point(x, y)) }

pub fn polygon(corners: [(F64, F64)]) -> Shape { Shape { outlines: [points(corners)] } }

// Clockwise points on a circle round the origin, in whole degrees from 12 o'clock.
pub fn arc(radius: F64, from: Int, to: Int, step: Int) -> List<Point> {
  List.filled_by((to - from) / step + 1, at => polar(radius, F64(from + at * step).to_radians()))
}

// A point to the nearest millimeter, as X,Y.
pub fn rounded(at: Point) -> Text {
  "{without_minus_zero(at.x.round())},{without_minus_zero(at.y.round())}"
}
