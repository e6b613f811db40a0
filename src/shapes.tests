// Shapes for other tests.
import ./geometry { Point, Segment, point, polar, without_minus_zero }
import ./shape { Shape }

pub fn points(corners: [(F64, F64)]) -> List<Point> { corners.map(((x, y)) => point(x, y)) }

pub fn segment(x1: F64, y1: F64, x2: F64, y2: F64) -> Segment {
  Segment { start: point(x1, y1), end: point(x2, y2) }
}

pub fn polygon(corners: [(F64, F64)]) -> Shape { Shape { outlines: [points(corners)] } }

// Its corners run counterclockwise, so they have to be reversed for a hole.
pub fn rectangle(left: F64, bottom: F64, right: F64, top: F64) -> List<Point> {
  points([(left, bottom), (right, bottom), (right, top), (left, top)])
}

pub fn square(low: F64, high: F64) -> List<Point> { rectangle(low, low, high, high) }

// A rectangular piece, with its lower left corner at the origin.
pub fn tile(width: F64, height: F64) -> Shape {
  Shape { outlines: [rectangle(0.0, 0.0, width, height)] }
}

// Clockwise points on a circle round the origin, in whole degrees from 12 o'clock.
pub fn arc(radius: F64, from: Int, to: Int, step: Int) -> List<Point> {
  List.filled_by((to - from) / step + 1, at => polar(radius, F64(from + at * step).to_radians()))
}

// A point to the nearest millimeter, as X,Y.
pub fn rounded(at: Point) -> Text {
  "{without_minus_zero(at.x.round())},{without_minus_zero(at.y.round())}"
}
