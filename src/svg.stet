// The parts of an SVG file. One unit is a millimeter, so a picture prints at its true size.
import markup
import ./geometry { Bounds, Point, without_minus_zero }
import ./shape { Shape }

const paper = "#faf7f0"
pub const ink = "#26262b"

// `bounds` has y running up, like every point that's given to this module.
pub fn document(title: Str, bounds: Bounds, body: Html) -> Text {
  (left, top) = (number(bounds.low.x), number(-bounds.high.y))
  (width, height) = (number(bounds.size().x), number(bounds.size().y))
  page: Html = """
    <svg xmlns="http://www.w3.org/2000/svg" width="{width}mm" height="{height}mm" viewBox="{left} {top} {width} {height}" font-family="Helvetica, Arial, sans-serif">
    <title>{title}</title>
    <rect x="{left}" y="{top}" width="{width}" height="{height}" fill="{paper}"/>
    {body}</svg>

    """

  page.xml()
}

// Rounds to a micrometer.
pub fn number(value: F64) -> Text { without_minus_zero(value.round_to(3)).without_exponent() }

pub fn x(at: Point) -> Text { number(at.x) }

pub fn y(at: Point) -> Text { number(-at.y) }

pub fn line(points: [Point]) -> Text { "M{points.map(at => "{x(at)},{y(at)}").join(" ")}" }

pub fn path(shape: Shape) -> Text { shape.outlines.map(outline => line(outline) + "Z").join(" ") }

expect number(-0.000_1) == "0" and number(12.345_6) == "12.346"
