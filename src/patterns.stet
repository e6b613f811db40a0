// What the glass is cut to: a template, less half the lead's heart all round.
import ./geometry { Bounds, Point, point, rounded_up }
import ./inset
import ./paper { Extent }
import ./shape { Shape }

pub type Heart = F64 where 0.0 <= it <= 5.0, "must be from 0 to 5"

// The parts are face up and in place. `size` is their smallest rectangle, rounded up, which lies
// along the axes with its middle at the origin.
pub data Pattern { parts: List<Shape>, size: Extent } where parts.size > 0

// It has its long way across the page, and is none if no glass is left.
pub fn Pattern.of(template: Shape, heart: Heart) -> Pattern? {
  parts = inset.parts(template.laid_flat(), heart / 2.0)
  if parts.is_empty() { return none }

  corners = parts.flat_map(part => part.outlines[0])
  turn = best_turn(corners)
  bounds = Bounds.of(corners.map(at => at.rotate(turn)))
  Pattern {
    parts: parts.map(part => part.mapped(at => at.rotate(turn) - bounds.center())),
    size: Extent { width: rounded_up(bounds.size().x), height: rounded_up(bounds.size().y) },
  }
}

// A triangle can have three smallest rectangles. In a tie, the pattern lies as it does in the
// legend.
fn best_turn(corners: [Point]) -> Point {
  turn = geometry.flat_turn(corners)
  best = Bounds.of(corners.map(at => at.rotate(turn))).size()
  now = Bounds.of(corners).size()
  is_tie = now.x >= now.y and now.x * (now.y - 0.000_1) <= best.x * best.y
  if is_tie { point(1.0, 0.0) } else { turn }
}

// After a quarter turn.
pub fn Pattern.turned(self) -> Pattern {
  Pattern { parts: @parts.map(part => part.mapped(at => at.perpendicular())), size: @size.turned() }
}

// In square millimeters.
pub fn Pattern.area(self) -> F64 { @parts.sum(part => part.area()) }

pub fn Pattern.falls_apart(self) -> Bool { @parts.size > 1 }
