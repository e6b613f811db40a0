// Finds the ways to put a whole pattern and its label together on a page.
import ./geometry { Bounds, Point, point }
import ./paper { Extent }
import ./patterns { Pattern }

// Where a pattern's middle goes, and its label's top left. With no place here, the label goes at
// the top of the page.
pub data Pose { is_turned: Bool, middle: Point, label: Point? }

pub fn Pose.moved(self, by: Point) -> Pose {
  Pose { ..self, middle: @middle + by, label: @label.map(at => at + by) }
}

// A rectangle that holds a pattern and its label. The pose is measured from its top left.
pub data Card { size: Extent, pose: Pose }

// Those that fit the area. There are none only if the pattern itself doesn't, either way round.
pub fn for_pattern(pattern: Pattern, label: Extent, area: Extent) -> List<Card> {
  is_flat = area.holds(pattern.size)
  if not is_flat and not area.holds(pattern.size.turned()) { return [] }

  fitting = (labeled(pattern, label, false) + labeled(pattern.turned(), label, true)).filter(
    card => area.holds(card.size)
  )
  if not fitting.is_empty() { return fitting }

  // It keeps the page to itself, so that it's plain whose label is at the top.
  [Card { size: area, pose: Pose { is_turned: not is_flat, middle: middle(area), label: none } }]
}

fn labeled(pattern: Pattern, label: Extent, is_turned: Bool) -> List<Card> {
  if room_inside(pattern, label) is some(at) {
    pose = Pose { is_turned, middle: point(0.0, 0.0), label: at }
    return [Card { size: pattern.size, pose: pose.moved(middle(pattern.size)) }]
  }

  [below(pattern, label, is_turned), beside(pattern, label, is_turned)]
}

// The top left of a label that's in the pattern's glass, and clear of its outlines.
fn room_inside(pattern: Pattern, label: Extent) -> Point? {
  part = pattern.parts.max_by(each => each.area()) else panic("it has parts")
  center = part.label_spot().at
  box = Bounds.of([center - middle(label), center + middle(label)])
  is_clear = part.has(center) and part.sides().all(side => side.clipped(box) is none)
  if is_clear { center - middle(label) } else { none }
}

// A label goes where the pattern comes nearest to it, so that it's not taken for a neighbor's.
fn below(pattern: Pattern, label: Extent, is_turned: Bool) -> Card {
  Extent { width, height } = pattern.size
  size = Extent { width: max(width, label.width), height: height + label.height }
  center = middle(Extent { ..size, height })
  near = center + farthest(pattern, point(0.0, -1.0)) - middle(label)
  at = point(near.x.clamp(0.0, F64(size.width - label.width)), -F64(height))
  Card { size, pose: Pose { is_turned, middle: center, label: at } }
}

fn beside(pattern: Pattern, label: Extent, is_turned: Bool) -> Card {
  Extent { width, height } = pattern.size
  size = Extent { width: width + label.width, height: max(height, label.height) }
  center = middle(Extent { ..size, width })
  near = center + farthest(pattern, point(1.0, 0.0)) - middle(label)
  at = point(F64(width), near.y.clamp(F64(label.height - size.height), 0.0))
  Card { size, pose: Pose { is_turned, middle: center, label: at } }
}

fn farthest(pattern: Pattern, direction: Point) -> Point {
  corners = pattern.parts.flat_map(part => part.outlines[0])
  corners.max_by(at => at.dot(direction)) else panic("it has corners")
}

// From a rectangle's top left.
fn middle(size: Extent) -> Point { point(F64(size.width), -F64(size.height)) / 2.0 }
