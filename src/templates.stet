// Decides which pieces can be cut from one template.
import ./geometry { Point, point }
import ./shape { Shape }

// A piece fits a template if their outlines are within this many millimeters of each other, which
// the lead hides.
const fit_tolerance = 0.15

// A shape that's been moved so that its centroid is at the origin.
pub type Pattern { shape: Shape, farthest: Point, area: F64, perimeter: F64 }

pub fn Pattern.new(shape: Shape) -> Pattern {
  centroid = shape.centroid()
  centered = shape.mapped(at => at - centroid)
  farthest = centered.outlines[0].max_by(at => at.length()) else panic("an outline has points")
  perimeter = shape.sides().sum(side => side.length())
  Pattern { farthest, shape: centered, area: shape.area(), perimeter }
}

// The pattern face down.
pub fn Pattern.flipped(self) -> Pattern {
  Pattern.new(Shape {
    outlines: @shape.mapped(at => point(-at.x, at.y)).outlines.map(outline => outline.reversed()),
  })
}

// Whether some turn lays this pattern on the other, without flipping it.
pub fn Pattern.fits(self, other: Pattern) -> Bool {
  if (@area - other.area).abs() > fit_tolerance * @perimeter { return false }

  reach = @farthest.length()
  if (reach - other.farthest.length()).abs() > fit_tolerance { return false }

  other.shape.outlines[0].any(target => {
    if (reach - target.length()).abs() > fit_tolerance { return false }
    cos_sin = point(@farthest.dot(target), @farthest.cross(target)).normalize() else return false
    turned = @shape.mapped(at => at.rotate(cos_sin))
    follows(turned, other.shape) and follows(other.shape, turned)
  })
}

// Whether each corner of a shape, and the middle of each side, is on the other's outline.
fn follows(shape: Shape, other: Shape) -> Bool {
  shape.sides().all(side => {
    other.depth(side.start).abs() <= fit_tolerance
      and other.depth(side.at(0.5)).abs() <= fit_tolerance
  })
}

// Which template a piece is cut from, and whether that has to be face down.
pub data Match { template: Size, is_flipped: Bool }

data Entry { glass: Size, face_up: Pattern, face_down: Pattern? }  // It's none if it's symmetrical.

// The templates so far, in the order that they were first needed.
pub type Drawer { entries: List<Entry> = [] }

pub fn Drawer.new() -> Drawer { Drawer {} }

// Finds the template for a shape in some glass, or else makes the shape the next template.
pub fn Drawer.find_or_add(edit self, shape: Shape, glass: Size) -> Match {
  pattern = Pattern.new(shape)
  for template, entry in @entries {
    if entry.glass != glass { continue }
    if entry.face_up.fits(pattern) { return Match { template, is_flipped: false } }
    if entry.face_down is some(flipped) and flipped.fits(pattern) {
      return Match { template, is_flipped: true }
    }
  }

  flipped = pattern.flipped()
  face_down: Pattern? = if pattern.fits(flipped) { none } else { flipped }
  @entries.push(Entry { glass, face_up: pattern, face_down })
  Match { template: @entries.size - 1, is_flipped: false }
}

// The match for a piece's mirror image.
pub fn Drawer.reflected(self, piece: Match) -> Match {
  Match {
    ..piece,
    is_flipped: @entries[piece.template].face_down is not none and not piece.is_flipped,
  }
}
