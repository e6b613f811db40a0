// Decides which pieces can be cut from one template.
import ./gauge { Gauge }
import ./geometry { Point, point }
import ./shape { Shape }

// A piece fits a template if their outlines are within this many millimeters of each other, which
// the lead hides.
const fit_tolerance = 0.15

// A shape that's been moved so that its centroid is at the origin. `probes` has its corners and the
// middles of its sides. The innermost come first, since a wrong turn shows soonest at a hole or
// notch.
type Tracing { shape: Shape, gauge: Gauge, probes: List<Point>, area: F64, perimeter: F64 }

fn Tracing.new(shape: Shape) -> Tracing {
  centroid = shape.centroid()
  centered = shape.mapped(at => at - centroid)
  probes =
    centered.sides().flat_map(side => [side.start, side.at(0.5)]).sorted_by(at => at.length())
  perimeter = shape.sides().sum(side => side.length())
  Tracing {
    probes,
    gauge: centered.with_sorted_holes().gauge(),
    shape: centered,
    area: shape.area(),
    perimeter,
  }
}

fn Tracing.farthest(self) -> Point { @probes[@probes.size - 1] }

// The tracing face down.
fn Tracing.flipped(self) -> Tracing {
  Tracing.new(Shape {
    outlines: @shape.mapped(at => point(-at.x, at.y)).outlines.map(outline => outline.reversed()),
  })
}

// Whether some turn lays this tracing on the other, without flipping it.
fn Tracing.fits(self, other: Tracing) -> Bool {
  if (@area - other.area).abs() > fit_tolerance * @perimeter { return false }

  farthest = @farthest()
  if (farthest.length() - other.farthest().length()).abs() > fit_tolerance { return false }

  other.shape.outlines[0].any(target => {
    if (farthest.length() - target.length()).abs() > fit_tolerance { return false }
    turn = point(farthest.dot(target), farthest.cross(target)).normalize() else return false
    @follows(other, turn) and other.follows(self, point(turn.x, -turn.y))
  })
}

// Whether this tracing lies on the other's outline, after a turn with this cosine and sine.
fn Tracing.follows(self, other: Tracing, turn: Point) -> Bool {
  @probes.all(probe => other.gauge.is_near(probe.rotate(turn), fit_tolerance))
}

// Which template a piece is cut from, and whether that has to be face down.
pub data Match { template: Size, is_flipped: Bool }

data Entry { glass: Size, face_up: Tracing, face_down: Tracing? }  // It's none if it's symmetrical.

// The templates so far, in the order that they were first needed.
pub type Drawer { entries: List<Entry> = [] }

pub fn Drawer.new() -> Drawer { Drawer {} }

// Finds the template for a shape in some glass, or else makes the shape the next template.
pub fn Drawer.find_or_add(edit self, shape: Shape, glass: Size) -> Match {
  tracing = Tracing.new(shape)
  for template, entry in @entries {
    if entry.glass != glass { continue }
    if entry.face_up.fits(tracing) { return Match { template, is_flipped: false } }
    if entry.face_down is some(flipped) and flipped.fits(tracing) {
      return Match { template, is_flipped: true }
    }
  }

  flipped = tracing.flipped()
  face_down: Tracing? = if tracing.fits(flipped) { none } else { flipped }
  @entries.push(Entry { glass, face_up: tracing, face_down })
  Match { template: @entries.size - 1, is_flipped: false }
}

// The match for a piece's mirror image.
pub fn Drawer.reflected(self, piece: Match) -> Match {
  Match {
    ..piece,
    is_flipped: @entries[piece.template].face_down is not none and not piece.is_flipped,
  }
}
