// The rules in NOTES.md, checked slowly and plainly from a finished plan's coordinates. Nothing
// here knows about nodes, welding or how lines are chosen, and it measures with its own ruler.
import math { tau }
import ./design { Design }
import ./flaws { Limits }
import ./geometry { Bounds, Point, Segment, point }
import ./model_cuts
import ./model_flaws
import ./model_mending
import ./model_tails
import ./plan { Placed, Plan }
import ./ruler { Lines, Outlines, mirrored, turned }

// Welding may move a drawn side by up to this many millimeters.
const drift = 0.5

// A plan, the design that it was made from, and their lines in a form that's easy to search.
type Subject {
  design: read Design,
  plan: read Plan,
  piece_sides: List<List<Segment>>,
  piece_bounds: List<Bounds>,
  polygon_sides: List<List<Segment>>,
  added: Lines,
}

pub fn expect_rules(design: Design, plan: Plan) {
  for placed in plan.pieces {
    (outlines, flags) = (placed.piece.shape.outlines, placed.piece.flags())
    model_flaws.expect_corners_and_holes_flagged(outlines, flags, plan.limits)
  }

  // Copies have the same necks, so one piece of each template is enough.
  for template in 0..plan.templates.size {
    placed = plan.pieces.last_where(each => each.template == template) else panic("it's used")
    (outlines, flags) = (placed.piece.shape.outlines, placed.piece.flags())
    model_flaws.expect_deep_curves_flagged(outlines, flags)
    model_flaws.expect_thin_places_flagged(outlines, flags, plan.limits)
    model_tails.expect_tails_flagged(outlines, flags, plan.limits)
    expect model_mending.missed_line(outlines, flags, plan.limits, design.symmetry) is none
  }

  subject = Subject {
    design,
    plan,
    piece_sides: plan.pieces.map(placed => ruler.sides(placed.piece.shape.outlines)),
    piece_bounds: plan.pieces.map(placed => placed.piece.shape.bounds()),
    polygon_sides: design.polygons.map(polygon => ruler.sides([polygon.corners])),
    added: Lines.of(plan.added_lines()),
  }

  subject.expect_symmetrical_lines()
  subject.expect_cuts_and_short_lines()
  subject.expect_flags_copied()
  subject.expect_no_new_tails()
  subject.expect_no_stray_leads()
  subject.expect_templates_fit()
  subject.expect_colors()
  subject.expect_seams_merged()
}

fn Subject.sector(self) -> F64 { tau / F64(@design.symmetry.repeats) }

fn Subject.wedge(self) -> F64 {
  if @design.symmetry.is_mirrored { @sector() / 2.0 } else { @sector() }
}

fn Subject.glass_of(self, piece: Int) -> Text {
  @plan.templates[@plan.pieces[piece].template].glass.name
}

// Whether a turn by one sector, and the mirror if there is one, take each line to another.
fn Subject.is_symmetrical(self, lines: [Segment]) -> Bool {
  known = Lines.of(lines)
  lines.all(line => {
    known.find(turned(line.start, @sector()), turned(line.end, @sector())).size > 0
      and (not @design.symmetry.is_mirrored
        or known.find(mirrored(line.start), mirrored(line.end)).size > 0)
  })
}

fn Subject.expect_symmetrical_lines(self) {
  expect @is_symmetrical(@plan.added_lines())

  // So is every other lead, which covers an added line that the plan didn't list.
  sides = @piece_sides.flat_map(each => each)
  expect @is_symmetrical(sides)

  var owners = List<Int>()
  for piece, each in @piece_sides { owners.grow_by(each.size, piece) }

  borders = Lines.of(sides)
  for line in @plan.added_lines() {
    expect @added.find(line.start, line.end).size == 1

    // It really divides some glass.
    beside = borders.find(line.start, line.end).map(side => owners[side])
    expect beside.size == 2 and beside[0] != beside[1]
    expect @glass_of(beside[0]) == @glass_of(beside[1])
  }
}

// A line that's longer than the limit is a copy of one of the hobbyist's cuts.
fn Subject.expect_cuts_and_short_lines(self) {
  made = model_cuts.expect_made_or_warned(@design, @plan, @wedge())
    .flat_map(cut => model_mending.copies(cut, @design.symmetry))
  for line in @plan.added_lines() {
    expect ruler.length(line) <= @plan.limits.longest
      or made.any(cut => model_cuts.runs_along(line, cut))
  }
}

// Each piece's flags are on it, and its copy in the next sector has as many.
fn Subject.expect_flags_copied(self) {
  for piece, placed in @plan.pieces {
    flags = placed.piece.flags()
    expect placed.piece.other_flags.all(
      flag => ruler.clearance(@piece_sides[piece], flag.at) > -0.001
    )
    if flags.is_empty() { continue }

    copies = @pieces_at(turned(placed.label.at, @sector()))
    expect copies.map(other => @plan.pieces[other].piece.flags().size) == [flags.size]
  }
}

// Each piece that has a tail was cut from one that had a tail as it was drawn.
fn Subject.expect_no_new_tails(self) {
  tailed = @plan.pieces.filter(has_tail)
  if tailed.is_empty() or @plan.added_lines().is_empty() { return }

  for drawn in Plan.new(
    Design { ..@design, cuts: [] },
    Limits { ..@plan.limits, longest: 0.0 },
  ).pieces {
    if has_tail(drawn) { continue }
    sides = ruler.sides(drawn.piece.shape.outlines)
    expect not tailed.any(part => ruler.is_inside(sides, part.label.at))
  }
}

fn has_tail(placed: Placed) -> Bool { placed.piece.flags().any(flag => flag.kind == :tail) }

// Each side of a piece was drawn by the hobbyist, is on a seam or the rim, or is an added line.
fn Subject.expect_no_stray_leads(self) {
  for side in @piece_sides.flat_map(each => each) {
    middle = ruler.middle(side)
    seams = ruler.bearing(middle) / @wedge()
    expect middle.length() > @design.radius - drift
      or (not @design.symmetry.is_mirrored and seams.is_near(seams.round(), 0.000_001))
      or @added.find(side.start, side.end).size > 0
      or @drawn_glass(middle) is none
  }
}

fn Subject.expect_templates_fit(self) {
  for at, template in @plan.templates {
    expect template.quantity == @plan.pieces.count(placed => placed.template == at)
  }

  expect @plan.templates.sum(template => template.quantity) == @plan.pieces.size
  for placed in @plan.pieces {
    face_up = @plan.templates[placed.template].shape.outlines
    template = if placed.is_flipped {
      face_up.map(outline => outline.map(mirrored).reversed())
    } else {
      copy face_up
    }

    expect is_congruent(centered(placed.piece.shape.outlines), centered(template))
  }
}

// Moves the outlines so that the glass would balance on the origin.
pub fn centered(outlines: Outlines) -> Outlines {
  near = outlines.map(outline => outline.map(at => at - outlines[0][0]))
  sides = ruler.sides(near)
  var moment = point(0.0, 0.0)
  for side in sides {
    moment += (side.start + side.end) * side.start.cross(side.end)
  }

  balance = moment / (6.0 * ruler.area(sides))
  near.map(outline => outline.map(at => at - balance))
}

// Points the farthest corner of the template toward each corner of the piece in turn.
fn is_congruent(piece: Outlines, template: Outlines) -> Bool {
  farthest = template[0].max_by(at => at.length()) else panic("it has corners")
  piece[0].sorted_by(at => (at.length() - farthest.length()).abs()).any(target => {
    angle = ruler.bearing(target) - ruler.bearing(farthest)
    laid = template.map(outline => outline.map(at => turned(at, angle)))
    lies_on(laid, piece) and lies_on(piece, laid)
  })
}

fn lies_on(outlines: Outlines, other: Outlines) -> Bool {
  sides = ruler.sides(other)
  var last = 0
  outlines.all(outline => outline.all(at => {
    // The side that was near the last corner, or the next one, is the likeliest to be near this.
    for step in 0..sides.size {
      if ruler.distance([sides[(last + step) % sides.size]], at) >= 0.35 { continue }
      last = (last + step) % sides.size
      return true
    }

    false
  }))
}

// Moves a point into the wedge that the hobbyist drew.
fn Subject.folded(self, at: Point) -> Point {
  angle = ruler.bearing(at).floor_mod(@sector())
  turned(point(0.0, at.length()), if angle > @wedge() { @sector() - angle } else { angle })
}

// The glass that was drawn at a point. It's none near a polygon's side or the center, which may
// have been moved a little.
fn Subject.drawn_glass(self, at: Point) -> Text? {
  inside = @folded(at)
  if inside.length() * @wedge() < 2.0 * drift { return none }

  var glass = @design.background
  for polygon, sides in @polygon_sides {
    if ruler.distance(sides, inside) < drift { return none }
    if ruler.is_inside(sides, inside) { glass = @design.polygons[polygon].glass }
  }

  @design.glasses[glass].name
}

fn Subject.pieces_at(self, at: Point) -> List<Int> {
  List
    .filled_by(@plan.pieces.size, piece => piece)
    .filter(piece => @piece_bounds[piece].has(at) and ruler.is_inside(@piece_sides[piece], at))
}

fn Subject.expect_colors(self) {
  radius = @design.radius
  expect @piece_sides
    .sum(sides => ruler.area(sides))
    .is_near(tau / 2.0 * radius * radius, 0.05 * tau * radius)

  // Every piece has the right color where its number is, however small it is.
  for piece, placed in @plan.pieces {
    expect ruler.is_inside(@piece_sides[piece], placed.label.at)
    if @drawn_glass(placed.label.at) is some(name) { expect @glass_of(piece) == name }
  }

  // These points are spread like the seeds of a sunflower.
  for seed in 1..150 {
    at = turned(point(0.0, (radius - drift) * (F64(seed) / 150.0).sqrt()), 2.399_963 * F64(seed))
    found = @pieces_at(at)
    expect found.size == 1
    if @drawn_glass(at) is some(name) { expect @glass_of(found[0]) == name }
  }
}

fn Subject.expect_seams_merged(self) {
  added = @plan.added_lines()
  for step in 1..30 {
    radius = @design.radius * F64(step) / 30.1
    seam = turned(point(0.0, radius), @wedge() * F64(step))
    across = Segment { start: turned(seam, -0.01 / radius), end: turned(seam, 0.01 / radius) }
    name = @drawn_glass(across.start) else continue
    if @drawn_glass(across.end) != name or ruler.distance(added, seam) < 0.011 { continue }
    expect @pieces_at(across.start) == @pieces_at(across.end)
  }
}
