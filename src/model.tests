// The rules in NOTES.md, checked slowly and plainly from a finished plan's coordinates. Nothing
// here knows about nodes, welding or how cuts are chosen.
import math { tau }
import ./design { Design }
import ./geometry { Point, Segment }
import ./model_flaws
import ./plan { Plan }
import ./ruler { is_same, mirrored, turned }
import ./shape { Shape }

pub fn expect_rules(design: Design, plan: Plan) {
  for placed in plan.pieces {
    model_flaws.expect_corners_and_holes_flagged(
      placed.piece.shape.outlines,
      placed.piece.flags(),
      plan.limits,
    )
  }

  // Copies have the same necks, so one piece of each template is enough.
  for template in 0..plan.templates.size {
    placed = plan.pieces.first_where(each => each.template == template) else panic("it's used")
    model_flaws.expect_deep_curves_flagged(placed.piece.shape.outlines, placed.piece.flags())
    model_flaws.expect_thin_places_flagged(
      placed.piece.shape.outlines,
      placed.piece.flags(),
      plan.limits,
    )
  }

  expect_symmetrical_lines(design, plan)
  expect_no_stray_leads(design, plan)
  expect_templates_fit(plan)
  expect_colors(design, plan)
  expect_seams_merged(design, plan)
}

fn expect_symmetrical_lines(design: Design, plan: Plan) {
  lines = plan.added_lines()
  sector = tau / F64(design.symmetry.repeats)
  for line in lines {
    expect has_line(lines, turned(line.start, sector), turned(line.end, sector))
    if design.symmetry.is_mirrored {
      expect has_line(lines, mirrored(line.start), mirrored(line.end))
    }

    expect line.length() <= plan.limits.longest

    // It really divides some glass.
    beside = plan.pieces.filter(placed => {
      placed.piece.shape.bounds().grown(1.0).has(line.start)
        and has_line(placed.piece.shape.sides(), line.start, line.end)
    })

    expect beside.size == 2
    expect plan.templates[beside[0].template].glass == plan.templates[beside[1].template].glass
  }
}

// Each side of a piece was drawn by the hobbyist, is on a seam or the rim, or is an added line.
fn expect_no_stray_leads(design: Design, plan: Plan) {
  added = plan.added_lines()
  for placed in plan.pieces {
    for side in placed.piece.shape.sides() {
      middle = side.at(0.5)
      seams = geometry.clock_angle(middle) / design.symmetry.wedge_angle()
      expect drawn_glass(design, middle) is none
        or middle.length() > design.radius - 0.5
        or (not design.symmetry.is_mirrored and seams.is_near(seams.round(), 0.000_001))
        or has_line(added, side.start, side.end)
    }
  }
}

fn has_line(lines: [Segment], a: Point, b: Point) -> Bool {
  lines.any(line => {
    (is_same(line.start, a) and is_same(line.end, b))
      or (is_same(line.start, b) and is_same(line.end, a))
  })
}

fn expect_templates_fit(plan: Plan) {
  expect plan.templates.sum(template => template.quantity) == plan.pieces.size
  for placed in plan.pieces {
    face_up = plan.templates[placed.template].shape
    expect can_cover(placed.piece.shape, face_up, placed.is_flipped)
  }
}

// Points the farthest corner of the template toward each corner of the piece in turn.
fn can_cover(piece: Shape, template: Shape, is_flipped: Bool) -> Bool {
  (middle, template_middle) = (piece.centroid(), template.centroid())
  corners = template.outlines
    .flat_map(outline => outline.map(at => at - template_middle))
    .map(at => if is_flipped { mirrored(at) } else { at })
    .sorted_by(at => -at.length())
  piece.outlines[0].any(target => {
    angle = geometry.clock_angle(target - middle) - geometry.clock_angle(corners[0])
    corners.all(at => piece.depth(middle + turned(at, angle)).abs() < 0.35)
  })
}

// Moves a point into the wedge that the hobbyist drew.
fn folded(design: Design, at: Point) -> Point {
  sector = tau / F64(design.symmetry.repeats)
  angle = geometry.clock_angle(at).floor_mod(sector)
  geometry.polar(
    at.length(),
    if design.symmetry.is_mirrored { min(angle, sector - angle) } else { angle },
  )
}

// The glass that was drawn at a point. It's none near a polygon's side or the center, which may
// have been moved a little.
fn drawn_glass(design: Design, at: Point) -> Text? {
  inside = folded(design, at)
  if inside.length() * design.symmetry.wedge_angle() < 1.0 { return none }

  var glass = design.background
  for polygon in design.polygons {
    if geometry.sides(polygon.corners).any(side => side.distance_to(inside) < 0.5) { return none }
    if geometry.encloses(polygon.corners, inside) { glass = polygon.glass }
  }

  design.glasses[glass].name
}

fn pieces_at(plan: Plan, at: Point) -> List<Int> {
  List
    .filled_by(plan.pieces.size, index => index)
    .filter(index => plan.pieces[index].piece.shape.has(at))
}

fn expect_colors(design: Design, plan: Plan) {
  area = plan.pieces.sum(placed => placed.piece.shape.area())
  expect area.is_near(tau / 2.0 * design.radius * design.radius, 0.05 * tau * design.radius)
  expect plan.pieces.all(placed => placed.piece.shape.has(placed.label.at))

  // These points are spread like the seeds of a sunflower.
  for seed in 1..150 {
    at = geometry.polar((design.radius - 0.5) * (F64(seed) / 150.0).sqrt(), 2.399_963 * F64(seed))
    found = pieces_at(plan, at)
    expect found.size == 1

    name = drawn_glass(design, at) else continue
    expect plan.templates[plan.pieces[found[0]].template].glass.name == name
  }
}

fn expect_seams_merged(design: Design, plan: Plan) {
  added = plan.added_lines()
  for step in 1..30 {
    radius = design.radius * F64(step) / 30.1
    seam = design.symmetry.wedge_angle() * F64(step)
    across = Segment {
      start: geometry.polar(radius, seam - 0.01 / radius),
      end: geometry.polar(radius, seam + 0.01 / radius),
    }

    name = drawn_glass(design, across.start) else continue
    if drawn_glass(design, across.end) != name or added.any(line => line.gap(across) < 0.001) {
      continue
    }

    expect pieces_at(plan, across.start) == pieces_at(plan, across.end)
  }
}
