// What README.md says of a design's cuts, checked from a finished plan's coordinates. Each cut has
// to be on a line of its own in the design.
import ./design { Design }
import ./geometry { Point, Segment, point }
import ./plan { Plan }
import ./ruler { Lines, turned }
import ./window { Window }

// Each cut is in the plan from end to end, or else has one warning, and never both. It returns
// those that are made.
pub fn expect_made_or_warned(design: Design, plan: Plan, wedge: F64) -> List<Segment> {
  if design.cuts.is_empty() { return [] }

  added = plan.added_lines()
  (known, borders) =
    (Lines.of(added), plan.pieces.flat_map(placed => ruler.sides(placed.piece.shape.outlines)))
  all_sides = Lines.of(borders)
  shown = borders.filter(side => {
    known.find(side.start, side.end).is_empty() and all_sides.find(side.start, side.end).size == 2
  })

  // A drawn lead ends a cut even if it's loose, and so isn't shown.
  drawn = Window.new(design).leads()
  var made = List<Segment>()
  for cut in design.cuts {
    leads = [drawn, shown].first_where(each => ruler.distance(each, cut.at) > 0.100_001)
    line = leads.map(each => stretch(cut.at, each, design.radius, wedge))
    warnings = plan.warnings.filter(warning => warning.line == cut.line)
    if line is some(whole) and is_covered(whole, added) {
      expect warnings == []
      made.push(whole)
    } else {
      expect warnings.size == 1 and warnings[0].message.contains("isn't made")
    }
  }

  made
}

// Whether some lines run all along another, and perhaps further.
fn is_covered(line: Segment, parts: [Segment]) -> Bool {
  shared = parts.sum(part => {
    (start, end) = (ruler.nearest(line, part.start), ruler.nearest(line, part.end))
    if is_on(part, start) and is_on(part, end) { (end - start).length() } else { 0.0 }
  })

  shared.is_near(ruler.length(line), 0.001)
}

// The nearer seam, from the last corner that's on it before the point to the first one after.
fn stretch(at: Point, drawn: [Segment], radius: F64, wedge: F64) -> Segment {
  seam = [0.0, wedge]
      .map(angle => Segment { start: point(0.0, 0.0), end: turned(point(0.0, radius), angle) })
      .min_by(each => ruler.distance([each], at))
    else panic("there are two")
  stops = drawn.flat_map(side => [side.start, side.end]).filter(corner => is_on(seam, corner))
  reach = ruler.nearest(seam, at).length()
  Segment {
    start: stops.filter(stop => stop.length() < reach).max_by(stop => stop.length())
      else seam.start,
    end: stops.filter(stop => stop.length() > reach).min_by(stop => stop.length()) else seam.end,
  }
}

fn is_on(line: Segment, at: Point) -> Bool { ruler.distance([line], at) < 0.000_1 }

pub fn runs_along(part: Segment, line: Segment) -> Bool {
  is_on(line, part.start) and is_on(line, part.end)
}
