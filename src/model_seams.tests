// What README.md says of a design's cuts, checked from a finished plan's coordinates. Each cut has
// to be on a line of its own in the design.
import ./design { Design }
import ./geometry { Point, Segment, point }
import ./plan { Plan }
import ./ruler { Lines, turned }

// Each cut is in the plan from end to end, or has one warning. It returns those that are made.
pub fn expect_made_or_warned(design: Design, plan: Plan, wedge: F64) -> List<Segment> {
  added = plan.added_lines()
  known = Lines.of(added)
  drawn = plan.pieces
    .flat_map(placed => ruler.sides(placed.piece.shape.outlines))
    .filter(side => known.find(side.start, side.end).is_empty())

  var made = List<Segment>()
  for cut in design.cuts {
    warnings = plan.warnings.filter(warning => warning.line == cut.line)
    if not warnings.is_empty() {
      expect warnings.size == 1 and warnings[0].message.contains("isn't made")
      continue
    }

    line = stretch(cut.at, drawn, design.radius, wedge)
    covered = added.filter(part => runs_along(part, line)).sum(ruler.length)
    expect covered.is_near(ruler.length(line), 0.001)
    made.push(line)
  }

  made
}

// The nearer seam, from the last corner that's on it before the point to the first one after.
fn stretch(at: Point, drawn: [Segment], radius: F64, wedge: F64) -> Segment {
  seam = [0.0, wedge]
      .map(angle => Segment { start: point(0.0, 0.0), end: turned(point(0.0, radius), angle) })
      .min_by(each => ruler.distance([each], at))
    else panic("there are two")
  stops = drawn.map(side => side.start).filter(corner => is_on(seam, corner))
  reach = ruler.nearest(seam, at).length()
  Segment {
    start: stops.filter(stop => stop.length() < reach).max_by(stop => stop.length())
      else seam.start,
    end: stops.filter(stop => stop.length() > reach).min_by(stop => stop.length()) else seam.end,
  }
}

fn is_on(line: Segment, at: Point) -> Bool { ruler.distance([line], at) < 0.000_1 }

pub fn runs_along(part: Segment, line: Segment) -> Bool {
  is_on(line, part.start) and is_on(line, part.end)
}
