// What README.md calls a thin tail, measured plainly and compared with a piece's flags. It searches
// the glass round each point for a circle, where the program rolls one along the outline.
import ./flaws { Limits }
import ./geometry { Point, Segment, point }
import ./model_flaws { places }
import ./pieces { Flag }
import ./ruler { Outlines }
import ./shapes { points }

// A point that's just inside the glass, at a corner or the middle of a side.
data Probe { at: Point, inward: Point, is_inward_corner: Bool }

// `probes` has a list for each outline, with two for each side.
type Glass { sides: List<Segment>, probes: List<List<Probe>>, neck: F64 }

fn Glass.of(outlines: Outlines, neck: F64) -> Glass {
  // The sides overlap a little, so that rounding can't let a line out through a corner.
  sides = ruler.sides(outlines).map(side => {
    Segment { start: side.start.mix(side.end, -1.0e-10), end: side.end.mix(side.start, -1.0e-10) }
  })

  Glass { sides, probes: outlines.map(outline => probes(outline)), neck }
}

fn probes(outline: [Point]) -> List<Probe> {
  var found = List<Probe>()
  for index, side in ruler.sides([copy outline]) {
    (along, turn) = ((side.end - side.start).normalize_or_zero(), ruler.inward_turn(outline, index))
    for (at, angle) in [(side.start, 90.0 + turn / 2.0), (ruler.middle(side), 90.0)] {
      inward = ruler.turned(along, -angle.to_radians())
      found.push(Probe { at: at + inward * 0.000_05, inward, is_inward_corner: angle > 90.000_01 })
    }
  }

  found
}

// Between these two, either answer will do.
fn Glass.must_be_tail(self, at: Point) -> Bool {
  not @is_near_circle(at, 0.95 * @neck, 4.4 * @neck)
}

fn Glass.may_be_tail(self, at: Point) -> Bool { not @is_near_circle(at, 0.98 * @neck, 3.6 * @neck) }

// If it's true, the edge of a circle this wide is within reach, through the glass. If it's false,
// one that's 2% wider isn't within 98% of that.
fn Glass.is_near_circle(self, at: Point, width: F64, reach: F64) -> Bool {
  sides = @sides.filter(side => ruler.distance([side], at) < reach + width)
  if sides.is_empty() or has_circle(sides, [Stop { at, way: 0.0 }], width, reach) { return true }

  bends = @probes.flat_map(each => each.filter(probe => probe.is_inward_corner))
  has_circle(sides, stops(sides, bends.map(probe => probe.at), at, reach), width, reach)
}

// A point in the glass, and the length of the shortest way to it.
data Stop { at: Point, way: F64 }

// The start, and each inward corner that's within reach of it.
fn stops(sides: [Segment], bends: [Point], start: Point, reach: F64) -> List<Stop> {
  var waiting = bends.map(at => Stop { at, way: reach }) + [Stop { at: start, way: 0.0 }]
  var reached = List<Stop>()
  while waiting.find_min_by(stop => stop.way) is some(index) and waiting[index].way < reach {
    from = waiting.swap_remove(index)
    reached.push(from)
    for edit stop in waiting {
      way = from.way + (stop.at - from.at).length()
      if way < stop.way and is_in_view(sides, from.at, stop.at) { stop.way = way }
    }
  }

  reached
}

fn is_in_view(sides: [Segment], start: Point, end: Point) -> Bool {
  sides.all(side => ruler.meeting(Segment { start, end }, side) is none)
}

fn has_circle(sides: [Segment], from: [Stop], width: F64, reach: F64) -> Bool {
  farthest = reach + width / 2.0
  var squares = Deque<(Point, F64)>()
  squares.push_back((from[0].at, farthest))
  while squares.pop_front() is some((center, half_side)) {
    (room, spread) = (ruler.distance(sides, center), 1.42 * half_side)
    if room + spread < 1.02 * width / 2.0 { continue }
    if (center - from[0].at).length() - spread > 0.985 * farthest { continue }
    if room >= width / 2.0 {
      ways = from
        .filter(stop => is_in_view(sides, stop.at, center))
        .map(stop => stop.way + (center - stop.at).length())
      if ways.any(way => way <= farthest) { return true }
      if spread < room and ways.all(way => way - spread > 0.985 * farthest) { continue }
    }

    for (x, y) in [(-0.5, -0.5), (-0.5, 0.5), (0.5, -0.5), (0.5, 0.5)] {
      squares.push_back((center + point(x, y) * half_side, half_side / 2.0))
    }
  }

  false
}

pub fn may_have_tail(outlines: Outlines, limits: Limits) -> Bool {
  glass = Glass.of(outlines, limits.neck)
  glass.probes.any(round => round.any(probe => glass.may_be_tail(probe.at)))
}

pub fn expect_tails_flagged(outlines: Outlines, flags: [Flag], limits: Limits) {
  tails = places(flags, :tail)
  if places(flags, :too_thin).size > 0 {
    expect tails == []
    return
  }

  glass = Glass.of(outlines, limits.neck)
  for flag in tails {
    // Where a piece touches itself, a flag is at more than one corner.
    inside = glass.probes.flat_map(each => each.filter(probe => ruler.is_same(probe.at, flag)))
    expect inside.any(probe => glass.may_be_tail(probe.at))
      or (inside.is_empty() and glass.may_be_tail(flag))
  }

  expect glass.unflagged_tail(flags) is none
}

// A dead end needs a flag of its own. Other thin glass may be in a long neck, or a branch of a
// tail.
fn Glass.unflagged_tail(self, flags: [Flag]) -> Point? {
  has_flag = flags.any(flag => flag.kind is :neck | :tail)
  for round in @probes {
    for run in model_flaws.runs(round.size, index => @may_be_tail(round[index].at)) {
      walls = run.flat_map(index => [round.size - 1, 1].map(step => {
        Segment { start: round[index].at, end: round[(index + step) % round.size].at }
      }))

      if places(flags, :tail).any(flag => ruler.distance(walls, flag) < 0.001) { continue }
      for index in run {
        if not @must_be_tail(round[index].at) { continue }
        if not has_flag or @is_dead_end(round[index..] + round[..index]) { return round[index].at }
      }
    }
  }

  none
}

// Whether a line across the glass cuts off the first probe, with more than a bump on a neck.
fn Glass.is_dead_end(self, round: [Probe]) -> Bool {
  (path, depth) = (round.map(probe => probe.at), 2.5 * @neck)
  ahead = path.find_where(at => (at - path[0]).length() > 1.1 * depth) else return false
  back = path.find_last_where(at => (at - path[0]).length() > 1.1 * depth) else return false
  corners = path[back..] + path[..ahead + 1]
  end = ruler.sides([corners])
  ruler.distance(end.last_items(1), path[0]) > depth
    and is_in_view(@sides, path[ahead], path[back])
    and ruler.area(end) > 0.0
    and not ruler.has_room(end, 0.95 * @neck)
    and @probes.all(
      others => others.all(other => corners.has(other.at) or not ruler.is_inside(end, other.at))
    )
}

test "the model measures a tail through the glass, and doesn't take a neck's flag for its own" {
  hook = [(30.0, 58.0), (32.0, 58.0), (33.0, 30.0), (34.0, 60.0), (0.0, 60.0)]
  glass = Glass.of([points([(0.0, 0.0), (30.0, 0.0)] + hook)], 5.0)
  expect glass.must_be_tail(point(33.0, 38.0)) and not glass.may_be_tail(point(33.0, 44.0))
  expect glass.unflagged_tail([Flag { kind: :neck, at: point(31.0, 59.0) }]) is not none
  expect glass.unflagged_tail([Flag { kind: :tail, at: point(33.0, 30.0) }]) is none
}
