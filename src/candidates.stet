// Proposes lines that might mend a flaw, and ranks them by a rough estimate of their cost.
import ./clearance { Walls, min_gap, min_point_angle }
import ./corners
import ./flaws { Flaw }
import ./geometry { Bounds, Point, Segment, rounding_error }
import ./prices { junction_factor }
import ./shape { Shape, Vertex }
import ./symmetry { Edge, Node, center }
import ./window { Line }
import ./workpiece { Workpiece }

// A line ends at a node, or at least this many millimeters from one.
const min_stub = 0.2

data Candidate { line: Line, segment: Segment, estimate: F64 }

// The lines that are worth trying, until there are about `enough`. Each start has its turn before
// any has a second.
pub fn shortlist(work: Workpiece, flaw: Flaw, enough: Int) -> List<Line> {
  starts = likely_starts(work, flaw)
  if starts.is_empty() { return [] }

  near = within_reach(work, starts)
  walls = Walls.new(work, near)
  var ranked = List<(Int, Candidate)>()
  for start in starts {
    bisector = fan(work.region.shape, start)[0]
    var rank = 0
    for candidate in from_start(work, start, near).sorted_by(each => each.estimate) {
      // A long arc has so many corners that the shortest lines may all be alike, so the line that
      // halves the angle is always tried.
      is_full = rank * starts.size >= enough
      if is_full and bisector.distance_to(candidate.segment.end) > min_stub { continue }
      if not walls.are_clear_of(candidate.line, candidate.segment) { continue }
      if not clearance.clears_own_copies(work, candidate.line.edge, candidate.segment) { continue }
      ranked.push((rank, candidate))
      rank += 1
    }
  }

  ranked.sorted_by(((rank, _)) => rank).map(((_, candidate)) => candidate.line)
}

// A few that are spread along the flaw, a few at junctions, and a few on mirrors, where a line
// needs fewer copies.
fn likely_starts(work: Workpiece, flaw: Flaw) -> List<Vertex> {
  on_mirrors = flaw.starts.filter(start => {
    node = work.region.node(start)
    work.own_moves.any(move => move.is_flipped and work.symmetry.moved_node(node, move) == node)
  })

  at_junctions = flaw.starts.filter(start => work.junctions.has(work.region.node(start)))
  var starts = Set.of(on_mirrors.first_items(2) + at_junctions.first_items(2))
  count = min(flaw.starts.size, 7)
  for at in 0..count {
    starts.add(flaw.starts[(2 * at + 1) * flaw.starts.size / (2 * count)])
  }

  starts.into_list()
}

// The vertices whose sides a line from one of these starts could reach, and perhaps a few more.
fn within_reach(work: Workpiece, starts: [Vertex]) -> List<Vertex> {
  shape = work.region.shape
  reach =
    Bounds.of(starts.map(start => shape.point(start))).grown(work.limits.longest + 2.0 * min_gap)
  shape.vertices().filter(vertex => shape.side_from(vertex).bounds().overlaps(reach))
}

// The lines from a vertex to each other vertex, straight across to each side, in a fan of
// directions, and to the center of the window.
fn from_start(work: Workpiece, start: Vertex, near: [Vertex]) -> List<Candidate> {
  shape = work.region.shape
  from = shape.point(start)
  rays = fan(shape, start)
  var found = List<Candidate>()
  for end in near {
    if to_vertex(work, start, end) is some(candidate) { found.push(candidate) }

    side = shape.side_from(end)
    if side.length() < 2.0 * min_stub or side.offset(from) < min_gap { continue }
    for landing in [side.nearest(from)] + rays.filter_map(ray => side.crossing(ray)) {
      if to_side(work, start, end, landing) is some(candidate) { found.push(candidate) }
    }
  }

  if shape.depth(work.symmetry.point(center)) > min_gap {
    if to_node(work, start, center, none, 1.0) is some(candidate) { found.push(candidate) }
  }

  found
}

// Long rays that share out the angle at a vertex evenly, or carry straight on from its sides. The
// first one halves it.
fn fan(shape: Shape, vertex: Vertex) -> List<Segment> {
  ahead = shape.side_from(vertex)
  inside = shape.inside_angle(vertex)
  reach = geometry.distance(shape.bounds().low, shape.bounds().high)
  [inside / 2.0, inside / 4.0, inside * 0.75, 180.0, inside - 180.0].map(degrees => {
    angle = geometry.clock_angle(ahead.direction()) - degrees.to_radians()
    Segment { start: ahead.start, end: ahead.start + geometry.polar(reach, angle) }
  })
}

fn to_vertex(work: Workpiece, start: Vertex, end: Vertex) -> Candidate? {
  shape = work.region.shape
  factor = try vertex_factor(work, end, shape.point(start))
  to = work.region.node(end)
  end_factor = if work.junctions.has(to) { factor * junction_factor } else { factor }
  to_node(work, start, to, none, end_factor)
}

fn to_side(work: Workpiece, start: Vertex, end: Vertex, landing: Point) -> Candidate? {
  shape = work.region.shape
  side = shape.side_from(end)
  stub = min(geometry.distance(landing, side.start), geometry.distance(landing, side.end))
  if stub < min_stub { return none }

  factor = try split_factor(180.0, geometry.sweep(side.direction(), shape.point(start) - landing))
  to = work.symmetry.node(landing, rounding_error)
  to_node(work, start, to, work.region.edge_from(end), factor)
}

fn to_node(
  work: Workpiece,
  start: Vertex,
  to: Node,
  lands_on: Edge?,
  end_factor: F64,
) -> Candidate? {
  edge = Edge { from: work.region.node(start), to }
  segment = work.symmetry.segment(edge)
  if not (min_gap < segment.length() <= work.limits.longest) { return none }

  start_factor = try vertex_factor(work, start, segment.end)
  Candidate {
    line: Line { edge, lands_on },
    segment,
    estimate: segment.length() * start_factor * end_factor,
  }
}

// How much dearer a line is for meeting this vertex. It's cheaper if it mends a sharp corner.
fn vertex_factor(work: Workpiece, vertex: Vertex, toward: Point) -> F64? {
  ahead = work.region.shape.side_from(vertex)
  inside = work.region.shape.inside_angle(vertex)
  angle = geometry.sweep(ahead.direction(), toward - ahead.start)
  sharp = 180.0 + work.limits.corner + corners.angle_error
  is_mended = inside > sharp and max(angle, inside - angle) <= sharp
  (try split_factor(inside, angle)) * if is_mended { 0.5 } else { 1.0 }
}

// It's none if the line is outside the glass, or would make too sharp a point.
fn split_factor(inside: F64, angle: F64) -> F64? {
  if min(angle, inside - angle) < min_point_angle { return none }
  prices.points_factor(angle, inside - angle)
}
