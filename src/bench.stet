// Chooses the best dividing line for one flaw in one piece. It measures each likely line roughly,
// and then tries the best few, along with their copies, to see what pieces they really leave.
import ./clearance { Walls, min_gap, min_point_angle }
import ./corners
import ./flaws { Curves, Flaw }
import ./geometry { Bounds, Point, Segment, rounding_error }
import ./prices { junction_factor }
import ./regions { Region }
import ./shape { Shape, Vertex }
import ./symmetry { Edge, Move, Node, Symmetry, center }
import ./tails
import ./window { Line }
import ./workpiece { Workpiece }

// A line ends at a node, or at least this many millimeters from one.
const min_stub = 0.2

// How many lines are tried for a flaw, and how many more if none of those helps.
const usual_trials = 12
const most_trials = 48

// A line, and the pieces that it and its copies leave of one piece.
pub data Division { line: Line, parts: List<Region> }

data Candidate { line: Line, segment: Segment, estimate: F64 }

// `flaws` has a list for each part, and `price` is the lead that's spent for each flaw mended.
data Offer { division: Division, flaws: List<List<Flaw>>, price: F64 }

// A workpiece, and the flaws that lines are tried against.
pub type Bench {
  pub readonly work: read Workpiece,
  curves: Curves = :round,
  known_tail: Bool? = none,  // Whether the piece has a tail, once that's been needed.
  pub readonly flaws: List<Flaw>,
}

pub fn Bench.new(work: Workpiece) -> Bench {
  Bench { work, flaws: flaws.find(work.region.shape, work.limits, :round) }
}

// In the order that they're best mended in.
pub fn Bench.flaws_to_mend(self) -> List<Flaw> {
  @flaws.sorted_by(flaw => (Int(flaw.kind), -flaw.severity))
}

// At first only the round parts of deep curves count. A line that ties two holes together joins
// their curves into a longer one, so it would seem to make things worse.
pub fn Bench.count_whole_curves(edit self) {
  @curves = :whole
  @flaws = @flaws.filter(flaw => flaw.kind != :deep_curve)
    + flaws.find_deep_curves(@work.region.shape, @work.limits, :whole)
}

// The line that mends the most for the least lead, of those that the caller allows.
pub fn Bench.best_division(edit self, flaw: Flaw, allows: fn(Line) -> Bool) -> Division? {
  shortlist = @shortlist(flaw)
  var offers = List<Offer>()
  for trial, candidate in shortlist {
    if @offer(candidate) is some(offer) { offers.push(offer) }
    if trial + 1 < min(usual_trials, shortlist.size) { continue }

    // Tails are slow to find, so that's left until a line would be chosen.
    while offers.find_min_by(offer => offer.price) is some(cheapest) {
      best = offers.remove(cheapest)
      if not @gains_tail(best) and allows(best.division.line) { return best.division }
    }
  }

  none
}

// Tries a line with its copies. It's none if they don't help.
fn Bench.offer(edit self, candidate: Candidate) -> Offer? {
  edge = candidate.line.edge
  moves = @work.moves_for(candidate.line)
  parts = divide(@work.symmetry, @work.region, candidate.line, moves)
  if @ends_new_tail(edge, parts) { return none }
  if not parts.all(part => part.shape.has_room(@work.limits.neck)) { return none }

  left = parts.map(part => flaws.find(part.shape, @work.limits, @curves))
  mended = severity(@flaws) - severity(left.flat_map(each => each))
  if mended < 0.05 { return none }

  cost = prices.cost(@work, edge, moves, parts)
  Offer { division: Division { line: candidate.line, parts }, flaws: left, price: cost / mended }
}

// Whether a part has a thin tail, though the piece has none.
fn Bench.gains_tail(edit self, offer: Offer) -> Bool {
  if @known_tail == true { return false }
  for at, part in offer.division.parts {
    if flaws.find_tails(part.shape, @work.limits, offer.flaws[at]).size > 0 {
      return not @has_tail()
    }
  }

  false
}

// A quick test for the usual way to gain one, which is by a line across a long neck.
fn Bench.ends_new_tail(edit self, edge: Edge, parts: [Region]) -> Bool {
  ends_tail = parts.any(part => part.shape.vertices().any(vertex => {
    [edge.from, edge.to].has(part.node(vertex))
      and tails.is_plainly_in_tail(part.shape, vertex, @work.limits.neck)
  }))

  ends_tail and not @has_tail()
}

fn Bench.has_tail(edit self) -> Bool {
  if @known_tail is none {
    @known_tail = flaws.find_tails(@work.region.shape, @work.limits, @flaws).size > 0
  }

  @known_tail == true
}

// The lines that are worth trying. Each start has its turn before any has a second.
fn Bench.shortlist(self, flaw: Flaw) -> List<Candidate> {
  starts = @likely_starts(flaw)
  if starts.is_empty() { return [] }

  near = @within_reach(starts)
  walls = Walls.new(@work, near)
  var ranked = List<(Int, Candidate)>()
  for start in starts {
    bisector = fan(@work.region.shape, start)[0]
    var rank = 0
    for candidate in @candidates(start, near).sorted_by(each => each.estimate) {
      // A long arc has so many corners that the shortest lines may all be alike, so the line that
      // halves the angle is always tried.
      is_full = rank * starts.size >= most_trials
      if is_full and bisector.distance_to(candidate.segment.end) > min_stub { continue }
      if not walls.are_clear_of(candidate.line, candidate.segment) { continue }
      if not clearance.clears_own_copies(@work, candidate.line.edge, candidate.segment) { continue }
      ranked.push((rank, candidate))
      rank += 1
    }
  }

  ranked.sorted_by(((rank, _)) => rank).map(((_, candidate)) => candidate)
}

// A few that are spread along the flaw, a few at junctions, and a few on mirrors, where a line
// needs fewer copies.
fn Bench.likely_starts(self, flaw: Flaw) -> List<Vertex> {
  on_mirrors = flaw.starts.filter(start => {
    node = @work.region.node(start)
    @work.own_moves.any(move => move.is_flipped and @work.symmetry.moved_node(node, move) == node)
  })

  at_junctions = flaw.starts.filter(start => @work.junctions.has(@work.region.node(start)))
  var starts = Set.of(on_mirrors.first_items(2) + at_junctions.first_items(2))
  count = min(flaw.starts.size, 7)
  for at in 0..count {
    starts.add(flaw.starts[(2 * at + 1) * flaw.starts.size / (2 * count)])
  }

  starts.into_list()
}

// The vertices whose sides a line from one of these starts could reach, and perhaps a few more.
fn Bench.within_reach(self, starts: [Vertex]) -> List<Vertex> {
  shape = @work.region.shape
  reach =
    Bounds.of(starts.map(start => shape.point(start))).grown(@work.limits.longest + 2.0 * min_gap)
  shape.vertices().filter(vertex => shape.side_from(vertex).bounds().overlaps(reach))
}

// The lines from a vertex to each other vertex, straight across to each side, in a fan of
// directions, and to the center of the window.
fn Bench.candidates(self, start: Vertex, near: [Vertex]) -> List<Candidate> {
  shape = @work.region.shape
  from = shape.point(start)
  rays = fan(shape, start)
  var found = List<Candidate>()
  for end in near {
    if @to_vertex(start, end) is some(candidate) { found.push(candidate) }

    side = shape.side_from(end)
    if side.length() < 2.0 * min_stub or side.offset(from) < min_gap { continue }
    for landing in [side.nearest(from)] + rays.filter_map(ray => side.crossing(ray)) {
      if @to_side(start, end, landing) is some(candidate) { found.push(candidate) }
    }
  }

  if shape.depth(@work.symmetry.point(center)) > min_gap {
    if @candidate(start, center, none, 1.0) is some(candidate) { found.push(candidate) }
  }

  found
}

// Long rays that share out the angle at a vertex evenly, or carry straight on from its sides. The
// first one halves it.
fn fan(shape: Shape, vertex: Vertex) -> List<Segment> {
  ahead = shape.side_from(vertex)
  inside = shape.inside_angle(vertex)
  reach = geometry.distance(shape.bounds().low, shape.bounds().high)
  [inside / 2.0, inside / 4.0, inside * 0.75, 180.0, inside - 180.0].map(degrees => {
    angle = geometry.clock_angle(ahead.direction()) - degrees.to_radians()
    Segment { start: ahead.start, end: ahead.start + geometry.polar(reach, angle) }
  })
}

fn Bench.to_vertex(self, start: Vertex, end: Vertex) -> Candidate? {
  shape = @work.region.shape
  factor = try @vertex_factor(end, shape.point(start))
  to = @work.region.node(end)
  @candidate(
    start,
    to,
    none,
    if @work.junctions.has(to) { factor * junction_factor } else { factor },
  )
}

fn Bench.to_side(self, start: Vertex, end: Vertex, landing: Point) -> Candidate? {
  shape = @work.region.shape
  side = shape.side_from(end)
  stub = min(geometry.distance(landing, side.start), geometry.distance(landing, side.end))
  if stub < min_stub { return none }

  factor = try split_factor(180.0, geometry.sweep(side.direction(), shape.point(start) - landing))
  @candidate(
    start,
    @work.symmetry.node(landing, rounding_error),
    @work.region.edge_from(end),
    factor,
  )
}

fn Bench.candidate(self, start: Vertex, to: Node, lands_on: Edge?, end_factor: F64) -> Candidate? {
  edge = Edge { from: @work.region.node(start), to }
  segment = @work.symmetry.segment(edge)
  if not (min_gap < segment.length() <= @work.limits.longest) { return none }

  start_factor = try @vertex_factor(start, segment.end)
  Candidate {
    line: Line { edge, lands_on },
    segment,
    estimate: segment.length() * start_factor * end_factor,
  }
}

// How much dearer a line is for meeting this vertex. It's cheaper if it mends a sharp corner.
fn Bench.vertex_factor(self, vertex: Vertex, toward: Point) -> F64? {
  ahead = @work.region.shape.side_from(vertex)
  inside = @work.region.shape.inside_angle(vertex)
  angle = geometry.sweep(ahead.direction(), toward - ahead.start)
  sharp = 180.0 + @work.limits.corner + corners.angle_error
  is_mended = inside > sharp and max(angle, inside - angle) <= sharp
  (try split_factor(inside, angle)) * if is_mended { 0.5 } else { 1.0 }
}

// It's none if the line is outside the glass, or would make too sharp a point.
fn split_factor(inside: F64, angle: F64) -> F64? {
  if min(angle, inside - angle) < min_point_angle { return none }
  prices.points_factor(angle, inside - angle)
}

// The parts that a line leaves, when it's made under each of these moves.
pub fn divide(symmetry: Symmetry, piece: Region, line: Line, moves: [Move]) -> List<Region> {
  var stops = Map<Edge, List<Node>>()
  if line.lands_on is some(edge) {
    for move in moves {
      stops.get_or_insert(symmetry.moved_edge(edge, move).undirected(), [])
        .push(symmetry.moved_node(line.edge.to, move))
    }
  }

  lines = Set.of(moves.map(move => symmetry.moved_edge(line.edge, move).undirected()))
  piece.divided(symmetry, lines.keys(), stops)
}

fn severity(found: [Flaw]) -> F64 { found.sum(flaw => flaw.severity) }
