// Turns the sides of overlapping polygons in one wedge into lines that meet only at their ends.
import ./geometry { Bounds, Point, Segment, distance }
import ./grid { Grid }
import ./symmetry { Edge, Move, Node, Symmetry, center }

// Points that are closer than this are one point, which forgives coordinates typed to one decimal.
pub const weld_distance = 0.1

// A line goes through any node that's closer than this. It's below weld_distance / sqrt(2), so both
// halves are shorter than the line, and the splitting has to end.
const touch_distance = 0.07

// The lines near this point kept making new crossings as they were welded.
pub data Tangle { at: Point }

type Network {
  symmetry: Symmetry,
  points: Map<Node, Point> = Map(),
  nodes: Grid<Node> = Grid.new(1.0),
}

// The segments have to be in the first wedge. The result has each line in just one direction.
// Most designs need only one round of splitting at crossings.
pub fn untangle(symmetry: Symmetry, segments: [Segment], max_rounds: Int = 50) -> List<Edge> {
  var network = Network { symmetry }
  var lines = segments.map(segment => {
    Edge { from: network.weld(segment.start), to: network.weld(segment.end) }
  })

  var rounds = 0
  loop {
    lines = network.split_at_nodes(lines)
    crossings = network.crossings(lines)
    first = crossings.first() else return lines
    rounds += 1
    if rounds > max_rounds { fail Tangle { at: first.at } }
    lines = network.split_at_crossings(lines, crossings)
  }
}

// A node that's near enough to the point, or else a new one.
fn Network.weld(edit self, at: Point) -> Node {
  node = @symmetry.node(at, weld_distance)
  if @node_near(@symmetry.point(node)) is some(known) { return known }
  @add(node)

  // Without a mirror, one seam is joined to the other, so they need the same nodes.
  if not @symmetry.is_mirrored and node != center and node.is_on_sector_seam() {
    first = @symmetry.original(Edge { from: center, to: node }).to
    @add(first)
    @add(@symmetry.moved_node(first, Move { turns: 1, is_flipped: false }))
  }

  node
}

fn Network.add(edit self, node: Node) {
  at = @symmetry.point(node)
  @points[node] = at
  @nodes.add(node, Bounds.of([at]).grown(weld_distance))
}

fn Network.node_near(self, at: Point) -> Node? {
  nearest = try @nodes.near(at).min_by(node => distance(@points[node], at))
  if distance(@points[nearest], at) < weld_distance { nearest } else { none }
}

// This also drops duplicates, and lines with no length.
fn Network.split_at_nodes(self, take waiting: List<Edge>) -> List<Edge> {
  var seen = Set<Edge>(), finished = List<Edge>()
  while waiting.pop() is some(line) {
    if line.from == line.to or not seen.add(line.undirected()) { continue }
    if @node_touching(line) is some(node) {
      waiting.extend(@symmetry.split(line, [node]))
    } else {
      finished.push(line)
    }
  }

  finished
}

// The nearest one comes first, so that a line is bent as little as it can be.
fn Network.node_touching(self, line: Edge) -> Node? {
  segment = @symmetry.segment(line)
  reach = segment.bounds().grown(touch_distance)
  var best: Node? = none, best_distance = touch_distance
  for node, at in @points {
    if not reach.has(at) or node == line.from or node == line.to { continue }
    if segment.distance_to(at) >= best_distance { continue }
    best = node
    best_distance = segment.distance_to(at)
  }

  best
}

// `first` and `second` are positions in a list of lines.
data Crossing { first: Size, second: Size, at: Point }

fn Network.crossings(self, lines: [Edge]) -> List<Crossing> {
  segments = lines.map(line => @symmetry.segment(line))
  bounds = segments.map(segment => segment.bounds())
  var found = List<Crossing>()
  for second in 0..lines.size {
    for first in 0..second {
      if not bounds[first].overlaps(bounds[second]) { continue }
      at = segments[first].crossing(segments[second]) else continue
      found.push(Crossing { first, second, at })
    }
  }

  found
}

fn Network.split_at_crossings(edit self, lines: [Edge], crossings: [Crossing]) -> List<Edge> {
  var stops = List.filled(lines.size, List<Node>())
  for crossing in crossings {
    node = @weld(crossing.at)
    stops[crossing.first].push(node)
    stops[crossing.second].push(node)
  }

  var split = List<Edge>()
  for at, line in lines { split.append(@symmetry.split(line, stops[at])) }
  split
}
