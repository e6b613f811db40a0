// Finds the regions that a network of lead lines encloses.
import ./geometry { Bounds, Point, rounding_error }
import ./shape { Shape, Vertex }
import ./symmetry { Edge, Move, Node, Symmetry }

// `loops` has the nodes of each of the shape's outlines. A loop passes a node twice where the
// region touches itself.
pub data Region { loops: List<List<Node>>, shape: Shape }

pub fn Region.edges(self) -> List<Edge> { @shape.vertices().map(vertex => @edge_from(vertex)) }

pub fn Region.node(self, vertex: Vertex) -> Node { @loops[vertex.outline][vertex.index] }

pub fn Region.edge_from(self, vertex: Vertex) -> Edge {
  Edge { from: @node(vertex), to: @node(@shape.step(vertex, 1)) }
}

pub fn Region.first_edge(self) -> Edge { Edge { from: @loops[0][0], to: @loops[0][1] } }

data Loop { nodes: List<Node>, outline: List<Point>, area: F64, bounds: Bounds }

fn Loop.new(take nodes: List<Node>, take outline: List<Point>) -> Loop {
  Loop { nodes, area: geometry.signed_area(outline), bounds: Bounds.of(outline), outline }
}

// The regions on the left of these edges, which may meet only at their ends. Any edges that face
// the outside are ignored.
pub fn trace(symmetry: Symmetry, edges: [Edge]) -> List<Region> {
  enclosed(closed_loops(symmetry, edges))
}

// What's left of a region once it has these lines too. `stops` has the nodes where they end partway
// along each of its undirected edges.
pub fn Region.divided(
  self,
  symmetry: Symmetry,
  lines: [Edge],
  stops: Map<Edge, List<Node>>,
) -> List<Region> {
  ends = Set.of((lines + stops.keys()).flat_map(line => [line.from, line.to]))
  var edges = lines.flat_map(line => [line, line.reversed()]), untouched = List<Loop>()
  for outline, nodes in @loops {
    if not nodes.any(node => ends.has(node)) {
      untouched.push(Loop.new(nodes, @shape.outlines[outline]))
      continue
    }

    for index in 0..nodes.size {
      edge = @edge_from(Vertex { outline, index })
      if stops.get(edge.undirected()) is some(between) {
        edges.append(symmetry.split(edge, between))
      } else {
        edges.push(edge)
      }
    }
  }

  enclosed(closed_loops(symmetry, edges) + untouched)
}

fn enclosed(loops: [Loop]) -> List<Region> {
  outers = loops.filter(each => each.area > rounding_error).sorted_by(each => each.area)
  var regions = outers.map(outer => {
    Region { loops: [outer.nodes], shape: Shape { outlines: [outer.outline] } }
  })

  for hole in loops {
    if hole.area > rounding_error { continue }
    if outers.find_where(outer => outer.surrounds(hole)) is some(smallest) {
      regions[smallest].loops.push(hole.nodes)
      regions[smallest].shape.outlines.push(hole.outline)
    }
  }

  regions
}

// A loop that shares a node with a hole is one of the regions that fill it.
fn Loop.surrounds(self, hole: Loop) -> Bool {
  @bounds.has(hole.outline[0])
    and not @nodes.has(hole.nodes[0])
    and geometry.encloses(@outline, hole.outline[0])
}

// Follows the edges, taking the sharpest left turn at each node.
fn closed_loops(symmetry: Symmetry, edges: [Edge]) -> List<Loop> {
  var exits = Map<Node, List<Node>>()
  for edge in edges { exits.get_or_insert(edge.from, []).push(edge.to) }

  var loops = List<Loop>(), followed = Set<Edge>()
  for first in edges {
    var nodes = List<Node>(), edge = first
    while followed.add(edge) {
      nodes.push(edge.from)
      edge = Edge { from: edge.to, to: leftmost(symmetry, edge, exits[edge.to]) }
    }

    if nodes.is_empty() { continue }
    outline = nodes.map(node => symmetry.point(node))
    loops.push(Loop.new(nodes, outline))
  }

  loops
}

// It only turns back at a dead end.
fn leftmost(symmetry: Symmetry, arrival: Edge, exits: [Node]) -> Node {
  if exits is [only] { return only }

  came = symmetry.segment(arrival)
  var best = arrival.from, best_turn = -F64.infinity()
  for exit in exits {
    if exit == arrival.from { continue }
    turn = geometry.turn(came.direction(), symmetry.point(exit) - came.end)
    if turn > best_turn {
      best = exit
      best_turn = turn
    }
  }

  best
}

// The moves that take a region onto itself.
pub fn Region.own_moves(self, symmetry: Symmetry) -> List<Move> {
  outside =
    Set.of(List.filled_by(@loops[0].size, index => @edge_from(Vertex { outline: 0, index })))
  symmetry.moves().filter(move => outside.has(symmetry.moved_edge(@first_edge(), move)))
}

// The moves that make each different copy of a region. A symmetrical region has fewer than others.
pub fn Region.placements(self, symmetry: Symmetry) -> List<Move> {
  edges = @edges()
  var placed = Set<Edge>(), moves = List<Move>()
  for move in symmetry.moves() {
    if placed.has(symmetry.moved_edge(edges[0], move)) { continue }
    moves.push(move)
    for edge in edges { placed.add(symmetry.moved_edge(edge, move)) }
  }

  moves
}

pub fn Region.moved_shape(self, symmetry: Symmetry, move: Move) -> Shape {
  outlines = @loops.map(nodes => {
    outline = nodes.map(node => symmetry.point(symmetry.moved_node(node, move)))
    if move.is_flipped { outline.reversed() } else { outline }
  })

  Shape { outlines }
}
