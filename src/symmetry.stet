// The window's symmetry, and the places that it moves.
//
// Places are stored in whole-number polar coordinates, with a whole number of ticks to each sector.
// So turning and mirroring are exact, and two copies of a place that should meet are equal.
import math { tau }
import ./geometry { Point, Segment }

// A sector is one repeat of the ornament. In a mirrored window it holds a wedge and its reflection.
const ticks_per_sector = 1 << 40
const units_per_millimeter = 1_000_000_000.0

pub type Repeats = Int where 2 <= it <= 360
type Sector = Int where 0 <= it < 360
type Tick = Int where 0 <= it < ticks_per_sector

pub data Symmetry { repeats: Repeats, is_mirrored: Bool }

// A place where lead lines meet or bend. The center is the only node with no radius.
pub type Node { radius: Int, sector: Sector, tick: Tick }

pub Node is Ordered

pub const center = Node { radius: 0, sector: 0, tick: 0 }

pub fn Node.is_on_sector_seam(self) -> Bool { @tick == 0 }

// Whether this node is on the ray from the center through the other one.
pub fn Node.is_toward(self, other: Node) -> Bool {
  self == center or (@sector == other.sector and @tick == other.tick)
}

// One side of a straight lead line. It borders the glass on its left.
pub data Edge { from: Node, to: Node }

pub Edge is Ordered

pub fn Edge.reversed(self) -> Edge { Edge { from: @to, to: @from } }

pub fn Edge.meets(self, other: Edge) -> Bool {
  @from == other.from or @from == other.to or @to == other.from or @to == other.to
}

// The same for both sides of a line.
pub fn Edge.undirected(self) -> Edge {
  if @from < @to { self } else { @reversed() }
}

// A reflection from left to right if it's flipped, and then a clockwise turn by whole sectors.
pub data Move { turns: Sector, is_flipped: Bool }

// Every way to move the window onto itself, starting with the one that leaves it alone.
pub fn Symmetry.moves(self) -> List<Move> {
  claim every move: Move { result.has(move) == @has_move(move) }

  var moves = List<Move>()
  for turns in 0..@repeats {
    moves.push(Move { turns, is_flipped: false })
    if @is_mirrored { moves.push(Move { turns, is_flipped: true }) }
  }

  moves
}

// The angle of the wedge that the hobbyist draws, in radians.
pub fn Symmetry.wedge_angle(self) -> F64 {
  tau / F64(if @is_mirrored { 2 * @repeats } else { @repeats })
}

// How wide the wedge is at this distance from the center.
pub fn Symmetry.wedge_width(self, radius: F64) -> F64 {
  radius * min(@wedge_angle(), tau / 4.0).sin()
}

pub fn Symmetry.point(self, node: Node) -> Point {
  sectors = F64(node.sector) + F64(node.tick) / F64(ticks_per_sector)
  geometry.polar(F64(node.radius) / units_per_millimeter, sectors / F64(@repeats) * tau)
}

pub fn Symmetry.segment(self, edge: Edge) -> Segment {
  Segment { start: @point(edge.from), end: @point(edge.to) }
}

// The parts of an edge that goes through these nodes, which can be in any order.
pub fn Symmetry.split(self, edge: Edge, stops: [Node]) -> List<Edge> {
  start = @point(edge.from)
  var parts = List<Edge>(), from = edge.from
  for to in stops.sorted_by(stop => geometry.distance(start, @point(stop))) {
    if to == from or to == edge.to { continue }
    parts.push(Edge { from, to })
    from = to
  }

  parts + [Edge { from, to: edge.to }]
}

// The node at a point. A point that's within `snap` of a seam between two wedges is moved onto it.
pub fn Symmetry.node(self, at: Point, snap: F64) -> Node {
  length = at.length()

  // Any nearer to the center, and there would be no room for a node between two seams.
  if @wedge_width(length) < 2.0 * snap { return center }

  angle = geometry.clock_angle(at)
  seam = (angle / @wedge_angle()).round()
  is_on_seam = length * (angle - seam * @wedge_angle()).abs().sin() < snap
  sectors = if not is_on_seam {
    angle / tau * F64(@repeats)
  } else if @is_mirrored {
    seam / 2.0
  } else {
    seam
  }

  ticks = whole(sectors * F64(ticks_per_sector))
  Node {
    radius: whole(length * units_per_millimeter),
    sector: ticks.floor_div(ticks_per_sector).floor_mod(@repeats),
    tick: ticks.floor_mod(ticks_per_sector),
  }
}

fn whole(value: F64) -> Int {
  value.round().to_int() else panic("the point is inside the window")
}

fn Symmetry.turned(self, node: Node, turns: Sector) -> Node {
  if node.radius == 0 { return node }
  sector = node.sector + turns
  Node { ..node, sector: if sector < @repeats { sector } else { sector - @repeats } }
}

fn Symmetry.flipped(self, node: Node) -> Node {
  if node.radius == 0 { return node }
  if node.tick == 0 { return Node { ..node, sector: @turns_back(node.sector) } }
  Node { ..node, sector: @repeats - 1 - node.sector, tick: ticks_per_sector - node.tick }
}

// The turns that take a sector to the first one.
fn Symmetry.turns_back(self, sector: Sector) -> Sector {
  if sector == 0 { 0 } else { @repeats - sector }
}

pub fn Symmetry.moved_node(self, node: Node, move: Move) -> Node {
  @turned(if move.is_flipped { @flipped(node) } else { node }, move.turns)
}

// A flip also reverses the edge, so that it still has the same glass on its left.
pub fn Symmetry.moved_edge(self, edge: Edge, move: Move) -> Edge {
  moved = Edge { from: @moved_node(edge.from, move), to: @moved_node(edge.to, move) }
  if move.is_flipped { moved.reversed() } else { moved }
}

pub fn Symmetry.moved_point(self, at: Point, move: Move) -> Point {
  angle = if move.is_flipped { -geometry.clock_angle(at) } else { geometry.clock_angle(at) }
  geometry.polar(at.length(), angle + F64(move.turns) / F64(@repeats) * tau)
}

// The one copy of an edge that stands for all of them.
pub fn Symmetry.original(self, edge: Edge) -> Edge {
  plain = @turned_back(edge)
  if not @is_mirrored { return plain }
  flipped = @turned_back(@moved_edge(edge, Move { turns: 0, is_flipped: true }))
  if plain < flipped { plain } else { flipped }
}

pub fn Symmetry.original_node(self, node: Node) -> Node {
  plain = Node { ..node, sector: 0 }
  flipped = Node { ..@flipped(plain), sector: 0 }
  if @is_mirrored and flipped < plain { flipped } else { plain }
}

// The copy of an edge that starts in the first sector, or ends there if it starts at the center.
fn Symmetry.turned_back(self, edge: Edge) -> Edge {
  anchor = if edge.from == center { edge.to } else { edge.from }
  @moved_edge(edge, Move { turns: @turns_back(anchor.sector), is_flipped: false })
}

// Whether a node is one of this window's.
fn Symmetry.has_node(self, node: Node) -> Bool { node.sector < @repeats }

pub fn Symmetry.has_edge(self, edge: Edge) -> Bool { @has_node(edge.from) and @has_node(edge.to) }

pub spec fn Symmetry.has_move(self, move: Move) -> Bool {
  move.turns < @repeats and (@is_mirrored or not move.is_flipped)
}

// Whether each move of the window takes each of these edges to one of them.
pub spec fn Symmetry.keeps(self, edges: Set<Edge>) -> Bool {
  (every edge in edges { @has_edge(edge) }) and every edge in edges {
    every move: Move {
      if @has_move(move) { edges.has(@moved_edge(edge, move)) }
    }
  }
}

// Whether some move of the window takes `of` to `edge`.
pub spec fn Symmetry.is_copy(self, edge: Edge, of: Edge) -> Bool {
  any move: Move { @has_move(move) and edge == @moved_edge(of, move) }
}

// The move that undoes this one. A reflection undoes itself.
spec fn Symmetry.undoing(self, move: Move) -> Move {
  Move {
    ..move,
    turns: if move.is_flipped { move.turns } else { (-move.turns).floor_mod(@repeats) },
  }
}

// Storing only an edge's original loses nothing, since the edge is one of its copies.
pub proof fn Symmetry.is_copy_of_original(self, edge: Edge) {
  require @has_edge(edge)
  claim @is_copy(edge, @original(edge))

  flip = Move { turns: 0, is_flipped: true }
  flipped = @moved_edge(edge, flip)
  back = Move {
    turns: @turns_back(if edge.from == center { edge.to.sector } else { edge.from.sector }),
    is_flipped: false,
  }

  flipped_back = Move {
    turns: @turns_back(
      if flipped.from == center { flipped.to.sector } else { flipped.from.sector }
    ),
    is_flipped: true,
  }

  prove @moved_edge(@turned_back(edge), @undoing(back)) == edge
  prove @moved_edge(@turned_back(flipped), flipped_back) == edge
}

// The one move that does the same as `first` followed by `second`.
spec fn Symmetry.combined(self, first: Move, second: Move) -> Move {
  turns = second.turns + if second.is_flipped { -first.turns } else { first.turns }
  Move { turns: turns.floor_mod(@repeats), is_flipped: first.is_flipped != second.is_flipped }
}

proof fn Symmetry.moves_combine(self, edge: Edge, first: Move, second: Move) {
  require @has_edge(edge), @has_move(first), @has_move(second)
  claim @has_move(@combined(first, second))
  claim @moved_edge(@moved_edge(edge, first), second) == @moved_edge(edge, @combined(first, second))
}

// An edge, and its copies round the window.
pub fn Symmetry.copies(self, edge: Edge) -> Set<Edge> {
  require edge.from.sector < @repeats and edge.to.sector < @repeats
  claim result.has(edge)
  claim @keeps(result)
  claim every other in result { @is_copy(other, edge) }

  moves = @moves()
  copies = Set.of(moves.map(move => @moved_edge(edge, move)))
  prove every move: Move {
    if @has_move(move) { copies.has(@moved_edge(edge, move)) }
  }

  prove @moved_edge(edge, Move { turns: 0, is_flipped: false }) == edge
  prove every first in moves {
    every second: Move {
      if @has_move(second) { copies.has(@moved_edge(@moved_edge(edge, first), second)) }
    }
  } by {
    @moves_combine(edge, first, second)
  }

  copies
}

// The edges, and all of their copies.
pub fn Symmetry.repeat(self, edges: [Edge]) -> Set<Edge> {
  claim every edge in edges { result.has(edge) }
  claim @keeps(result)
  claim every other in result {
    any edge in edges { @is_copy(other, edge) }
  }

  var all = Set<Edge>()
  for at, edge in edges {
    invariant every done in edges[..at] { all.has(done) }
    invariant every other in all {
      any done in edges { @is_copy(other, done) }
    }

    all.add_all(@copies(edge))
  }

  all
}
