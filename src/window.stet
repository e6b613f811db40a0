// The lead lines of a whole window. Only one copy of each line is stored, so whatever is done to a
// line is done to all of its copies.
import ./design { Design, GlassId }
import ./geometry { Segment }
import ./regions { Region }
import ./symmetry { Edge, Node, Symmetry, center }
import ./wedge

// The glass on the left of an edge, and whether its line was added to the hobbyist's.
data Side { glass: GlassId, is_added: Bool = false }

// A line to add. If `edge` ends partway along another edge, that's `lands_on`.
pub data Line { edge: Edge, lands_on: Edge? }

// `sides` has each original edge. The outside of the rim isn't in it.
pub type Window {
  pub readonly symmetry: Symmetry,
  pub readonly unseen_polygons: List<Int>,  // Those that are covered, or outside the wedge.
  sides: Map<Edge, Side>,
}

// Repeats the design's wedge. A polygon merges with its neighbor across a seam if the glass
// matches. That may leave loose lines, which are kept for now, since a cut may join up with one.
pub fn Window.new(design: Design) -> Window {
  symmetry = design.symmetry
  layers = wedge.paint(design)
  glasses =
    Map.of_pairs(layers.map((edge, layer) => (symmetry.original(edge), layer.glass(design))))

  var sides = Map<Edge, Side>()
  for edge, layer in layers {
    is_merged = if layers.get(edge.reversed()) is some(neighbor) {
      neighbor == layer
    } else {
      glasses.get(symmetry.original(edge.reversed())) == layer.glass(design)
    }

    if not is_merged {
      sides[symmetry.original(edge)] = Side { glass: layer.glass(design) }
    }
  }

  seen = Set.of(layers.values())
  unseen_polygons =
    List.filled_by(design.polygons.size, at => at).filter(at => not seen.has(:polygon(at)))
  Window { symmetry, unseen_polygons, sides }
}

pub fn Window.pieces(self) -> List<Region> {
  regions.trace(@symmetry, @symmetry.repeat(@sides.keys()).into_list())
}

// One piece of each set that the symmetry moves onto each other.
pub fn Window.original_pieces(self) -> List<Region> {
  @pieces().filter(piece => piece.edges().has(@identity(piece)))
}

// A window that has just this piece and its copies.
pub fn Window.only(self, piece: Region) -> Window {
  originals = piece.edges().map(edge => @symmetry.original(edge))
  Window { ..self, sides: Map.of(originals, edge => (edge, @sides[edge])) }
}

// The same for a piece and its copies, and different for any other piece.
pub fn Window.identity(self, piece: Region) -> Edge {
  piece.edges().map(edge => @symmetry.original(edge)).min() else panic("a piece has edges")
}

pub fn Window.glass(self, piece: Region) -> GlassId {
  @sides[@symmetry.original(piece.first_edge())].glass
}

// The center, and the original of each node that has a line.
pub fn Window.original_nodes(self) -> Set<Node> {
  ends = @sides.keys().flat_map(edge => [edge.from, edge.to])
  Set.of([center] + ends.map(node => @symmetry.original_node(node)))
}

// The lines all round the window, without the rim.
pub fn Window.leads(self) -> List<Segment> {
  edges = @symmetry.repeat(@sides.keys())
  edges
    .filter(edge => edge == edge.undirected() and edges.has(edge.reversed()))
    .map(edge => @symmetry.segment(edge))
}

// The window with just the leads that were drawn, and the rim.
pub fn Window.without_added_lines(self) -> Window {
  Window { ..self, sides: @sides.filter((_, side) => not side.is_added) }
}

// The nodes where three or more lines meet.
pub fn Window.junctions(self) -> Set<Node> {
  var lines = Map<Node, Int>()
  for line in Set.of(@symmetry.repeat(@sides.keys()).map(edge => edge.undirected())) {
    lines.increment(line.from)
    lines.increment(line.to)
  }

  Set.of(lines.filter((_, count) => count >= 3).keys())
}

pub fn Window.has_side(self, edge: Edge) -> Bool { @sides.has(@symmetry.original(edge)) }

// Whether all of a piece's edges are still whole.
pub fn Window.has_piece(self, piece: Region) -> Bool { piece.edges().all(edge => @has_side(edge)) }

// Whether an edge, anywhere in the window, is a side of an added line.
pub fn Window.is_added(self, edge: Edge) -> Bool {
  @symmetry.has_edge(edge) and @sides.get(@symmetry.original(edge)) is some(side) and side.is_added
}

// Both sides of each line that was added, all round the window.
pub fn Window.added_lines(self) -> Set<Edge> {
  claim @symmetry.keeps(result)
  claim every edge: Edge {
    if @is_added(edge) { result.has(edge) }
  }

  claim every edge in result {
    any original, side in @sides { side.is_added and @symmetry.is_copy(edge, original) }
  }

  originals = @sides.filter((_, side) => side.is_added).keys()
  lines = @symmetry.repeat(originals)
  prove every edge: Edge {
    if @is_added(edge) { lines.has(edge) }
  } by {
    @symmetry.is_copy_of_original(edge)
    prove lines.has(@symmetry.original(edge))
  }

  lines
}

pub fn Window.add_line(edit self, line: Line, glass: GlassId) {
  claim if @symmetry.has_edge(line.edge) {
    @is_added(line.edge) and @is_added(line.edge.reversed())
  }

  // Every other new side is part of the lead that the line ends on, and is added if that one was.
  claim every edge, side in @sides {
    side.is_added
      or (old @sides).get(edge) == side
      or (line.lands_on is some(landing)
        and ((old @sides).get(@symmetry.original(landing)) == side
          or (old @sides).get(@symmetry.original(landing.reversed())) == side))
  }

  if line.lands_on is some(edge) {
    @split(edge, line.edge.to)
    @split(edge.reversed(), line.edge.to)
  }

  added = Side { glass, is_added: true }
  @sides[@symmetry.original(line.edge)] = added
  @sides[@symmetry.original(line.edge.reversed())] = added
}

fn Window.split(edit self, edge: Edge, at: Node) {
  claim every part, side in @sides {
    (old @sides).get(part) == side or (old @sides).get(@symmetry.original(edge)) == side
  }

  // There's nothing to split outside the rim, or if this is a copy of the side that was just split.
  side = @sides.swap_remove(@symmetry.original(edge)) else return

  // A line that crosses a mirror gets the node's reflection too.
  stops = @symmetry.moves()
    .filter(move => @symmetry.moved_edge(edge, move).undirected() == edge.undirected())
    .map(move => @symmetry.moved_node(at, move))
  for part in @symmetry.split(edge, stops) { @sides[@symmetry.original(part)] = side }
}

// Removes each line that has the same piece on both sides, since a score can't stop partway across
// the glass.
pub fn Window.remove_loose_lines(edit self) {
  for piece in @original_pieces() {
    edges = Set.of(piece.edges())
    for edge in edges {
      if edges.has(edge.reversed()) { @sides.swap_remove(@symmetry.original(edge)) }
    }
  }
}

// The same, but it keeps an added line that ties a hole to the rest of its piece, since a second
// line may yet open the hole.
pub fn Window.remove_loose_lines_but_ties(edit self) {
  added = @sides.filter((_, side) => side.is_added)
  @remove_loose_lines()

  nodes = @original_nodes()
  for edge, side in added {
    is_held = [edge.from, edge.to].all(end => nodes.has(@symmetry.original_node(end)))
    if is_held { @sides[edge] = side }
  }
}
