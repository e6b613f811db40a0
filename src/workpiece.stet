// The glass that a line is being chosen for, which is a whole piece or a patch of one.
import ./flaws { Flaw, Limits }
import ./regions { Region }
import ./symmetry { Move, Node, Symmetry, center }
import ./window { Line }

pub type Workpiece {
  pub readonly symmetry: Symmetry,
  pub readonly limits: Limits,
  pub readonly region: Region,
  pub readonly own_moves: List<Move>,  // Those that move the whole piece onto itself.
  pub readonly junctions: Set<Node>,   // The region's nodes where three or more lines meet.
  nodes: Set<Node>,
}

pub fn Workpiece.new(
  symmetry: Symmetry,
  limits: Limits,
  take region: Region,
  take own_moves: List<Move>,
  all_junctions: Set<Node>,
) -> Workpiece {
  nodes = Set.of(region.loops.flat_map(each => each))
  junctions = nodes.intersection(all_junctions)
  Workpiece { symmetry, limits, region, own_moves, junctions, nodes }
}

// Each part needs this much room, so no line is worth trying if all the glass hasn't got it.
pub fn Workpiece.has_room(self) -> Bool { @region.shape.has_room(@limits.neck) }

// The nodes that a flaw's lines would start from. It's the same for each copy of the flaw.
pub fn Workpiece.site(self, flaw: Flaw) -> List<Node> {
  flaw.starts.map(start => @symmetry.original_node(@region.node(start))).sorted()
}

// The moves that give the copies of a line that have both ends on this glass.
pub fn Workpiece.moves_for(self, line: Line) -> List<Move> {
  ends = [line.edge.from, line.lands_on?.from else line.edge.to]
  @own_moves.filter(move => {
    ends.all(end => end == center or @nodes.has(@symmetry.moved_node(end, move)))
  })
}
