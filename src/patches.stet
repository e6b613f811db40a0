// A piece with thousands of holes is too large to try every line on. So its lines are chosen on
// patches, each of which has one hole and its neighbors.
import ./flaws { Flaw, Limits }
import ./geometry { Bounds, point, rounding_error }
import ./regions { Region }
import ./shape { Shape }
import ./symmetry { Node, Symmetry }
import ./workpiece { Workpiece }

// With no more holes than this, a patch would have most of the piece.
const few_holes = 20

// A piece with more is mended in patches if it would take over this much work as a whole, which is
// about ten seconds. A test passes less, so that a small design will do.
pub const usual_budget = 10_000_000

// A patch goes this many times the neck limit beyond its lines, so that it has all of any tail that
// they make.
const margin = 6.0

// `hole` is the outline in `work` that the patch is for. Its limits keep its lines in the patch.
pub type Patch { pub readonly work: Workpiece, hole: Size }

// One copy of each hole, as its position in the piece's loops, if the piece is crowded. The
// smallest come first, so that they're joined into long strings as late as can be.
pub fn crowded_holes(symmetry: Symmetry, piece: Region, budget: Int) -> List<Int> {
  if piece.loops.size - 1 <= few_holes { return [] }

  // Each trial looks at every corner, and the trials are in step with those that aren't copies.
  corners = piece.loops.sum(nodes => nodes.size)
  if corners * corners / piece.own_moves(symmetry).size <= budget { return [] }

  // Of a string's copies, the one that's most nearly upright has the fewest holes in its bounds.
  var seen = Set<HoleId>()
  List
    .filled_by(piece.loops.size - 1, at => at + 1)
    .sorted_by(hole => (piece.loops[hole].size, Bounds.of(piece.shape.outlines[hole]).size().x))
    .filter(hole => seen.add(HoleId.of(symmetry, piece.loops[hole])))
}

// The same for a hole and its copies, until a line ends on it.
pub data HoleId { least: Node, corners: Int }

pub fn HoleId.of(symmetry: Symmetry, nodes: [Node]) -> HoleId {
  least = nodes.map(node => symmetry.original_node(node)).min() else panic("a hole has nodes")
  HoleId { least, corners: nodes.size }
}

// Its lines can be twice as long as the holes would be apart if they were evenly spread.
pub fn Patch.round(
  symmetry: Symmetry,
  piece: Region,
  hole: Int,
  limits: Limits,
  junctions: Set<Node>,
) -> Patch {
  outlines = piece.shape.outlines
  spacing = (piece.shape.area() / F64(outlines.size)).sqrt()
  longest = min(limits.longest, 2.0 * spacing)
  reach = longest + margin * limits.neck
  near = Bounds.of(outlines[hole]).grown(reach)
  kept = List.filled_by(outlines.size, at => at).filter(at => {
    Bounds.of(outlines[at]).overlaps(near)
      and geometry.sides(outlines[at]).any(side => side.bounds().overlaps(near))
  })

  var loops = kept.map(at => piece.loops[at])
  if kept[0] != 0 {
    held = Bounds.of(kept.flat_map(at => outlines[at]))
    loops.insert(0, frame(symmetry, held.grown(reach)))
  }

  shape = Shape { outlines: loops.map(nodes => nodes.map(node => symmetry.point(node))) }
  own_moves = piece.own_moves(symmetry)
  Patch {
    hole: loops.find(piece.loops[hole]) else panic("the hole is near itself"),
    work: Workpiece.new(
      symmetry,
      Limits { ..limits, longest },
      Region { shape, loops },
      own_moves,
      junctions,
    ),
  }
}

// Only the flaws of its own hole are mended on a patch, since the others may be near its edge.
pub fn Patch.is_for(self, flaw: Flaw) -> Bool { flaw.starts.first()?.outline == @hole }

// This stands in for the outside of the piece, if that's out of reach.
fn frame(symmetry: Symmetry, bounds: Bounds) -> List<Node> {
  Bounds { low, high } = bounds
  [low, point(high.x, low.y), high, point(low.x, high.y)].map(
    at => symmetry.node(at, rounding_error)
  )
}
