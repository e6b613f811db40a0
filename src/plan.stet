// The finished window, with every piece in its place.
import ./cutter
import ./design { Design, Glass }
import ./flaws { Limits }
import ./pieces { Flag, Piece }
import ./geometry { Segment }
import ./symmetry { Edge, Symmetry }
import ./window { Window }

pub data Placed { piece: Piece, glass: Glass }

pub type Plan {
  pub readonly radius: F64,
  pub readonly symmetry: Symmetry,
  pub readonly pieces: List<Placed>,
  added: Set<Edge>,                      // Both sides of each added line.
  pub readonly unseen_lines: List<Int>,  // The design's lines whose polygons don't show.
}
  // Every added line is repeated under the window's symmetry.
  claim @symmetry.keeps(@added)

pub fn Plan.new(design: Design, limits: Limits) -> Plan {
  var window = Window.new(design)
  cutter.add_lines(edit window, limits)

  symmetry = window.symmetry
  var placed = List<Placed>()
  for original in window.original_pieces() {
    glass = design.glasses[window.glass(original)]
    other_flaws = flaws.find(original.shape, limits).filter(flaw => flaw.kind != :corner)
    for move in original.placements(symmetry) {
      flags =
        other_flaws.map(flaw => Flag { kind: flaw.kind, at: symmetry.moved_point(flaw.at, move) })
      piece = Piece.new(original.moved_shape(symmetry, move), limits.corner, flags)
      placed.push(Placed { piece, glass })
    }
  }

  unseen_lines = window.unseen_polygons.map(at => design.polygons[at].line)
  Plan {
    radius: design.radius,
    symmetry,
    pieces: placed,
    added: window.added_lines(),
    unseen_lines,
  }
}

pub fn Plan.added_lines(self) -> List<Segment> {
  @added.filter(edge => edge == edge.undirected()).map(edge => @symmetry.segment(edge))
}
