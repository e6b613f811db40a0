// The finished window, with every piece in its place.
import ./design { Design, Glass }
import ./flaws { Limits }
import ./pieces { Flag, Piece }
import ./window { Window }

pub data Placed { piece: Piece, glass: Glass }

pub type Plan {
  pub readonly radius: F64,
  pub readonly pieces: List<Placed>,
  pub readonly unseen_lines: List<Int>,  // The design's lines whose polygons don't show.
}

pub fn Plan.new(design: Design, limits: Limits) -> Plan {
  window = Window.new(design)
  symmetry = design.symmetry
  var placed = List<Placed>()
  for original in window.original_pieces() {
    glass = design.glasses[window.glass(original)]
    other_flaws = flaws.find(original.shape, limits).filter(flaw => flaw.kind != :corner)
    for move in original.placements(symmetry) {
      flags =
        other_flaws.map(flaw => Flag { kind: flaw.kind, at: symmetry.moved_point(flaw.at, move) })
      piece = Piece.new(original.moved_shape(symmetry, move), limits.corner, flags)
      placed.push(Placed { piece, glass })
    }
  }

  unseen_lines = window.unseen_polygons.map(at => design.polygons[at].line)
  Plan { radius: design.radius, pieces: placed, unseen_lines }
}
