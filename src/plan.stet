// The finished window, with every piece in its place.
import ./design { Design, Glass }
import ./shape { Shape }
import ./window { Window }

pub data Piece { shape: Shape, glass: Glass }

pub type Plan {
  pub readonly radius: F64,
  pub readonly pieces: List<Piece>,
  pub readonly unseen_lines: List<Int>,  // The design's lines whose polygons don't show.
}

pub fn Plan.new(design: Design) -> Plan {
  window = Window.new(design)
  symmetry = design.symmetry
  var pieces = List<Piece>()
  for original in window.original_pieces() {
    glass = design.glasses[window.glass(original)]
    for move in original.placements(symmetry) {
      pieces.push(Piece { shape: original.moved_shape(symmetry, move), glass })
    }
  }

  unseen_lines = window.unseen_polygons.map(at => design.polygons[at].line)
  Plan { radius: design.radius, pieces, unseen_lines }
}
