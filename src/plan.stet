// The finished window, with every piece in its place and counted under its template.
import ./cuts
import ./design { Design, Glass, Mistake }
import ./flaws { Limits }
import ./geometry { Segment }
import ./patches
import ./pieces { Flag, Piece }
import ./regions { Region }
import ./shape { Shape, Spot, Vertex }
import ./symmetry { Edge, Move, Symmetry }
import ./templates { Drawer, Match }
import ./tiling
import ./wedge
import ./window { Window }

// `shape` is face up, and `quantity` includes the pieces that are cut with it face down.
pub data Template { shape: Shape, glass: Glass, quantity: Int }

// `template` is a position in the plan's templates. The user's numbers start at 1.
pub data Placed { piece: Piece, template: Size, is_flipped: Bool, label: Spot }

pub type Plan {
  pub readonly radius: F64,
  pub readonly symmetry: Symmetry,
  pub readonly limits: Limits,
  pub readonly warnings: List<Mistake>,  // For polygons and cuts that don't show as asked.
  pub readonly templates: List<Template> = [],
  pub readonly pieces: List<Placed> = [],
  added: Set<Edge>,  // Both sides of each added line.
}
  // Every added line is repeated under the window's symmetry.
  claim @symmetry.keeps(@added)

  // Every piece's corners were measured against this cutter's limit.
  claim every placed in @pieces { identical(placed.piece.corner_limit, @limits.corner) }

  // The quantities add up to the number of pieces, and each counts the pieces with its number.
  claim @templates.sum(template => template.quantity) == @pieces.size
  claim every placed in @pieces { placed.template < @templates.size }
  claim every at, template in @templates {
    template.quantity == @pieces.count(placed => placed.template == at)
  }

// Only a test changes `budget`, which decides when a piece is mended in patches.
pub fn Plan.new(design: Design, limits: Limits, budget: Int = patches.usual_budget) -> Plan {
  claim if succeeds {
    result.symmetry == design.symmetry and identical(result.limits, limits)
  }

  // The pieces fill the window. That's checked on every call, and it fails if they don't.
  claim if succeeds {
    result.pieces.size > 0 and tiling.find_misfit(design.radius, result.shapes()) is none
  }

  (window, cut_warnings) = cuts.cut_window(design, limits, budget)
  plan = Plan.of(window, design, limits, polygon_warnings(window, design) + cut_warnings)
  if tiling.find_misfit(design.radius, plan.shapes()) is some(misfit) { fail misfit }
  plan
}

// Counts and places the pieces of a window that has all its lines.
fn Plan.of(window: Window, design: Design, limits: Limits, take warnings: List<Mistake>) -> Plan {
  claim result.symmetry == window.symmetry and identical(result.limits, limits)
  claim result.warnings == warnings

  // No added line is left out.
  claim every edge: Edge {
    if window.is_added(edge) { result.added.has(edge) }
  }

  // Nor is any other line put in.
  claim every edge in result.added { window.added_lines().has(edge) }

  var plan = Plan {
    radius: design.radius,
    symmetry: window.symmetry,
    limits,
    warnings,
    added: window.added_lines(),
  }

  // The numbers run outward from the center.
  var drawer = Drawer.new()
  for original in window.original_pieces().sorted_by(piece => piece.shape.centroid().length()) {
    glass = window.glass(original)
    found = drawer.find_or_add(original.shape, glass)
    if found.template == plan.templates.size {
      plan.add_template(original.shape, design.glasses[glass])
    }

    plan.place_copies(original, found, drawer.reflected(found))
  }

  plan
}

fn polygon_warnings(window: Window, design: Design) -> List<Mistake> {
  var found = List<Mistake>()
  for at, polygon in design.polygons {
    problem = if wedge.loses_detail(design, polygon) {
      "loses its detail within {wedge.center_reach(design).round_to(1)} mm of the center"
    } else if window.unseen_polygons.has(at) {
      "is covered, too thin or outside the wedge"
    } else {
      continue
    }

    found.push(Mistake { line: polygon.line, message: "this polygon {problem}" })
  }

  found
}

fn Plan.shapes(self) -> List<Shape> { @pieces.map(placed => placed.piece.shape) }

// `reflected` is the match for the copies that are mirror images.
fn Plan.place_copies(edit self, original: Region, found: Match, reflected: Match) {
  spot = original.shape.label_spot()
  unmended = flaws.find(original.shape, @limits)
  other_flaws = unmended.filter(flaw => flaw.kind != :corner)
    + flaws.find_tails(original.shape, @limits, unmended)
  for move in original.placements(@symmetry) {
    flags =
      other_flaws.map(flaw => Flag { kind: flaw.kind, at: @symmetry.moved_point(flaw.at, move) })
    piece = Piece.new(original.moved_shape(@symmetry, move), @limits.corner, flags)
    Match { template, is_flipped } = if move.is_flipped { reflected } else { found }
    label = Spot { ..spot, at: @symmetry.moved_point(spot.at, move) }
    @place(Placed { piece, template, is_flipped, label })
  }
}

fn Plan.add_template(edit self, shape: Shape, glass: Glass) {
  @templates.push(Template { shape, glass, quantity: 0 })
}

fn Plan.place(edit self, take placed: Placed) {
  proved require identical(placed.piece.corner_limit, @limits.corner)

  @templates[placed.template].quantity += 1
  @pieces.push(placed)
}

// The flags that the picture draws rings for.
pub fn Plan.flags(self) -> List<Flag> {
  // No piece has an inward corner beyond the cutter's limit, unless there's a flag at that point.
  claim every placed in @pieces {
    every vertex: Vertex {
      if placed.piece.shape.has_vertex(vertex)
          and placed.piece.shape.inward_turn(vertex) > @limits.corner + 0.01 {
        any flag in result {
          flag.kind == :corner and identical(flag.at, placed.piece.shape.point(vertex))
        }
      }
    }
  }

  @pieces.flat_map(placed => placed.piece.flags())
}

// The lines that the picture draws and the cut list counts.
pub fn Plan.added_lines(self) -> List<Segment> {
  // It has every copy of every added line, and nothing else.
  claim every edge in @added {
    every move: Move {
      if @symmetry.has_move(move) {
        any line in result { @runs_along(line, @symmetry.moved_edge(edge, move)) }
      }
    }
  }

  claim every line in result {
    any edge in @added { @runs_along(line, edge) }
  }

  Set.of(@added.map(edge => edge.undirected())).map(edge => @symmetry.segment(edge))
}

spec fn Plan.runs_along(self, line: Segment, edge: Edge) -> Bool {
  identical(line, @symmetry.segment(edge)) or identical(line, @symmetry.segment(edge.reversed()))
}

// How many of a template's pieces are cut with it face down.
pub fn Plan.flipped_quantity(self, template: Int) -> Int {
  @pieces.count(placed => placed.template == template and placed.is_flipped)
}

// The millimeters of lead between the pieces, with the added lines and without the rim.
pub fn Plan.lead_length(self) -> F64 { tiling.border_length(@shapes()) }
