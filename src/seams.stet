// Makes the cuts that the hobbyist asks for along the seams.
import ./cuts { Cut }
import ./cutter
import ./design { Design, Mistake, SeamCut, cut_reach }
import ./flaws { Limits }
import ./network { weld_distance }
import ./symmetry { Edge }
import ./window { Window }

table Refusal | reason: Str {
  on_lead     | "its point is within 0.1 mm of a drawn lead"
  loose       | "it would have the same piece on both sides"
}

// The window with the hobbyist's cuts and then the cutter's lines, and a warning for each cut
// that's left out.
pub fn cut_window(design: Design, limits: Limits) -> (Window, List<Mistake>) {
  drawn = Window.new(design)
  asked = stretches(drawn, design.cuts)

  // The sort keeps the order of the design's lines from mattering.
  var wanted = Set.of(asked.filter_map(stretch => stretch)).keys().sorted()
  loop {
    var window = drawn
    make_cuts(edit window, wanted)
    window.remove_loose_lines_but_ties()
    cutter.add_lines(edit window, limits)

    // Only now is it known which cuts are loose. Those mustn't leave a part behind, or sway the
    // other lines, so it starts again without them.
    kept = wanted.filter(stretch => is_made(window, stretch))
    if kept.size == wanted.size { return (window, warnings(window, design.cuts, asked)) }
    wanted = kept
  }
}

// The stretch of its seam that each cut stands for, running outward. Copies of a stretch come out
// the same. It's none if the cut's point is on a lead.
fn stretches(drawn: Window, asked: [SeamCut]) -> List<Edge?> {
  (symmetry, leads, nodes) = (drawn.symmetry, drawn.leads(), drawn.original_nodes().keys().sorted())
  asked.map(cut => {
    if leads.any(lead => lead.distance_to(cut.at) <= cut_reach) { return none }

    rim = symmetry.original_node(symmetry.node(cut.seam.end, weld_distance))
    stops = nodes.filter(node => node.is_toward(rim))
    radius = cut.seam.nearest(cut.at).length()
    beyond = try stops.find_where(stop => symmetry.point(stop).length() > radius)
    stretch = Edge { from: stops[beyond - 1], to: stops[beyond] }
    if drawn.has_side(stretch) { none } else { stretch }
  })
}

fn make_cuts(edit window: Window, wanted: [Edge]) {
  if wanted.is_empty() { return }

  pieces = window.pieces()
  for line in wanted {
    middle = window.symmetry.segment(line).at(0.5)
    piece = pieces.first_where(each => each.shape.has(middle)) else panic("a stretch is in glass")
    window.add_line(Cut { line, lands_on: none }, window.glass(piece))
  }
}

// Whether added lines run all along a stretch. It's in parts if other lines have ended on it.
fn is_made(window: Window, stretch: Edge) -> Bool {
  stops = window.original_nodes()
    .filter(node => node.is_toward(stretch.to) and stretch.from < node < stretch.to)
  window.symmetry.split(stretch, stops.keys()).all(part => window.is_added(part))
}

fn warnings(window: Window, asked: [SeamCut], lines: [Edge?]) -> List<Mistake> {
  var found = List<Mistake>()
  for at, cut in asked {
    if lines[at] is some(stretch) and is_made(window, stretch) { continue }
    refusal: Refusal = if lines[at] is none { :on_lead } else { :loose }
    found.push(Mistake { line: cut.line, message: "this cut isn't made, since {refusal.reason}" })
  }

  found
}
