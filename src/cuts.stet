// Makes the cuts that the hobbyist asks for along the seams.
//
// There are two questions about a cut in a mended window, and their answers differ if the cut was
// refused or removed, and the program then ran a longer line of its own along the same seam.
// - `has_own_line` asks whether the cut itself lasted, which decides whether to start again without
//   it. It goes by nodes, so that the longer line doesn't count.
// - `Finished.shows` asks whether the hobbyist will see a lead there, which decides the warning. It
//   goes by distance, since the longer line may have no node at the cut's ends.
import ./design { Cut, Design, Mistake, cut_reach }
import ./flaws { Limits }
import ./geometry { Segment }
import ./mending
import ./network { weld_distance }
import ./patches
import ./regions { Region }
import ./shape { Shape }
import ./symmetry { Edge, Node, Symmetry }
import ./window { Line, Window }

// A line that's within this many millimeters of a seam is on it.
const slip = 0.000_1

table Refusal | reason: Str {
  on_lead     | "its point is within 0.1 mm of a drawn lead"
  loose       | "it would have the same piece on both sides"
  too_thin    | "it would leave a piece that's too thin"
  tail        | "it would give a thin tail to a piece that has none"
}

// A cut, and the stretch of seam that it stands for in the window as it was drawn. That's none if
// its point is on a lead.
data Request { cut: Cut, stretch: Edge? }

// The window with the hobbyist's cuts and then the program's lines, and a warning for each cut
// that's left out.
pub fn cut_window(
  design: Design,
  limits: Limits,
  budget: Int = patches.usual_budget,
) -> (Window, List<Mistake>) {
  claim if succeeds { result.0.symmetry == design.symmetry }

  drawn = Window.new(design)
  if design.cuts.is_empty() { return (mended(drawn, limits, budget), []) }

  leads = DrawnLeads.of(drawn)
  requests = design.cuts.map(cut => Request { cut, stretch: leads.stretch(cut) })

  // The sort keeps the order of the design's lines from mattering.
  var wanted = Set.of(requests.filter_map(request => request.stretch)).keys().sorted()
  loop {
    var with_cuts = drawn
    refused = make_cuts(edit with_cuts, wanted, limits)
    window = mended(with_cuts, limits, budget)

    // Only now is it known which cuts are loose. Those mustn't leave a part behind, or sway the
    // other lines, so it starts again without them.
    kept = wanted.filter(stretch => refused.has(stretch) or has_own_line(window, stretch))
    if kept.size == wanted.size {
      return (window, warnings(Finished.of(window), requests, refused))
    }

    wanted = kept
  }
}

fn mended(take window: Window, limits: Limits, budget: Int) -> Window {
  claim result.symmetry == old window.symmetry

  window.remove_loose_lines_but_ties()
  mending.add_lines(edit window, limits, budget)
  window
}

// What a cut can end at. `window` has no added lines, and `nodes` run outward.
type DrawnLeads { window: Window, lines: List<Segment>, nodes: List<Node> }

fn DrawnLeads.of(any_window: Window) -> DrawnLeads {
  window = any_window.without_added_lines()
  DrawnLeads { lines: window.leads(), nodes: window.original_nodes().keys().sorted(), window }
}

// The stretch of its seam that a cut stands for, running outward. Copies of a stretch come out the
// same. It's none if the cut's point is on a lead.
fn DrawnLeads.stretch(self, cut: Cut) -> Edge? {
  if @lines.any(lead => lead.distance_to(cut.at) <= cut_reach) { return none }

  symmetry = @window.symmetry
  rim = symmetry.original_node(symmetry.node(cut.seam.end, weld_distance))
  stops = @nodes.filter(node => node.is_toward(rim))
  radius = cut.seam.nearest(cut.at).length()
  beyond = try stops.find_where(stop => symmetry.point(stop).length() > radius)
  stretch = Edge { from: stops[beyond - 1], to: stops[beyond] }
  if @window.has_side(stretch) { none } else { stretch }
}

// Makes each cut in turn, unless it would spoil the glass. It returns those that it refused.
fn make_cuts(edit window: Window, wanted: [Edge], limits: Limits) -> Map<Edge, Refusal> {
  var refused = Map<Edge, Refusal>()
  if wanted.is_empty() { return refused }

  pieces = window.pieces()
  for _, group in wanted.group_by(each => window.identity(piece_round(window, pieces, each))) {
    piece = piece_round(window, pieces, group[0])
    glass = window.glass(piece)
    var divided = window.only(piece)
    had_tail = parts(divided).any(part => flaws.has_tail(part, limits))
    for stretch in group {
      line = Line { edge: stretch, lands_on: none }
      var trial = divided
      trial.add_line(line, glass)
      if harm(parts(trial), had_tail, limits) is some(refusal) {
        refused[stretch] = refusal
      } else {
        divided = trial
        window.add_line(line, glass)
      }
    }
  }

  refused
}

fn piece_round(window: Window, pieces: [Region], stretch: Edge) -> Region {
  middle = window.symmetry.segment(stretch).at(0.5)
  pieces.first_where(piece => piece.shape.has(middle)) else panic("a stretch runs through glass")
}

// The shapes that would be left to mend.
fn parts(take window: Window) -> List<Shape> {
  window.remove_loose_lines_but_ties()
  window.original_pieces().map(piece => piece.shape)
}

// No later line could mend either of these, so no added line may cause them. first_tails.stet keeps
// the program's own lines from giving a tail.
fn harm(shapes: [Shape], had_tail: Bool, limits: Limits) -> Refusal? {
  if not shapes.all(part => part.has_room(limits.neck)) { return :too_thin }
  if not had_tail and shapes.any(part => flaws.has_tail(part, limits)) { :tail } else { none }
}

// Whether a cut still has its own line, from node to node. It's in parts if others have ended on
// it.
fn has_own_line(window: Window, stretch: Edge) -> Bool {
  stops = window.original_nodes()
    .filter(node => node.is_toward(stretch.to) and stretch.from < node < stretch.to)
  window.symmetry.split(stretch, stops.keys()).all(part => window.is_added(part))
}

// The leads of a finished window. `added` has the added lines all round it, whoever chose them.
type Finished { symmetry: Symmetry, drawn: DrawnLeads, added: List<Segment> }

fn Finished.of(window: Window) -> Finished {
  edges = window.added_lines().filter(edge => edge == edge.undirected())
  Finished {
    symmetry: window.symmetry,
    drawn: DrawnLeads.of(window),
    added: edges.map(edge => window.symmetry.segment(edge)),
  }
}

// A cut's point may be on a loose lead, which isn't in the picture to give a reason. Then the cut
// stands for its stretch between the drawn leads that are left.
fn Finished.shows(self, request: Request) -> Bool {
  (request.stretch else @drawn.stretch(request.cut)) is some(stretch) and @covers(stretch)
}

// Whether added lines run all along a stretch. It may be in parts, or be part of a longer line.
fn Finished.covers(self, stretch: Edge) -> Bool {
  seam = @symmetry.segment(stretch)
  shared = @added
    .filter(line => seam.offset(line.start).abs() < slip and seam.offset(line.end).abs() < slip)
    .sum(line => geometry.distance(seam.nearest(line.start), seam.nearest(line.end)))
  shared > seam.length() - slip
}

fn warnings(finished: Finished, requests: [Request], refused: Map<Edge, Refusal>) -> List<Mistake> {
  // Every cut is in the finished window, or has a warning.
  claim every request in requests {
    finished.shows(request) or any warning in result { warning.line == request.cut.line }
  }

  // No warning is for a cut that's there.
  claim every warning in result {
    any request in requests {
      warning.line == request.cut.line and not finished.shows(request)
    }
  }

  var found = List<Mistake>()
  for request in requests {
    if finished.shows(request) { continue }

    refusal: Refusal = match request.stretch {
      some(stretch) => refused.get(stretch) else :loose
      none => :on_lead
    }

    message = "this cut isn't made, since {refusal.reason}"
    found.push(Mistake { line: request.cut.line, message })
  }

  found
}
