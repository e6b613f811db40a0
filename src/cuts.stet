// Makes the cuts that the hobbyist asks for along the seams.
import ./design { Cut, Design, Mistake, cut_reach }
import ./flaws { Limits }
import ./geometry { Segment }
import ./mending
import ./network { weld_distance }
import ./patches
import ./regions { Region }
import ./shape { Shape }
import ./symmetry { Edge, Symmetry }
import ./window { Line, Window }

// A line that's within this many millimeters of a seam is on it.
const slip = 0.000_1

table Refusal | reason: Str {
  on_lead     | "its point is within 0.1 mm of a drawn lead"
  loose       | "it would have the same piece on both sides"
  too_thin    | "it would leave a piece that's too thin"
  tail        | "it would give a thin tail to a piece that has none"
}

// The window with the hobbyist's cuts and then the program's lines, and a warning for each cut
// that's left out.
pub fn cut_window(
  design: Design,
  limits: Limits,
  budget: Int = patches.usual_budget,
) -> (Window, List<Mistake>) {
  claim if succeeds { result.0.symmetry == design.symmetry }

  drawn = Window.new(design)
  asked = stretches(drawn, design.cuts)

  // The sort keeps the order of the design's lines from mattering.
  var wanted = Set.of(asked.filter_map(stretch => stretch)).keys().sorted()
  loop {
    var window = drawn
    refused = make_cuts(edit window, wanted, limits)
    window.remove_loose_lines_but_ties()
    mending.add_lines(edit window, limits, budget)

    // Only now is it known which cuts are loose. Those mustn't leave a part behind, or sway the
    // other lines, so it starts again without them.
    kept = wanted.filter(stretch => refused.has(stretch) or is_kept(window, stretch))
    if kept.size == wanted.size {
      shown = stretches(window.without_added_lines(), design.cuts)
      return (window, warnings(AddedLeads.of(window), design.cuts, asked, shown, refused))
    }

    wanted = kept
  }
}

// The stretch of its seam that each cut stands for, running outward. Copies of a stretch come out
// the same. It's none if the cut's point is on a lead.
fn stretches(drawn: Window, asked: [Cut]) -> List<Edge?> {
  if asked.is_empty() { return [] }

  (symmetry, leads, nodes) = (drawn.symmetry, drawn.leads(), drawn.original_nodes().keys().sorted())
  asked.map(cut => {
    if leads.any(lead => lead.distance_to(cut.at) <= cut_reach) { return none }

    rim = symmetry.original_node(symmetry.node(cut.seam.end, weld_distance))
    stops = nodes.filter(node => node.is_toward(rim))
    radius = cut.seam.nearest(cut.at).length()
    beyond = try stops.find_where(stop => symmetry.point(stop).length() > radius)
    stretch = Edge { from: stops[beyond - 1], to: stops[beyond] }
    if drawn.has_side(stretch) { none } else { stretch }
  })
}

// Makes each cut in turn, unless it would spoil the glass. It returns those that it refused.
fn make_cuts(edit window: Window, wanted: [Edge], limits: Limits) -> Map<Edge, Refusal> {
  var refused = Map<Edge, Refusal>()
  if wanted.is_empty() { return refused }

  pieces = window.pieces()
  for _, group in wanted.group_by(each => window.identity(piece_round(window, pieces, each))) {
    piece = piece_round(window, pieces, group[0])
    glass = window.glass(piece)
    var divided = window.only(piece)
    had_tail = parts(divided).any(part => flaws.has_tail(part, limits))
    for stretch in group {
      line = Line { edge: stretch, lands_on: none }
      var trial = divided
      trial.add_line(line, glass)
      if harm(parts(trial), had_tail, limits) is some(refusal) {
        refused[stretch] = refusal
      } else {
        divided = trial
        window.add_line(line, glass)
      }
    }
  }

  refused
}

fn piece_round(window: Window, pieces: [Region], stretch: Edge) -> Region {
  middle = window.symmetry.segment(stretch).at(0.5)
  pieces.first_where(piece => piece.shape.has(middle)) else panic("a stretch runs through glass")
}

// The shapes that would be left to mend.
fn parts(take window: Window) -> List<Shape> {
  window.remove_loose_lines_but_ties()
  window.original_pieces().map(piece => piece.shape)
}

// No later line could mend either of these, so no added line may cause them. first_tails.stet keeps
// the program's own lines from giving a tail.
fn harm(shapes: [Shape], had_tail: Bool, limits: Limits) -> Refusal? {
  if not shapes.all(part => part.has_room(limits.neck)) { return :too_thin }
  if not had_tail and shapes.any(part => flaws.has_tail(part, limits)) { :tail } else { none }
}

// Whether a cut still has its own line, from node to node. It's in parts if others have ended on
// it.
fn is_kept(window: Window, stretch: Edge) -> Bool {
  stops = window.original_nodes()
    .filter(node => node.is_toward(stretch.to) and stretch.from < node < stretch.to)
  window.symmetry.split(stretch, stops.keys()).all(part => window.is_added(part))
}

// The added lines all round a window, whoever chose them.
type AddedLeads { symmetry: Symmetry, lines: List<Segment> }

fn AddedLeads.of(window: Window) -> AddedLeads {
  edges = window.added_lines().filter(edge => edge == edge.undirected())
  AddedLeads { symmetry: window.symmetry, lines: edges.map(edge => window.symmetry.segment(edge)) }
}

// Whether they run all along a stretch. It may be in parts, or be part of a longer line.
fn AddedLeads.cover(self, stretch: Edge) -> Bool {
  seam = @symmetry.segment(stretch)
  shared = @lines
    .filter(line => seam.offset(line.start).abs() < slip and seam.offset(line.end).abs() < slip)
    .sum(line => geometry.distance(seam.nearest(line.start), seam.nearest(line.end)))
  shared > seam.length() - slip
}

// A cut's point may be on a loose lead, which isn't in the picture to give a reason. Then the cut
// stands for its stretch between the leads that are `shown`.
fn is_made(added: AddedLeads, drawn: Edge?, shown: Edge?) -> Bool {
  (drawn else shown) is some(stretch) and added.cover(stretch)
}

// `drawn` and `shown` have each cut's stretch, before and after the loose leads were removed.
fn warnings(
  added: AddedLeads,
  asked: [Cut],
  drawn: [Edge?],
  shown: [Edge?],
  refused: Map<Edge, Refusal>,
) -> List<Mistake> {
  // Every cut is in the finished window, or has a warning.
  claim every at, cut in asked {
    is_made(added, drawn[at], shown[at]) or any warning in result { warning.line == cut.line }
  }

  // No warning is for a cut that's there.
  claim every warning in result {
    any at, cut in asked {
      warning.line == cut.line and not is_made(added, drawn[at], shown[at])
    }
  }

  var found = List<Mistake>()
  for at, cut in asked {
    if is_made(added, drawn[at], shown[at]) { continue }

    refusal: Refusal = match drawn[at] {
      some(stretch) => refused.get(stretch) else :loose
      none => :on_lead
    }

    found.push(Mistake { line: cut.line, message: "this cut isn't made, since {refusal.reason}" })
  }

  found
}
