// Adds lines to a window until no flaw is left that a line can mend.
import ./cuts { Bench, Division }
import ./flaws { Limits }
import ./symmetry { Edge, Node }
import ./window { Window }

// This ends, because each cut either ties a hole to the rest of its piece, or divides the piece
// into parts that are no thinner than the limit.
pub fn add_lines(edit window: Window, limits: Limits) {
  while cut_each_piece(edit window, limits) {}

  // A hole that got its first cut may have had no room for a second.
  window.remove_loose_lines()
}

// Returns whether it made any cut.
fn cut_each_piece(edit window: Window, limits: Limits) -> Bool {
  var waiting = window.original_pieces().reversed(), stuck = Set<List<Node>>(), has_cut = false
  var junctions = window.junctions()
  while waiting.pop() is some(piece) {
    // If a neighbor's cut has ended on this piece, it has a new node, and waits for the next round.
    if not window.has_piece(piece) { continue }

    bench = Bench.new(window.symmetry, limits, piece, junctions)
    division = first_division(bench, edit stuck) else continue
    window.add_line(division.cut, window.glass(piece))
    for line in window.symmetry.copies(division.cut.line) { junctions.extend([line.from, line.to]) }
    has_cut = true

    var seen = Set<Edge>()
    waiting.append(division.parts.filter(part => seen.add(window.identity(part))))
  }

  has_cut
}

fn first_division(take bench: Bench, edit stuck: Set<List<Node>>) -> Division? {
  if mend_a_flaw(edit bench, edit stuck) is some(division) { return division }
  bench.count_whole_bays()
  mend_a_flaw(edit bench, edit stuck)
}

// `stuck` has the sites where no cut helped earlier in this round. A cut is tried along with its
// copies, so it wouldn't help at a copy of such a flaw either.
fn mend_a_flaw(edit bench: Bench, edit stuck: Set<List<Node>>) -> Division? {
  if bench.flaws.is_empty() or not bench.has_room() { return none }

  for flaw in bench.flaws.sorted_by(each => (Int(each.kind), -each.severity)) {
    site = bench.site(flaw)
    if stuck.has(site) { continue }
    if bench.best_division(flaw) is some(division) { return division }
    stuck.add(site)
  }

  none
}
