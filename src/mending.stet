// Adds lines to a window until no flaw is left that a line can mend.
import ./bench { Bench, Division }
import ./design { GlassId }
import ./first_tails { PieceGuard, WindowGuard }
import ./flaws { Flaw, Limits }
import ./patches { HoleId, Patch }
import ./regions { Region }
import ./symmetry { Edge, Node, Symmetry }
import ./window { Line, Window }
import ./workpiece { Workpiece }

// Mends the window with the program's own lines, none of which gives a piece its first tail.
// `budget` is the most work to spend on a whole piece, before it's mended in patches.
pub fn add_lines(edit window: Window, limits: Limits, budget: Int = patches.usual_budget) {
  before = window
  var guard = WindowGuard.new(before, limits)
  lines = mend(edit window, limits, budget, (_, _, _) => true)
  if not guard.sees_new_tail(window, lines) { return }

  // That's rare. It starts again, and asks the guard about each line, which is much slower.
  window = before
  _ = mend(edit window, limits, budget, (so_far, line, glass) => guard.allows(so_far, line, glass))
}

// Adds only the lines that the caller allows, and returns one copy of each. This ends, because each
// line either ties a hole to the rest of its piece, or divides the piece into parts that are no
// thinner than the limit.
fn mend(
  edit window: Window,
  limits: Limits,
  budget: Int,
  allows: fn(Window, Line, GlassId) -> Bool,
) -> List<Edge> {
  var lines = List<Edge>()
  loop {
    more = divide_each_piece(edit window, limits, budget, allows)
    if more.is_empty() { break }
    lines.append(more)
  }

  // A hole that got its first line may have had no room for a second.
  window.remove_loose_lines()
  lines
}

fn divide_each_piece(
  edit window: Window,
  limits: Limits,
  budget: Int,
  allows: fn(Window, Line, GlassId) -> Bool,
) -> List<Edge> {
  var waiting = window.original_pieces().reversed(), lines = List<Edge>()
  var search = Search { symmetry: window.symmetry, limits, budget, junctions: window.junctions() }
  while waiting.pop() is some(piece) {
    // If a neighbor's line has ended on this piece, it has a new node, and waits for the next
    // round.
    if not window.has_piece(piece) { continue }

    glass = window.glass(piece)
    division = search.next_division(piece, line => allows(window, line, glass)) else continue
    window.add_line(division.line, glass)
    for edge in window.symmetry.copies(division.line.edge) {
      search.junctions.extend([edge.from, edge.to])
    }

    lines.push(division.line.edge)

    var seen = Set<Edge>()
    waiting.append(division.parts.filter(part => seen.add(window.identity(part))))
  }

  lines
}

// One round's search for lines. A line is tried along with its copies, so where none helped, none
// would help at a copy of that flaw or hole either.
type Search {
  symmetry: Symmetry,
  limits: Limits,
  budget: Int,
  junctions: Set<Node>,
  stuck_sites: Set<List<Node>> = Set(),
  stuck_holes: Set<HoleId> = Set(),  // Those that no line in their own patch helped.
}

fn Search.next_division(edit self, piece: Region, allows: fn(Line) -> Bool) -> Division? {
  for hole in patches.crowded_holes(@symmetry, piece, @budget) {
    id = HoleId.of(@symmetry, piece.loops[hole])
    if @stuck_holes.has(id) { continue }
    if @division_near(piece, hole, allows) is some(division) { return division }
    @stuck_holes.add(id)
  }

  whole = Workpiece.new(@symmetry, @limits, piece, piece.own_moves(@symmetry), @junctions)
  first_division(whole, _ => true, edit @stuck_sites, division => {
    if allows(division.line) { division } else { none }
  })
}

// The line is chosen on a patch, which can't tell what parts it leaves of the whole piece.
fn Search.division_near(self, piece: Region, hole: Int, allows: fn(Line) -> Bool) -> Division? {
  patch = Patch.round(@symmetry, piece, hole, @limits, @junctions)
  var stuck = Set<List<Node>>()
  first_division(patch.work, flaw => patch.is_for(flaw), edit stuck, on_patch => {
    division = Division.new(@symmetry, piece, on_patch.line, patch.work.own_moves)
    if division.leaves_room(@limits.neck) and allows(division.line) { division } else { none }
  })
}

// The best line for the first wanted flaw that has one. `stuck` has the sites where none helped.
fn first_division(
  work: Workpiece,
  is_wanted: fn(Flaw) -> Bool,
  edit stuck: Set<List<Node>>,
  accept: fn(Division) -> Division?,
) -> Division? {
  round = Bench.for_round_curves(work)
  var guard = PieceGuard.new(work, round.flaws)
  mend_a_flaw(round, edit guard, is_wanted, edit stuck, accept)
    else mend_a_flaw(round.for_whole_curves(), edit guard, is_wanted, edit stuck, accept)
}

fn mend_a_flaw(
  bench: Bench,
  edit guard: PieceGuard,
  is_wanted: fn(Flaw) -> Bool,
  edit stuck: Set<List<Node>>,
  accept: fn(Division) -> Division?,
) -> Division? {
  if bench.flaws.is_empty() or not bench.work.has_room() { return none }

  for flaw in bench.flaws_to_mend() {
    if not is_wanted(flaw) { continue }
    site = bench.work.site(flaw)
    if stuck.has(site) { continue }
    if bench.best_division(flaw, edit guard, accept) is some(division) { return division }
    stuck.add(site)
  }

  none
}
