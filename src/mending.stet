// Adds lines to a window until no flaw is left that a line can mend.
import ./bench { Bench, Division }
import ./flaws { Flaw, Limits }
import ./geometry { Point }
import ./patches { HoleId, Patch }
import ./regions { Region }
import ./shape { Shape }
import ./symmetry { Edge, Node, Symmetry }
import ./window { Line, Window }
import ./workpiece { Workpiece }

// The bench looks for tails in the parts that a line leaves. But they're measured roughly, so a
// copy of a part, or a piece with a new node, may get another answer. So the finished pieces are
// measured too, just as they will be for their flags. If one has gained a tail, it starts again,
// and does that after every line, which is too slow to do always.
pub fn add_lines(edit window: Window, limits: Limits) {
  before = window
  lines = mend(edit window, limits, none)
  found = tailed_spots(window, lines, limits)
  if found.is_empty() { return }

  tailed = tailed_shapes(before, limits)
  if are_within(found, tailed) { return }

  window = before
  _ = mend(edit window, limits, tailed)
}

// A point in each piece that has a tail, and that one of these lines ends on.
fn tailed_spots(window: Window, lines: [Edge], limits: Limits) -> List<Point> {
  if lines.is_empty() { return [] }

  symmetry = window.symmetry
  ends =
    Set.of(lines.flat_map(line => [line.from, line.to]).map(end => symmetry.original_node(end)))
  window.original_pieces()
    .filter(piece => piece.edges().any(edge => ends.has(symmetry.original_node(edge.from))))
    .filter(piece => flaws.has_tail(piece.shape, limits))
    .map(piece => piece.shape.deepest_spot().at)
}

// Every copy of each piece that has a tail.
fn tailed_shapes(window: Window, limits: Limits) -> List<Shape> {
  window.original_pieces().filter(piece => flaws.has_tail(piece.shape, limits)).flat_map(piece => {
    piece.placements(window.symmetry).map(move => piece.moved_shape(window.symmetry, move))
  })
}

fn are_within(spots: [Point], shapes: [Shape]) -> Bool {
  spots.all(at => shapes.any(shape => shape.has(at)))
}

// Returns one copy of each line that it added. If it's given `tailed`, it makes sure that no other
// glass gains a tail. This ends, because each line either ties a hole to the rest of its piece, or
// divides the piece into parts that are no thinner than the limit.
fn mend(edit window: Window, limits: Limits, tailed: List<Shape>?) -> List<Edge> {
  var lines = List<Edge>()
  loop {
    more = divide_each_piece(edit window, limits, tailed)
    if more.is_empty() { break }
    lines.append(more)
  }

  // A hole that got its first line may have had no room for a second.
  window.remove_loose_lines()
  lines
}

fn divide_each_piece(edit window: Window, limits: Limits, tailed: List<Shape>?) -> List<Edge> {
  var waiting = window.original_pieces().reversed(), lines = List<Edge>()
  var search = Search { symmetry: window.symmetry, limits, junctions: window.junctions() }
  while waiting.pop() is some(piece) {
    // If a neighbor's line has ended on this piece, it has a new node, and waits for the next
    // round.
    if not window.has_piece(piece) { continue }

    glass = window.glass(piece)
    division = search.next_division(piece, line => {
      shapes = tailed else return true
      var finished = copy window
      finished.add_line(line, glass)
      finished.remove_loose_lines()
      are_within(tailed_spots(finished, [line.edge], limits), shapes)
    }) else continue

    window.add_line(division.line, glass)
    for edge in window.symmetry.copies(division.line.edge) {
      search.junctions.extend([edge.from, edge.to])
    }

    lines.push(division.line.edge)

    var seen = Set<Edge>()
    waiting.append(division.parts.filter(part => seen.add(window.identity(part))))
  }

  lines
}

// One round's search for lines. A line is tried along with its copies, so where none helped, none
// would help at a copy of that flaw or hole either.
type Search {
  symmetry: Symmetry,
  limits: Limits,
  junctions: Set<Node>,
  stuck_sites: Set<List<Node>> = Set(),
  stuck_holes: Set<HoleId> = Set(),  // Those that no line in their own patch helped.
}

fn Search.next_division(edit self, piece: Region, allows: fn(Line) -> Bool) -> Division? {
  for hole in patches.crowded_holes(@symmetry, piece, @limits) {
    id = HoleId.of(@symmetry, piece.loops[hole])
    if @stuck_holes.has(id) { continue }
    if @division_near(piece, hole, allows) is some(division) { return division }
    @stuck_holes.add(id)
  }

  whole = Workpiece.new(@symmetry, @limits, piece, piece.own_moves(@symmetry), @junctions)
  first_division(whole, _ => true, edit @stuck_sites, allows)
}

// The line is chosen on a patch, which can't tell what parts it leaves of the whole piece.
fn Search.division_near(self, piece: Region, hole: Int, allows: fn(Line) -> Bool) -> Division? {
  patch = Patch.round(@symmetry, piece, hole, @limits, @junctions)
  var stuck = Set<List<Node>>(), parts = List<Region>()
  chosen = try first_division(patch.work, flaw => patch.is_for(flaw), edit stuck, line => {
    parts = bench.divide(@symmetry, piece, line, patch.work.own_moves)
    parts.all(part => part.shape.has_room(@limits.neck)) and allows(line)
  })

  Division { line: chosen.line, parts }
}

// The best line for the first wanted flaw that has one. `stuck` has the sites where none helped.
fn first_division(
  work: Workpiece,
  is_wanted: fn(Flaw) -> Bool,
  edit stuck: Set<List<Node>>,
  allows: fn(Line) -> Bool,
) -> Division? {
  var bench = Bench.new(work)
  if mend_a_flaw(edit bench, is_wanted, edit stuck, allows) is some(division) { return division }
  bench.count_whole_curves()
  mend_a_flaw(edit bench, is_wanted, edit stuck, allows)
}

fn mend_a_flaw(
  edit bench: Bench,
  is_wanted: fn(Flaw) -> Bool,
  edit stuck: Set<List<Node>>,
  allows: fn(Line) -> Bool,
) -> Division? {
  if bench.flaws.is_empty() or not bench.work.has_room() { return none }

  for flaw in bench.flaws_to_mend() {
    if not is_wanted(flaw) { continue }
    site = bench.work.site(flaw)
    if stuck.has(site) { continue }
    if bench.best_division(flaw, allows) is some(division) { return division }
    stuck.add(site)
  }

  none
}
