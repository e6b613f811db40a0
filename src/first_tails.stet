// Keeps the rule that no added line gives a tail to a piece that had none.
//
// Tails are slow to find, so the rule has four guards. The program's own lines meet the first three
// in turn. Each is slower than the one before, and catches what that one misses.
// 1. `PieceGuard.plainly_forbids` is asked of every line that's tried. It looks only at the line's
//    ends, and saves pricing a line that's plainly no good.
// 2. `PieceGuard.forbids` is asked of a line that's about to be chosen. It measures all the parts.
// 3. `WindowGuard` has the last word. Tails are measured roughly, so a copy of a part, or a piece
//    with a new node, may get another answer than the part did. So it measures the finished pieces,
//    just as they will be measured for their flags.
// 4. The hobbyist's cuts aren't chosen, so they meet none of those. `harm` in cuts.stet measures
//    the pieces that each cut leaves, before the program adds any line.
import ./design { GlassId }
import ./flaws { Flaw, Limits }
import ./geometry { Point }
import ./regions { Region }
import ./shape { Shape }
import ./symmetry { Edge }
import ./tails
import ./window { Line, Window }
import ./workpiece { Workpiece }

// Guards one workpiece. `other_flaws` are what `flaws.find` gave for it.
pub type PieceGuard {
  work: read Workpiece,
  other_flaws: [Flaw],
  known_tail: Bool? = none,  // Whether it has a tail, once that's been needed.
}

pub fn PieceGuard.new(work: Workpiece, other_flaws: [Flaw]) -> PieceGuard {
  PieceGuard { work, other_flaws }
}

// The usual way to gain a tail is by a line across a long neck, which then ends in the tail.
pub fn PieceGuard.plainly_forbids(edit self, edge: Edge, parts: [Region]) -> Bool {
  ends_tail = parts.any(part => part.shape.vertices().any(vertex => {
    [edge.from, edge.to].has(part.node(vertex))
      and tails.is_plainly_in_tail(part.shape, vertex, @work.limits.neck)
  }))

  ends_tail and not @has_tail()
}

// Whether a part has a tail, though the workpiece has none. Each part comes with its other flaws.
pub fn PieceGuard.forbids(edit self, parts: [Region], other_flaws: [List<Flaw>]) -> Bool {
  if @known_tail == true { return false }
  for at, part in parts {
    if flaws.find_tails(part.shape, @work.limits, other_flaws[at]).size > 0 {
      return not @has_tail()
    }
  }

  false
}

fn PieceGuard.has_tail(edit self) -> Bool {
  if @known_tail is none {
    @known_tail = flaws.find_tails(@work.region.shape, @work.limits, @other_flaws).size > 0
  }

  @known_tail == true
}

// Guards a whole window, which is `before` until the program adds its lines.
pub type WindowGuard {
  before: read Window,
  limits: Limits,
  known_shapes: List<Shape>? = none,  // Its pieces that have tails, once they've been needed.
}

pub fn WindowGuard.new(before: Window, limits: Limits) -> WindowGuard {
  WindowGuard { before, limits }
}

// Whether a piece that one of these lines ends on has a tail, and came from one that had none.
pub fn WindowGuard.sees_new_tail(edit self, finished: Window, lines: [Edge]) -> Bool {
  if lines.is_empty() { return false }

  symmetry = finished.symmetry
  ends =
    Set.of(lines.flat_map(line => [line.from, line.to]).map(end => symmetry.original_node(end)))
  finished.original_pieces()
    .filter(piece => piece.edges().any(edge => ends.has(symmetry.original_node(edge.from))))
    .filter(piece => flaws.has_tail(piece.shape, @limits))
    .any(piece => not @had_tail_at(piece.shape.deepest_spot().at))
}

// Whether the window would have no new tail, if this line were the last to be added.
pub fn WindowGuard.allows(edit self, window: Window, line: Line, glass: GlassId) -> Bool {
  var finished = copy window
  finished.add_line(line, glass)
  finished.remove_loose_lines()
  not @sees_new_tail(finished, [line.edge])
}

fn WindowGuard.had_tail_at(edit self, at: Point) -> Bool {
  if @known_shapes is none { @known_shapes = tailed_shapes(@before, @limits) }
  @known_shapes is some(shapes) and shapes.any(shape => shape.has(at))
}

// Every copy of each piece that has a tail.
fn tailed_shapes(window: Window, limits: Limits) -> List<Shape> {
  window.original_pieces().filter(piece => flaws.has_tail(piece.shape, limits)).flat_map(piece => {
    piece.placements(window.symmetry).map(move => piece.moved_shape(window.symmetry, move))
  })
}
