import ./design
import ./flaws { Limits }
import ./shapes
import ./window { Window }

// The line for the first flaw in the smallest flawed piece, as its two ends and how many parts it
// leaves.
fn first_line(text: Str, limits: Limits = Limits {}) -> Text {
  window = Window.new(design.parse("radius 200 background ivory {text}"))
  piece = window.original_pieces().first_where(each => flaws.find(each.shape, limits).size > 0)
    else panic("a piece has a flaw")
  own_moves = piece.own_moves(window.symmetry)
  work = Workpiece.new(window.symmetry, limits, piece, own_moves, window.junctions())
  bench = Bench.for_round_curves(work)
  var guard = PieceGuard.new(work, bench.flaws)
  division = bench.best_division(bench.flaws[0], edit guard, best => best) else return "none"
  segment = window.symmetry.segment(division.line.edge)
  ends = [segment.start, segment.end].map(shapes.rounded).sorted()
  "{ends.join(" to ")} leaves {division.parts.size}"
}

const notched = "repeat 4 polygon red 20,20 80,20 80,70 50,40 20,70"

test "a notch gets a line straight across to the other side" {
  expect first_line(notched) == "50,20 to 50,40 leaves 2"
}

test "one line joins two notches that face each other" {
  expect first_line("repeat 4 polygon red 20,20 54,40 80,20 80,80 50,60 20,80")
    == "50,60 to 54,40 leaves 2"
}

test "a line ends on a junction that it would otherwise just miss" {
  expect first_line("{notched} polygon blue 53,20 80,20 80,5") == "50,40 to 53,20 leaves 2"
}

test "no line is longer than the limit" {
  expect first_line(notched, Limits { longest: 20.1 }) == "50,20 to 50,40 leaves 2"
  expect first_line(notched, Limits { longest: 19.9 }) == "none"
}

test "no line leaves a piece that's too thin" {
  expect first_line("repeat 4 polygon red 20,20 27,20 27,26 23.5,25 20,26") == "none"
}

// Two squares, and a bar between them that's 2 mm wide.
fn dumbbell(bar: Int, left_side: Str = "") -> Text {
  (from, to) = (70 + bar, 90 + bar)
  "repeat 4 polygon red 50,20 {to},20 {to},40 {from},40 {from},22 70,22 70,40 50,40 {left_side}"
}

test "a neck gets a line across it only if that leaves no tail" {
  expect first_line(dumbbell(15), Limits { longest: 2.1 }).ends_with("leaves 2")
  expect first_line(dumbbell(60), Limits { longest: 2.1 }) == "none"
}

test "a piece that has a tail may be divided so that it has another" {
  expect first_line(dumbbell(60, "50,24 5,20"), Limits { longest: 2.1 }).ends_with("leaves 2")
}

test "a line in a symmetrical piece is tried with its copies" {
  expect first_line("repeat 5 mirrored polygon red 0,0 30@0 80@36") == "0,0 to 0,30 leaves 5"
}
