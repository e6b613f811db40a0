// What README.md calls too hard to cut, measured plainly and compared with a piece's flags.
import ./flaws { Kind, Limits }
import ./geometry { Point, Segment, point }
import ./pieces { Flag }
import ./ruler { Outlines, is_same }
import ./shapes { points }

pub fn places(flags: [Flag], kind: Kind) -> List<Point> {
  flags.filter(flag => flag.kind == kind).map(flag => flag.at)
}

// These are quick enough to try on every piece.
pub fn expect_corners_and_holes_flagged(outlines: Outlines, flags: [Flag], limits: Limits) {
  corners = places(flags, :corner)
  var inward = List<Point>()
  for outline in outlines {
    for index, at in outline {
      turn = ruler.inward_turn(outline, index)
      if turn > limits.corner + 0.011 { expect corners.any(flag => is_same(flag, at)) }
      if turn > 0.0 { inward.push(at) }
    }
  }

  expect corners.all(flag => inward.any(at => is_same(flag, at)))

  touches_itself = Set.of(outlines[0].map(at => (at.x.bits(), at.y.bits()))).size < outlines[0].size
  holes = places(flags, :hole)
  expect (holes.size > 0) == (outlines.size > 1 or touches_itself)
  expect outlines[1..].all(outline => outline.any(at => holes.any(flag => is_same(flag, at))))
}

// A corner of an outline, and how far it turns inward.
data Bend { at: Point, turn: F64, is_sharp: Bool }

// Some bends in a row, which may go on past the last one to the first.
data Stretch { from: Int, size: Int, turn: F64 }

// The stretch that turns inward the most has one flag, at its middle corner. So has the deepest of
// those that don't overlap it, and so on, while they're deep. There's no other such flag.
pub fn expect_deep_curves_flagged(outlines: Outlines, flags: [Flag]) {
  var curves = places(flags, :deep_curve)
  for outline in outlines {
    bends = bends_of(outline, places(flags, :corner))

    // Where two stretches turn as far, either will do.
    ranked = deep_stretches(bends).sorted_by(stretch => {
      -stretch.turn - if stretch.flag(bends, curves) is none { 0.0 } else { 0.001 }
    })

    var taken = Set<Int>()
    for stretch in ranked {
      if any step in 0..stretch.size { taken.has((stretch.from + step) % bends.size) } { continue }
      for step in 0..stretch.size { taken.add((stretch.from + step) % bends.size) }

      flag = stretch.flag(bends, curves)
      expect flag is not none or stretch.turn < 170.02
      if flag is some(at) { _ = curves.remove(at) }
    }
  }

  expect curves == []
}

fn bends_of(outline: [Point], sharp: [Point]) -> List<Bend> {
  List
    .filled_by(outline.size, index => {
      (at, turn) = (outline[index], ruler.inward_turn(outline, index))
      Bend { at, turn, is_sharp: turn > 0.0 and sharp.any(flag => is_same(flag, at)) }
    })
    .filter(bend => bend.turn.abs() > 0.000_1)
}

// Those with no sharp corner that turn by over 170°. It leaves out any that would turn more with a
// corner added at one end, or without their first few.
fn deep_stretches(bends: [Bend]) -> List<Stretch> {
  deepens = bends.map(bend => bend.turn > 0.0 and not bend.is_sharp)
  var found = List<Stretch>()
  for from in 0..bends.size {
    var turn = 0.0
    for size in 1..=bends.size {
      last = bends[(from + size - 1) % bends.size]
      turn += last.turn
      if last.is_sharp or turn < -0.001 { break }

      can_grow = size < bends.size
        and (deepens[(from + size) % bends.size] or deepens[(from + bends.size - 1) % bends.size])
      if turn > 170.0 and not can_grow { found.push(Stretch { from, size, turn }) }
    }
  }

  found
}

// Which of the flags is at the middle corner, or at either of the middle two.
fn Stretch.flag(self, bends: [Bend], flags: [Point]) -> Int? {
  middles = [(@size - 1) / 2, @size / 2].map(step => bends[(@from + step) % bends.size].at)
  flags.find_where(flag => middles.any(at => is_same(flag, at)))
}

// The longest runs of positions round a loop that pass a test.
pub fn runs(size: Int, passes: fn(Int) -> Bool) -> List<List<Int>> {
  positions = List.filled_by(size, index => index)
  start = positions.find_where(index => not passes(index)) else 0
  round = positions[start..] + positions[..start]
  round.split_where(index => not passes(index)).map(run => copy run)
}

pub fn expect_thin_places_flagged(outlines: Outlines, flags: [Flag], limits: Limits) {
  sides = ruler.sides(outlines)
  if places(flags, :too_thin).size > 0 {
    expect not ruler.has_room(sides, 1.000_1 * limits.neck)
    return
  }

  expect ruler.has_room(sides, 0.95 * limits.neck)

  necks = places(flags, :neck)
  expect necks.all(at => 0.0 < ruler.clearance(sides, at) < limits.neck / 2.0)
  expect unflagged_neck(outlines, necks, limits.neck) is none
}

// A corner, as the position of its outline and its position in that.
data Corner { outline: Size, index: Size }

// A line across the glass, from a corner to the side that starts at `to`.
data Chord { line: Segment, from: Corner, to: Corner }

// A neck is a short line across the glass, with room for a wider circle on each side. A flag stands
// for the lines within the limit of it, and so for the whole passage that they block.
pub fn unflagged_neck(outlines: Outlines, flags: [Point], limit: F64) -> Segment? {
  chords = short_chords(outlines, limit)
  flagged = chords.filter(chord => flags.any(flag => ruler.distance([chord.line], flag) < limit))

  // Any line to a hole has the same glass on both sides.
  for chord in chords {
    ends = (chord.from.outline, chord.to.outline)
    if ends.0 == ends.1 { continue }
    is_flagged = flagged.any(other => {
      (other.from.outline, other.to.outline) == ends
        or (other.to.outline, other.from.outline) == ends
    })

    if is_flagged { continue }

    // If the narrowest way between the two is blocked by another hole, the necks are beside that.
    narrowest =
      min(gap(outlines[ends.0], outlines[ends.1]), gap(outlines[ends.1], outlines[ends.0]))
    if ruler.length(chord.line) < narrowest + 0.000_1 { return chord.line }
  }

  dividing = chords.filter(chord => chord.from.outline == chord.to.outline)
  if dividing.is_empty() { return none }

  // Wide spots are in one room if no flagged line comes between them.
  walls = flagged
    .filter(chord => chord.from.outline == chord.to.outline)
    .map(chord => one_side(outlines, chord))
  rooms = ruler.wide_spots(ruler.sides(outlines), 1.1 * limit)
    .group_by(spot => walls.map(wall => ruler.is_inside(wall, spot)))
  for chord in dividing {
    part = one_side(outlines, chord)
    for _, spots in rooms {
      clear = spots.filter(spot => ruler.distance([chord.line], spot) >= 0.55 * limit)
      if 0 < clear.count(spot => ruler.is_inside(part, spot)) < clear.size { return chord.line }
    }
  }

  none
}

// How near one outline's corners come to another outline.
fn gap(corners: [Point], outline: List<Point>) -> F64 {
  sides = ruler.sides([outline])
  corners.map(at => ruler.distance(sides, at)).min() else panic("it has corners")
}

// The sides of the glass that's on one side of a chord.
fn one_side(outlines: Outlines, chord: Chord) -> List<Segment> {
  outline = outlines[chord.from.outline]
  round = outline[chord.from.index..] + outline[..chord.from.index]
  steps = (chord.to.index - chord.from.index).floor_mod(outline.size)
  ruler.sides([round[..steps + 1] + [chord.line.end]])
}

// The shortest way from each inward corner to each side, if it's under the limit and in the glass.
fn short_chords(outlines: Outlines, limit: F64) -> List<Chord> {
  sides = ruler.sides(outlines)
  var corners = List<Corner>(), chords = List<Chord>()
  for outline, points in outlines {
    for index in 0..points.size { corners.push(Corner { outline, index }) }
  }

  for start, from in corners {
    if ruler.inward_turn(outlines[from.outline], from.index) < 0.02 { continue }

    at = sides[start].start
    distances = sides.map(side => ruler.distance([side], at))
    near = sides.filter(side => ruler.distance([side], at) < limit)
    for end, to in corners {
      if distances[end] >= limit { continue }

      // It's enough to take the nearest of a row of sides.
      neighbors = [-1, 1].map(step => {
        end - to.index + (to.index + step).floor_mod(outlines[to.outline].size)
      })

      if neighbors.any(other => 0.0 < distances[other] < distances[end] - 0.000_001) { continue }

      line = Segment { start: at, end: ruler.nearest(sides[end], at) }
      if not (0.001 < ruler.length(line) < limit - 0.000_01) { continue }
      if (sides[end].end - sides[end].start).cross(at - sides[end].start) < 0.000_001 { continue }
      if is_in_glass(line, outlines[from.outline], from.index, near) {
        chords.push(Chord { line, from, to })
      }
    }
  }

  chords
}

// Whether a line sets off into the glass from an inward corner, and meets no side before its end.
pub fn is_in_glass(line: Segment, outline: [Point], index: Int, sides: [Segment]) -> Bool {
  toward = line.end - line.start
  before = outline[index] - outline[(index + outline.size - 1) % outline.size]
  after = outline[(index + 1) % outline.size] - outline[index]
  max(before.cross(toward), after.cross(toward)) > 0.000_001
    and not sides.any(
      side => ruler.meeting(line, side) is some(part) and 0.000_01 < part < 0.999_99
    )
}

test "the model doesn't let one neck's flag stand for another" {
  top = [(90.0, 20.0), (60.0, 2.0), (45.0, 20.0), (30.0, 3.0), (0.0, 20.0)]
  beads: Outlines = [points([(0.0, 0.0), (90.0, 0.0)] + top)]
  (first, second) = (point(30.0, 1.5), point(60.0, 1.0))
  expect unflagged_neck(beads, [first], 5.0)?.start == point(60.0, 2.0)
  expect unflagged_neck(beads, [second], 5.0)?.start == point(30.0, 3.0)
  expect unflagged_neck(beads, [first, second], 5.0) is none
}

test "the model sees a neck beside a hole" {
  outside = points([(0.0, 0.0), (60.0, 0.0), (60.0, 60.0), (0.0, 60.0)])
  holed: Outlines = [outside, points([(30.0, 1.0), (20.0, 30.0), (40.0, 30.0)])]
  expect unflagged_neck(holed, [], 5.0)?.start == point(30.0, 1.0)
  expect unflagged_neck(holed, [point(30.0, 0.5)], 5.0) is none
}
