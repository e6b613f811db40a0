// A flag is for what can't be mended. This looks for the line that a hobbyist would try first, and
// expects that no flagged corner or neck has one that plainly works.
import math { tau }
import ./flaws { Limits }
import ./geometry { Point, Segment, point }
import ./model_flaws { places }
import ./model_tails
import ./pieces { Flag }
import ./ruler { Outlines, is_same, mirrored, turned }
import ./shapes { points }
import ./symmetry { Symmetry }

// Such a line, if there is one. Pieces that are too thin are never divided, and holes take two
// lines.
pub fn missed_line(
  outlines: Outlines,
  flags: [Flag],
  limits: Limits,
  symmetry: Symmetry,
) -> Segment? {
  if flags.any(flag => flag.kind is :too_thin | :hole) { return none }

  outline = outlines[0]
  (corners, necks) = (places(flags, :corner), places(flags, :neck))
  sides = ruler.sides(outlines)
  var lines = List<Segment>()
  for index, at in outline {
    // The copies of these corners stand for the rest.
    if ruler.bearing(at) > tau / F64(symmetry.repeats) + 0.001 { continue }
    if ruler.inward_turn(outline, index) < 0.02 { continue }

    if corners.any(flag => is_same(flag, at)) and bisector(outline, index) is some(line) {
      lines.push(line)
    }

    for neck in necks {
      across = Segment { start: at, end: neck * 2.0 - at }
      if ruler.length(across) < limits.neck and ruler.distance(sides, across.end) < 0.000_1 {
        lines.push(across)
      }
    }
  }

  has_tail = flags.any(flag => flag.kind == :tail)
  lines.first_where(line => is_easy(outline, has_tail, line, limits, symmetry))
}

// The line that halves the glass at a corner, as far as the first side that it meets.
fn bisector(outline: [Point], index: Int) -> Segment? {
  at = outline[index]
  before = (at - outline[(index + outline.size - 1) % outline.size]).normalize_or_zero()
  after = (outline[(index + 1) % outline.size] - at).normalize_or_zero()
  ray = Segment { start: at, end: at + (before - after).normalize_or_zero() * 20_000.0 }
  part = try ruler.sides([copy outline])
    .filter(side => side.start != at and side.end != at)
    .filter_map(side => ruler.meeting(ray, side))
    .min()
  Segment { start: at, end: at + (ray.end - at) * part }
}

// Whether a line and its copies are short enough, make no sharp point, new neck or first tail, and
// leave room.
fn is_easy(
  outline: [Point],
  has_tail: Bool,
  line: Segment,
  limits: Limits,
  symmetry: Symmetry,
) -> Bool {
  if not (0.1 < ruler.length(line) < 0.99 * limits.longest) { return false }

  var parts: List<List<Point>> = [copy outline]
  for other in copies(line, symmetry) {
    if not outline.any(at => is_same(at, other.start)) { continue }
    if not ruler.is_inside(ruler.sides([copy outline]), ruler.middle(other)) { continue }

    at = parts.find_where(part => part.any(corner => is_same(corner, other.start)))
      else return false
    halves = divided(parts.remove(at), other, limits) else return false
    parts.append(halves)
  }

  parts.all(part => ruler.has_room(ruler.sides([part]), 1.1 * limits.neck))
    and (has_tail or not parts.any(part => model_tails.may_have_tail([part], limits)))
}

pub fn copies(line: Segment, symmetry: Symmetry) -> List<Segment> {
  var found = List<Segment>()
  for turns in 0..symmetry.repeats {
    angle = tau * F64(turns) / F64(symmetry.repeats)
    (start, end) = (turned(line.start, angle), turned(line.end, angle))
    found.push(Segment { start, end })
    if symmetry.is_mirrored {
      found.push(Segment { start: mirrored(start), end: mirrored(end) })
    }
  }

  var different = List<Segment>()
  for other in found {
    is_known = different.any(known => {
      (is_same(known.start, other.start) and is_same(known.end, other.end))
        or (is_same(known.start, other.end) and is_same(known.end, other.start))
    })

    if not is_known { different.push(other) }
  }

  different
}

// The two halves of an outline, if the line divides it well clear of any trouble.
fn divided(outline: [Point], line: Segment, limits: Limits) -> List<List<Point>>? {
  start = try outline.find_where(at => is_same(at, line.start))
  round = outline[start..] + outline[..start]
  sides = ruler.sides([round])
  if not model_flaws.is_in_glass(line, round, 0, sides) { return none }

  for index, at in round {
    if is_same(at, line.start) or is_same(at, line.end) { continue }
    margin = if ruler.inward_turn(round, index) > 0.001 { 1.1 * limits.neck + 1.5 } else { 0.3 }
    if ruler.distance([line], at) < margin { return none }
  }

  far = try sides.find_last_where(side => ruler.distance([side], line.end) < 0.000_1)
  halves: List<List<Point>> = [
    round[..far + 1].filter(at => not is_same(at, line.end)) + [line.end],
    [line.end] + round[far + 1..] + [line.start],
  ]

  is_blunt = halves.all(half => {
    half.size >= 3 and [0, half.size - 1].all(end => -150.0 < ruler.inward_turn(half, end) < -1.1)
  })

  if is_blunt { halves } else { none }
}

test "the model sees the line for a notch and for a neck, if it's short enough and leaves room" {
  notched: Outlines = [
    points([(20.0, 20.0), (80.0, 20.0), (80.0, 70.0), (50.0, 24.0), (20.0, 70.0)]),
  ]
  flag =
    each(Flag { kind: :corner, at: point(50.0, 24.0) }, Flag { kind: :neck, at: point(50.0, 22.0) })
  fourfold = Symmetry { repeats: 4, is_mirrored: false }
  line = missed_line(notched, [flag], Limits {}, fourfold) else panic("there's a line")
  expect is_same(line.end, point(50.0, 20.0))
  expect missed_line(notched, [flag], Limits { longest: 3.9 }, fourfold) is none
  expect missed_line(notched, [flag], Limits { neck: 22.0 }, fourfold) is none
}
