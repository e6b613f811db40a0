// The hobbyist's design file: the size and symmetry of a window, and what's drawn in one wedge.
import colors
import ./geometry { Point, Segment, rounding_error }
import ./symmetry { Repeats, Symmetry }

// Ten meters is larger than any rose window, and keeps the rounding error far below a hair's width.
const max_length = 10_000.0

// An arc is drawn as straight sides that stray from it by at most this much, and turn by at most
// this many degrees.
const arc_error = 0.03
const max_arc_turn = 10.0

// Ends that are any closer are one point, and two points can't fix a circle. This lets in exactly
// 0.001 mm, however it's rounded.
const min_arc_gap = 0.001 - 1.0e-9

// Wherever the wedge is under 0.2 mm wide, it's joined to the center. The rim has to be clear of
// that, or there would be no window left.
const min_wedge_width = 0.21

// A cut's point is on any seam or lead that's this near, which takes in exactly 0.1 mm.
pub const cut_reach = 0.1 + rounding_error

pub type Radius = F64 where 10.0 <= it <= max_length

// `name` is the color as the design first spells it.
pub data Glass { name: Text, color: colors.Color }

// A position in a design's list of glasses.
pub type GlassId = Size

pub data Polygon { glass: GlassId, corners: List<Point>, line: Int }

// A lead that the hobbyist asks for. Its seam runs from the center to the rim.
pub data Cut { at: Point, seam: Segment, line: Int }

// Later polygons cover earlier ones. No two glasses have the same color.
pub data Design {
  radius: Radius,
  symmetry: Symmetry,
  glasses: List<Glass>,
  background: GlassId,
  polygons: List<Polygon>,
  cuts: List<Cut> = [],
}

pub data Mistake { line: Int?, message: Text }

pub fn Mistake.describe(self) -> Text {
  if @line is some(line) { "line {line}: {@message}" } else { @message }
}

type Keyword = radius | repeat | background | polygon | cut

data Word { text: Text, line: Int }

// A keyword, and the words up to the next one.
data Statement { keyword: Keyword, line: Int, words: List<Word> }

pub fn parse(text: Str) -> Design {
  var radius: Radius? = none, symmetry: Symmetry? = none, background: GlassId? = none
  var glasses = List<Glass>(), polygons = List<Polygon>(), seen = Set<Keyword>()
  var cuts = List<Statement>()
  for statement in statements(text) {
    if not seen.add(statement.keyword) and statement.keyword is not :polygon | :cut {
      fail statement.mistake("{statement.keyword.name} is given twice")
    }

    match statement.keyword {
      :radius => radius = parse_radius(statement)
      :repeat => symmetry = parse_symmetry(statement)
      :background => {
        [word] = statement.words else fail statement.mistake("background takes one color")
        background = add_glass(edit glasses, word)
      }
      :polygon => polygons.push(parse_polygon(statement, edit glasses))
      :cut => cuts.push(statement)  // The seams may not be known yet.
    }
  }

  design = Design {
    radius: radius else fail missing("radius 200"),
    symmetry: symmetry else fail missing("repeat 8"),
    background: background else fail missing("background ivory"),
    glasses,
    polygons,
  }

  if design.symmetry.wedge_width(design.radius) < min_wedge_width {
    problem = "the wedge is under {min_wedge_width} mm wide"
    fail Mistake { line: none, message: "{problem}, so it needs a larger radius or fewer repeats" }
  }

  Design { ..design, cuts: cuts.map(cut => parse_cut(cut, design.radius, design.symmetry)) }
}

fn missing(example: Str) -> Mistake {
  Mistake { line: none, message: "the design needs a line such as `{example}`" }
}

fn Statement.mistake(self, message: Str) -> Mistake { Mistake { line: @line, message } }

fn Word.mistake(self, problem: Str) -> Mistake {
  Mistake { line: @line, message: "`{@text}` {problem}" }
}

fn statements(text: Str) -> List<Statement> {
  var found = List<Statement>()
  for index, line_text in text.trim_prefix("\u{feff}").lines() {
    (code, _) = line_text.cut_text("//")
    for spelling in code.words() {
      word = Word { text: spelling, line: index + 1 }
      if Keyword.from_name(spelling) is some(keyword) {
        found.push(Statement { keyword, line: word.line, words: [] })
      } else if found.is_empty() {
        fail word.mistake("isn't one of radius, repeat, background, polygon and cut")
      } else {
        found[found.size - 1].words.push(word)
      }
    }
  }

  found
}

fn parse_radius(statement: Statement) -> Radius {
  mistake = statement.mistake("radius takes a length from 10 to 10000 mm")
  [word] = statement.words else fail mistake
  Radius.of(word.text.to_float() else fail mistake) else fail mistake
}

fn parse_symmetry(statement: Statement) -> Symmetry {
  mistake = statement.mistake("repeat takes a count from 2 to 360, and `mirrored` if you want it")
  (count, is_mirrored) = match statement.words.map(word => word.text) {
    [only] => (only.to_int(), false)
    [first, "mirrored"] => (first.to_int(), true)
    else => fail mistake
  }

  Symmetry { repeats: Repeats.of(count else fail mistake) else fail mistake, is_mirrored }
}

// Two spellings of one color are the same glass.
fn add_glass(edit glasses: List<Glass>, word: Word) -> GlassId {
  color = colors.parse(word.text) else fail word.mistake("isn't a color, such as teal or #208080")
  if color.alpha() != 255 {
    fail word.mistake("is transparent, and glass needs a solid color")
  }

  if glasses.find_where(glass => glass.color == color) is some(known) { return known }
  glasses.push(Glass { name: word.text, color })
  glasses.size - 1
}

fn parse_polygon(statement: Statement, edit glasses: List<Glass>) -> Polygon {
  mistake = statement.mistake("polygon takes a color and at least three points")
  glass = add_glass(edit glasses, statement.words.first() else fail mistake)
  var corners = List<Point>(), rest = statement.words[1..]
  while rest.first() is some(word) {
    if word.text != "via" {
      corners.push(parse_point(word))
      rest = rest[1..]
      continue
    }

    (some(from), some(through)) =
      (corners.last(), rest.get(1)) else fail word.mistake("needs a point on each side")

    to = if rest.get(2) is some(next) { parse_point(next) } else { corners[0] }
    if geometry.distance(from, to) < min_arc_gap {
      fail through.mistake("is on an arc that ends where it starts, so draw a circle as two arcs")
    }

    corners.append(
      arc(from, parse_point(through), to)
        else fail through.mistake("is too nearly in line with the ends of its arc")
    )
    rest = rest[2..]
  }

  if corners.size < 3 { fail mistake }
  Polygon { glass, corners, line: statement.line }
}

fn parse_cut(statement: Statement, radius: Radius, symmetry: Symmetry) -> Cut {
  [word] = statement.words else fail statement.mistake("cut takes one point")
  at = parse_point(word)
  if at.length() > radius - rounding_error { fail word.mistake("isn't on a seam inside the rim") }

  seams = [0.0, symmetry.wedge_angle()].map(angle => {
    Segment { start: geometry.point(0.0, 0.0), end: geometry.polar(radius, angle) }
  })

  degrees = symmetry.wedge_angle().to_degrees().round_to(4)
  match seams.filter(seam => seam.distance_to(at) <= cut_reach) {
    [seam] => Cut { at, seam, line: statement.line }
    [] => fail word.mistake("isn't within 0.1 mm of the seam at 0° or the one at {degrees}°")
    else => fail word.mistake("is within 0.1 mm of both seams")
  }
}

// The corners that stand for an arc, without its ends.
fn arc(from: Point, through: Point, to: Point) -> List<Point>? {
  if [from, to].any(end => geometry.distance(end, through) < rounding_error) { return none }

  center = try geometry.circle_center(from, through, to)
  radius = geometry.distance(center, from)
  if not (radius <= 2.0 * max_length) { return none }

  counterclockwise = geometry.sweep(from - center, to - center)
  is_clockwise = (through - from).cross(to - through) < 0.0
  degrees = if is_clockwise { 360.0 - counterclockwise } else { -counterclockwise }
  for_turns = (degrees.abs() / max_arc_turn).ceil().to_int() else panic("the angle is finite")
  steps = max(for_turns, geometry.arc_steps(radius, degrees.abs().to_radians(), arc_error))
  start = geometry.clock_angle(from - center)
  List.filled_by(steps - 1, step => {
    center + geometry.polar(radius, start + degrees.to_radians() * F64(step + 1) / F64(steps))
  })
}

// Reads `X,Y` or `DISTANCE@DEGREES`.
fn parse_point(word: Word) -> Point {
  if word.text.cut(',') is (x, some(y)) {
    return geometry.point(parse_coordinate(x, word), parse_coordinate(y, word))
  }

  (length, some(degrees)) = word.text.cut('@') else fail not_a_point(word)
  geometry.polar(parse_coordinate(length, word), parse_coordinate(degrees, word).to_radians())
}

fn parse_coordinate(text: Str, word: Word) -> F64 {
  number = text.to_float() else fail not_a_point(word)
  if not (number.abs() <= max_length) { fail word.mistake("has a number outside -10000 to 10000") }
  number
}

fn not_a_point(word: Word) -> Mistake { word.mistake("isn't a point, such as 20,80 or 90@15") }
