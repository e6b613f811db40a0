import ./geometry { distance, point, rounding_error }

const header = "radius 100\nrepeat 6\nbackground ivory\n"

fn mistake_in(text: Str) -> Text {
  _ = parse(text) catch mistake { return mistake.describe() }
  "no mistake"
}

test "reads every part of the format" {
  design = parse("""
    // A comment.
    radius 150.5  repeat 8 mirrored
    polygon red 0,0 -1.5,80  // A polygon can go on over several lines.
      90@90
    background #fff
    """)

  expect design.radius == 150.5
  expect design.symmetry == Symmetry { repeats: 8, is_mirrored: true }
  expect design.glasses[design.background].name == "#fff"
  expect design.polygons.size == 1

  corners = design.polygons[0].corners
  expect corners[..2] == [point(0.0, 0.0), point(-1.5, 80.0)]
  expect distance(corners[2], point(90.0, 0.0)) < rounding_error
}

test "an arc goes through its middle point, either way round" {
  ends = each("0,50 via 30,40 50,0", "50,0 via 30,40 0,50")
  corners = parse("{header}polygon red 0,0 {ends}").polygons[0].corners
  expect corners[1..].all(corner => corner.length().is_near(50.0, rounding_error))
  expect geometry.signed_area(corners).abs().is_near(1963.5, 2.0)
}

test "an arc at the end of a polygon returns to its start" {
  corners = parse("{header}polygon red 0,10 via 5,15 0,20 via -5,15").polygons[0].corners
  expect corners.all(corner => distance(corner, point(0.0, 15.0)).is_near(5.0, rounding_error))
  expect geometry.signed_area(corners).is_near(78.5, 0.5)
}

test "a mistake in an arc names its line" {
  expect mistake_in("polygon red {each("via 1,1 2,0", "0,0 1,1 via")}")
    == "line 1: `via` needs a point on each side"
  expect mistake_in("polygon red 0,0 via 5,5 {each("9,9", "2,2.000001")}")
    == "line 1: `5,5` is too nearly in line with the ends of its arc"
  expect mistake_in("polygon red 0,0 via 5,5 {each("0,0", "")}")
    == "line 1: `5,5` is on an arc that ends where it starts, so draw a circle as two arcs"
}

type Distance = Int where 1 <= it <= 9000
type Turns = Int where -2 <= it <= 2

// How far an arc's end is from its start, and whether that's far enough to fix a circle.
table Gap | millimeters: F64 | is_enough: Bool {
  closed  | 0.0              | false
  hair    | 0.000_000_001    | false
  under   | 0.000_999_9      | false
  least   | 0.001_000_1      | true
  plain   | 0.1              | true
}

test "an arc is on the circle that was meant, or its ends are too close and it's refused" (
  radius: Distance,
  start: u8,
  turns: Turns,
  gap: Gap,
  is_last: Bool,
) {
  short_by = (2.0 * (gap.millimeters / F64(2 * radius)).asin()).to_degrees()
  (from, through) = ("{radius}@{start}", "{radius}@{Int(start) + 180}")
  to = "{radius}@{F64(Int(start) + 360 * turns) - short_by}"
  text = if is_last { "{to} {from} via {through}" } else { "{from} via {through} {to}" }

  if gap.is_enough {
    corners = parse("{header}polygon red {text}").polygons[0].corners
    expect corners.size >= 36 and corners.all(corner => corner.length().is_near(F64(radius), 0.001))
  } else {
    mistake = mistake_in("{header}polygon red {text}")
    expect mistake.starts_with("line 4: ") and mistake.contains("two arcs")
  }
}

test "an arc's ends can be exactly 0.001 mm apart" (x: Distance) {
  expect mistake_in("{header}polygon red {x},20 via {x},-20 {x}.001,20") == "no mistake"
}

test "an arc can't go through one of its own ends, however that's written" (
  radius: Distance,
  start: u8,
  turns: Turns,
) {
  (end, other) = ("{radius}@{start}", "{radius}@{Int(start) + 100}")
  through = "{radius}@{Int(start) + 360 * turns}"
  arc = each("{end} via {through} {other}", "{other} via {through} {end}")
  expect mistake_in("polygon red {arc}")
    == "line 1: `{through}` is too nearly in line with the ends of its arc"
}

test "two spellings of a color are one glass" {
  design = parse("{header}polygon red 0,0 1,1 0,1 polygon #FF0000 0,0 1,1 0,1")
  expect design.glasses.map(glass => glass.name) == ["ivory", "red"]
  expect design.polygons.map(polygon => polygon.glass) == [1, 1]
}

test "a file from a Windows editor is read" {
  expect parse("\u{feff}radius 100\r\nrepeat 6\r\nbackground ivory\r\n").radius == 100.0
}

test "a mistake in a setting names its line" {
  expect mistake_in("") == "the design needs a line such as `radius 200`"
  expect mistake_in("radius 50 repeat 3") == "the design needs a line such as `background ivory`"
  expect mistake_in("\nsize 5")
    == "line 2: `size` isn't one of radius, repeat, background, polygon and cut"
  expect mistake_in("{header}repeat 6") == "line 4: repeat is given twice"
  expect mistake_in("background red blue") == "line 1: background takes one color"
  expect mistake_in("radius {each("", "9.9", "10001", "nan", "big", "50 60")}")
    == "line 1: radius takes a length from 10 to 10000 mm"
  expect mistake_in("repeat {each("", "1", "361", "2.5", "6 flipped")}")
    == "line 1: repeat takes a count from 2 to 360, and `mirrored` if you want it"
}

// These used to give a window with no pieces.
test "a wedge that's too narrow to hold any glass is refused" {
  size = each("10 repeat 360", "10 repeat 180 mirrored", "24 repeat 360 mirrored")
  expect mistake_in("background ivory radius {size}")
    == "the wedge is under 0.21 mm wide, so it needs a larger radius or fewer repeats"
}

test "a mistake in a polygon names its line" {
  expect mistake_in("polygon red 0,0 1,1")
    == "line 1: polygon takes a color and at least three points"
  expect mistake_in("polygon rde") == "line 1: `rde` isn't a color, such as teal or #208080"
  expect mistake_in("polygon #f008")
    == "line 1: `#f008` is transparent, and glass needs a solid color"
  expect mistake_in("polygon red 0,0\n1, 1") == "line 2: `1,` isn't a point, such as 20,80 or 90@15"
  expect mistake_in("polygon red 1e9,0") == "line 1: `1e9,0` has a number outside -10000 to 10000"
}

test "cuts can come anywhere in a design, and each has its seam" {
  cuts = parse("cut 0,60\n{header}cut 99.99@60 cut 0,60").cuts
  expect cuts.map(cut => cut.line) == [1, 5, 5]
  expect cuts[0].at == point(0.0, 60.0) and cuts[0].seam.end == point(0.0, 100.0)
  expect distance(cuts[1].seam.end, point(86.6, 50.0)) < 0.01
}

test "a cut's point can be 0.1 mm to either side of a seam" {
  expect mistake_in("{header}cut {each("0.1,50", "-0.1,50", "0,0.12")}") == "no mistake"
  expect mistake_in("radius 100 repeat 2 background ivory cut 0.1,{each(50, -50)}") == "no mistake"
}

test "a misplaced cut names its line, and speaks of seams" {
  // The last two are on seams of other wedges.
  for at in ["50@30", "0.101,50", "-0.101,50", "0,-50", "50@120"] {
    expect mistake_in("{header}cut {at}")
      == "line 4: `{at}` isn't within 0.1 mm of the seam at 0° or the one at 60°"
  }

  for at in ["0,100", "100@60", "0,100.05", "0,500"] {
    expect mistake_in("cut {at}\n{header}") == "line 1: `{at}` isn't on a seam inside the rim"
  }

  expect mistake_in("{header}cut 0,0") == "line 4: `0,0` is within 0.1 mm of both seams"
  expect mistake_in("radius 100 repeat 360 background ivory cut 0,5")
    == "line 1: `0,5` is within 0.1 mm of both seams"
}

test "a cut takes one point" {
  expect mistake_in("{header}cut {each("", "0,20 0,60")}") == "line 4: cut takes one point"
  expect mistake_in("{header}cut 60") == "line 4: `60` isn't a point, such as 20,80 or 90@15"
}
