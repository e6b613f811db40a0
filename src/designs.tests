// The examples, and random designs and limits, for other tests.
import math { tau }
import random { Rng }
import ./flaws { Limits }
import ./geometry { Point, point }
import ./symmetry { Symmetry }

const blossom: Str = embed "../examples/blossom.glass"
const hearts: Str = embed "../examples/hearts.glass"
const pinwheel: Str = embed "../examples/pinwheel.glass"
const snowflake: Str = embed "../examples/snowflake.glass"

pub const examples = [blossom, hearts, pinwheel, snowflake]

// A design's `repeat` statement.
pub fn repeat(symmetry: Symmetry) -> Text {
  "repeat {symmetry.repeats}{if symmetry.is_mirrored { " mirrored" } else { "" }}"
}

// Corners on a grid often meet each other, the seams and the rim. Rough ones just miss them.
// A hand that goes astray is free, but puts some corners near the center, in any direction.
pub type Hand = free | on_grid | rough | astray

// What to draw. `arcs` is the chance that a side is an arc.
pub data Sketch {
  radius: F64 = 60.0,
  symmetry: Symmetry,
  polygons: Int,
  most_corners: Int = 5,
  hand: Hand,
  arcs: F64 = 0.0,
  cuts: Int = 0,
}

pub fn Sketch.draw(self, seed: u32) -> Text {
  var rng = random.new(seed)
  var text = "radius {@radius} background ivory {repeat(@symmetry)}"
  for _ in 0..@polygons {
    text.add("\npolygon {["red", "blue", "ivory"][rng.below(3)]}")
    corners = List.filled_by(3 + rng.below(@most_corners - 2), _ => @corner(edit rng))
    for side in geometry.sides(corners) {
      text.add(" {side.start.x},{side.start.y}")
      if @arcs == 0.0 or not rng.chance(@arcs) or side.length() < 1.0 { continue }

      // It bulges either way, from a shallow arc to over half a circle.
      bulge = (0.15 + 0.6 * rng.float()) * if rng.chance(0.5) { 1.0 } else { -1.0 }
      through = side.at(0.5) + side.direction().perpendicular() * bulge
      if through == in_range(through) { text.add(" via {through.x},{through.y}") }
    }
  }

  for _ in 0..@cuts {
    at = @cut_point(edit rng)
    text.add("\ncut {at.x},{at.y}")
  }

  text
}

// It's a little to one side of a seam, and far enough out to be clear of the other.
fn Sketch.cut_point(self, edit rng: Rng) -> Point {
  sixths = if rng.chance(0.2) { F64(rng.below(6)) } else { 5.999 * rng.float() }
  reach = max(@radius / 6.0 * sixths, 0.2 / @symmetry.wedge_width(1.0))
  along = geometry.polar(1.0, @symmetry.wedge_angle() * F64(rng.below(2)))
  along * reach + along.perpendicular() * (0.19 * (rng.float() - 0.5))
}

// It may be outside the wedge or the rim.
fn Sketch.corner(self, edit rng: Rng) -> Point {
  if @hand == :astray and rng.chance(0.3) {
    return geometry.polar(@radius / 30.0 * rng.float(), tau * rng.float())
  }

  var sixths = 7.0 * rng.float(), quarters = 6.0 * rng.float() - 1.0
  if @hand is :on_grid | :rough {
    sixths = sixths.round()
    quarters = quarters.round()
  }

  slip = if @hand == :rough { 0.15 } else { 0.0 }
  at = geometry.polar(@radius / 6.0 * sixths, @symmetry.wedge_angle() * quarters / 4.0)
  in_range(at + point(rng.float() - 0.5, rng.float() - 0.5) * slip)
}

fn in_range(at: Point) -> Point {
  point(at.x.clamp(-10_000.0, 10_000.0), at.y.clamp(-10_000.0, 10_000.0))
}

// Each limit is often the default, and otherwise anywhere up to the ends of its range.
pub fn limits(seed: u32, radius: F64) -> Limits {
  var rng = random.stream(seed, 1)
  corners = [30.0, 30.0, 0.0, 170.0, 15.0 * rng.float(), 170.0 * rng.float()]
  necks = [5.0, 5.0, 0.5, 1000.0, radius / 20.0, (radius / 5.0 * rng.float()).clamp(0.5, 1000.0)]
  longest = [radius, radius, radius, 0.0, F64.infinity(), radius * rng.float()]
  Limits {
    corner: corners[rng.below(6)],
    neck: necks[rng.below(6)],
    longest: longest[rng.below(6)],
  }
}

// Each kind of window has as many polygons, corners and arcs as a test has time for.
pub table Kind | low: F64 | high: F64 | fewest: Int | most: Int | polygons: Int | corners: Int
    | arcs: F64 {
  smallest | 10.0     | 10.0     | 2   | 12  | 3 | 5 | 0.3
  usual    | 20.0     | 400.0    | 2   | 16  | 2 | 5 | 0.4
  largest  | 10_000.0 | 10_000.0 | 2   | 9   | 1 | 5 | 0.2
  dozens   | 30.0     | 2000.0   | 17  | 60  | 1 | 4 | 0.1
  hundreds | 25.0     | 1000.0   | 340 | 360 | 1 | 3 | 0.0
}

pub fn Kind.sketch(self, seed: u32) -> Sketch {
  var rng = random.stream(seed, 2)
  Sketch {
    radius: @low * (@high / @low).pow(rng.float()),
    symmetry: Symmetry { repeats: rng.between(@fewest, @most), is_mirrored: rng.chance(0.5) },
    polygons: 1 + rng.below(@polygons),
    most_corners: @corners,
    hand: [Hand.free, :on_grid, :rough][rng.below(3)],
    arcs: @arcs,
  }
}

// A pinwheel with fins along its seam, where the program often puts a line of its own. An ivory fin
// has loose leads. The cuts are on the fins' corners, and between them.
pub fn fins(seed: u32, repeats: Int) -> Text {
  var rng = random.new(seed)
  var text = "radius 100 background ivory repeat {repeats}"
  for color in ["ivory", "red", ["ivory", "red"][rng.below(2)]] {
    from = 10 * rng.between(0, 8)
    to = from + 10 * rng.between(2, 4)
    text.add("\npolygon {color} 0,{from} {rng.between(5, 20)},{rng.between(from, to)} 0,{to}")
  }

  for _ in 0..rng.between(1, 3) { text.add("\ncut 0,{5 * rng.between(1, 19)}") }
  text
}

// A window that's strewn with small beads and polygons, some of which are on seams or overlap.
pub fn crowd(seed: u32, symmetry: Symmetry) -> Text {
  var rng = random.new(seed)
  var text = "radius 200 background ivory {repeat(symmetry)}"
  for _ in 0..Int(48).ceil_div(symmetry.moves().size) {
    across = (1.4 * rng.float() - 0.2).clamp(0.0, 1.0)
    middle = geometry.polar(200.0 * rng.float().sqrt(), symmetry.wedge_angle() * across)
    (count, size, slant) = (rng.between(3, 5), 3.0 + 9.0 * rng.float(), tau * rng.float())
    is_round = count == 4 and rng.chance(0.5)
    text.add("\npolygon red")
    for corner in 0..count {
      at = middle + geometry.polar(size, slant + tau * F64(corner) / F64(count))
      text.add("{if is_round and corner % 2 == 1 { " via" } else { "" }} {at.x},{at.y}")
    }
  }

  text
}

// Each of these has one kind of flaw that matters, and plenty of room to mend it.
pub table Ornament | flaw: flaws.Kind {
  star             | :corner
  dumbbell         | :neck
  horseshoe        | :deep_curve
  disk             | :hole
  pebble           | :deep_curve
  flower           | :deep_curve
}

// A window with one ornament of some size and slant, in the middle of its wedge.
pub fn Ornament.draw(self, seed: u32, symmetry: Symmetry) -> Text {
  var rng = random.new(seed)
  angle = symmetry.wedge_angle()
  middle = geometry.polar(150.0 / min(angle, 1.5), angle / 2.0)
  (slant, size) = (geometry.polar(1.0, 7.0 * rng.float()), 1.0 + 0.25 * rng.float())
  words = @outline(edit rng).map(((x, y, is_via)) => {
    at = middle + point(x, y).rotate(slant) * size
    "{if is_via { "via " } else { "" }}{at.x},{at.y}"
  })

  """
    radius {middle.length() + 80.0} background ivory
    {repeat(symmetry)}
    polygon red {words.join(" ")}
    """
}

// Each corner's x and y, and whether it's the middle of an arc.
fn Ornament.outline(self, edit rng: Rng) -> List<(F64, F64, Bool)> {
  match self {
    :star => {
      count = 2 * rng.between(3, 6)
      List.filled_by(count, corner => {
        reach = if corner % 2 == 0 { 36.0 + 4.0 * rng.float() } else { 11.0 + 3.0 * rng.float() }
        at = geometry.polar(reach, tau * F64(corner) / F64(count))
        (at.x, at.y, false)
      })
    }
    :dumbbell => {
      waist = 0.3 + 1.5 * rng.float()
      half = [(0.0, waist, false), (38.0, 9.0, false), (38.0, -9.0, false)]
      half + half.map(((x, y, is_via)) => (-x, -y, is_via))
    }
    :horseshoe => [
      (20.0, 34.0, false),
      (0.0, -40.0, true),
      (-20.0, 34.0, false),
      (-12.0, 19.0, false),
      (0.0, -22.0, true),
      (12.0, 19.0, false),
    ]
    :disk => [(30.0, 0.0, false), (0.0, 30.0, true), (-30.0, 0.0, false), (0.0, -30.0, true)]

    // A circle that's traced by hand, so that it has slight dents.
    :pebble => List.filled_by(48, corner => {
      at = geometry.polar(30.0 + 0.6 * rng.float(), tau * F64(corner) / 48.0)
      (at.x, at.y, false)
    })

    // No petal is deep by itself, but a few in a row are.
    :flower => {
      (count, tip) = (2 * rng.between(5, 8), 36.0 + 2.0 * rng.float())
      List.filled_by(count, corner => {
        at = geometry.polar(
          if corner % 2 == 0 { 28.0 } else { tip },
          tau * F64(corner) / F64(count),
        )
        (at.x, at.y, corner % 2 == 1)
      })
    }
  }
}
