// Pieces with thin limbs, whose tails are known from how they're drawn.
import math { tau }
import random
import ./geometry { Point, point }
import ./ruler
import ./shapes { points }

pub type Limb =
  | stub
  | stem
  | hook
  | pinched_stem
  | stem_with_bead
  | early_fork
  | late_fork
  | long_neck
  | bent_neck
  | neck_with_thorn
  | neck_with_spur
  | neck_and_stem

// `tips` has the farthest point of each tail, in one of the window's two copies.
pub data Figure { text: Text, tips: List<Point> }

// A square with a limb of some width, length and slant, for a cutter with this limit.
pub fn Limb.draw(self, seed: u32, neck: F64) -> Figure {
  var rng = random.new(seed)
  (limb, tips) = @outline(0.15 + 0.5 * rng.float(), 4.6 + 8.0 * rng.float())
  slant = geometry.polar(1.0, if rng.chance(0.3) { 0.0 } else { 7.0 * rng.float() })
  square = points([(0.0, 3.0), (-6.0, 3.0), (-6.0, -3.0), (0.0, -3.0)])
  corners = (square + points(limb)).map(at => placed(at, slant, neck)).map(at => "{at.x},{at.y}")
  Figure {
    text: "radius {90.0 * neck} repeat 2 background ivory polygon red {corners.join(" ")}",
    tips: points(tips).map(at => placed(at, slant, neck)),
  }
}

fn placed(at: Point, slant: Point, neck: F64) -> Point {
  (at.rotate(slant) + point(45.0, 0.0)) * neck
}

type Corners = List<(F64, F64)>

// The corners from 0,0 round to 0,width, and the tips. The unit is the cutter's limit.
fn Limb.outline(self, width: F64, length: F64) -> (Corners, Corners) {
  tip = (length, width / 2.0)
  far = 2.0 * length
  other: Corners = [(far, 0.0), (far + 3.0, -3.0), (far + 3.0, 3.0), (far, width)]
  (corners, tips): (Corners, Corners) = match self {
    :stub => ([(3.4, 0.0), (3.4, width)], [])
    :stem => ([(length - 0.5, 0.0), tip, (length - 0.5, width)], [tip])
    :hook => ([(0.3, 0.0), (0.3, -length), (0.3 + width, width)], [(0.3, -length)])
    :pinched_stem => ([(1.0, width - 0.9), tip, (1.0, width)], [tip])
    :stem_with_bead => ([(length - 1.5, 0.0), (length - 1.0, width - 0.9), tip], [tip])
    :early_fork => (fork(2.0, width, length), [(2.0, -length), (2.0, length + 1.0)])
    :late_fork => (fork(4.5, width, length), [(4.5, length + 1.0)])
    :long_neck => (other, [])
    :bent_neck => {
      end = length + width
      (
        [
          (length, 0.0),
          (length, -length),
          (length - 3.0, -length - 3.0),
          (end + 3.0, -length - 3.0),
          (end, -length),
          (end, width),
        ],
        [],
      )
    }
    :neck_with_thorn => (other + spur(length, width, 1.0), [])
    :neck_with_spur => (other + spur(length, width, 5.0), [(length, 5.0)])
    :neck_and_stem => {
      stem: Corners = [(far + 3.0, 0.0), (far + 8.0, 0.0), (far + 3.0, width)]
      (other[..2] + stem + other[2..], [stem[1]])
    }
  }

  ([(0.0, 0.0)] + corners + [(0.0, width)], tips)
}

fn fork(at: F64, width: F64, length: F64) -> Corners {
  [(at, 0.0), (at, -length), (at + width, 0.0), (at, length + 1.0), (at, width)]
}

fn spur(at: F64, width: F64, height: F64) -> Corners {
  [(at + width / 2.0, width), (at, height), (at - width / 2.0, width)]
}

// Limbs that become tails as they're stretched.
pub type Stretchy = stem | hook | neck_to_square | neck_to_taper

// A notched square, which needs a line, with a limb at some slant. It has no tail if `stretch` is
// 0, and has one if it's 1. It lies across a seam, so any of its copies may be the one that's
// measured.
pub fn Stretchy.draw(self, seed: u32, repeats: Int, stretch: F64) -> Text {
  var rng = random.new(seed)
  (half, length) = (2.3 + 0.05 * rng.float(), 10.0 + 25.0 * stretch)
  room = half * (1.2 - 0.19 * stretch)
  limb: Corners = match self {
    :stem => [(0.0, -1.0), (length, -1.0), (length, 1.0), (0.0, 1.0)]
    :hook => [(0.0, -1.0), (4.0, -1.0), (4.0, -length), (6.0, 1.0), (0.0, 1.0)]
    :neck_to_square => both_sides([(0.0, half), (55.0, half), (58.0, room), (64.0, room)])
    :neck_to_taper => both_sides([(0.0, half + 0.05), (50.0, half), (62.0, room), (66.0, room)])
  }

  square: Corners = [(0.0, 15.0), (-20.0, 15.0), (-13.0, 0.0), (-20.0, -15.0), (0.0, -15.0)]
  slant = geometry.polar(1.0, 7.0 * rng.float())
  corners =
    points(square + limb).map(at => point(0.0, 200.0) + (at - point(23.0, 0.0)).rotate(slant))
  halves = [0.0, tau / F64(repeats)].map(angle => {
    corners.map(at => ruler.turned(at, angle)).map(at => "{at.x},{at.y}").join(" ")
  })

  "radius 280 repeat {repeats} background ivory polygon red {halves[0]} polygon red {halves[1]}"
}

fn both_sides(upper: Corners) -> Corners { upper.map(((x, y)) => (x, -y)) + upper.reversed() }
