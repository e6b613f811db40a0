// Measures how deep many points are in one shape, without looking at every side for each.
import ./geometry { Bounds, Point, Segment }

const most_sides = 8

// A run of sides. A short one holds them itself, and a long one has two halves. `position` is
// how many of the shape's sides come before it.
pub type Gauge {
  bounds: Bounds,
  position: Int,
  sides: List<Segment> = [],
  halves: List<Gauge> = [],
}

// It's quickest if the sides are in the order that they're joined in.
pub fn Gauge.new(sides: [Segment], position: Int = 0) -> Gauge {
  require sides.size > 0

  if sides.size <= most_sides {
    return Gauge {
      bounds: Bounds.of(sides.flat_map(side => [side.start, side.end])),
      position,
      sides: copy sides,
    }
  }

  half = sides.size / 2
  (first, second) = (Gauge.new(sides[..half], position), Gauge.new(sides[half..], position + half))
  Gauge { bounds: first.bounds.joined(second.bounds), position, halves: [first, second] }
}

// The distance to the nearest side. It's negative outside the shape.
pub fn Gauge.depth(self, at: Point) -> F64 {
  distance = @distance(at, F64.infinity())
  if @has(at) { distance } else { -distance }
}

pub fn Gauge.has(self, at: Point) -> Bool { @sides_right_of(at) % 2 == 1 }

// Visits each side that reaches into the bounds, and perhaps a few more, with its position.
pub fn Gauge.each_near(self, bounds: Bounds, visit: fn(Int, Segment)) {
  if not @bounds.overlaps(bounds) { return }
  for at, side in @sides {
    if side.bounds().overlaps(bounds) { visit(@position + at, side) }
  }

  for half in @halves { half.each_near(bounds, visit) }
}

// Whether a side is within this distance of a point. It's much quicker than finding the depth.
pub fn Gauge.is_near(self, at: Point, reach: F64) -> Bool { @distance(at, 2.0 * reach) <= reach }

// Whether a side that's less than `reach` from a line passes a test, which is given its position.
pub fn Gauge.any_along(self, line: Segment, reach: F64, passes: fn(Int) -> Bool) -> Bool {
  if not line.enters(@bounds.grown(reach)) { return false }
  for at, side in @sides {
    is_near = line.enters(side.bounds().grown(reach)) and side.gap(line) < reach
    if is_near and passes(@position + at) { return true }
  }

  @halves.any(half => half.any_along(line, reach, passes))
}

// The distance to the nearest side, or `known` if that's less.
fn Gauge.distance(self, at: Point, known: F64) -> F64 {
  if @bounds.distance_to(at) >= known { return known }
  if @halves is [first, second] {
    return if first.bounds.distance_to(at) <= second.bounds.distance_to(at) {
      second.distance(at, first.distance(at, known))
    } else {
      first.distance(at, second.distance(at, known))
    }
  }

  var nearest = known
  for side in @sides { nearest = min(nearest, side.distance_to(at)) }
  nearest
}

fn Gauge.sides_right_of(self, at: Point) -> Int {
  if not (@bounds.low.y <= at.y <= @bounds.high.y) { return 0 }
  @sides.count(side => side.passes_right_of(at)) + @halves.sum(half => half.sides_right_of(at))
}
