// Rolls a circle round the inside of a shape, to find the stretches of outline that it can't touch.
import ./corners
import ./gauge { Gauge }
import ./geometry { Point, Segment }
import ./shape { Shape }

// The circle goes round an inward corner in straight steps of at most this many degrees. It's
// squeezed by a little more than those cut the corner, so what it rolls on is never in its way.
const pivot_step = 5.0
const squeeze = 0.999

// Part of a segment, as fractions of its length.
data Interval { from: F64, to: F64 }

// Part of a side, which is given by its position in `Shape.sides`.
pub data Span { side: Int, from: F64, to: F64 }

// `ends` has the circle's center just before the stretch and just after it. It's none for a whole
// outline that the circle never touches.
pub data Stretch { spans: List<Span>, ends: (Point, Point)? }

// Where the circle touches an outline. The side is a position in that outline.
data Contact { side: Int, fraction: F64, center: Point }

data Roll { start: Contact, end: Contact }

pub fn missed_stretches(shape: Shape, measure: Gauge, radius: F64) -> List<Stretch> {
  var stretches = List<Stretch>(), first_side = 0
  for outline in shape.outlines {
    found = rolls(outline, measure, radius)
    if found.is_empty() {
      spans = List.filled_by(outline.size, at => Span { side: first_side + at, from: 0.0, to: 1.0 })
      stretches.push(Stretch { spans, ends: none })
    }

    for at, roll in found {
      (stop, restart) = (roll.end, found[(at + 1) % found.size].start)
      last = if at + 1 == found.size { restart.side + outline.size } else { restart.side }
      var spans = List<Span>()
      for side in stop.side..=last {
        from = if side == stop.side { stop.fraction } else { 0.0 }
        to = if side == last { restart.fraction } else { 1.0 }
        if from < to {
          spans.push(Span { side: first_side + side % outline.size, from, to })
        }
      }

      if not spans.is_empty() {
        stretches.push(Stretch { spans, ends: (stop.center, restart.center) })
      }
    }

    first_side += outline.size
  }

  stretches
}

// Each straight move that the circle has room for, in order round the outline.
fn rolls(outline: [Point], measure: Gauge, radius: F64) -> List<Roll> {
  var found = List<Roll>(), before = geometry.side(outline, outline.size - 1)
  for side, wall in geometry.sides(outline) {
    turn = -geometry.turn(before.direction(), wall.direction())
    var arm = before.normal() * radius, turned = 0.0
    while turned < turn - corners.angle_error {
      step = min(pivot_step, turn - turned).to_radians()
      next = arm.rotate(geometry.point(step.cos(), -step.sin()))
      track = Segment { start: wall.start + arm, end: wall.start + next }
      for free in free_parts(track, measure, radius) {
        found.push(free.roll(part => Contact { side, fraction: 0.0, center: track.at(part) }))
      }

      arm = next
      turned += pivot_step
    }

    lift = wall.normal() * radius
    track = Segment { start: wall.start + lift, end: wall.end + lift }
    for free in free_parts(track, measure, radius) {
      found.push(free.roll(fraction => Contact { side, fraction, center: track.at(fraction) }))
    }

    before = wall
  }

  found
}

fn Interval.roll(self, contact: fn(F64) -> Contact) -> Roll {
  Roll { start: contact(@from), end: contact(@to) }
}

// The parts of a track where a circle that's centered on it is in the glass.
fn free_parts(track: Segment, measure: Gauge, radius: F64) -> List<Interval> {
  var blocked = List<Interval>()
  measure.each_near(track.bounds().grown(radius), (_, side) => {
    if near_point(track, side.start, squeeze * radius) is some(part) { blocked.push(part) }
    if beside(track, side, squeeze * radius) is some(part) { blocked.push(part) }
  })

  blocked.sort_by(part => part.from)
  var free = List<Interval>(), from = 0.0
  for part in blocked {
    if from < part.from { free.push(Interval { from, to: part.from }) }
    from = max(from, part.to)
  }

  if from < 1.0 { free.push(Interval { from, to: 1.0 }) }

  // At the tip of a needle, the squeezed circle clears the other side, and is outside the glass.
  free.retain(part => measure.has(track.at((part.from + part.to) / 2.0)))
  free
}

// The part of a track that's within reach of a point.
fn near_point(track: Segment, at: Point, reach: F64) -> Interval? {
  (along, toward) = (track.direction(), at - track.start)
  square = reach * reach * along.length_squared() - along.cross(toward).powi(2)
  if square <= 0.0 { return none }

  (middle, half) =
    (along.dot(toward) / along.length_squared(), square.sqrt() / along.length_squared())
  whole.overlap(Interval { from: middle - half, to: middle + half })
}

// The part of a track that's straight out from a side, and within reach of it.
fn beside(track: Segment, side: Segment, reach: F64) -> Interval? {
  (along, start, end) = (side.direction(), track.start - side.start, track.end - side.start)
  level = try between(along.dot(start), along.dot(end), 0.0, along.length_squared())
  limit = reach * along.length()
  level.overlap(try between(along.cross(start), along.cross(end), -limit, limit))
}

// Where a number that changes evenly from `start` to `end` is between two limits.
fn between(start: F64, end: F64, low: F64, high: F64) -> Interval? {
  if max(start, end) < low or min(start, end) > high { return none }
  if start == end { return whole }

  (a, b) = ((low - start) / (end - start), (high - start) / (end - start))
  whole.overlap(Interval { from: min(a, b), to: max(a, b) })
}

const whole = Interval { from: 0.0, to: 1.0 }

fn Interval.overlap(self, other: Interval) -> Interval? {
  (from, to) = (max(@from, other.from), min(@to, other.to))
  if from < to { Interval { from, to } } else { none }
}
