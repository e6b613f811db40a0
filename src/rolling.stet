// Rolls a circle round the inside of a shape, to find the stretches of outline that it can't touch.
import ./corners
import ./gauge { Gauge }
import ./geometry { Point, Segment }
import ./shape { Shape }

// The circle goes round an inward corner in straight steps of at most this many degrees. It's
// squeezed by a little more than those cut the corner, so what it rolls on is never in its way.
const pivot_step = 5.0
const squeeze = 0.999

// Part of a segment, as fractions of its length.
pub data Interval { from: F64, to: F64 }

// Part of a side, which is given by its position in `Shape.sides`.
pub data Span { side: Int, from: F64, to: F64 }

// `ends` has the circle's center just before the stretch and just after it. It's none for a whole
// outline that the circle never touches.
pub data Stretch { spans: List<Span>, ends: (Point, Point)? }

// Where the circle touches an outline. The side is a position in that outline.
data Contact { side: Int, fraction: F64, center: Point }

data Roll { start: Contact, end: Contact }

pub fn missed_stretches(shape: Shape, measure: Gauge, radius: F64) -> List<Stretch> {
  var stretches = List<Stretch>(), first_side = 0
  for outline in shape.outlines {
    found = rolls(outline, measure, radius)
    if found.is_empty() {
      spans = List.filled_by(outline.size, at => Span { side: first_side + at, from: 0.0, to: 1.0 })
      stretches.push(Stretch { spans, ends: none })
    }

    for at, roll in found {
      (stop, restart) = (roll.end, found[(at + 1) % found.size].start)
      last = if at + 1 == found.size { restart.side + outline.size } else { restart.side }
      var spans = List<Span>()
      for side in stop.side..=last {
        from = if side == stop.side { stop.fraction } else { 0.0 }
        to = if side == last { restart.fraction } else { 1.0 }
        if from < to {
          spans.push(Span { side: first_side + side % outline.size, from, to })
        }
      }

      if not spans.is_empty() {
        stretches.push(Stretch { spans, ends: (stop.center, restart.center) })
      }
    }

    first_side += outline.size
  }

  stretches
}

// Each move that the circle has room for, in order round the outline.
fn rolls(outline: [Point], measure: Gauge, radius: F64) -> List<Roll> {
  var found = List<Roll>(), before = geometry.side(outline, outline.size - 1)
  for side, wall in geometry.sides(outline) {
    var others = List<Segment>()
    measure.each_near(wall.bounds().grown(2.0 * radius), (_, other) => {
      if other != wall { others.push(other) }
    })

    near_corner =
      others.filter(other => other != before and other.distance_to(wall.start) < 2.0 * radius)

    // With nothing near, the circle leaves one side at this corner and starts the next there.
    steps = if near_corner.is_empty() { [] } else { pivot(before, wall, radius) }
    for track in steps {
      for free in free_parts(track, Segment { ..wall, end: wall.start }, near_corner, radius) {
        found.push(free.roll(part => Contact { side, fraction: 0.0, center: track.at(part) }))
      }
    }

    lift = wall.normal() * radius
    track = Segment { start: wall.start + lift, end: wall.end + lift }
    for free in free_parts(track, wall, others, radius) {
      found.push(free.roll(fraction => Contact { side, fraction, center: track.at(fraction) }))
    }

    before = wall
  }

  found
}

// The steps that the circle's center takes round a corner. An outward corner has none.
fn pivot(before: Segment, after: Segment, radius: F64) -> List<Segment> {
  turn = -geometry.turn(before.direction(), after.direction())
  if turn < corners.angle_error { return [] }

  steps = (turn / pivot_step).ceil().to_int() else panic("the turn is finite")
  angle = (turn / F64(steps)).to_radians()
  clockwise = geometry.point(angle.cos(), -angle.sin())
  var arm = before.normal() * radius
  List.filled_by(steps, _ => {
    start = after.start + arm
    arm = arm.rotate(clockwise)
    Segment { start, end: after.start + arm }
  })
}

fn Interval.roll(self, contact: fn(F64) -> Contact) -> Roll {
  Roll { start: contact(@from), end: contact(@to) }
}

// The parts of its center's track where the circle rolls on a wall, clear of the other sides.
fn free_parts(track: Segment, wall: Segment, others: [Segment], radius: F64) -> List<Interval> {
  var free: List<Interval> = [whole]
  for side in others {
    blocked = near_side(track, side, squeeze * radius) else continue
    free = free.flat_map(part => part.without(blocked))
    if free.is_empty() { break }
  }

  // At the tip of a needle, the other side fits between the wall and the squeezed circle.
  free.retain(part => {
    middle = (part.from + part.to) / 2.0
    spoke = Segment { start: wall.at(middle).mix(track.at(middle), 1.0e-9), end: track.at(middle) }
    others.all(side => side.meeting(spoke) is none)
  })

  free
}

// The part of a track that's within reach of a side.
fn near_side(track: Segment, side: Segment, reach: F64) -> Interval? {
  var from = 1.0, to = 0.0
  for found in [
    near_point(track, side.start, reach),
    near_point(track, side.end, reach),
    beside(track, side, reach),
  ] {
    part = found else continue
    from = min(from, part.from)
    to = max(to, part.to)
  }

  whole.overlap(Interval { from, to })
}

// The part of a track that's within reach of a point.
pub fn near_point(track: Segment, at: Point, reach: F64) -> Interval? {
  (along, toward) = (track.direction(), at - track.start)
  square = reach * reach * along.length_squared() - along.cross(toward).powi(2)
  if square <= 0.0 { return none }

  (middle, half) =
    (along.dot(toward) / along.length_squared(), square.sqrt() / along.length_squared())
  whole.overlap(Interval { from: middle - half, to: middle + half })
}

// The part of a track that's straight out from a side, and within reach of it.
fn beside(track: Segment, side: Segment, reach: F64) -> Interval? {
  (along, start, end) = (side.direction(), track.start - side.start, track.end - side.start)
  level = try between(along.dot(start), along.dot(end), 0.0, along.length_squared())
  limit = reach * along.length()
  level.overlap(try between(along.cross(start), along.cross(end), -limit, limit))
}

// Where a number that changes evenly from `start` to `end` is between two limits.
fn between(start: F64, end: F64, low: F64, high: F64) -> Interval? {
  if max(start, end) < low or min(start, end) > high { return none }
  if start == end { return whole }

  (a, b) = ((low - start) / (end - start), (high - start) / (end - start))
  whole.overlap(Interval { from: min(a, b), to: max(a, b) })
}

const whole = Interval { from: 0.0, to: 1.0 }

fn Interval.overlap(self, other: Interval) -> Interval? {
  (from, to) = (max(@from, other.from), min(@to, other.to))
  if from < to { Interval { from, to } } else { none }
}

fn Interval.without(self, gap: Interval) -> List<Interval> {
  [Interval { from: 0.0, to: gap.from }, Interval { from: gap.to, to: 1.0 }].filter_map(
    rest => @overlap(rest)
  )
}
