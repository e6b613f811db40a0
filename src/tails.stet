// Finds the thin glass that's too far from any room in its piece.
import graph { UnionFind }
import ./geometry { Bounds, Point, Segment }
import ./grid { Grid }
import ./necks { NeckLimit }
import ./rolling { Stretch }
import ./shape { Shape, Vertex, room_slack }
import ./survey { Survey }

// These lengths are multiples of the limit. Glass is in a tail if it's farther than this from the
// edge of any circle that's as wide as the limit.
const tail_length = 4.0

// Any piece that isn't too thin has room for this circle.
const circle_width = room_slack * room_slack

// Two tails are one if they part this far out, so a bump where a tail begins has no flag of its
// own.
const fork_length = 3.8

// A long neck takes in the bends and bumps that are within this of the way through it.
const spur_length = 2.0

// A neck's sides are within this of its flag, even if it shares that with another neck.
const flag_reach = 1.5

// The farthest point of each tail. The shape mustn't be too thin, and `necks` are its necks' flags.
pub fn find(shape: Shape, limit: NeckLimit, necks: [Point]) -> List<Point> {
  radius = circle_width * limit / 2.0
  sorted = shape.with_sorted_holes()
  (measure, sides) = (sorted.gauge(), sorted.sides())
  stretches = rolling.missed_stretches(sorted, measure, radius)

  // Most pieces stop here, since the circle touches both ends of each stretch.
  are_short = stretches.all(stretch => {
    length = stretch.spans.sum(span => (span.to - span.from) * sides[span.side].length())
    stretch.ends is not none and length <= 2.0 * tail_length * limit
  })

  if are_short { return [] }

  thin = Survey.new(sorted, measure, stretches, limit)
  lengths = thin.distances(thin.centers).map(way => (way - radius) / limit)
  from_necks = thin.distances(neck_stations(thin, stretches, necks, limit))

  // A speck of a hole may have no way to it. The sides that are round it stand for that glass.
  is_thin = List.filled_by(lengths.size, at => {
    fork_length < lengths[at] < F64.infinity() and from_necks[at] > spur_length * limit
  })

  linked_groups(thin, is_thin)
    .filter_map(group => group.max_by(at => lengths[at]))
    .filter(tip => lengths[tip] > tail_length)
    .map(tip => thin.stations[tip].at)
}

// Whether a vertex is deep in a dead end that has no room. This only looks nearby, so it's quick,
// but it misses some tails.
pub fn is_plainly_in_tail(shape: Shape, vertex: Vertex, limit: NeckLimit) -> Bool {
  // Any circle that was near enough to the vertex would lie wholly within this of it.
  reach = (tail_length + 1.0) * limit
  back = walk_away(shape, vertex, -1, 1.01 * reach) else return false
  ahead = walk_away(shape, vertex, 1, 1.01 * reach) else return false
  corners = back.reversed() + [shape.point(vertex)] + ahead
  mouth = geometry.side(corners, corners.size - 1)
  dead_end = Shape { outlines: [corners] }
  mouth.distance_to(shape.point(vertex)) > reach
    and dead_end.area() > 0.0
    and not dead_end.has_room(circle_width * limit)
}

// The outline from a vertex until it's this far away, forward for 1 and backward for -1.
fn walk_away(shape: Shape, vertex: Vertex, direction: Int, reach: F64) -> List<Point>? {
  var path = List<Point>(), last = shape.point(vertex)
  for steps in 1..shape.outlines[vertex.outline].size {
    side = Segment { start: last, end: shape.point(shape.step(vertex, direction * steps)) }
    if geometry.distance(side.end, shape.point(vertex)) >= reach {
      return path + [side.at((try rolling.near_point(side, shape.point(vertex), reach)).to)]
    }

    path.push(side.end)
    last = side.end
  }

  none
}

// The stations on the sides of flagged necks. A dead end has the same stretch on both sides, while
// glass that leads from one room to another is between two.
fn neck_stations(thin: Survey, stretches: [Stretch], necks: [Point], limit: F64) -> List<Int> {
  var joined = UnionFind.new(), facing = List<Int>()
  for at, station in thin.stations {
    other = thin.stations[station.across else continue].stretch
    if other == station.stretch { continue }
    _ = joined.union(station.stretch, other)
    facing.push(at)
  }

  reach = flag_reach * limit
  var flags = Grid.new<Point>(2.0 * reach)
  for flag in necks { flags.add(flag, Bounds.of([flag]).grown(reach)) }

  var found = List<Int>()
  for _, passage in facing.group_by(at => joined.find(thin.stations[at].stretch)) {
    // A hole in a tail faces another stretch too, but it leads to no room.
    sides = Set.of(passage.map(at => thin.stations[at].stretch))
    if sides.count(side => stretches[side].ends is not none) < 2 { continue }

    points = passage.map(at => thin.stations[at].at)
    if points.any(at => flags.near(at).any(flag => geometry.distance(flag, at) < reach)) {
      found.extend(passage)
    }
  }

  found
}

fn linked_groups(thin: Survey, is_chosen: [Bool]) -> List<List<Int>> {
  var joined = UnionFind.new(), chosen = List<Int>()
  for at, station in thin.stations {
    if not is_chosen[at] { continue }
    chosen.push(at)
    for link in station.links {
      if is_chosen[link.to] { _ = joined.union(at, link.to) }
    }
  }

  chosen.group_by(at => joined.find(at)).values()
}
