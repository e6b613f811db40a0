// Measures the way through thin glass, between stations that are set out along its sides.
import ./gauge { Gauge }
import ./geometry { Point, Segment, distance, rounding_error }
import ./rolling { Span, Stretch }
import ./shape { Shape }

// Where neither side of the glass has a corner, this many stations will do however far it is.
const most_steps = 24

// A way through the glass to another station.
pub data Link { to: Int, length: F64 }

// A point on a stretch, or the center of a circle at its end. `across` is the station on the other
// side of the glass.
pub data Station { at: Point, stretch: Int, across: Int? = none, links: List<Link> = [] }

// `walls` are the shape's sides, moved just inside it. So a line between stations only crosses a
// side if it leaves the glass, even where the shape touches itself.
pub type Survey {
  measure: read Gauge,
  width: F64,
  walls: List<Segment>,
  pub readonly stations: List<Station> = [],
  pub readonly centers: List<Int> = [],
}

data Place { side: Int, fraction: F64 }

// A station, and how far it is along its side.
data Mark { station: Int, fraction: F64 }

// The stretches are those that a circle of this width can't touch.
pub fn Survey.new(shape: Shape, measure: Gauge, stretches: [Stretch], width: F64) -> Survey {
  var survey = Survey {
    measure,
    width,
    walls: shape.outlines.flat_map(outline => inner_sides(outline)),
  }

  var marks = List.filled(survey.walls.size, List<Mark>())
  stops = survey.opposite_corners(stretches)
  for number, stretch in stretches {
    if stretch.ends is some((center, _)) { survey.add_center(center, number) }
    for span in stretch.spans {
      for fraction in survey.fractions(span, stops[span.side]) {
        marks[span.side].push(Mark { station: survey.stations.size, fraction })
        survey.add_station(survey.walls[span.side].at(fraction), number)
      }
    }

    if stretch.ends is some((_, center)) { survey.add_center(center, number) }
  }

  survey.link_across(marks)
  survey
}

fn inner_sides(outline: [Point]) -> List<Segment> {
  geometry.sides(List.filled_by(outline.size, corner => {
    before = geometry.side(outline, (corner - 1).floor_mod(outline.size))
    inward = before.normal() + geometry.side(outline, corner).normal()
    outline[corner] + inward.normalize_or_zero() * rounding_error
  }))
}

// The first side that's straight across from a place, if the glass is thin there.
fn Survey.opposite(self, place: Place) -> Place? {
  start = @point(place)
  ray = Segment { start, end: start + @walls[place.side].normal() * (1.5 * @width) }
  var found: Place? = none, nearest = F64.infinity()
  @measure.each_near(ray.bounds(), (side, segment) => {
    // A line that ties a hole to the outside is two sides, of which only one faces this glass.
    if segment.offset(start) < 0.0 { return }

    if ray.meeting(segment) is some((part, fraction)) and part < nearest {
      found = Place { side, fraction }
      nearest = part
    }
  })

  found
}

fn Survey.point(self, place: Place) -> Point { @walls[place.side].at(place.fraction) }

// For each side, how far along it the corners on the other side of the glass are. The glass may
// bend or branch at those places.
fn Survey.opposite_corners(self, stretches: [Stretch]) -> List<List<F64>> {
  var stops = List.filled(@walls.size, List<F64>())
  for span in stretches.flat_map(stretch => stretch.spans) {
    for fraction in [span.from, span.to] {
      far = @opposite(Place { side: span.side, fraction }) else continue
      stops[far.side].push(far.fraction)
    }
  }

  stops
}

// Where a span's stations go: at its ends, at the stops, and every half a width between those.
fn Survey.fractions(self, span: Span, stops: [F64]) -> List<F64> {
  var found: List<F64> = [span.from], from = span.from
  for to in stops.filter(stop => span.from < stop < span.to).sorted() + [span.to] {
    length = (to - from) * @walls[span.side].length()
    steps = (2.0 * length / @width).ceil().to_int_clamped(1, most_steps)
    for step in 1..=steps { found.push(from + (to - from) * F64(step) / F64(steps)) }
    from = to
  }

  found
}

fn Survey.add_center(edit self, at: Point, stretch: Int) {
  @centers.push(@stations.size)
  @add_station(at, stretch)
}

fn Survey.add_station(edit self, at: Point, stretch: Int) {
  @stations.push(Station { at, stretch })
  if @stations is [.., last, _] and last.stretch == stretch {
    length = distance(last.at, at)
    @link(@stations.size - 2, @stations.size - 1, length)
  }
}

fn Survey.link(edit self, a: Int, b: Int, length: F64) {
  @stations[a].links.push(Link { to: b, length })
  @stations[b].links.push(Link { to: a, length })
}

// Each of these links goes straight across the glass, and along that side to its nearest station.
fn Survey.link_across(edit self, take marks: List<List<Mark>>) {
  for edit row in marks { row.sort_by(mark => mark.fraction) }

  for side, row in marks {
    for mark in row {
      far = @opposite(Place { side, fraction: mark.fraction }) else continue
      after = marks[far.side].partition_point(other => other.fraction < far.fraction)
      nearest = marks[far.side][max(after - 1, 0)..].first_items(2)
          .min_by(other => (other.fraction - far.fraction).abs())
        else continue
      length = distance(@stations[mark.station].at, @point(far))
        + distance(@point(far), @stations[nearest.station].at)
      @link(mark.station, nearest.station, length)
      @stations[mark.station].across = nearest.station
    }
  }
}

// How far each station is from the nearest start. It's Dijkstra's search, but each way is pulled
// tight as it's found, by going straight from its last bend if that's in view.
pub fn Survey.distances(self, starts: [Int]) -> List<F64> {
  var ways = List.filled(@stations.size, F64.infinity()), waiting = Heap<Visit>()
  for station in starts {
    ways[station] = 0.0
    waiting.push(Visit { station, bend: station, way: 0.0 }, is_nearer)
  }

  while waiting.pop(is_nearer) is some(visit) {
    if visit.way > ways[visit.station] { continue }
    for link in @stations[visit.station].links {
      line = Segment { start: @stations[visit.bend].at, end: @stations[link.to].at }
      var next = Visit { station: link.to, bend: visit.bend, way: ways[visit.bend] + line.length() }
      to_beat = ways[link.to] - rounding_error
      if next.way < to_beat and not @is_in_glass(line) {
        next = Visit { station: link.to, bend: visit.station, way: visit.way + link.length }
      }

      if next.way >= to_beat { continue }
      ways[link.to] = next.way
      waiting.push(next, is_nearer)
    }
  }

  ways
}

data Visit { station: Int, bend: Int, way: F64 }

fn is_nearer(a: Visit, b: Visit) -> Bool { a.way < b.way }

fn Survey.is_in_glass(self, line: Segment) -> Bool {
  var is_clear = true
  @measure.each_near(line.bounds(), (_, side) => {
    if line.meeting(side) is not none { is_clear = false }
  })

  is_clear
}
