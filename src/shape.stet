// The shape of a piece of glass, which may have holes.
import ./gauge { Gauge }
import ./geometry { Bounds, Point, Segment, point }

// The first outline runs counterclockwise round the outside, and the others clockwise round holes.
// So the glass is always on the left.
pub data Shape { outlines: List<List<Point>> } where outlines.size > 0

// A point in a shape, and its distance from the nearest side.
pub data Spot { at: Point, depth: F64 }

// A square that's being searched for a deep spot.
data Cell { middle: Spot, half_side: F64 }

// `has_room` may accept a shape that's this much too narrow, which is what lets its search end.
pub const room_slack = 0.985

pub fn Shape.area(self) -> F64 {
  var area = 0.0
  for outline in @outlines { area += geometry.signed_area(outline) }
  area
}

pub fn Shape.sides(self) -> List<Segment> { @outlines.flat_map(outline => geometry.sides(outline)) }

pub fn Shape.bounds(self) -> Bounds { Bounds.of(@outlines[0]) }

pub fn Shape.centroid(self) -> Point {
  origin = @outlines[0][0]
  var moment = point(0.0, 0.0)
  for side in @sides() {
    (a, b) = (side.start - origin, side.end - origin)
    moment += (a + b) * a.cross(b)
  }

  origin + moment / (6.0 * @area())
}

pub fn Shape.has(self, at: Point) -> Bool {
  @outlines.count(outline => geometry.encloses(outline, at)) % 2 == 1
}

// The distance to the nearest side. It's negative outside the shape.
pub fn Shape.depth(self, at: Point) -> F64 {
  var nearest = F64.infinity()
  for outline in @outlines {
    for corner in 0..outline.size {
      nearest = min(nearest, geometry.side(outline, corner).distance_to(at))
    }
  }

  if @has(at) { nearest } else { -nearest }
}

// For finding the depths of many points.
pub fn Shape.gauge(self) -> Gauge { Gauge.new(@sides()) }

// The same shape with its holes in rings round the origin. A gauge is quicker if neighbors come
// together.
pub fn Shape.with_sorted_holes(self) -> Shape {
  ring_width = 2.0 * @bounds().size().x / F64(@outlines.size).sqrt()
  var sorted = self
  sorted.outlines[1..].sort_by(hole => {
    middle = Bounds.of(hole).center()
    ((middle.length() / ring_width).floor(), geometry.clock_angle(middle))
  })

  sorted
}

// Whether a circle of this width fits in the shape.
pub fn Shape.has_room(self, width: F64) -> Bool {
  enough = room_slack * width / 2.0
  @search((found, possible) => found >= enough or possible < width / 2.0).depth >= enough
}

// A spot in the shape that's nearly as deep as any. It's the centroid if that will do.
pub fn Shape.deepest_spot(self) -> Spot {
  @search((found, possible) => {
    slack = if found < 0.1 { found } else { 0.1 * found }  // A hairline needs only a rough answer.
    possible - found <= max(slack, 0.001)
  })
}

// Divides the most promising square again and again. `is_done` is given the greatest depth that has
// been found, and the greatest that's still possible.
fn Shape.search(self, is_done: fn(F64, F64) -> Bool) -> Spot {
  (bounds, measure) = (@bounds(), @gauge())
  var best = spot(measure, @centroid()), cells = Heap<Cell>()
  var cell = Cell {
    middle: spot(measure, bounds.center()),
    half_side: bounds.size().max_abs_component() / 2.0,
  }

  while not is_done(best.depth, cell.potential()) {
    half_side = cell.half_side / 2.0
    for (x, y) in [(-1.0, -1.0), (-1.0, 1.0), (1.0, -1.0), (1.0, 1.0)] {
      middle = spot(measure, cell.middle.at + point(x, y) * half_side)
      if middle.depth > best.depth { best = middle }
      cells.push(Cell { middle, half_side }, is_more_promising)
    }

    cell = cells.pop(is_more_promising) else panic("four cells were just added")
  }

  best
}

fn spot(measure: Gauge, at: Point) -> Spot { Spot { at, depth: measure.depth(at) } }

// No point in the cell is deeper than this.
fn Cell.potential(self) -> F64 { @middle.depth + @half_side * F64(2).sqrt() }

fn is_more_promising(a: Cell, b: Cell) -> Bool { a.potential() > b.potential() }

// One corner of one outline. A shape that touches itself has several at the same point.
pub data Vertex { outline: Size, index: Size }

pub spec fn Shape.has_vertex(self, vertex: Vertex) -> Bool {
  vertex.outline < @outlines.size and vertex.index < @outlines[vertex.outline].size
}

pub fn Shape.vertices(self) -> List<Vertex> {
  claim every vertex: Vertex {
    if @has_vertex(vertex) { result.has(vertex) }
  }

  var vertices = List<Vertex>()
  for outline, points in @outlines {
    for index in 0..points.size {
      invariant every done: Vertex {
        if @has_vertex(done)
            and (done.outline < outline or (done.outline == outline and done.index < index)) {
          vertices.has(done)
        }
      }

      vertices.push(Vertex { outline, index })
    }
  }

  vertices
}

pub fn Shape.point(self, vertex: Vertex) -> Point { @outlines[vertex.outline][vertex.index] }

// The vertex that's this many steps further along the outline, or back if it's negative.
pub fn Shape.step(self, vertex: Vertex, steps: Int) -> Vertex {
  Vertex { ..vertex, index: (vertex.index + steps).floor_mod(@outlines[vertex.outline].size) }
}

pub fn Shape.side_from(self, vertex: Vertex) -> Segment {
  geometry.side(@outlines[vertex.outline], vertex.index)
}

pub fn Shape.side_to(self, vertex: Vertex) -> Segment { @side_from(@step(vertex, -1)) }

// How many degrees the outline turns into the glass here. It's negative at an outward corner.
pub fn Shape.inward_turn(self, vertex: Vertex) -> F64 {
  -geometry.turn(@side_to(vertex).direction(), @side_from(vertex).direction())
}

// The angle of the glass at a vertex, from 0 to 360 degrees.
pub fn Shape.inside_angle(self, vertex: Vertex) -> F64 { 180.0 + @inward_turn(vertex) }

pub fn Shape.mapped(self, move: fn(Point) -> Point) -> Shape {
  Shape { outlines: @outlines.map(outline => outline.map(at => move(at))) }
}

// A spot that's nearly as deep as any, and as near to the middle of the shape as that allows.
pub fn Shape.label_spot(self) -> Spot {
  (deepest, centroid, measure) = (@deepest_spot(), @centroid(), @gauge())
  inward = @sides().map(side => side.nearest(centroid) + side.normal() * deepest.depth)
  for at in ([centroid, deepest.at] + inward).sorted_by(at => geometry.distance(at, centroid)) {
    found = spot(measure, at)
    if found.depth >= deepest.depth - 0.07 * deepest.depth.abs() { return found }
  }

  panic("the deepest spot is one")
}

// The shape turned to fit the smallest rectangle, with its long way across the page.
pub fn Shape.laid_flat(self) -> Shape {
  turn = geometry.flat_turn(@outlines[0])
  @mapped(at => at.rotate(turn))
}
