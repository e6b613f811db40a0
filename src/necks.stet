// Finds the narrow places where a piece would snap in two.
import ./corners
import ./geometry { Point, Segment, distance, rounding_error }
import ./grid { Grid }
import ./shape { Shape, Vertex }

// The width of the thinnest glass that can be cut.
pub type NeckLimit = F64 where 0.5 <= it <= 1000.0, "must be from 0.5 to 1000"

// `across` runs from the vertex to the side that starts at `far_side`.
pub data Neck { vertex: Vertex, far_side: Vertex, across: Segment }

// The narrowest comes first. A tapering point isn't a neck, since it doesn't widen again.
pub fn find(shape: Shape, limit: NeckLimit) -> List<Neck> {
  vertices = shape.vertices()
  var sides = Grid.new<Vertex>(limit + usual_extent(shape.sides()))
  for vertex in vertices {
    sides.add(vertex, shape.side_from(vertex).bounds().grown(limit))
  }

  narrows = vertices
    .filter(vertex => corners.is_inward(shape, vertex))
    .flat_map(vertex => narrows_at(shape, sides.near(shape.point(vertex)), vertex, limit))
    .sorted_by(neck => neck.across.length())

  // An even strip has a narrow place at every corner. The rest of these can't widen, since the
  // piece has no room for that anywhere, and it would be slow to search each side of each one.
  may_widen = narrows.partition_point(neck => shape.has_room(neck.room_needed(limit)))

  var necks = List<Neck>()
  for rank, neck in narrows {
    if rank >= may_widen and not neck.is_beside_hole() { continue }
    if necks.any(known => distance(known.middle(), neck.middle()) < limit) { continue }
    nearby = sides.near(neck.across.start)
    if nearby.any(side => shape.side_from(side).crossing(neck.across) is not none) { continue }
    if neck.widens_on_both_sides(shape, limit) { necks.push(neck) }
  }

  necks
}

// Squares of this size hold few sides each, and the sides' bounds cover only a few each on average.
fn usual_extent(sides: [Segment]) -> F64 {
  (sizes, count) = (sides.map(side => side.bounds().size()), F64(sides.size))
  sizes.sum(size => size.x + size.y) / count + (sizes.sum(size => size.x * size.y) / count).sqrt()
}

pub fn Neck.middle(self) -> Point { @across.at(0.5) }

// The ways across the glass from an inward corner that are under the limit, and that would get no
// shorter if either end slid along the outline.
fn narrows_at(shape: Shape, sides: [Vertex], vertex: Vertex, limit: F64) -> List<Neck> {
  start = shape.point(vertex)
  sides.filter_map(far_side => {
    side = shape.side_from(far_side)
    across = Segment { start, end: side.nearest(start) }
    if not (rounding_error < across.length() < limit - rounding_error) { return none }
    if not is_nearest(shape, vertex, across.end) { return none }

    // A side's end is left to the next side.
    if distance(across.end, side.end) < rounding_error { return none }

    is_facing = if distance(across.end, side.start) < rounding_error {
      is_nearest(shape, far_side, start)
        and geometry.sweep(side.direction(), start - side.start) < shape.inside_angle(far_side)
    } else {
      side.offset(start) > 0.0
    }

    if is_facing { Neck { vertex, far_side, across } } else { none }
  })
}

// Whether the outline gets no nearer to a point on either side of this vertex.
fn is_nearest(shape: Shape, vertex: Vertex, to: Point) -> Bool {
  toward = to - shape.point(vertex)
  [-shape.side_to(vertex).direction(), shape.side_from(vertex).direction()].all(along => {
    // The error in the product grows with the lengths that are multiplied.
    toward.dot(along) <= rounding_error * max(1.0, along.length() + toward.length())
  })
}

// Both sides of such a neck are the same glass.
fn Neck.is_beside_hole(self) -> Bool { @vertex.outline != @far_side.outline }

// The width of the circle that has to fit on each side. A wider neck never needs less.
fn Neck.room_needed(self, limit: F64) -> F64 {
  width = @across.length()
  max(1.1 * width, min(1.5 * width, limit))
}

fn Neck.widens_on_both_sides(self, shape: Shape, limit: F64) -> Bool {
  if @is_beside_hole() { return true }

  wider = @room_needed(limit)
  @part(shape, @vertex, @far_side).has_room(wider)
    and @part(shape, shape.step(@far_side, 1), @vertex).has_room(wider)
}

// The glass on one side of the neck, from one vertex round to another.
fn Neck.part(self, shape: Shape, from: Vertex, to: Vertex) -> Shape {
  steps = (to.index - from.index).floor_mod(shape.outlines[from.outline].size)
  Shape {
    outlines: [List.filled_by(steps + 1, at => shape.point(shape.step(from, at))) + [@across.end]],
  }
}
