// Checks that some shapes fill a round window, with no gap or overlap. It looks only at their
// coordinates, and trusts nothing about how they were made.
//
// If the sides cancel in pairs, all the outlines together go round each point as often as the rim
// does, and the area shows that this is once. A sound shape goes round a point once or not at all,
// so exactly one shape has it.
import math { pi }
import ./geometry { Point, Segment, point }
import ./shape { Shape }

// Straight sides and welding may take the rim this many millimeters from a true circle.
const rim_tolerance = 0.25

// The shapes leave a gap or overlap near this point.
pub data Misfit { at: Point }

// Neighbors get their corners from the same nodes, so their sides match to the last bit.
data SideKey { start: (u64, u64), end: (u64, u64) }

fn key(start: Point, end: Point) -> SideKey {
  SideKey { start: (start.x.bits(), start.y.bits()), end: (end.x.bits(), end.y.bits()) }
}

pub fn find_misfit(radius: F64, shapes: [Shape]) -> Misfit? {
  claim if result is none { shapes.size > 0 }
  claim if result is none { are_paired(radius, all_sides(shapes)) }

  whole_window = Misfit { at: point(0.0, 0.0) }
  if shapes.is_empty() { return whole_window }

  for shape in shapes {
    if unsound_place(shape) is some(at) { return Misfit { at } }
  }

  if unpaired_side(radius, all_sides(shapes)) is some(side) { return Misfit { at: side.at(0.5) } }

  area = shapes.sum(shape => shape.area())
  if area.is_near(pi * radius * radius, 2.0 * pi * radius * rim_tolerance) {
    none
  } else {
    whole_window
  }
}

// The length of all the borders between the shapes, each counted once. The rim isn't one.
pub fn border_length(shapes: [Shape]) -> F64 {
  sides = all_sides(shapes)
  known = Set.of(sides.map(side => key(side.start, side.end)))
  sides.filter(side => known.has(key(side.end, side.start))).sum(side => side.length()) / 2.0
}

fn all_sides(shapes: [Shape]) -> List<Segment> { shapes.flat_map(shape => shape.sides()) }

// No side is there twice, and each is on the rim or has another that runs back along it.
spec fn are_paired(radius: F64, sides: [Segment]) -> Bool {
  every at, side in sides {
    (every earlier in sides[..at] { not identical(earlier, side) })
      and (is_on_rim(radius, side) or any back in sides {
        identical(back.start, side.end) and identical(back.end, side.start)
      })
  }
}

// A side that two shapes lie to the left of, or that has neither a shape nor the rim on its right.
fn unpaired_side(radius: F64, sides: [Segment]) -> Segment? {
  claim if result is none { are_paired(radius, sides) }

  var seen = Set<SideKey>()
  for at, side in sides {
    invariant every done in sides[..at] { seen.has(key(done.start, done.end)) }
    invariant every known in seen {
      any done in sides[..at] { known == key(done.start, done.end) }
    }

    invariant every i in 0..at {
      every j in 0..i { not identical(sides[j], sides[i]) }
    }

    if not seen.add(key(side.start, side.end)) { return side }
  }

  sides.first_where(side => not seen.has(key(side.end, side.start)) and not is_on_rim(radius, side))
}

fn is_on_rim(radius: F64, side: Segment) -> Bool {
  [side.start, side.nearest(point(0.0, 0.0)), side.end].all(
    at => at.length().is_near(radius, rim_tolerance)
  )
}

// Where a shape crosses itself, runs the wrong way round, or has a hole that isn't in its glass.
fn unsound_place(shape: Shape) -> Point? {
  bounds = shape.outlines.map(outline => geometry.Bounds.of(outline))
  for index, outline in shape.outlines {
    area = geometry.signed_area(outline)
    if not (if index == 0 { area > 0.0 } else { area < 0.0 }) { return outline[0] }

    // A hole is in the first outline, and in no other.
    at = geometry.side(outline, 0).at(0.5)
    for other, around in shape.outlines {
      if other == index { continue }
      if (bounds[other].has(at) and geometry.encloses(around, at)) != (other == 0) { return at }
    }
  }

  self_crossing(shape)
}

// A side with no length counts too, since it would hide the turn at its corner.
fn self_crossing(shape: Shape) -> Point? {
  sides = shape.sides().sorted_by(side => side.bounds().low.x)
  for index, side in sides {
    if side.start == side.end { return side.start }

    bounds = side.bounds()
    for later in sides[index + 1..] {
      if later.bounds().low.x > bounds.high.x { break }
      if later.bounds().overlaps(bounds) and side.crossing(later) is some(at) { return at }
    }
  }

  none
}
