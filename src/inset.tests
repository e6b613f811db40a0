import math { pi }
import ./design
import ./designs { Kind }
import ./model_inset
import ./plan { Plan }
import ./shapes { polygon, rectangle, square, tile }

fn checked_parts(shape: Shape, heart: F64) -> List<Shape> {
  found = parts(shape, heart / 2.0)
  model_inset.expect_inset(shape.outlines, found.flat_map(part => part.outlines), heart)
  for part in found {
    expect part.area() > 0.0
    expect part.outlines[1..].all(hole => geometry.encloses(part.outlines[0], hole[0]))
  }

  found
}

test "a rectangle loses half the heart on each side" {
  [part] = checked_parts(tile(40.0, 30.0), 2.0) else panic("it's whole")
  expect part.outlines.size == 1 and part.area().is_near(38.0 * 28.0, 0.02)
}

test "a hole grows, and its corners are rounded" {
  outlines = [square(0.0, 40.0), square(15.0, 25.0).reversed()]
  [part] = checked_parts(Shape { outlines }, 4.0) else panic("it's whole")
  expect part.area().is_near(36.0 * 36.0 - (100.0 + 4.0 * 20.0 + pi * 4.0), 0.05)
}

test "nothing is left of glass that's no wider than the heart" (slant: u8) {
  turn = geometry.polar(1.0, F64(slant))
  for (width, count) in [(0.1, 0), (1.49, 0), (1.5, 0), (1.53, 0), (1.55, 1)] {
    strip = tile(each(1.6, 300.0), width)
    expect checked_parts(strip.mapped(at => at.rotate(turn)), 1.5).size == count
  }
}

test "nothing is left of a disk that's smaller than the heart" {
  disk = Shape { outlines: [shapes.arc(each(0.5, 2.0, 2.5), 0, 350, 10).reversed()] }
  expect checked_parts(disk, 5.0).is_empty()
}

test "a dumbbell falls apart unless its bar is wider than the heart" {
  half = [(10.0, 1.0), (10.0, 5.0), (20.0, 5.0), (20.0, -5.0), (10.0, -5.0), (10.0, -1.0)]
  dumbbell = polygon((half + half.map(((x, y)) => (-x, -y))).reversed())
  expect [0.0, 1.9, 2.0, 5.0].map(heart => checked_parts(dumbbell, heart).size) == [1, 1, 2, 2]
}

test "a fence of holes leaves an island, which keeps its own hole" {
  fence = [
    rectangle(10.0, 10.0, 49.0, 12.0),
    rectangle(50.0, 10.0, 52.0, 49.0),
    rectangle(13.0, 50.0, 52.0, 52.0),
    rectangle(10.0, 13.0, 12.0, 52.0),
    square(30.0, 32.0),
  ]

  yard = Shape { outlines: [square(0.0, 62.0)] + fence.map(hole => hole.reversed()) }
  expect checked_parts(yard, 2.0).map(part => part.outlines.size) == [2, 2]
}

type HeartTenths = Int where 0 <= it <= 50

test "any piece of any design loses just half the heart" (seed: u32, tenths: HeartTenths) {
  set_time_limit(120s)
  sketch = [Kind.smallest, :usual][seed % 2].sketch(seed)
  plan = Plan.new(design.parse(sketch.draw(seed)), designs.limits(seed, sketch.radius))
  for template in plan.templates { _ = checked_parts(template.shape, F64(tenths) / 10.0) }
}
