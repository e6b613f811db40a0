import random
import ./geometry { point, polar }
import ./shapes { segment }

const quarter = Symmetry { repeats: 4, is_mirrored: false }

test "crossing lines are split, and overlapping ones are shared" {
  expect untangle(quarter, [segment(1.0, 1.0, 9.0, 9.0), segment(1.0, 9.0, 9.0, 1.0)]).size == 4
  expect untangle(quarter, [segment(1.0, 5.0, 6.0, 5.0), segment(9.0, 5.0, 4.0, 5.0)]).size == 3
}

test "it says where it was stuck if it runs out of rounds" {
  crossed = [segment(1.0, 1.0, 9.0, 9.0), segment(1.0, 9.0, 9.0, 1.0)]
  _ = untangle(quarter, crossed, max_rounds: 0) catch tangle {
    expect distance(tangle.at, point(5.0, 5.0)) < 0.001
    return
  }

  panic("it should have given up")
}

test "a line that stops just short of another is joined to it" {
  expect untangle(quarter, [segment(1.0, 5.0, 9.0, 5.0), segment(4.0, 5.05, 4.0, 9.0)]).size == 3
  expect untangle(quarter, [segment(1.0, 5.0, 9.0, 5.0), segment(4.0, 5.2, 4.0, 9.0)]).size == 2
}

test "a node on one seam splits the other too" {
  seams = [segment(0.0, 0.0, 0.0, 9.0), segment(0.0, 0.0, 9.0, 0.0)]
  expect untangle(quarter, seams + [segment(0.02, 4.0, 3.0, 3.0)]).size == 5
}

test "a heap of lines, even a tiny one, ends up with no crossings" (seed: u32, symmetry: Symmetry) {
  var rng = random.new(seed)
  size = each(0.5, 2.0, 10.0)
  nearest = each(0.0, 30.0)
  points = List.filled_by(40, _ => {
    polar(nearest + size * rng.float(), min(symmetry.wedge_angle(), size / nearest) * rng.float())
  })

  lines = untangle(symmetry, geometry.sides(points))
  for a in lines {
    for b in lines {
      if a.meets(b) { continue }
      expect symmetry.segment(a).gap(symmetry.segment(b)) >= touch_distance
    }
  }
}
