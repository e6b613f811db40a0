import ./shapes { polygon }

fn scalene() -> Shape { polygon([(0.0, 0.0), (40.0, 0.0), (10.0, 20.0)]) }

fn second_match(first: Shape, second: Shape, second_glass: Size = 0) -> Match {
  var drawer = Drawer.new()
  _ = drawer.find_or_add(first, 0)
  drawer.find_or_add(second, second_glass)
}

const same = Match { template: 0, is_flipped: false }
const different = Match { template: 1, is_flipped: false }

test "a shape fits its template wherever it's put" (angle: u8, x: i8, y: i8) {
  moved = scalene().mapped(at => at.rotate(geometry.polar(1.0, F64(angle))) + point(F64(x), F64(y)))
  expect second_match(scalene(), moved) == same
}

test "a point along a straight side makes no difference" {
  expect second_match(scalene(), polygon([(13.0, 0.0), (40.0, 0.0), (10.0, 20.0), (0.0, 0.0)]))
    == same
}

test "a mirror image uses the template face down, unless it's symmetrical" {
  expect second_match(scalene(), polygon([(0.0, 0.0), (40.0, 0.0), (30.0, 20.0)]))
    == Match { template: 0, is_flipped: true }

  var drawer = Drawer.new()
  isosceles = drawer.find_or_add(polygon([(0.0, 0.0), (40.0, 0.0), (20.0, 30.0)]), 0)
  expect not drawer.reflected(isosceles).is_flipped

  uneven = drawer.find_or_add(scalene(), 0)
  expect drawer.reflected(uneven).is_flipped
  expect drawer.reflected(drawer.reflected(uneven)) == uneven
}

test "another glass, or a slightly different shape, gets its own template" {
  expect second_match(scalene(), scalene(), second_glass: 1) == different
  expect second_match(scalene(), polygon([(0.0, 0.0), (40.0, 0.0), (10.5, 20.0)])) == different
}

test "a small notch makes a different shape" {
  corners = [(0.0, 0.0), (60.0, 0.0), (60.0, 60.0), (0.0, 60.0)]
  notched = polygon(corners + [(0.0, 40.0), (1.0, 30.0), (0.0, 20.0)])
  expect second_match(polygon(corners), notched) == different
}
