import ./shapes { arc, points, polygon, rounded, square }

const radius = 50.0

// A round piece with these holes.
fn disk(holes: [List<Point>] = []) -> Shape {
  Shape { outlines: [arc(radius, 0, 355, 5).reversed()] + holes.map(hole => hole.reversed()) }
}

fn piece(outline: List<Point>) -> Shape { Shape { outlines: [outline] } }

fn misfit(shapes: [Shape]) -> Text {
  found = find_misfit(radius, shapes) else return "none"
  rounded(found.at)
}

test "pieces that fill the window pass" {
  expect misfit([disk()]) == "none"
  expect misfit([disk([square(2.0, 4.0)]), piece(square(2.0, 4.0))]) == "none"
}

test "a window with no pieces doesn't pass, and nor does one of the wrong size" {
  expect misfit([]) == "0,0"
  expect find_misfit(each(49.7, 50.3), [disk()]) is not none
}

test "a gap is found, however small it is" {
  expect misfit([disk([square(2.0, 4.0)])]) == "3,4"
  expect misfit([disk([square(2.0, 4.0)]), piece(square(2.0, 3.999_999))]) == "3,4"
}

test "a straight side across the window isn't the rim" {
  expect misfit([piece(arc(radius, 10, 350, 5).reversed())]) == "0,49"
}

test "a piece that lies on another is found" {
  expect misfit([disk(), piece(square(2.0, 4.0))]) == "3,2"
  expect misfit([disk([square(2.0, 4.0)]), piece(square(2.0, 4.0)), piece(square(2.0, 4.0))])
    == "3,2"
  expect misfit([disk(), piece(arc(radius, 1, 356, 5).reversed())]) == "0,0"
}

// In each of these, the sides pair up and the areas add up.
test "a piece that's inside out or crosses itself is found" {
  expect misfit([disk(), piece(square(2.0, 4.0)), piece(square(2.0, 4.0).reversed())]) == "2,4"

  bow = points([(0.0, 0.0), (12.0, 0.0), (4.0, 6.0), (8.0, 6.0)])
  expect misfit([disk([bow]), piece(bow)]) == "6,5"
}

test "a hole that isn't in its piece's glass is found" {
  (outer, inner, outside) = (square(0.0, 10.0), square(2.0, 4.0), square(60.0, 62.0))
  expect misfit([disk([outer, inner]), piece(outer), piece(inner)]) == "3,4"
  expect misfit([disk([outside]), piece(outside)]) == "61,62"
}

test "a corner that's given twice is found" {
  stutter = polygon([(0.0, 0.0), (9.0, 0.0), (9.0, 0.0), (0.0, 9.0)])
  expect misfit([disk(stutter.outlines), stutter]) == "9,0"
}
