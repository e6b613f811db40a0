const fourfold = Symmetry { repeats: 4, is_mirrored: false }

// Both sides of each line along a path.
fn path(corners: [(Int, Int)]) -> List<Edge> {
  nodes = corners.map(((x, y)) => fourfold.node(geometry.point(F64(x), F64(y)), rounding_error))
  var edges = List<Edge>()
  for at in 1..nodes.size {
    edge = Edge { from: nodes[at - 1], to: nodes[at] }
    edges.extend([edge, edge.reversed()])
  }

  edges
}

fn square(low: Int, high: Int) -> List<Edge> {
  path([(low, low), (high, low), (high, high), (low, high), (low, low)])
}

// Each region's area, and the size of each of its loops.
fn summary(edges: [Edge]) -> Text {
  trace(fourfold, edges)
    .map(region => "{region.shape.area().round()} {region.loops.map(nodes => nodes.size)}")
    .join(", ")
}

test "a diagonal divides a square" {
  expect summary(square(0, 10)) == "100 [4]"
  expect summary(square(0, 10) + path([(0, 0), (10, 10)])) == "50 [3], 50 [3]"
}

test "a hole belongs to the smallest region around it" {
  expect summary(square(0, 10) + square(4, 6) + square(2, 8)) == "4 [4], 32 [4, 4], 64 [4, 4]"
}

test "one bridge to an island divides nothing, and a second one does" {
  bridged = square(0, 10) + square(4, 6) + path([(0, 0), (4, 4)])
  expect summary(bridged) == "4 [4], 96 [10]"
  expect summary(bridged + path([(6, 6), (10, 10)])) == "4 [4], 48 [6], 48 [6]"
}

test "a loose line is a hole with no area" {
  expect summary(square(0, 10) + path([(3, 3), (5, 7)])) == "100 [4, 2]"
}

test "a symmetrical region has fewer copies" {
  expect trace(fourfold, square(-5, 5))[0].placements(fourfold).size == 1
  expect trace(fourfold, square(2, 5))[0].placements(fourfold).size == 4
}
