import ./geometry { distance, point, polar, rounding_error }

data Spot { x: i8, y: i8 }

fn Spot.point(self) -> Point { point(F64(@x), F64(@y)) }

fn Symmetry.edge(self, from: Spot, to: Spot) -> Edge {
  Edge { from: @node(from.point(), rounding_error), to: @node(to.point(), rounding_error) }
}

test "moving a node matches turning and mirroring its point" (symmetry: Symmetry, spot: Spot) {
  node = symmetry.node(spot.point(), rounding_error)
  for move in symmetry.moves() {
    angle = F64(move.turns) * tau / F64(symmetry.repeats)
    (x, y) = (if move.is_flipped { -F64(spot.x) } else { F64(spot.x) }, F64(spot.y))
    expected = point(x * angle.cos() + y * angle.sin(), y * angle.cos() - x * angle.sin())
    expect distance(symmetry.point(symmetry.moved_node(node, move)), expected) < 0.000_01
    expect distance(symmetry.moved_point(spot.point(), move), expected) < 0.000_01
  }
}

test "the copies of an edge have one original among them" (symmetry: Symmetry, a: Spot, b: Spot) {
  edge = symmetry.edge(a, b)
  copies = symmetry.repeat([edge])
  expect copies.has(symmetry.original(edge))
  expect copies.all(other => symmetry.original(other) == symmetry.original(edge))
}

test "the copies of a node have one original among them" (symmetry: Symmetry, spot: Spot) {
  node = symmetry.node(spot.point(), rounding_error)
  copies = symmetry.moves().map(move => symmetry.moved_node(node, move))
  expect copies.has(symmetry.original_node(node))
  expect copies.all(other => symmetry.original_node(other) == symmetry.original_node(node))
}

test "an edge on a mirror or across one has fewer copies" {
  symmetry = Symmetry { repeats: 5, is_mirrored: true }
  expect symmetry.repeat([symmetry.edge(Spot { x: 1, y: 9 }, Spot { x: 2, y: 20 })]).size == 10
  expect symmetry.repeat([symmetry.edge(Spot { x: -2, y: 9 }, Spot { x: 2, y: 9 })]).size == 5

  on_mirror = symmetry.repeat([symmetry.edge(Spot { x: 0, y: 0 }, Spot { x: 0, y: 9 })])
  expect Set.of(on_mirror.map(edge => edge.undirected())).size == 5
}

test "a point near a seam or the center moves onto it" {
  symmetry = Symmetry { repeats: 7, is_mirrored: false }
  on_first_seam = symmetry.node(point(0.0, 50.0), 0.1)
  near_second_seam = symmetry.node(polar(50.0, tau / 7.0 - 0.001), 0.1)
  expect near_second_seam
    == symmetry.moved_node(on_first_seam, Move { turns: 1, is_flipped: false })
  expect symmetry.node(polar(50.0, 0.003), 0.1) != on_first_seam
  expect symmetry.node(point(0.05, 0.05), 0.1) == center
}
