fn grid(width: Int, height: Int, paper: Paper) -> (Int, Int, Bool) {
  spread = Spread.over(Extent { width, height }, paper)
  (spread.rows, spread.columns, spread.is_turned)
}

test "a pattern lies whichever way round takes fewer pages" {
  expect grid(370, 250, :a4) == (1, 2, false) and grid(371, 190, :a4) == (2, 1, true)
  expect grid(375, 375, :a4) == (2, 3, false)
  expect grid(490, 4, :a4) == (2, 1, true) and grid(490, 4, :letter) == (1, 3, false)
}

type Side = Int where 1 <= it <= 1500

test "pages taped at their marks make one grid round the middle" (a: Side, b: Side, paper: Paper) {
  spread = Spread.over(Extent { width: a, height: b }, paper)
  (tiles, area) = (spread.tiles(), paper.area())
  corner = point(F64(area.width), -F64(area.height))
  expect tiles[0].middle() == corner - tiles[tiles.size - 1].middle()

  var marks = Map<Text, Int>()
  for tile in tiles {
    step = point(F64(tile.column), F64(tile.row)).times(corner - point(10.0, -10.0))
    expect tiles[0].middle() - tile.middle() == step
    for mark in tile.marks() { marks.increment("{mark.x + step.x},{mark.y + step.y}") }
  }

  seams = spread.rows * (spread.columns - 1) + spread.columns * (spread.rows - 1)
  expect marks.size == 2 * seams and marks.all((_, count) => count == 2)
}
