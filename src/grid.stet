// Finds what's near a point without looking at everything.
import ./geometry { Bounds, Point }

pub type Grid<T> { square_size: F64, squares: Map<(Int, Int), List<T>> = Map() }

pub fn Grid.new<T>(square_size: F64) -> Grid<T> { Grid { square_size } }

pub fn Grid.add<T: Copy>(edit self, item: T, bounds: Bounds) {
  from item

  for x in @line(bounds.low.x)..=@line(bounds.high.x) {
    for y in @line(bounds.low.y)..=@line(bounds.high.y) {
      @squares.get_or_insert((x, y), []).push(item)
    }
  }
}

// Each item whose bounds have the point, and perhaps a few more.
pub fn Grid.near(self, at: Point) -> [T] {
  if @squares.get((@line(at.x), @line(at.y))) is some(items) { items } else { [] }
}

fn Grid.line(self, coordinate: F64) -> Int {
  (coordinate / @square_size).floor().to_int() else panic("the point is in the window")
}

test "an item is found anywhere in its bounds, and not far away" {
  var grid = Grid.new<Int>(2.0)
  grid.add(7, Bounds { low: geometry.point(-3.0, 1.0), high: geometry.point(4.0, 1.5) })
  expect grid.near(geometry.point(each(-3.0, 0.0, 4.0), 1.2)) == [7]
  expect grid.near(geometry.point(0.0, 9.0)) == []
}
