// The grid of pages that a large pattern is spread over.
import ./geometry { Point, point }
import ./paper { Extent, Length, Paper }

// Neighboring areas share a strip this wide.
pub const overlap = 10

// If `is_turned`, the pattern lies a quarter turn from how it was measured.
pub data Spread { paper: Paper, rows: Int, columns: Int, is_turned: Bool }

// One of its pages. These count from 0 at the top left.
pub data Tile { spread: Spread, row: Int, column: Int }

// Whether a grid's areas, overlapping by 10 mm, have room for a rectangle.
spec fn covers(paper: Paper, rows: Int, columns: Int, size: Extent) -> Bool {
  rows >= 1
    and columns >= 1
    and columns * paper.area().width - (columns - 1) * 10 >= size.width
    and rows * paper.area().height - (rows - 1) * 10 >= size.height
}

pub fn Spread.over(size: Extent, paper: Paper) -> Spread {
  claim result.paper == paper
  claim covers(
    paper,
    result.rows,
    result.columns,
    if result.is_turned { size.turned() } else { size },
  )

  // No grid has fewer pages, either way round.
  claim every rows: Int {
    every columns: Int {
      if covers(paper, rows, columns, size) or covers(paper, rows, columns, size.turned()) {
        result.rows * result.columns <= rows * columns
      }
    }
  }

  (flat, turned) = (Spread.laid(size, paper, false), Spread.laid(size.turned(), paper, true))
  if turned.page_count() < flat.page_count() { turned } else { flat }
}

fn Spread.laid(size: Extent, paper: Paper, is_turned: Bool) -> Spread {
  rows = pages_along(size.height, paper.area().height)
  Spread { paper, rows, columns: pages_along(size.width, paper.area().width), is_turned }
}

fn pages_along(length: Length, each_page: Length) -> Int {
  if length <= each_page { 1 } else { (length - overlap).ceil_div(each_page - overlap) }
}

pub fn Spread.page_count(self) -> Int { @rows * @columns }

// Row by row.
pub fn Spread.tiles(self) -> List<Tile> {
  List.filled_by(@page_count(), at => Tile {
    spread: self,
    row: at / @columns,
    column: at % @columns,
  })
}

// Where the middle of the whole grid is, from the top left of this page's area.
pub fn Tile.middle(self) -> Point {
  area = @spread.paper.area()
  across = (@spread.columns - 2 * @column) * (area.width - overlap) + overlap
  down = (@spread.rows - 2 * @row) * (area.height - overlap) + overlap
  point(F64(across), -F64(down)) / 2.0
}

// Two marks lie in the middle of each strip that's shared, and so on both of its pages. They're
// measured from the top left of the area too.
pub fn Tile.marks(self) -> List<Point> {
  area = @spread.paper.area()
  (width, height, inset) = (F64(area.width), F64(area.height), F64(overlap) / 2.0)
  var marks = List<Point>()
  for along in [0.25, 0.75] {
    if @column > 0 { marks.push(point(inset, -along * height)) }
    if @column + 1 < @spread.columns { marks.push(point(width - inset, -along * height)) }
    if @row > 0 { marks.push(point(along * width, -inset)) }
    if @row + 1 < @spread.rows { marks.push(point(along * width, inset - height)) }
  }

  marks
}
