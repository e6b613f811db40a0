import ./design
import ./flaws { Limits }

fn booklet(text: Str, paper: Paper = :a4) -> Booklet {
  Booklet.new(
    Plan.new(design.parse("{text} background ivory"), Limits { longest: 0.0 }),
    1.5,
    paper,
  )
}

fn Booklet.numbers(self) -> List<List<Int>> {
  List.filled_by(@patterns.size, template => @page_numbers(template))
}

// The disk and the wide red arcs are too large for a page.
test "whole patterns come first, and each larger one has its own pages" {
  rings = booklet("""
    radius 160 repeat 2
    polygon teal 0,0 200@0 200@30
    polygon red 0,0 200@30 200@90 200@150
    polygon gold 0,0 117@0 via 117@90 117@180
    """)
  expect rings.numbers() == [[2, 3], [4, 5], [1], [1]]
}

test "a template with no glass left is on no page" {
  strip = booklet("radius 52 repeat 2 mirrored polygon navy 20,0 35,0 35,0.5 20,0.5")
  expect strip.patterns[1] is none and strip.numbers() == [[1], []]
}

test "a pattern that fits A4 may need two pages of Letter" {
  strip = "radius 120 repeat 2 mirrored polygon red 0,0 0,130 10,130 10,0"
  expect booklet(strip, :a4).page_numbers(0) == [1]
  expect booklet(strip, :letter).page_numbers(0).size == 2
}

// The disk takes 12 rows of 16 pages, and each tile in it takes a page.
fn tiled_disk(tiles: Int) -> Text {
  var text = "radius 1445 repeat 2"
  for tile in 0..tiles {
    (top, bottom) = (250 * tile - 900, 251 * tile - 1100)
    text.add(" polygon red 100,{top} 280,{top} 280,{bottom} 100,{bottom}")
  }

  text
}

test "200 pages are allowed, and 201 are refused" {
  expect booklet(tiled_disk(8)).pages.size == 200
  expect booklet(tiled_disk(9)) fails TooManyPages { count: 201 }
}

test "a plain disk is refused when it needs another column of pages" {
  expect booklet("radius 1445 repeat 4").pages.size == 192
  expect booklet("radius 1446 repeat 4") fails TooManyPages { count: 221 }
}
