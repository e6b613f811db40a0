import ./design
import ./flaws { Limits }

fn booklet(text: Str, paper: Paper = :a4) -> Booklet {
  Booklet.new(
    Plan.new(design.parse("{text} background ivory"), Limits { longest: 0.0 }),
    1.5,
    paper,
  )
}

fn Booklet.numbers(self) -> List<List<Int>> {
  List.filled_by(@patterns.size, template => @page_numbers(template))
}

// The disk and the wide red arcs are too large for a page.
test "whole patterns come first, and each larger one has its own pages" {
  rings = booklet("""
    radius 160 repeat 2
    polygon teal 0,0 200@0 200@30
    polygon red 0,0 200@30 200@90 200@150
    polygon gold 0,0 117@0 via 117@90 117@180
    """)
  expect rings.numbers() == [[2, 3], [4, 5], [1], [1]]
}

test "a template with no glass left is on no page" {
  strip = booklet("radius 52 repeat 2 mirrored polygon navy 20,0 35,0 35,0.5 20,0.5")
  expect strip.patterns[1] is none and strip.numbers() == [[1], []]
}

test "a pattern that fits A4 may need two pages of Letter" {
  strip = "radius 120 repeat 2 mirrored polygon red 0,0 0,130 10,130 10,0"
  expect booklet(strip, :a4).page_numbers(0) == [1]
  expect booklet(strip, :letter).page_numbers(0).size == 2
}

// A plain disk takes 12 rows of 16 pages, and then of 17.
test "over 200 pages is refused" {
  expect booklet("radius 1445 repeat 4").pages.size == 192
  expect booklet("radius 1446 repeat 4") fails TooManyPages { .. }
}
