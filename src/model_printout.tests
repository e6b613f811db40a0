// Reads the printed patterns back, and compares them with their list and with the plan's pieces.
import ./geometry { Bounds, Point, Segment, point }
import ./model
import ./model_inset
import ./model_output { Element, Picture }
import ./patterns { Heart, Pattern }
import ./plan { Plan }
import ./ruler { Outlines }
import ./inset

// A paper's name and size, and the height of its area.
pub data Stock { name: Text, width: F64, height: F64, area_height: F64 }

pub fn a4() -> Stock {
  Stock { name: "A4", width: 210.0, height: 297.0, area_height: 250.0 }
}

pub fn letter() -> Stock {
  Stock { name: "Letter", width: 215.9, height: 279.4, area_height: 230.0 }
}

fn Stock.area(self) -> Bounds {
  left = (@width - 190.0) / 2.0
  Bounds { low: point(left, -37.0 - @area_height), high: point(left + 190.0, -37.0) }
}

// What one page shows of one pattern. `shift` moves it to its place when the pages are taped.
data Drawn { page: Int, label: Text, lines: List<Segment>, marks: List<Point>, shift: Point }

pub fn expect_printout(plan: Plan, heart: Heart, stock: Stock, html: Str, list: Str) {
  (pages, rows) = (html.split_text("<svg ").list()[1..], list.lines())
  expect rows[1].starts_with("Patterns on {pages.size} {stock.name} page")
  expect html.lower_ascii().contains("size: {stock.name.lower_ascii()} portrait")
  expect not html.contains("transform")

  var drawn = List<Drawn>()
  for at, text in pages {
    page = Picture.read("<svg {text.cut_text("</svg>").0}</svg>")
    expect_furniture(page, stock, ["Page {at + 1} of {pages.size}", "Less a {heart} mm heart"])
    drawn.append(read_patterns(page, stock, at + 1))
  }

  var order = List<(Bool, Int, Int)>(), found = 0
  for template in 0..plan.templates.size {
    own = drawn.filter(each => each.label.starts_with("Template {template + 1},"))
    expect own.all(each => each.label == label(plan, template))
    expect rows[2 + template]
      == "  template {template + 1}: {entry(plan, template, heart, stock, own)}"
    order.append(own.map(each => (own.size > 1, template, each.page)))
    found += own.size
  }

  // Whole patterns come first, and a larger one shares no page.
  expect found == drawn.size and order.sorted().map(((_, _, page)) => page).is_sorted()
  expect order.all(
    ((is_tiled, _, page)) => not is_tiled or drawn.count(each => each.page == page) == 1
  )
  expect Set.of(drawn.map(each => each.page)).size == pages.size
}

fn label(plan: Plan, template: Int) -> Text {
  pieces = plan.pieces.filter(placed => placed.template == template)
  kinds = Set.of(pieces.flat_map(placed => placed.piece.flags()).map(flag => flag.kind)).keys()
  flags = kinds.sorted_by(kind => Int(kind)).map(kind => ", {kind.label}").join("")
  reversed = pieces.count(placed => placed.is_flipped)
  "Template {template + 1}, {plan.templates[template].glass.name}, cut {pieces.size}, {reversed} reversed{flags}"
}

fn segments(path: Element) -> List<Segment> {
  is_closed = path.get("d").ends_with("Z")
  path.outlines().flat_map(
    run => ruler.sides([run]).first_items(run.size - Int(not is_closed)).map(side => side)
  )
}

fn extent(lines: [Segment]) -> Bounds { Bounds.of(lines.flat_map(line => [line.start, line.end])) }

// A monospaced letter is about 0.6 of the font's size wide.
fn ink(text: Element) -> Bounds {
  start = point(text.number("x"), -text.number("y"))
  Bounds { low: start - point(0.0, 0.8), high: start + point(1.85 * F64(text.text.size), 2.6) }
}

// The page is true to size, and its writing is clear of its margins, its lines and other writing.
fn expect_furniture(page: Picture, stock: Stock, heading: [Text]) {
  top = page.elements[0]
  expect top.get("width") == "{stock.width}mm" and top.get("height") == "{stock.height}mm"
  expect top.get("viewBox") == "0 0 {stock.width} {stock.height}" and top.get("font-size") == "3"
  expect page.children(page.of_class("heading")[0])[..2].map(line => line.text) == heading
  expect ruler.length(segments(page.children(page.of_class("scale")[0])[0])[0])
    .is_near(100.0, 0.001)

  lines = page.elements.filter(each => each.name == "path").flat_map(segments)
  writing = page.elements.filter(each => each.name == "text").map(ink)
  printable = Bounds {
    low: point(10.0, 10.0 - stock.height),
    high: point(stock.width - 10.0, -10.0),
  }

  expect (writing + [extent(lines)]).all(box => is_within(box, printable))
  for at, box in writing {
    expect not writing[..at].any(earlier => earlier.overlaps(box))
    edges =
      ruler.sides([[box.low, point(box.high.x, box.low.y), box.high, point(box.low.x, box.high.y)]])
    expect not lines.any(line => {
      line.bounds().overlaps(box)
        and (box.has(line.start) or edges.any(edge => ruler.meeting(edge, line) is not none))
    })
  }
}

fn is_within(inner: Bounds, outer: Bounds) -> Bool {
  [inner.low, inner.high].all(at => outer.grown(0.002).has(at))
}

fn read_patterns(page: Picture, stock: Stock, number: Int) -> List<Drawn> {
  place = page.children(page.of_class("heading")[0]).get(2)?.text else "Row 1 of 1, column 1 of 1"
  words = place.words().list()
  (row, column) =
    (words[1].to_float() else panic("a row"), words[5].to_float() else panic("a column"))
  shift = point((column - 1.0) * 180.0, (1.0 - row) * (stock.area_height - 10.0))
  marks = page.of_class("mark").map(at => extent(segments(page.elements[at])).center())

  var found = List<Drawn>()
  for at in page.of_class("outline") {
    path = page.elements[at]
    expect path.get("fill") == "none" and 0.0 < path.number("stroke-width") <= 0.3
    lines = segments(path)
    if not lines.is_empty() {
      expect is_within(extent(lines), stock.area())
      expect not found.any(other => extent(other.lines).grown(4.997).overlaps(extent(lines)))
    }

    label = page.children(at + 1).map(line => line.text).join(", ")
    found.push(Drawn { page: number, label, lines, marks, shift })
  }

  found
}

// Checks one template's pattern, and returns what the list should say of it.
fn entry(plan: Plan, template: Int, heart: Heart, stock: Stock, own: [Drawn]) -> Text {
  flat = plan.templates[template].shape.laid_flat()
  parts = inset.parts(flat, heart / 2.0)
  in_place = parts.flat_map(part => part.outlines)
  model_inset.expect_inset(flat.outlines, in_place, heart)
  expect own.is_empty() == parts.is_empty()
  if parts.is_empty() { return "no glass is left" }
  expect_fit(plan, template, heart, flat.outlines, in_place)

  pattern = Pattern.of(plan.templates[template].shape, heart) else panic("glass is left")
  outlines = pattern.parts.flat_map(part => part.outlines)
  expect is_moved(outlines, in_place)
  expect [outlines, outlines.map(outline => outline.map(at => point(-at.y, at.x)))].any(laid => {
    shows(own, stock, ruler.sides(laid))
  })

  marks = own.flat_map(each => each.marks.map(at => at + each.shift))
  expect marks.all(mark => marks.count(other => ruler.is_same(mark, other)) == 2)
  expect own.all(each => each.marks.is_empty() == (own.size == 1))

  size = extent(ruler.sides(outlines)).size()
  (long, short) = ((size.x - 0.001).ceil(), (size.y - 0.001).ceil())
  expect long >= short and (own.size == 1) == (long <= stock.area_height and short <= 190.0)
  (first, last) = (own[0].page, own[own.size - 1].page)
  expect last - first + 1 == own.size
  pages = if own.size == 1 { "page {first}" } else { "pages {first}-{last}" }
  "{long} × {short} mm, {pages}{if parts.size > 1 { ", falls apart" } else { "" }}"
}

// Whether some outlines are others that have been moved and turned, and aren't face down or scaled.
fn is_moved(outlines: Outlines, others: Outlines) -> Bool {
  model_output.is_similar(outlines, others)
    and ruler.area(ruler.sides(outlines)).is_near(ruler.area(ruler.sides(others)), 0.001)
}

// Whether the taped pages show these sides and no others. Each page has all that's in its area.
fn shows(own: [Drawn], stock: Stock, sides: [Segment]) -> Bool {
  taped = own.flat_map(each => {
    each.lines.map(line => Segment { start: line.start + each.shift, end: line.end + each.shift })
  })

  offset = extent(taped).center() - extent(sides).center()
  is_on = taped.all(line => {
    [line.start, ruler.middle(line), line.end].all(at => ruler.distance(sides, at - offset) < 0.005)
  })

  is_on
    and sides.flat_map(side => [0.0, 0.3, 0.6].map(along => side.at(along) + offset)).all(at => {
      holders = own.filter(each => stock.area().grown(0.000_5).has(at - each.shift))
      holders.size > 0 and holders.all(each => ruler.distance(each.lines, at - each.shift) < 0.005)
    })
}

// Glass that's cut to the pattern can be turned to leave half the heart all round, in every place.
fn expect_fit(plan: Plan, template: Int, heart: F64, flat: Outlines, pattern: Outlines) {
  centered = model.centered(flat)
  corners = pattern.flat_map(outline => outline.map(at => at + centered[0][0] - flat[0][0]))
  farthest = centered[0].max_by(at => at.length()) else panic("it has corners")
  for placed in plan.pieces.filter(each => each.template == template) {
    place = model.centered(placed.piece.shape.outlines)
    face_up = if placed.is_flipped {
      place.map(outline => outline.map(ruler.mirrored))
    } else {
      copy place
    }

    walls = ruler.sides(face_up)
    expect face_up[0].sorted_by(at => (at.length() - farthest.length()).abs()).any(target => {
      angle = ruler.bearing(target) - ruler.bearing(farthest)
      corners.all(at => ruler.clearance(walls, ruler.turned(at, angle)).is_near(heart / 2.0, 0.4))
    })
  }
}
