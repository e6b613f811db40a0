// Reads the SVG and the cut list back, and compares them with the plan and with each other.
import colors
import ./geometry { Point, Segment, point }
import ./plan { Plan }
import ./ruler { Outlines }

// `text` is what follows the tag, and `parent` is a position among the picture's elements.
pub data Element { name: Text, attributes: Map<Text, Text>, text: Text, parent: Int? }

pub fn Element.get(self, attribute: Str) -> Text { @attributes.get(attribute) else "" }

pub fn Element.number(self, attribute: Str) -> F64 { number(@get(attribute)) }

fn number(text: Str) -> F64 { text.to_float() else panic("`{text}` is a number") }

// Reads `X,Y`, where y runs down the page.
fn position(text: Str) -> Point {
  (x, some(y)) = text.cut(',') else panic("`{text}` is a point")
  point(number(x), -number(y))
}

pub fn Element.outlines(self) -> Outlines {
  @get("d")
    .split('M')
    .filter(part => part != "")
    .map(part => { part.trim().trim_suffix("Z").words().map(position) })
}

// Coordinates are rounded to a micrometer.
fn is_at(drawn: Point, at: Point) -> Bool { (drawn - at).max_abs_component() <= 0.000_501 }

fn is_along(drawn: [Point], corners: [Point]) -> Bool {
  drawn.size == corners.size and every at in 0..drawn.size { is_at(drawn[at], corners[at]) }
}

pub data Picture { elements: List<Element> }

pub fn Picture.read(svg: Str) -> Picture {
  var elements = List<Element>(), open = List<Int>()
  for chunk in svg.split('<').list()[1..] {
    (tag, some(text)) = chunk.cut('>') else panic("a tag ends")
    if tag.strip_prefix("/") is some(name) {
      closed = open.pop() else panic("{name} is open")
      expect elements[closed].name == name
      elements[closed].text.add(text.trim())
      continue
    }

    (name, rest) = tag.cut(' ')
    parts = (rest else "").split('"').list()
    pairs = List.filled_by(parts.size / 2, at => {
      (copy parts[2 * at].trim().trim_suffix("="), copy parts[2 * at + 1])
    })

    elements.push(Element {
      name,
      attributes: Map.of_pairs(pairs),
      text: text.trim(),
      parent: open.last(),
    })

    if not tag.ends_with("/") { open.push(elements.size - 1) }
  }

  expect open.is_empty()
  Picture { elements }
}

// The positions of a class's elements, in the order that they're painted.
pub fn Picture.of_class(self, class: Str) -> List<Int> {
  List.filled_by(@elements.size, at => at).filter(at => @elements[at].get("class") == class)
}

// What's directly inside an element, which has nothing deeper.
pub fn Picture.children(self, parent: Int) -> List<Element> {
  after = @elements[parent + 1..]
  after[..after.find_where(element => (element.parent else -1) < parent) else after.size].map(
    element => element
  )
}

// An attribute of an element, or of the nearest group round it that has one.
pub fn Picture.inherited(self, at: Int, attribute: Str) -> Text {
  if @elements[at].attributes.get(attribute) is some(value) { return value }
  if @elements[at].parent is some(parent) { @inherited(parent, attribute) } else { "" }
}

pub fn expect_output(plan: Plan, lead: F64, svg: Str, cut_list: Str) {
  picture = Picture.read(svg)
  picture.expect_true_size(plan.radius, lead)
  picture.expect_pieces(plan, lead)
  picture.expect_added_leads(plan)
  picture.expect_rings(plan)
  picture.expect_numbers(plan)
  picture.expect_counts(plan, cut_list)
  expect_flags_listed(plan, cut_list)
}

fn Picture.expect_true_size(self, radius: F64, lead: F64) {
  page = @elements[0]
  [left, top, width, height] = page.get("viewBox").words().list() else panic("it has four numbers")
  expect page.get("width") == "{width}mm" and page.get("height") == "{height}mm"

  // The window and its leads are on the page, and the legend starts below them.
  rim = @elements.first_where(element => element.name == "circle") else panic("it has a rim")
  reach = rim.number("r") + rim.number("stroke-width") / 2.0
  expect reach >= radius + lead / 2.0
  expect max(number(left), number(top)) < -reach
  expect min(number(left) + number(width), number(top) + number(height)) > reach

  legend = @elements[@elements[@of_class("template")[0]].parent else panic("it's in the legend")]
  expect position(legend.get("transform").trim_prefix("translate(").cut(')').0).y < -reach
}

fn Picture.expect_pieces(self, plan: Plan, lead: F64) {
  paths = @of_class("piece")
  expect paths.size == plan.pieces.size
  for index, at in paths {
    (drawn, placed) = (@elements[at].outlines(), plan.pieces[index])
    expect drawn.size == placed.piece.shape.outlines.size
    expect every outline in 0..drawn.size {
      is_along(drawn[outline], placed.piece.shape.outlines[outline])
    }

    expect @elements[at].get("d").count("Z") == drawn.size
    expect colors.parse(@elements[at].get("fill"))
      == colors.parse(plan.templates[placed.template].glass.name)
    expect number(@inherited(at, "stroke-width")) == lead and @inherited(at, "transform") == ""
  }

  // No piece is painted over a lead's core, a ring or a number.
  for class in ["added", "flag", "number"] {
    expect @of_class(class).all(at => at > paths[paths.size - 1])
  }
}

fn Picture.expect_added_leads(self, plan: Plan) {
  (paths, lines) = (@of_class("added"), plan.added_lines())
  expect paths.size == lines.size
  for index, at in paths {
    [drawn] = @elements[at].outlines() else panic("it's one line")
    expect is_along(drawn, [lines[index].start, lines[index].end])
    expect @inherited(at, "transform") == ""
    expect @inherited(at, "stroke") is not "" | "none"
    expect @inherited(at, "stroke") != @inherited(@of_class("piece")[0], "stroke")
  }
}

fn Picture.expect_rings(self, plan: Plan) {
  (groups, flags) = (@of_class("flag"), plan.pieces.flat_map(placed => placed.piece.flags()))
  expect groups.size == flags.size
  expect @elements.any(element => element.text.ends_with("Nothing is flagged.")) == flags.is_empty()
  for index, at in groups {
    group = @elements[at]
    center = position(group.get("transform").trim_prefix("translate(").trim_suffix(")"))
    expect is_at(center, flags[index].at) and group.parent == 0

    [title, _, ring] = @children(at) else panic("a flag has a title and two circles")
    expect title.text == flags[index].kind.label
    expect ring.name == "circle" and ring.attributes.keys() == ["r", "stroke", "stroke-width"]
    expect ring.number("r") > 0.0 and ring.number("stroke-width") > 0.0
  }
}

fn Picture.expect_numbers(self, plan: Plan) {
  (texts, paths) = (@of_class("number"), @of_class("piece"))
  expect texts.size == plan.pieces.size
  for index, at in texts {
    (text, placed) = (@elements[at], plan.pieces[index])
    expect text.text == "{placed.template + 1}{if placed.is_flipped { "r" } else { "" }}"
    expect @inherited(at, "text-anchor") == "middle" and @inherited(at, "transform") == ""

    // The middle of a digit is about a third of the font's size above its baseline.
    middle = point(text.number("x"), 0.36 * text.number("font-size") - text.number("y"))
    expect ruler.clearance(ruler.sides(@elements[paths[index]].outlines()), middle)
      > placed.label.depth - 0.003
  }
}

// The legend and the cut list both say how often each number is in the picture.
fn Picture.expect_counts(self, plan: Plan, cut_list: Str) {
  var drawn = Map<Text, Int>()
  for at in @of_class("number") { drawn.increment(@elements[at].text) }

  (entries, rows) = (@of_class("template"), cut_list.lines())
  expect entries.size == plan.templates.size and rows[3 + entries.size] == ""
  for index, at in entries {
    reversed = drawn.get("{index + 1}r") else 0
    quantity = reversed + (drawn.get("{index + 1}") else 0)
    name = plan.templates[index].glass.name
    expect rows[3 + index].words().list().join(" ") == "{index + 1} {quantity} {reversed} {name}"

    [thumbnail, _, count, glass] = @children(at) else panic("an entry has a shape and two lines")
    ending = if reversed > 0 { ", {reversed} reversed (r)" } else { "" }
    expect count.text == "{index + 1}:cut {quantity}{ending}"
    expect glass.text.starts_with("{name}, ")
      and colors.parse(thumbnail.get("fill")) == colors.parse(name)
    expect is_similar(thumbnail.outlines(), plan.templates[index].shape.outlines)
  }

  totals = rows[0].words().filter_map(word => word.replace(",", "").to_int())
  expect totals == [@of_class("piece").size, entries.size, @of_class("added").size]
}

// Whether a thumbnail is a shape that's been moved, turned and scaled, and isn't face down.
pub fn is_similar(thumbnail: Outlines, shape: Outlines) -> Bool {
  (drawn, corners) = (thumbnail.flat_map(outline => outline), shape.flat_map(outline => outline))
  far = corners.find_max_by(at => (at - corners[0]).length()) else return false
  (from, to) = (corners[far] - corners[0], drawn[far] - drawn[0])
  turn = point(from.dot(to), from.cross(to)) / from.length_squared()
  every at in 0..corners.size {
    (drawn[0] + (corners[at] - corners[0]).rotate(turn) - drawn[at]).length() < 0.01
  }
}

// Each kind of flag on each template has one line, with one of its places and how many more it has.
fn expect_flags_listed(plan: Plan, cut_list: Str) {
  rows = cut_list.lines()[4 + plan.templates.size..]
  var expected = 0
  for template in 0..plan.templates.size {
    flags = plan.pieces
      .filter(placed => placed.template == template)
      .flat_map(placed => placed.piece.flags())
    for kind, alike in flags.group_by(flag => flag.kind) {
      expected += 1
      start = "  template {template + 1}: {kind.label} at "
      [row] = rows.filter_map(each => each.strip_prefix(start)) else panic("it's listed once")
      (place, more) = row.cut(' ')
      listed = position(place).times(point(1.0, -1.0))
      expect alike.any(flag => (flag.at - listed).max_abs_component() < 0.050_1)
      expect (more else "") == if alike.size > 1 { "and {alike.size - 1} more" } else { "" }
    }
  }

  expect rows.size == expected + 1
  expect rows[0]
    == if expected == 0 { "Nothing is flagged." } else { "Flagged as too hard to cut:" }
}
