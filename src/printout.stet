// Draws the pages of patterns. A page's top left is the origin, so every point on it has y below 0.
import markup
import ./booklet { Booklet, Figure, Page }
import ./geometry { Bounds, Point, Segment, point }
import ./labels
import ./paper { Paper, margin }
import ./report
import ./shape { Shape }
import ./spread { Tile }
import ./svg

// Above the area is room for six lines of writing.
const heading_height = 27.0

// A pattern may be this much over its size, so an outline along the area's edge isn't cut off.
const overhang = 0.001

pub fn draw(book: Booklet) -> Text {
  document: Html = """
    <!doctype html>
    <html lang="en">
    <head>
    <meta charset="utf-8"/>
    <title>Patterns for a stained glass window</title>
    {page_style(book.paper)}
    <style>
    @page \{ margin: 0 }
    body \{ margin: 0 }
    svg \{ display: block }
    svg + svg \{ break-before: page }
    </style>
    </head>
    <body>
    {List.filled_by(book.pages.size, at => draw_page(book, at))}</body>
    </html>

    """

  document.text()
}

fn page_style(paper: Paper) -> Html {
  match paper {
    :a4 => "<style>@page \{ size: A4 portrait }</style>"
    :letter => "<style>@page \{ size: letter portrait }</style>"
  }
}

// The clip only trims the ink of an outline that's at the very edge of the area.
fn draw_page(book: Booklet, at: Int) -> Html {
  (page, width, height) = (book.pages[at], book.paper.width, book.paper.height)
  """
    <svg xmlns="http://www.w3.org/2000/svg" width="{width}mm" height="{height}mm" viewBox="0 0 {width} {height}" font-family="monospace" font-size="{labels.font_size}">
    <clipPath id="page-{at + 1}"><rect x="{margin}" y="{margin}" width="{svg.number(width - 2.0 * margin)}" height="{svg.number(height - 2.0 * margin)}"/></clipPath>
    <g clip-path="url(#page-{at + 1})">
    {draw_heading(book, at)}{draw_marks(page, area(book.paper))}{page.figures.map(figure => draw_figure(book, page, figure))}</g>
    </svg>

    """
}

fn area(paper: Paper) -> Bounds {
  (width, height) = (F64(paper.area().width), F64(paper.area().height))
  (left, top) = ((paper.width - width) / 2.0, -margin - heading_height)
  Bounds { low: point(left, top - height), high: point(left + width, top) }
}

fn top_left(area: Bounds) -> Point { point(area.low.x, area.high.y) }

fn draw_heading(book: Booklet, at: Int) -> Html {
  var lines: List<Text> = ["Page {at + 1} of {book.pages.size}", "Less a {report.heart(book)}"]
  if book.pages[at].tile is some(tile) { lines.push(position(tile)) }

  corner = point(area(book.paper).low.x, -margin)
  bar = corner + point(88.0, -2.5)
  """
    {draw_lines("heading", lines, corner)}<g class="scale">
    <path fill="none" stroke="#000" stroke-width="0.2" d="{svg.line([bar, bar + point(100.0, 0.0)])} {ticks(bar)}"/>
    <text x="{svg.x(bar)}" y="{svg.number(margin + 8.0)}">100 mm, if it's printed at its actual size</text>
    </g>

    """
}

fn position(tile: Tile) -> Text {
  row = "Row {tile.row + 1} of {tile.spread.rows}"
  "{row}, column {tile.column + 1} of {tile.spread.columns}. Overlap the pages so that the crosses meet."
}

fn ticks(bar: Point) -> Text {
  [0.0, 100.0].map(x => svg.line([bar + point(x, 1.5), bar + point(x, -1.5)])).join(" ")
}

// They're gray, so as not to be taken for a line to cut along.
fn draw_marks(page: Page, area: Bounds) -> List<Html> {
  (page.tile?.marks() else []).map(mark => {
    at = top_left(area) + mark
    cross = [point(4.0, 0.0), point(0.0, 4.0)].map(arm => svg.line([at - arm, at + arm]))
    """
      <path class="mark" fill="none" stroke="#777" stroke-width="0.2" d="{cross.join(" ")}"/>

      """
  })
}

fn draw_figure(book: Booklet, page: Page, figure: Figure) -> Html {
  bounds = area(book.paper)
  pose = figure.pose.moved(top_left(bounds))
  pattern = book.patterns[figure.template] else panic("only a pattern has a figure")
  parts = (if pose.is_turned { pattern.turned() } else { pattern }).parts.map(
    part => part.mapped(at => at + pose.middle)
  )
  outlines = if page.tile is none {
    parts.map(svg.path)
  } else {
    runs_within(parts, bounds.grown(overhang)).map(run => svg.line(run))
  }

  label = book.labels[figure.template]
  writing = if pose.label is some(at) {
    draw_lines("label", label.lines(), at)
  } else {
    draw_lines("label", label.long_lines(), point(bounds.low.x, -margin - 14.0))
  }

  """
    <g class="pattern">
    <path class="outline" fill="none" stroke="#000" stroke-width="0.2" stroke-linejoin="round" d="{outlines.join(" ")}"/>
    {writing}</g>

    """
}

// The stretches of some outlines that are in the bounds.
fn runs_within(parts: [Shape], bounds: Bounds) -> List<List<Point>> {
  var runs = List<List<Point>>()
  for side in parts.flat_map(part => part.sides()) {
    Segment { start, end } = side.clipped(bounds) else continue
    if runs.last()?.last() != start { runs.push([start]) }
    runs[runs.size - 1].push(end)
  }

  runs
}

// `corner` is the top left of their padding.
fn draw_lines(class: Str, lines: [Text], corner: Point) -> Html {
  first = corner + point(F64(labels.padding), -F64(labels.padding) - labels.font_size)
  texts: List<Html> = List.filled_by(lines.size, index => {
    at = first - point(0.0, F64(index * labels.line_height))
    """
      <text x="{svg.x(at)}" y="{svg.y(at)}">{lines[index]}</text>

      """
  })

  """
    <g class="{class}">
    {texts}</g>

    """
}
