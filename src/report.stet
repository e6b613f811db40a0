// The cut list, as text.
import math { tau }
import ./booklet { Booklet }
import ./flaws { Kind }
import ./geometry { Point, without_minus_zero }
import ./plan { Plan }

pub fn summary(plan: Plan) -> Text {
  pieces = plan.pieces.size.with_noun("piece", "pieces")
  templates = plan.templates.size.with_noun("template", "templates")
  "{pieces} from {templates}, with {plan.added_lines().size.with_noun("added line", "added lines")}"
}

pub fn cut_list(plan: Plan) -> Text {
  var text = "{summary(plan)}.\n\ntemplate  quantity  reversed  glass\n"
  for at, template in plan.templates {
    counts = [at + 1, template.quantity, plan.flipped_quantity(at)]
    text.add("{counts.map(count => "{count}".pad_start(8)).join("  ")}  {template.glass.name}\n")
  }

  text + "\n" + flag_list(plan)
}

// One line for each kind of flag on each template.
fn flag_list(plan: Plan) -> Text {
  var places = Map<(Size, Kind), List<Point>>()
  for placed in plan.pieces {
    for flag in placed.piece.flags() {
      places.get_or_insert((placed.template, flag.kind), []).push(flag.at)
    }
  }

  if places.is_empty() { return "Nothing is flagged.\n" }

  var text = "Flagged as too hard to cut:\n"
  for (template, kind) in tails_last(places.keys()) {
    points = places[(template, kind)]
    others = if points.size > 1 { " and {points.size - 1} more" } else { "" }
    text.add("  template {template + 1}: {kind.label} at {coordinates(points[0])}{others}\n")
  }

  text
}

// Keeps the other lines in order, and puts each template's tail after the last line for that
// template or an earlier one. A piece's own tails already come last. But pieces that share a
// template differ a little, so a later one may have a new kind of flag.
fn tails_last(lines: [(Size, Kind)]) -> List<(Size, Kind)> {
  var ordered = lines.filter(((_, kind)) => kind != :tail)
  for (template, kind) in lines {
    if kind != :tail { continue }
    last = ordered.find_last_where(((other, _)) => other <= template) else -1
    ordered.insert(last + 1, (template, kind))
  }

  ordered
}

// What follows the cut list if there are patterns.
pub fn pattern_list(plan: Plan, book: Booklet) -> Text {
  pages = book.pages.size.with_noun("{book.paper.title} page", "{book.paper.title} pages")
  var text = "\nPatterns on {pages}, less a {heart(book)}:\n"
  for template in 0..book.patterns.size {
    text.add("  template {template + 1}: {pattern_entry(book, template)}\n")
  }

  text + "\n" + shopping_list(plan, book)
}

// `--heart -0` is allowed.
pub fn heart(book: Booklet) -> Text { "{without_minus_zero(book.heart)} mm heart" }

fn pattern_entry(book: Booklet, template: Int) -> Text {
  pattern = book.patterns[template] else return "no glass is left"
  numbers = book.page_numbers(template)
  (first, last) = (numbers[0], numbers[numbers.size - 1])
  pages = if first == last { "page {first}" } else { "pages {first}-{last}" }
  ending = if pattern.falls_apart() { ", falls apart" } else { "" }
  "{pattern.size.width} × {pattern.size.height} mm, {pages}{ending}"
}

fn shopping_list(plan: Plan, book: Booklet) -> Text {
  var areas = Map<Text, F64>()
  for at, template in plan.templates {
    each_piece = book.patterns[at]?.area() else 0.0
    areas.get_or_insert(template.glass.name, 0.0) += each_piece * F64(template.quantity)
  }

  var text = "To buy, before waste:\n"
  for name, area in areas { text.add("  {name}: {hundreds(area)} cm²\n") }
  text + "  lead: {meters(plan.lead_length())}, and {meters(tau * plan.radius)} for the rim\n"
}

fn meters(millimeters: F64) -> Text {
  tenths = hundreds(millimeters)
  "{tenths / 10}.{tenths % 10} m"
}

// It's rounded up. A hair over is only rounding error.
fn hundreds(amount: F64) -> Int {
  (amount / 100.000_01).ceil().to_int() else panic("the amount is finite")
}

// As they're written in a design.
pub fn coordinates(at: Point) -> Text {
  "{without_minus_zero(at.x.round_to(1))},{without_minus_zero(at.y.round_to(1))}"
}
