// The cut list, as text.
import ./flaws { Kind }
import ./geometry { Point }
import ./plan { Plan }

pub fn summary(plan: Plan) -> Text {
  pieces = plan.pieces.size.with_noun("piece", "pieces")
  templates = plan.templates.size.with_noun("template", "templates")
  "{pieces} from {templates}, with {plan.added_lines().size.with_noun("added line", "added lines")}"
}

pub fn cut_list(plan: Plan) -> Text {
  var text = "{summary(plan)}.\n\ntemplate  quantity  reversed  glass\n"
  for at, template in plan.templates {
    counts = [at + 1, template.quantity, plan.flipped_quantity(at)]
    text.add("{counts.map(count => "{count}".pad_start(8)).join("  ")}  {template.glass.name}\n")
  }

  text + "\n" + flag_list(plan)
}

// One line for each kind of flag on each template.
fn flag_list(plan: Plan) -> Text {
  var places = Map<(Size, Kind), List<Point>>()
  for placed in plan.pieces {
    for flag in placed.piece.flags() {
      places.get_or_insert((placed.template, flag.kind), []).push(flag.at)
    }
  }

  if places.is_empty() { return "Nothing is flagged.\n" }

  var text = "Flagged as too hard to cut:\n"
  for (template, kind) in tails_last(places.keys()) {
    points = places[(template, kind)]
    others = if points.size > 1 { " and {points.size - 1} more" } else { "" }
    text.add("  template {template + 1}: {kind.label} at {coordinates(points[0])}{others}\n")
  }

  text
}

// Pieces that share a template differ a little, so a later one may have a new kind of flag.
fn tails_last(lines: [(Size, Kind)]) -> List<(Size, Kind)> {
  var ordered = lines.filter(((_, kind)) => kind != :tail)
  for (template, kind) in lines {
    if kind != :tail { continue }
    last = ordered.find_last_where(((other, _)) => other <= template) else -1
    ordered.insert(last + 1, (template, kind))
  }

  ordered
}

// As they're written in a design.
pub fn coordinates(at: Point) -> Text { "{at.x.round_to(1) + 0.0},{at.y.round_to(1) + 0.0}" }
