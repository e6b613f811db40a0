// Draws the cut list that goes under the window. It's laid out for a window of radius 100, with its
// top at y = 0.
import markup
import ./geometry { rounded_up }
import ./plan { Plan }
import ./report
import ./svg

const columns = 4
const column_width = 50.0
const row_height = 15.0
const heading_height = 17.0
const thumbnail_size = 11.0

pub fn height(plan: Plan) -> F64 {
  heading_height + F64(plan.templates.size.ceil_div(columns)) * row_height + 3.0
}

pub fn draw(plan: Plan) -> Html {
  flags = if plan.flags().is_empty() {
    "Nothing is flagged."
  } else {
    "Red rings mark what's still too hard to cut."
  }

  size = "{svg.number(2.0 * plan.radius)} mm across"
  limits = "Inward corners up to {plan.limits.corner}°, necks down to {plan.limits.neck} mm."
  entries = List.filled_by(plan.templates.size, template => draw_entry(plan, template))
  """
    <text y="5" font-size="4.6" font-weight="bold" text-anchor="middle">{size}: {report.summary(plan)}</text>
    <text y="10.5" font-size="2.9" text-anchor="middle">{limits} Added leads have a pale core. {flags}</text>
    {entries}
    """
}

fn draw_entry(plan: Plan, at: Int) -> Html {
  template = plan.templates[at]
  x = (F64(at % columns) - F64(columns) / 2.0) * column_width + thumbnail_size / 2.0
  y = heading_height + F64(at / columns) * row_height + thumbnail_size / 2.0

  shape = template.shape.laid_flat()
  bounds = shape.bounds()
  size = bounds.size()
  scale = thumbnail_size / size.max_abs_component()
  thumbnail = shape.mapped(corner => (corner - bounds.center()) * scale)

  flipped = plan.flipped_quantity(at)
  reversed = if flipped == 0 { "" } else { ", {flipped} reversed (r)" }
  """
    <g class="template" transform="translate({svg.number(x)},{svg.number(y)})">
    <path fill="{template.glass.color.text()}" stroke="{svg.ink}" stroke-width="0.35" stroke-linejoin="round" d="{svg.path(thumbnail)}"/>
    <text x="7.5" y="-0.6" font-size="3.1"><tspan font-weight="bold">{at + 1}:</tspan> cut {template.quantity}{reversed}</text>
    <text x="7.5" y="3.4" font-size="2.6">{template.glass.name}, {rounded_up(size.x)} × {rounded_up(size.y)} mm</text>
    </g>

    """
}
