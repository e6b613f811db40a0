// Draws the window.
import markup
import ./geometry { Bounds, Segment, point }
import ./legend
import ./pieces { Flag }
import ./plan { Placed, Plan }
import ./svg

const added_color = "#a9abb5"
const flag_color = "#e0101a"

pub fn draw(plan: Plan, lead_width: F64) -> Text {
  // Flags and writing grow with the window, so that they can be read when all of it is in view.
  unit = plan.radius / 100.0
  rim = plan.radius + lead_width / 2.0  // The middle of the rim's lead, which is twice as wide.
  reach = rim + lead_width + 6.0 * unit
  bounds = Bounds {
    low: point(-reach, -reach - legend.height(plan) * unit),
    high: point(reach, reach),
  }

  svg.document("Stained glass window", bounds, """
    <g stroke="{svg.ink}" stroke-width="{svg.number(lead_width)}" stroke-linejoin="round">
    {plan.pieces.map(placed => draw_piece(plan, placed))}</g>
    <g stroke="{added_color}" stroke-width="{svg.number(lead_width / 4.0)}" stroke-linecap="round">
    {plan.added_lines().map(draw_added_line)}</g>
    <circle r="{svg.number(rim)}" fill="none" stroke="{svg.ink}" stroke-width="{svg.number(2.0 * lead_width)}"/>
    {plan.flags().map(flag => draw_flag(flag, 2.0 * unit))}<g text-anchor="middle" font-weight="bold">
    {plan.pieces.map(placed => draw_number(plan, placed, lead_width, unit))}</g>
    <g fill="{svg.ink}" transform="translate(0,{svg.number(reach)}) scale({svg.number(unit)})">
    {legend.draw(plan)}</g>

    """)
}

fn draw_piece(plan: Plan, placed: Placed) -> Html {
  """
    <path class="piece" fill="{plan.templates[placed.template].glass.color.text()}" d="{svg.path(placed.piece.shape)}"/>

    """
}

// A pale core tells an added lead from the hobbyist's own.
fn draw_added_line(line: Segment) -> Html {
  """
    <path class="added" d="{svg.line([line.start, line.end])}"/>

    """
}

// A red ring with a white edge shows on any glass.
fn draw_flag(flag: Flag, radius: F64) -> Html {
  """
    <g class="flag" fill="none" transform="translate({svg.x(flag.at)},{svg.y(flag.at)})"><title>{flag.kind.label}</title><circle r="{svg.number(radius)}" stroke="#fff" stroke-width="{svg.number(0.6 * radius)}"/><circle r="{svg.number(radius)}" stroke="{flag_color}" stroke-width="{svg.number(0.33 * radius)}"/></g>

    """
}

// A reversed piece has an r after its number.
fn draw_number(plan: Plan, placed: Placed, lead_width: F64, unit: F64) -> Html {
  number = "{placed.template + 1}{if placed.is_flipped { "r" } else { "" }}"

  // A digit is about 0.56 of the font's size wide, and 0.72 of it high.
  smallest = min(1.5 * unit, 2.5)
  room = 2.0 * placed.label.depth - lead_width
  size = (room / (0.56 * F64(number.size)).hypot(0.72)).clamp(smallest, 4.2 * unit)
  baseline = placed.label.at - point(0.0, 0.36 * size)

  (lightness, _, _) = plan.templates[placed.template].glass.color.to_oklab()
  color = if lightness > 0.65 { svg.ink } else { "#fff" }
  """
    <text class="number" x="{svg.x(baseline)}" y="{svg.y(baseline)}" font-size="{svg.number(size)}" fill="{color}">{number}</text>

    """
}
