// Draws the window.
import markup
import ./geometry { Bounds, Segment, point }
import ./pieces { Flag }
import ./plan { Placed, Plan }
import ./svg

const lead_color = "#26262b"
const added_color = "#a9abb5"
const flag_color = "#e0101a"

pub fn draw(plan: Plan, lead_width: F64) -> Text {
  reach = 1.06 * plan.radius + lead_width
  bounds = Bounds { low: point(-reach, -reach), high: point(reach, reach) }
  flags = plan.pieces.flat_map(placed => placed.piece.flags())
  svg.document("Stained glass window", bounds, """
    <g stroke="{lead_color}" stroke-width="{svg.number(lead_width)}" stroke-linejoin="round">
    {plan.pieces.map(placed => draw_piece(plan, placed))}<circle r="{svg.number(plan.radius)}" fill="none" stroke-width="{svg.number(2.0 * lead_width)}"/>
    </g>
    <g stroke="{added_color}" stroke-width="{svg.number(lead_width / 4.0)}" stroke-linecap="round">
    {plan.added_lines().map(draw_added_line)}</g>
    {flags.map(flag => draw_flag(flag, plan.radius / 50.0))}
    """)
}

fn draw_piece(plan: Plan, placed: Placed) -> Html {
  """
    <path class="piece" fill="{plan.templates[placed.template].glass.color.text()}" d="{svg.path(placed.piece.shape)}"/>

    """
}

// A pale core tells an added lead from the hobbyist's own.
fn draw_added_line(line: Segment) -> Html {
  """
    <path class="added" d="M{svg.x(line.start)},{svg.y(line.start)} {svg.x(line.end)},{svg.y(line.end)}"/>

    """
}

// A red ring with a white edge shows on any glass.
fn draw_flag(flag: Flag, radius: F64) -> Html {
  """
    <g class="flag" fill="none" transform="translate({svg.x(flag.at)},{svg.y(flag.at)})"><title>{flag.kind.label}</title><circle r="{svg.number(radius)}" stroke="#fff" stroke-width="{svg.number(0.6 * radius)}"/><circle r="{svg.number(radius)}" stroke="{flag_color}" stroke-width="{svg.number(0.33 * radius)}"/></g>

    """
}
