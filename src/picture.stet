// Draws the window.
import markup
import ./geometry { Bounds, point }
import ./plan { Piece, Plan }
import ./svg

const lead_color = "#26262b"

pub fn draw(plan: Plan, lead_width: F64) -> Text {
  reach = 1.06 * plan.radius + lead_width
  bounds = Bounds { low: point(-reach, -reach), high: point(reach, reach) }
  svg.document("Stained glass window", bounds, """
    <g stroke="{lead_color}" stroke-width="{svg.number(lead_width)}" stroke-linejoin="round">
    {plan.pieces.map(draw_piece)}<circle r="{svg.number(plan.radius)}" fill="none" stroke-width="{svg.number(2.0 * lead_width)}"/>
    </g>

    """)
}

fn draw_piece(piece: Piece) -> Html {
  """
    <path class="piece" fill="{piece.glass.color.text()}" d="{svg.path(piece.shape)}"/>

    """
}
