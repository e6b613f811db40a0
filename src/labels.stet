// What's written on a pattern. The font is monospaced, so a label's size is known in any browser.
import ./design { Glass }
import ./flaws { Kind }
import ./geometry { rounded_up }
import ./paper { Extent }
import ./plan { Plan }

pub const font_size = 3.0
pub const line_height = 4
pub const padding = 1
const letter_width = 0.62 * font_size

// A color can be spelled with any number of digits, but a label has to fit across a page.
const longest_name = 40

pub data Label { facts: List<Text>, flags: List<Text> }

pub fn Label.of(plan: Plan, at: Size) -> Label {
  template = plan.templates[at]
  kinds = plan.pieces
    .filter_map(placed => if placed.template == at { placed.piece.flags() } else { none })
    .flat_map(flags => flags.map(flag => flag.kind))
  Label {
    facts: [
      "Template {at + 1}",
      "{short_name(template.glass)}, cut {template.quantity}",
      "{plan.flipped_quantity(at)} reversed",
    ],
    flags: Kind.all.filter(kind => kinds.has(kind)).map(kind => copy kind.label),
  }
}

fn short_name(glass: Glass) -> Text {
  if glass.name.size <= longest_name { glass.name } else { glass.color.text() }
}

pub fn Label.lines(self) -> List<Text> { @facts + @flags }

// The same words on two lines at most, for the top of a page.
pub fn Label.long_lines(self) -> List<Text> {
  [@facts.join(", "), @flags.join(", ")].filter(line => line != "")
}

// The room that its lines take, with their padding.
pub fn Label.size(self) -> Extent {
  letters = @lines().map(line => line.size).max() else panic("it has lines")
  Extent {
    width: rounded_up(F64(letters) * letter_width) + 2 * padding,
    height: @lines().size * line_height + 2 * padding,
  }
}
