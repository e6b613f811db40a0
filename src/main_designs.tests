// How the command takes a design: what it makes of it, warns of, and refuses.
import server/scenarios { CommandResult, run_command }
import ./command { list_for, list_with_patterns, plain_disk_list, refusal, star, with_tool }
import ./designs
import ./symmetry { Symmetry }

const plain_header = "radius 100\nrepeat 4\nbackground ivory\n"

test "a design can have Windows line ends, comments, and a color that's spelled two ways"
    with scenarios {
  design = """
    radius 100
    repeat 4
    background ivory // A comment.
    polygon red 0,0 200@0 200@30
    polygon #f00 0,0
      200@60 200@90

    """

  with_tool(() => {
    expect list_for(design.replace("\n", "\r\n")) == """
      8 pieces from 2 templates, with 0 added lines.

      template  quantity  reversed  glass
             1         4         0  red
             2         4         0  ivory

      Nothing is flagged.

      """
  })
}

test "a polygon of the background's glass keeps its leads" with scenarios {
  with_tool(() => {
    expect list_for("{plain_header}polygon ivory 0,0 200@10 200@40\n") == """
      8 pieces from 2 templates, with 0 added lines.

      template  quantity  reversed  glass
             1         4         0  ivory
             2         4         0  ivory

      Nothing is flagged.

      """
  })
}

test "an arc that goes a full turn is a mistake" with scenarios {
  arc = each("20@45 via 20@225 20@405", "20@0 via 20@180 20@360")
  with_tool(() => {
    expect refusal(1, "- -o a.svg", "{plain_header}polygon red {arc}\n")
      .contains(each("two arcs", "line 4"))
  })
}

test "an arc that stops just short of a full turn is a disk" with scenarios {
  design = "{plain_header}polygon red 20@45 via 20@225 20@404.9\ncut 0,60\n"
  with_tool(() => {
    expect list_with_patterns(design) == """
      5 pieces from 2 templates, with 4 added lines.

      template  quantity  reversed  glass
             1         1         0  red
             2         4         0  ivory

      Nothing is flagged.

      Patterns on 1 A4 page, less a 1.5 mm heart:
        template 1: 39 × 39 mm, page 1
        template 2: 99 × 99 mm, page 1

      To buy, before waste:
        red: 12 cm²
        ivory: 292 cm²
        lead: 0.5 m, and 0.7 m for the rim

      """
  })
}

test "a polygon that doesn't show gets a warning" with scenarios {
  with_tool(() => {
    result = run_command("-", input: "{star}\npolygon red -9,9 -20,9 -20,20")
    expect result.exit_code == 0
    expect result.stderr.starts_with(
      "glass: line 3: this polygon is covered, too thin or outside the wedge\n"
    )
  })
}

test "a window is still made if its only polygon doesn't show" with scenarios {
  design = "{plain_header}polygon red -9,9 -20,9 -20,20\n"
  warning = "glass: line 4: this polygon is covered, too thin or outside the wedge\n"
  with_tool(() => {
    expect list_for(design, warnings: warning) == plain_disk_list
  })
}

test "a wedge that's too narrow even at the rim is a mistake" with scenarios {
  with_tool(() => {
    expect refusal(1, "- -o a.svg", "radius 24\nrepeat 360 mirrored\nbackground ivory\n")
      .contains("under 0.21 mm wide")
  })
}

// The picture and the warnings for a red ring, which is drawn on line 2.
fn draw_ring(symmetry: Symmetry, inner: F64) -> CommandResult {
  wedge = 360.0 / F64(symmetry.repeats) / if symmetry.is_mirrored { 2.0 } else { 1.0 }
  run_command("- --longest 0 -o ring.svg", input: """
    radius 60 background ivory {designs.repeat(symmetry)}
    polygon red {inner}@0 via {inner}@{wedge / 2.0} {inner}@{wedge} 50@{wedge} via 50@{wedge / 2.0} 50@0
    """)
}

test "a ring whose middle is lost gets a warning" with scenarios {
  with_tool(() => {
    expect draw_ring(Symmetry { repeats: 360, is_mirrored: true }, 15.0).stderr
      == "glass: line 2: this polygon loses its detail within 22.9 mm of the center\n"
  })
}

type RingRepeats = Int where 3 <= it <= 360
type InnerTenths = Int where 11 <= it <= 300

test "a ring keeps its middle, or else there's a warning" (
  repeats: RingRepeats,
  is_mirrored: Bool,
  tenths: InnerTenths,
) with scenarios {
  set_time_limit(120s)
  with_tool(() => {
    result = draw_ring(Symmetry { repeats, is_mirrored }, F64(tenths) / 10.0)
    expect result.exit_code == 0
    expect result.stdout.starts_with("3 pieces") != result.stderr.contains("line 2")
  })
}
