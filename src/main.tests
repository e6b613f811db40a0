// These tests run the real main on a simulated machine.
import server/scenarios { CommandResult, read_file, run_command }
import ./command { list_for, list_with_patterns, refusal, star, with_tool }
import ./designs
import ./model_output
import ./symmetry { Symmetry }

test "the picture is printed or saved" with scenarios {
  with_tool(() => {
    printed = run_command("star")
    expect printed.exit_code == 0
    expect printed.stdout.starts_with("<svg ") and printed.stdout.ends_with("</svg>\n")
    expect printed.stdout.count(`<path class="piece"`) == 10
    expect printed.stdout.count(`<path class="added"`) == 10

    expect run_command("-", input: star) == printed
    expect run_command("star -o star.svg").exit_code == 0
    expect read_file("star.svg") == printed.stdout
  })
}

test "each piece is numbered, and the legend has each template's quantity" with scenarios {
  with_tool(() => {
    picture = run_command("-", input: "{star}\npolygon blue 70@20 80@25 90@18").stdout
    numbers = picture.lines().filter(line => line.contains(`class="number"`))
    expect numbers.size == picture.count(`class="piece"`)
    expect numbers.count(line => line.ends_with("r</text>")) >= 5
    expect numbers.count(line => line.ends_with(">1</text>")) == 5
    expect picture.contains(">1:</tspan> cut 5</text>")
    expect picture.contains("cut 10, 5 reversed (r)</text>")
  })
}

test "the legend gives a tile's size as it was drawn" with scenarios {
  with_tool(() => {
    tile = "radius 200 repeat 4 background ivory polygon red 20,20 60,20 60,50 20,50"
    expect run_command("-", input: tile).stdout.contains(">red, 40 × 30 mm<")
  })
}

// The lead round the rim is 6 mm wide, and reaches 19.5 mm from the center.
test "a small window's rim is all on the page" with scenarios {
  with_tool(() => {
    picture = run_command("-", input: "radius 15 repeat 4 background ivory").stdout
    (_, some(rest)) = picture.cut_text(`viewBox="-`) else panic("it has a view box")
    expect rest.cut(' ').0.to_float() is some(reach) and reach > 19.5
  })
}

test "the cut list has each template, and each flag that's left" with scenarios {
  with_tool(() => {
    expect run_command("star -o star.svg").stdout == """
      10 pieces from 2 templates, with 10 added lines.

      template  quantity  reversed  glass
             1         5         0  gold
             2         5         0  ivory

      Nothing is flagged.

      """
    expect run_command("star").stderr == run_command("star -o star.svg").stdout
    expect run_command("star -o star.svg --longest 25").stdout == """
      6 pieces from 2 templates, with 5 added lines.

      template  quantity  reversed  glass
             1         1         0  gold
             2         5         0  ivory

      Flagged as too hard to cut:
        template 1: sharp inward corner at 17.6,24.3 and 4 more

      """
  })
}

test "the options reach the picture and the cut list" with scenarios {
  (options, limits, lead) = each(
    ("", Limits { corner: 30.0, neck: 5.0, longest: 100.0 }, 3.0),
    ("--corner 120 --lead 0.5", Limits { corner: 120.0, neck: 5.0, longest: 100.0 }, 0.5),
    ("--lead 100", Limits { corner: 30.0, neck: 5.0, longest: 100.0 }, 100.0),
    ("--neck 30 --longest 25", Limits { corner: 30.0, neck: 30.0, longest: 25.0 }, 3.0),
  )

  with_tool(() => {
    result = run_command("star {options}")
    plan = Plan.new(design.parse(star), limits)
    model_output.expect_output(plan, lead, result.stdout, result.stderr)
    expect result.stdout.contains("corners up to {limits.corner}°, necks down to {limits.neck} mm")
  })
}

test "a polygon that doesn't show gets a warning" with scenarios {
  with_tool(() => {
    result = run_command("-", input: "{star}\npolygon red -9,9 -20,9 -20,20")
    expect result.exit_code == 0
    expect result.stderr.starts_with(
      "glass: line 3: this polygon is covered, too thin or outside the wedge\n"
    )
  })
}

// The picture and the warnings for a red ring, which is drawn on line 2.
fn draw_ring(symmetry: Symmetry, inner: F64) -> CommandResult {
  wedge = 360.0 / F64(symmetry.repeats) / if symmetry.is_mirrored { 2.0 } else { 1.0 }
  run_command("- --longest 0 -o ring.svg", input: """
    radius 60 background ivory {designs.repeat(symmetry)}
    polygon red {inner}@0 via {inner}@{wedge / 2.0} {inner}@{wedge} 50@{wedge} via 50@{wedge / 2.0} 50@0
    """)
}

test "a ring whose middle is lost gets a warning" with scenarios {
  with_tool(() => {
    expect draw_ring(Symmetry { repeats: 360, is_mirrored: true }, 15.0).stderr
      == "glass: line 2: this polygon loses its detail within 22.9 mm of the center\n"
  })
}

type RingRepeats = Int where 3 <= it <= 360
type InnerTenths = Int where 11 <= it <= 300

test "a ring keeps its middle, or else there's a warning" (
  repeats: RingRepeats,
  is_mirrored: Bool,
  tenths: InnerTenths,
) with scenarios {
  set_time_limit(120s)
  with_tool(() => {
    result = draw_ring(Symmetry { repeats, is_mirrored }, F64(tenths) / 10.0)
    expect result.exit_code == 0
    expect result.stdout.starts_with("3 pieces") != result.stderr.contains("line 2")
  })
}

test "each kind of failure has its exit code" with scenarios {
  with_tool(() => {
    expect refusal(1, "-", "radius 5")
      == "glass: line 1: radius takes a length from 10 to 10000 mm\n"
    expect refusal(2, "nothing") == "glass: \"nothing\": no such file or folder\n"
    expect refusal(2, "star --lead 0").contains("--lead")
    expect refusal(3, "star -o nowhere/star.svg").contains("nowhere")
  })
}

test "the design is never overwritten" with scenarios {
  with_tool(() => {
    expect refusal(2, "star -o ./star") == "glass: --out is the design file\n"
  })
}

const plain_header = "radius 100\nrepeat 4\nbackground ivory\n"

test "an arc that goes a full turn is a mistake" with scenarios {
  arc = each("20@45 via 20@225 20@405", "20@0 via 20@180 20@360")
  with_tool(() => {
    expect refusal(1, "- -o a.svg", "{plain_header}polygon red {arc}\n")
      .contains(each("two arcs", "line 4"))
  })
}

test "an arc that stops just short of a full turn is a disk" with scenarios {
  design = "{plain_header}polygon red 20@45 via 20@225 20@404.9\ncut 0,60\n"
  with_tool(() => {
    expect list_with_patterns(design) == """
      5 pieces from 2 templates, with 4 added lines.

      template  quantity  reversed  glass
             1         1         0  red
             2         4         0  ivory

      Nothing is flagged.

      Patterns on 1 A4 page, less a 1.5 mm heart:
        template 1: 39 × 39 mm, page 1
        template 2: 99 × 99 mm, page 1

      To buy, before waste:
        red: 12 cm²
        ivory: 292 cm²
        lead: 0.5 m, and 0.7 m for the rim

      """
  })
}
