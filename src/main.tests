// The command's picture, cut list, options and exit codes. Each other subject has a main_ file.
import server/scenarios { read_file, run_command }
import ./command { refusal, star, with_tool }
import ./model_output

test "the picture is printed or saved" with scenarios {
  with_tool(() => {
    printed = run_command("star")
    expect printed.exit_code == 0
    expect printed.stdout.starts_with("<svg ") and printed.stdout.ends_with("</svg>\n")
    expect printed.stdout.count(`<path class="piece"`) == 10
    expect printed.stdout.count(`<path class="added"`) == 10

    expect run_command("-", input: star) == printed
    expect run_command("star -o star.svg").exit_code == 0
    expect read_file("star.svg") == printed.stdout
  })
}

test "each piece is numbered, and the legend has each template's quantity" with scenarios {
  with_tool(() => {
    picture = run_command("-", input: "{star}\npolygon blue 70@20 80@25 90@18").stdout
    numbers = picture.lines().filter(line => line.contains(`class="number"`))
    expect numbers.size == picture.count(`class="piece"`)
    expect numbers.count(line => line.ends_with("r</text>")) >= 5
    expect numbers.count(line => line.ends_with(">1</text>")) == 5
    expect picture.contains(">1:</tspan> cut 5</text>")
    expect picture.contains("cut 10, 5 reversed (r)</text>")
  })
}

test "the legend gives a tile's size as it was drawn" with scenarios {
  with_tool(() => {
    tile = "radius 200 repeat 4 background ivory polygon red 20,20 60,20 60,50 20,50"
    expect run_command("-", input: tile).stdout.contains(">red, 40 × 30 mm<")
  })
}

// The lead round the rim is 6 mm wide, and reaches 19.5 mm from the center.
test "a small window's rim is all on the page" with scenarios {
  with_tool(() => {
    picture = run_command("-", input: "radius 15 repeat 4 background ivory").stdout
    (_, some(rest)) = picture.cut_text(`viewBox="-`) else panic("it has a view box")
    expect rest.cut(' ').0.to_float() is some(reach) and reach > 19.5
  })
}

test "the cut list has each template, and each flag that's left" with scenarios {
  with_tool(() => {
    expect run_command("star -o star.svg").stdout == """
      10 pieces from 2 templates, with 10 added lines.

      template  quantity  reversed  glass
             1         5         0  gold
             2         5         0  ivory

      Nothing is flagged.

      """
    expect run_command("star").stderr == run_command("star -o star.svg").stdout
    expect run_command("star -o star.svg --longest 25").stdout == """
      6 pieces from 2 templates, with 5 added lines.

      template  quantity  reversed  glass
             1         1         0  gold
             2         5         0  ivory

      Flagged as too hard to cut:
        template 1: sharp inward corner at 17.6,24.3 and 4 more

      """
  })
}

test "the options reach the picture and the cut list" with scenarios {
  (options, limits, lead) = each(
    ("", Limits { corner: 30.0, neck: 5.0, longest: 100.0 }, 3.0),
    ("--corner 120 --lead 0.5", Limits { corner: 120.0, neck: 5.0, longest: 100.0 }, 0.5),
    ("--lead 100", Limits { corner: 30.0, neck: 5.0, longest: 100.0 }, 100.0),
    ("--neck 30 --longest 25", Limits { corner: 30.0, neck: 30.0, longest: 25.0 }, 3.0),
  )

  with_tool(() => {
    result = run_command("star {options}")
    plan = Plan.new(design.parse(star), limits)
    model_output.expect_output(plan, lead, result.stdout, result.stderr)
    expect result.stdout.contains("corners up to {limits.corner}°, necks down to {limits.neck} mm")
  })
}

test "each kind of failure has its exit code" with scenarios {
  with_tool(() => {
    expect refusal(1, "-", "radius 5")
      == "glass: line 1: radius takes a length from 10 to 10000 mm\n"
    expect refusal(2, "nothing") == "glass: \"nothing\": no such file or folder\n"
    expect refusal(2, "star --lead 0").contains("--lead")
    expect refusal(3, "star -o nowhere/star.svg").contains("nowhere")
  })
}

test "the design is never overwritten" with scenarios {
  with_tool(() => {
    expect refusal(2, "star -o ./star") == "glass: --out is the design file\n"
  })
}
