// The hobbyist's cuts, as the command reports them. Those that are made come first.
import server/scenarios { read_file, run_command }
import ./command { list_for, list_with_patterns, plain_disk_list, refusal, with_tool }

test "a cut goes down the middle of a heart, in place of slicing off its lobes" with scenarios {
  design = """
    radius 100
    repeat 4 mirrored
    background ivory
    polygon red 0,0 70@0 100@22
    cut 0,60
    """

  with_tool(() => {
    expect list_for(design) == """
      16 pieces from 3 templates, with 4 added lines.

      template  quantity  reversed  glass
             1         8         4  red
             2         4         0  ivory
             3         4         0  ivory

      Nothing is flagged.

      """
  })
}

test "a cut runs from the center to the rim of a plain disk" with scenarios {
  design = """
    cut 0.05,50
    radius 100
    repeat 3
    background ivory
    """

  with_tool(() => {
    expect list_for(design) == """
      3 pieces from 1 template, with 3 added lines.

      template  quantity  reversed  glass
             1         3         0  ivory

      Nothing is flagged.

      """
  })
}

test "two cuts on one stretch are one, and --longest doesn't limit them" with scenarios {
  design = """
    radius 100
    repeat 6 mirrored
    background ivory
    polygon gold 0,0 40@0 via 40@15 40@30
    cut 70@0
    cut 70@30
    cut 0,90
    """

  with_tool(() => {
    expect list_for(design, "--longest 0") == """
      13 pieces from 2 templates, with 12 added lines.

      template  quantity  reversed  glass
             1         1         0  gold
             2        12         0  ivory

      Nothing is flagged.

      """
  })
}

test "what the cuts leave is mended" with scenarios {
  design = """
    radius 100
    repeat 6
    background ivory
    polygon gold 0,0 40@0 via 40@30 40@60
    cut 20@0
    """

  with_tool(() => {
    expect list_for(design) == """
      12 pieces from 2 templates, with 12 added lines.

      template  quantity  reversed  glass
             1         6         0  gold
             2         6         0  ivory

      Nothing is flagged.

      """
  })
}

test "a cut is in the lead to buy" with scenarios {
  design = """
    radius 90
    repeat 4
    background ivory
    cut 45@90
    """

  with_tool(() => {
    expect list_with_patterns(design) == """
      4 pieces from 1 template, with 4 added lines.

      template  quantity  reversed  glass
             1         4         0  ivory

      Nothing is flagged.

      Patterns on 1 A4 page, less a 1.5 mm heart:
        template 1: 89 × 89 mm, page 1

      To buy, before waste:
        ivory: 245 cm²
        lead: 0.4 m, and 0.6 m for the rim

      """
  })
}

test "a cut on a drawn lead is left out, with a warning" with scenarios {
  design = """
    radius 100
    repeat 4
    background ivory
    polygon teal 0,0 200@0 200@30
    cut 50@0
    """

  warning = "glass: line 5: this cut isn't made, since its point is within 0.1 mm of a drawn lead\n"
  with_tool(() => {
    expect list_for(design, warnings: warning) == """
      8 pieces from 2 templates, with 0 added lines.

      template  quantity  reversed  glass
             1         4         0  ivory
             2         4         0  teal

      Nothing is flagged.

      """
  })
}

test "a cut that would give a tail, or too thin a piece, is left out" with scenarios {
  (design, reason) = each(
    (
      "radius 300\nrepeat 36\nbackground ivory\ncut 0,100\n",
      "give a thin tail to a piece that has none",
    ),
    ("radius 100\nrepeat 180\nbackground ivory\ncut 0,50\n", "leave a piece that's too thin"),
  )

  warning = "glass: line 4: this cut isn't made, since it would {reason}\n"
  with_tool(() => {
    expect list_for(design, warnings: warning) == plain_disk_list
  })
}

test "of two cuts that can't both be made, the one at 12 o'clock is" with scenarios {
  design = """
    radius 100
    repeat 18 mirrored
    background ivory
    cut 50@10
    cut 50@0
    """

  warning =
    "glass: line 4: this cut isn't made, since it would give a thin tail to a piece that has none\n"
  with_tool(() => {
    expect list_for(design, warnings: warning) == """
      18 pieces from 1 template, with 18 added lines.

      template  quantity  reversed  glass
             1        18         0  ivory

      Nothing is flagged.

      """
  })
}

// The ivory polygon's leads are loose, so a cut that ends on one is too.
fn fins(repeats: Int) -> Text {
  """
    radius 100
    repeat {repeats}
    background ivory
    polygon ivory 0,10 10,32 0,40
    polygon red 0,70 20,85 0,100

    """
}

test "a cut that the program's own line takes in has no warning" with scenarios {
  with_tool(() => {
    expect list_for("{fins(2)}cut 0,{each(55, 40)}") == """
      6 pieces from 3 templates, with 4 added lines.

      template  quantity  reversed  glass
             1         2         0  ivory
             2         2         0  red
             3         2         0  ivory

      Nothing is flagged.

      """
  })
}

test "nor has one that was refused for its tail, if the line is there" with scenarios {
  design = """
    radius 60 repeat 8 background ivory
    polygon red 0,-11 via 20,9 0,29
    polygon red 0,13 6,48 0,55
    """

  with_tool(() => {
    asked = run_command("- -o a.svg", input: "{design}\ncut 14.2@0")
    expect asked.stderr == "" and asked == run_command("- -o b.svg", input: design)
    expect read_file("a.svg") == read_file("b.svg")
  })
}

test "the same cut has a warning if the program's lines go elsewhere" with scenarios {
  warning = "glass: line 6: this cut isn't made, since it would have the same piece on both sides\n"
  with_tool(() => {
    expect list_for("{fins(4)}cut 0,55", warnings: warning) == """
      9 pieces from 3 templates, with 4 added lines.

      template  quantity  reversed  glass
             1         1         0  ivory
             2         4         0  ivory
             3         4         0  red

      Nothing is flagged.

      """
  })
}

test "a misplaced cut, or one with two points, is a mistake" with scenarios {
  header = "radius 100\nrepeat 6 mirrored\nbackground ivory\n"
  with_tool(() => {
    expect refusal(1, "- -o a.svg", "{header}cut 50@15\n").contains("seam")
    expect refusal(1, "- -o a.svg", "{header}cut 0,20 0,60\n").contains("line 4")
  })
}
