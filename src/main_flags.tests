// What the command flags as too hard to cut: corners, necks, deep curves, thin pieces and tails.
import server/scenarios { run_command }
import ./command { list_for, with_tool }

test "what's too hard to cut is flagged if no line may be added" with scenarios {
  with_tool(() => {
    // The star has five notches, and its five points are notches in the background.
    expect run_command("star --longest 0").stdout.count("<title>sharp inward corner</title>") == 10
    expect run_command("star").stdout.count(`class="flag"`) == 0
    expect run_command("star --longest 0 --corner 170").stdout
        .count("<title>sharp inward corner</title>")
      == 0
    expect run_command("star --longest 0 --neck 30").stdout.count("<title>thin neck</title>") == 5
  })
}

test "a long neck stays whole and flagged" with scenarios {
  bar = """
    radius 200 repeat 3 mirrored background ivory
    polygon red 0,0 6,20 0.5,50 0.5,150 12,210 0,210
    """

  with_tool(() => {
    expect list_for(bar) == """
      6 pieces from 2 templates, with 0 added lines.

      template  quantity  reversed  glass
             1         3         0  ivory
             2         3         0  red

      Flagged as too hard to cut:
        template 2: thin neck at 0,150 and 5 more

      """
  })
}

// Two slots run in from the rim. Each has a dent in its round tip, at 0,40.
fn slots(side: Str) -> Text {
  "radius 100\nrepeat 2 mirrored\nbackground ivory\npolygon red 0,40 {side} 0,110\n"
}

const slots_list = """
  3 pieces from 2 templates, with 0 added lines.

  template  quantity  reversed  glass
         1         1         0  ivory
         2         2         0  red

  """

test "a deep curve with a dent gets one flag, at its middle corner" with scenarios {
  (side, options) = each(
    ("6,39 12,40.5 17,44.5 20,50.5 20,110", "--longest 0"),
    ("6,38 12,40 17,44 20,50 20,110", "--longest 0 --corner 45"),
  )

  flags = "Flagged as too hard to cut:\n  template 1: deep inward curve at 0,40 and 1 more\n"
  with_tool(() => {
    expect list_for(slots(side), options) == "{slots_list}\n{flags}"
  })
}

test "a curve's outward turns are taken off" with scenarios {
  design = slots("6,39 12,40.5 17,44.5 20,50.5 28,110")
  with_tool(() => {
    expect list_for(design) == "{slots_list}\nNothing is flagged.\n"
  })
}

test "a piece that's too thin isn't flagged as a tail too" with scenarios {
  needles = """
    radius 100 repeat 4 background ivory
    polygon navy 0,0 120@0 120@2
    """

  with_tool(() => {
    expect list_for(needles) == """
      8 pieces from 2 templates, with 0 added lines.

      template  quantity  reversed  glass
             1         4         0  ivory
             2         4         0  navy

      Flagged as too hard to cut:
        template 2: too thin at 1.6,94.4 and 3 more

      """
  })
}

const leaf = """
  radius 150 repeat 4 mirrored background ivory
  polygon green 0,30 1,33 1,90 via 14,110 0,135
  """

test "a long, thin stem is flagged" with scenarios {
  with_tool(() => {
    expect list_for(leaf) == """
      16 pieces from 3 templates, with 16 added lines.

      template  quantity  reversed  glass
             1         4         0  ivory
             2         4         0  green
             3         8         0  green

      Flagged as too hard to cut:
        template 2: thin tail at 0,30 and 3 more

      """
  })
}

test "a stem that's as wide as the limit isn't flagged" with scenarios {
  with_tool(() => {
    expect list_for(leaf, "--neck 2") == """
      12 pieces from 3 templates, with 12 added lines.

      template  quantity  reversed  glass
             1         4         0  green
             2         4         0  ivory
             3         4         0  green

      Nothing is flagged.

      """
  })
}

test "a stem of 15 mm isn't a tail" with scenarios {
  short_stem = """
    radius 150 repeat 4 mirrored background ivory
    polygon green 0,75 1,78 1,90 via 14,110 0,135
    """

  with_tool(() => {
    expect list_for(short_stem, "--longest 0") == """
      5 pieces from 2 templates, with 0 added lines.

      template  quantity  reversed  glass
             1         1         0  ivory
             2         4         0  green

      Flagged as too hard to cut:
        template 1: sharp inward corner at 135,0 and 7 more
        template 1: hole at 133.8,2.1 and 3 more
        template 2: sharp inward corner at 1,90 and 7 more

      """
  })
}

test "a stem of 24 mm is a tail, which is listed last" with scenarios {
  longer_stem = """
    radius 150 repeat 4 mirrored background ivory
    polygon green 0,66 1,69 1,90 via 14,110 0,135
    """

  with_tool(() => {
    expect list_for(longer_stem, "--longest 0") == """
      5 pieces from 2 templates, with 0 added lines.

      template  quantity  reversed  glass
             1         1         0  ivory
             2         4         0  green

      Flagged as too hard to cut:
        template 1: sharp inward corner at 135,0 and 7 more
        template 1: hole at 133.8,2.1 and 3 more
        template 2: sharp inward corner at 1,90 and 7 more
        template 2: thin tail at 0,66 and 3 more

      """
  })
}

test "a tail is listed last though only a later piece of its template has a neck" with scenarios {
  twins = """
    radius 300 repeat 2 background ivory
    polygon red 20,0 130,0 50,12 35,5.03 20,12
    polygon red 150,0 260,0 180,12 165,4.97 150,12
    """

  with_tool(() => {
    expect list_for(twins, "--longest 0").lines().last_items(2) == [
      "  template 2: thin neck at 165,2.5 and 1 more",
      "  template 2: thin tail at 130,0 and 3 more",
    ]
  })
}

test "a point of 10° is a tail" with scenarios {
  rays = """
    radius 100 repeat 12 background ivory
    polygon gold 0,0 120@0 120@10
    """

  with_tool(() => {
    expect list_for(rays) == """
      24 pieces from 2 templates, with 0 added lines.

      template  quantity  reversed  glass
             1        12         0  ivory
             2        12         0  gold

      Flagged as too hard to cut:
        template 2: thin tail at 0,0 and 11 more

      """
  })
}

test "a tail that hooks back beside the body is flagged" with scenarios {
  hook = """
    radius 150 repeat 2 background ivory
    polygon teal 20,0 50,0 50,58 58,58 58,3 59,0 60,3 60,60 20,60
    """

  with_tool(() => {
    expect list_for(hook, "--longest 0") == """
      3 pieces from 2 templates, with 0 added lines.

      template  quantity  reversed  glass
             1         1         0  ivory
             2         2         0  teal

      Flagged as too hard to cut:
        template 1: sharp inward corner at 20,0 and 9 more
        template 1: hole at 20,0 and 1 more
        template 2: sharp inward corner at 50,58 and 3 more
        template 2: thin tail at 59,0 and 1 more

      """
  })
}
