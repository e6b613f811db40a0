// The command's patterns, and what the cut list says of them.
import server/scenarios { run_command }
import ./command { list_with_patterns, refusal, with_tool }

test "a small window's patterns share a page" with scenarios {
  design = """
    radius 51
    repeat 4
    background ivory
    polygon teal 0,0 90@0 90@25
    polygon gold 0,0 19@0 via 19@45 19@90
    """

  with_tool(() => {
    expect list_with_patterns(design) == """
      9 pieces from 3 templates, with 0 added lines.

      template  quantity  reversed  glass
             1         1         0  gold
             2         4         0  ivory
             3         4         0  teal

      Nothing is flagged.

      Patterns on 1 A4 page, less a 1.5 mm heart:
        template 1: 37 × 37 mm, page 1
        template 2: 53 × 34 mm, page 1
        template 3: 31 × 21 mm, page 1

      To buy, before waste:
        gold: 11 cm²
        ivory: 47 cm²
        teal: 17 cm²
        lead: 0.4 m, and 0.4 m for the rim

      """
  })
}

test "a pattern has the heart that's asked for, and serves for reversed pieces" with scenarios {
  design = """
    radius 45
    repeat 3 mirrored
    background navy
    polygon gold 0,0 90@0 90@35
    polygon red 0,0 27@0 14@60
    """

  with_tool(() => {
    expect list_with_patterns(design, "--heart 2.5") == """
      10 pieces from 3 templates, with 3 added lines.

      template  quantity  reversed  glass
             1         1         0  red
             2         3         0  navy
             3         6         3  gold

      Nothing is flagged.

      Patterns on 1 A4 page, less a 2.5 mm heart:
        template 1: 43 × 38 mm, page 1
        template 2: 35 × 29 mm, page 1
        template 3: 27 × 23 mm, page 1

      To buy, before waste:
        red: 9 cm²
        navy: 20 cm²
        gold: 24 cm²
        lead: 0.4 m, and 0.3 m for the rim

      """
  })
}

test "a large pattern follows the whole ones" with scenarios {
  design = """
    radius 140
    repeat 4
    background ivory
    polygon teal 0,0 200@0 200@45
    polygon gold 0,0 117@0 via 117@45 117@90
    """

  with_tool(() => {
    expect list_with_patterns(design) == """
      9 pieces from 3 templates, with 0 added lines.

      template  quantity  reversed  glass
             1         1         0  gold
             2         4         0  teal
             3         4         0  ivory

      Nothing is flagged.

      Patterns on 3 A4 pages, less a 1.5 mm heart:
        template 1: 233 × 233 mm, pages 2-3
        template 2: 106 × 31 mm, page 1
        template 3: 106 × 31 mm, page 1

      To buy, before waste:
        gold: 425 cm²
        teal: 86 cm²
        ivory: 86 cm²
        lead: 1.0 m, and 0.9 m for the rim

      """
  })
}

test "Letter has a smaller area" with scenarios {
  design = """
    radius 117.7
    repeat 2 mirrored
    background ivory
    polygon teal 0,0 0,130 30.8,130 30.8,0
    """

  with_tool(() => {
    expect list_with_patterns(design, "--heart 0 --paper letter") == """
      3 pieces from 2 templates, with 0 added lines.

      template  quantity  reversed  glass
             1         1         0  teal
             2         2         0  ivory

      Nothing is flagged.

      Patterns on 3 Letter pages, less a 0 mm heart:
        template 1: 236 × 62 mm, pages 2-3
        template 2: 228 × 87 mm, page 1

      To buy, before waste:
        teal: 144 cm²
        ivory: 292 cm²
        lead: 0.5 m, and 0.8 m for the rim

      """
  })
}

test "a plain disk is spread over a grid, and needs no lead but the rim's" with scenarios {
  design = """
    radius 187.2
    repeat 4
    background ivory
    """

  with_tool(() => {
    expect list_with_patterns(design, "--heart 0") == """
      1 piece from 1 template, with 0 added lines.

      template  quantity  reversed  glass
             1         1         0  ivory

      Nothing is flagged.

      Patterns on 6 A4 pages, less a 0 mm heart:
        template 1: 375 × 375 mm, pages 1-6

      To buy, before waste:
        ivory: 1101 cm²
        lead: 0.0 m, and 1.2 m for the rim

      """
  })
}

test "a pattern may fall apart, or have no glass left" with scenarios {
  design = """
    radius 52
    repeat 2 mirrored
    background ivory
    polygon red 0,10 10,10 10,20 0.5,20 0.5,30 10,30 10,40 0,40
    polygon navy 20,0 35,0 35,0.5 20,0.5
    """

  with_tool(() => {
    expect list_with_patterns(design, "--longest 0") == """
      5 pieces from 3 templates, with 0 added lines.

      template  quantity  reversed  glass
             1         1         0  ivory
             2         2         0  red
             3         2         0  navy

      Flagged as too hard to cut:
        template 1: sharp inward corner at 20,0.5 and 23 more
        template 1: hole at 20,0 and 3 more
        template 2: sharp inward corner at 0.5,20 and 7 more
        template 2: thin neck at 0,20 and 3 more
        template 3: too thin at 27.5,0 and 1 more

      Patterns on 1 A4 page, less a 1.5 mm heart:
        template 1: 103 × 103 mm, page 1
        template 2: 29 × 19 mm, page 1, falls apart
        template 3: no glass is left

      To buy, before waste:
        ivory: 72 cm²
        red: 7 cm²
        navy: 0 cm²
        lead: 0.4 m, and 0.4 m for the rim

      """
  })
}

test "over 200 pages of patterns is refused, and nothing is written" with scenarios {
  with_tool(() => {
    disk = "radius 1500 repeat 4 background ivory"
    expect refusal(1, "- -o a.svg --patterns a.html", disk).contains("200 pages")
    expect refusal(1, "- --patterns a.html", disk).contains("200 pages")
    expect run_command("- -o a.svg", input: disk).exit_code == 0
  })
}

test "a bad heart or paper is refused" with scenarios {
  with_tool(() => {
    for option in ["--heart -0.1", "--heart 5.01", "--heart nan", "--heart thin", "--paper a3"] {
      expect refusal(2, "star -o a.svg --patterns a.html {option}").contains(option.cut(' ').0)
    }
  })
}

test "it exits with 3 if the patterns can't be written" with scenarios {
  with_tool(() => {
    expect refusal(3, "star -o a.svg --patterns lost/a.html").contains("lost")
  })
}

test "the patterns can't go where the design or the picture is" with scenarios {
  with_tool(() => {
    expect refusal(2, "star -o a.svg --patterns ./a.svg").contains("is where the picture goes")
    expect refusal(2, "star -o a.svg --patterns ./star").contains("is the design file")
  })
}
