import ./flaws { Limits }

fn labels(text: Str) -> List<Label> {
  plan = Plan.new(design.parse(text), Limits { longest: 0.0 })
  List.filled_by(plan.templates.size, at => Label.of(plan, at))
}

test "a label has its template's number, glass, quantities and kinds of flag" {
  [ground, tile] = labels("""
    radius 100 repeat 3 mirrored background ivory
    polygon Red 20,40 50,50 20,80
    """)
    else panic("it has two templates")
  expect tile.lines() == ["Template 2", "Red, cut 6", "3 reversed"]
  expect tile.long_lines() == ["Template 2, Red, cut 6, 3 reversed"]
  expect tile.size() == Extent { width: 21, height: 14 }
  expect ground.long_lines()
    == ["Template 1, ivory, cut 1, 0 reversed", "sharp inward corner, hole"]
  expect ground.size() == Extent { width: 38, height: 22 }
}

test "a glass with a very long name is given in hex" {
  [label] = labels("radius 50 repeat 2 background rgb(255.{"0".repeat(99)},0,0)")
    else panic("it has one template")
  expect label.facts[1] == "#ff0000, cut 1"
}
