import ./design
import ./flaws { Limits }
import ./patterns { Heart }

fn listed(text: Str, heart: Heart, limits: Limits = Limits { longest: 0.0 }) -> List<Text> {
  plan = Plan.new(design.parse("{text} background ivory"), limits)
  pattern_list(plan, Booklet.new(plan, heart, :a4)).lines().map(line => line.trim())
}

test "an area that's a whole number isn't rounded up again" {
  (repeats, heart) = (each(4, 5, 7), each(0, 5))
  corners = "20,100 {60 + heart},100 {60 + heart},{150 + heart} 20,{150 + heart}"
  expect listed("radius 200 repeat {repeats} polygon red {corners}", F64(heart))
    .has("red: {20 * repeats} cm²")
}

test "a glass's areas are added before they're rounded, however it's spelled" {
  lines = listed(
    """
      radius 200 repeat 4
      polygon red 20,100 26,100 26,106 20,106
      polygon #f00 40,100 47,100 47,107 40,107
      """,
    1.0,
  )
  expect lines.filter(line => line.ends_with("cm²"))[1..] == ["red: 3 cm²"]
}

test "each border is counted once" {
  (repeats, length) = each((2, "0.4"), (3, "0.6"), (50, "10.0"))
  expect listed("radius 100 repeat {repeats} polygon red 0,0 150@0 150@3", 1.5)
    .has("lead: {length} m, and 0.7 m for the rim")
}

// The disk's edge is 314 mm long, and the ring round it is cut by four lines of 50 mm.
test "the lead includes the added lines" {
  disk = "radius 100 repeat 4 polygon red 0,0 50@0 via 50@45 50@90"
  expect listed(disk, 1.5).has("lead: 0.4 m, and 0.7 m for the rim")
  expect listed(disk, 1.5, Limits {}).has("lead: 0.6 m, and 0.7 m for the rim")
}

test "a window with no glass left has no pages" {
  expect listed("radius 10 repeat 20 polygon red 0,0 20@0 20@9", 5.0) == [
    "",
    "Patterns on 0 A4 pages, less a 5 mm heart:",
    "template 1: no glass is left",
    "template 2: no glass is left",
    "",
    "To buy, before waste:",
    "red: 0 cm²",
    "ivory: 0 cm²",
    "lead: 0.4 m, and 0.1 m for the rim",
  ]
}

test "a zero is never printed with a minus sign" {
  expect listed("radius 50 repeat 2", -0.0).has("Patterns on 1 A4 page, less a 0 mm heart:")
  expect coordinates(geometry.point(-0.04, -0.0)) == "0,0"
}
