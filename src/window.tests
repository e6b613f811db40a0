import ./design
import ./designs

// The glass and the area of each original piece in a window of radius 100, from small to large.
fn pieces(text: Str) -> List<Text> {
  drawing = design.parse("radius 100 background ivory {text}")
  var window = Window.new(drawing)
  window.remove_loose_lines()
  window.original_pieces().map(piece => {
    name = drawing.glasses[window.glass(piece)].name
    if name == "ivory" { name } else { "{name} {piece.shape.area().round()}" }
  })
}

test "an empty wedge makes one round piece" {
  expect pieces("repeat {each(2, 3, 7, 360)} {each("", "mirrored")}") == ["ivory"]
}

test "a polygon merges with its reflection" {
  expect pieces("repeat 6 mirrored polygon red 0,20 10,40 0,60") == ["red 400", "ivory"]
}

test "without a mirror, polygons merge across a seam only if the glass matches" {
  first_half = "repeat 4 polygon red 0,20 10,40 0,60"
  expect pieces("{first_half} polygon #f00 20,0 40,5 60,0") == ["red 300", "ivory"]
  expect pieces("{first_half} polygon blue 20,0 40,5 60,0") == ["blue 100", "red 200", "ivory"]
}

test "polygons that meet along only part of a seam still merge" {
  expect pieces("repeat 4 polygon red 0,20 10,40 0,60 polygon red 50,0 60,10 70,0")
    == ["red 300", "ivory"]
}

test "polygons merge at the center, even if they're typed roughly" {
  expect pieces("repeat 6 polygon red 0,0 0,20 17.3,10") == ["red 1039", "ivory"]
}

test "a lead stays between two polygons of one glass in the wedge" {
  expect pieces("repeat 4 polygon red 10,10 20,10 20,20 polygon red 10,10 20,20 10,30")
    == ["red 50", "red 100", "ivory"]
}

test "a lead between two polygons goes if they merge into one piece across a seam" {
  expect pieces("""
    repeat 4
    polygon red 0,20 10,20 10,30 0,30
    polygon red 0,30 10,30 10,40 0,40
    polygon red 20,0 40,0 40,10 20,10
    """)
    == ["red 400", "ivory"]
}

test "a later polygon covers an earlier one" {
  expect pieces("repeat 4 polygon red 10,10 30,10 30,30 10,30 polygon blue 20,20 50,20 50,50 20,50")
    == ["red 300", "blue 900", "ivory"]
}

test "what's outside the wedge or the rim is trimmed" {
  expect pieces("repeat 4 polygon red -50,10 10,10 10,20 -50,20") == ["red 100", "ivory"]

  // This rim has 130 sides, so its area is a little under a circle's.
  expect pieces("repeat 2 polygon red -500,-500 500,-500 500,500 -500,500") == ["red 31404"]
}

// The long side enters the wedge 50 mm out, so the red is a ring from there to 80 mm.
test "a corner that's outside the wedge isn't moved to the center" {
  expect pieces("repeat 120 mirrored polygon red -5,0 3,80 -5,80").size == 3
}

// The center reaches 22.9 mm here.
test "a disk that's lost at the center doesn't color the glass round it" {
  disks = "polygon blue 0,0 25@0 25@0.5 polygon red 0,0 22@0 22@0.5"
  expect pieces("repeat 360 mirrored {disks}") == ["blue 1963", "ivory"]
}

type ManyRepeats = Int where 100 <= it <= 360
type Percent = Int where 1 <= it <= 99

test "any disk that's clear of the center's reach shows, whatever is lost inside it" (
  repeats: ManyRepeats,
  is_mirrored: Bool,
  clearance: Percent,
  lost: Percent,
) {
  symmetry = Symmetry { repeats, is_mirrored }
  angle = symmetry.wedge_angle()
  (reach, degrees) = (0.2 / angle.sin(), angle.to_degrees())
  outer = reach * (1.0 + F64(clearance) / 100.0)
  inner = (reach - 0.1) * F64(lost) / 100.0  // It's still lost if a corner snaps to a seam.
  found = pieces("""
    {designs.repeat(symmetry)}
    polygon blue 0,0 {outer}@0 {outer}@{degrees}
    polygon red -50,0 50,0 50,{inner} -50,{inner}
    """)

  expect found.size == 2 and found[0].starts_with("blue")
}

test "a polygon that doesn't show is noticed" {
  window = Window.new(design.parse("""
    radius 100 repeat 4 background ivory
    polygon red -10,10 -20,10 -20,20
    polygon red 10,10 20,10 20,20
    polygon blue 5,5 30,5 30,30 5,30
    """))

  expect window.unseen_polygons == [0, 1]
}
