import ./design

fn stretches_in(text: Str) -> List<Text> {
  drawing = design.parse("radius 100 background ivory {text}")
  leads = DrawnLeads.of(Window.new(drawing))
  drawing.cuts.map(cut => {
    line = drawing.symmetry.segment(leads.stretch(cut) else return "on a lead")
    degrees = line.end.x.atan2(line.end.y).to_degrees()
    "{line.start.length().round()}-{line.end.length().round()}@{degrees.round()}"
  })
}

const diamond = "repeat 4 mirrored polygon red 0,30 20,50 0,70"

test "a cut runs both ways to a drawn lead, the rim or the center" {
  expect stretches_in("{diamond} cut 0,10 cut 0,31 cut 0,99.95 cut 50@45")
    == ["0-30@0", "30-70@0", "70-100@0", "0-100@45"]
}

test "without a mirror, the leads that reach either seam end a cut on both" {
  halves = "repeat 4 polygon red 0,20 10,40 0,60 polygon red 50,0 60,10 70,0"
  expect stretches_in("{halves} cut 0,55 cut 55,0 cut 0,80") == ["50-60@0", "50-60@0", "70-100@0"]
  expect stretches_in("{halves} cut 0,65 cut 30,0.1") == ["on a lead", "on a lead"]
}

test "a corner that touches the seam ends a cut, and one that's covered doesn't" {
  touching = "repeat 4 {each("", "mirrored")} polygon red 0,50 20,40 20,60 cut 0,20"
  expect stretches_in(touching) == ["0-50@0"]
  expect stretches_in("{touching} polygon blue -9,-9 -9,300 300,-9") == ["0-100@0"]
}

test "a point that's within 0.1 mm of a lead is on it" {
  square = "repeat 4 mirrored polygon red 0,30 20,30 20,70 0,70"
  expect stretches_in("{square} cut 0,30 cut 0,30.1 cut -0.09,29.91 cut 0,30.11")
    == ["on a lead", "on a lead", "on a lead", "30-70@0"]

  // This lead passes the point 9 mm from where it meets the seam.
  expect stretches_in("repeat 4 mirrored polygon red 0,30 0.5,80 20,50 cut 0,39") == ["on a lead"]
}

// The number of pieces and added lines in the whole window, and then the warnings.
fn outcome(text: Str, limits: Limits = Limits { longest: 0.0 }) -> List<Text> {
  (window, left_out) = cut_window(design.parse("radius 100 background ivory {text}"), limits)
  counts = "{window.pieces().size} pieces, {window.added_lines().size / 2} added"
  [counts] + left_out.map(warning => warning.describe())
}

fn Refusal.on(self, line: Int) -> Text { "line {line}: this cut isn't made, since {@reason}" }

test "a cut that's on a lead is left out, though another makes its stretch" {
  expect outcome("{diamond}\ncut 0,30.05\ncut 0,50") == ["9 pieces, 4 added", Refusal.on_lead.on(2)]
}

const islands = "repeat 2 mirrored polygon red 0,70 20,80 0,90"

test "a cut that only ties a hole to the rim is left out" {
  expect outcome("{islands}\ncut 0,95\ncut 0,96")
    == ["3 pieces, 0 added", Refusal.loose.on(2), Refusal.loose.on(3)]
}

test "such a cut is made if another cut opens the hole" {
  expect outcome("{islands} cut 0,95 cut 0,20") == ["4 pieces, 4 added"]
}

test "such a cut is made if the program opens the hole" {
  expect outcome("{islands} cut 0,95", Limits {}).size == 1
}

// The lead from 0,50 to the rim is loose, unless a cut carries it on along the seam.
const spur = "repeat 4 polygon ivory 0,50 0,200 75,125"

test "a cut joins up with a drawn lead that would be loose without it" {
  expect outcome(spur) == ["1 pieces, 0 added"]
  expect outcome("{spur} cut 0,20") == ["4 pieces, 4 added"]
  expect outcome("{spur} cut {each("0,70", "70,0")}") == ["5 pieces, 4 added"]
}

test "a cut that ends at a lead which stays loose is left out" {
  spiral = "repeat 4 polygon ivory 0,0 0,50 60,0"
  expect outcome("{spiral} cut 0,80") == ["1 pieces, 0 added", Refusal.loose.on(1)]
  expect outcome("{spiral} cut 0,80 cut 0,20") == ["4 pieces, 8 added"]
  expect outcome("{spiral} cut 0,55") == ["2 pieces, 4 added"]  // A ratchet, and the ring round it.
}

test "a cut that would give a piece its first tail is left out" {
  expect outcome("repeat 24 cut 0,50") == ["24 pieces, 24 added"]
  expect outcome("repeat 36 cut 0,50") == ["1 pieces, 0 added", Refusal.tail.on(1)]
  expect outcome("repeat 36 cut 0,50", Limits { longest: 0.0, neck: 0.5 })
    == ["1 pieces, 0 added", Refusal.tail.on(1)]

  // This stem is 8 mm wide.
  leaf = "repeat 4 mirrored polygon green 0,10 4,10 4,60 20,75 0,90 cut 0,50"
  expect outcome(leaf) == ["5 pieces, 0 added", Refusal.tail.on(1)]
  expect outcome(leaf, Limits { longest: 0.0, neck: 4.0 }) == ["9 pieces, 4 added"]
}

test "a piece that has a tail may be cut so that both parts do" {
  leaf = "repeat 4 mirrored polygon green 0,10 1,10 1,60 20,75 0,90"
  expect outcome("{leaf} cut 0,50") == ["9 pieces, 4 added"]
}

test "a cut may make a point of under 15° that isn't a tail" {
  expect outcome("repeat 25 cut 0,50") == ["25 pieces, 25 added"]
}

test "a cut that would leave too thin a piece is left out" {
  expect outcome("repeat 360 cut 0,50") == ["1 pieces, 0 added", Refusal.too_thin.on(1)]
  for (half, expected) in [
    (1, "5 pieces, 0 added"),
    (4, "5 pieces, 0 added"),
    (5, "9 pieces, 4 added"),
  ] {
    tile = "repeat 4 mirrored polygon red 0,40 {half},40 {half},60 0,60"
    expect outcome("{tile} cut 0,50")[0] == expected
  }
}

test "of two cuts that can't both be made, the same one is in either order" {
  expect outcome("repeat 18 mirrored cut 50@10") == ["18 pieces, 18 added"]
  expect outcome("repeat 18 mirrored\ncut 50@0\ncut 50@10")
    == ["18 pieces, 18 added", Refusal.tail.on(3)]
  expect outcome("repeat 18 mirrored\ncut 50@10\ncut 50@0")
    == ["18 pieces, 18 added", Refusal.tail.on(2)]
}
