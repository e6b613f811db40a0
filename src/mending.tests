import ./design

// The flaws that are left, and the number of pieces and added lines in the whole window.
fn outcome(text: Str, limits: Limits = Limits {}) -> Text {
  var window = Window.new(design.parse("radius 100 background ivory {text}"))
  add_lines(edit window, limits)

  originals = window.original_pieces()
  left = originals.flat_map(piece => {
    others = flaws.find(piece.shape, limits)
    (others + flaws.find_tails(piece.shape, limits, others)).map(flaw => flaw.kind.name)
  })

  count = originals.sum(piece => piece.placements(window.symmetry).size)
  "{count} pieces, {window.added_lines().size / 2} added, flaws: {Set.of(left).keys().join(" ")}"
}

test "a window with no flaws gets no lines" {
  expect outcome("repeat 6 polygon red 0,0 200@0 200@30") == "12 pieces, 0 added, flaws: "
}

test "a ring is opened even if the cutter can manage its corners" {
  expect outcome("repeat 6 polygon red 0,0 60@0 60@60", Limits { corner: 90.0 })
    == "7 pieces, 6 added, flaws: "
}

test "a mirrored ring is divided on its mirrors, where that takes the fewest lines" {
  expect outcome("repeat 6 mirrored polygon red 0,0 80@0 via 80@15 80@30")
    == "7 pieces, 6 added, flaws: "
}

test "a thin neck gets a line across it even if its corners are gentle" {
  petal = "repeat 4 mirrored polygon red 0,0 0,100 12,100 1,60 14,14"
  expect outcome(petal, Limits { corner: 170.0, longest: 3.0 }).starts_with("9 pieces, 4 added")
}

test "no line is added to mend a tail" {
  expect outcome("repeat 6 polygon red 0,0 200@0 200@8") == "12 pieces, 0 added, flaws: tail"
}

test "a hole that only one line can reach keeps no loose line" {
  expect outcome("repeat 2 polygon red 92,0 40,20 40,-20", Limits { longest: 9.0 })
    == "3 pieces, 0 added, flaws: corner hole"
}

test "a ring that's too thin is left whole" {
  expect outcome("repeat 6 polygon red 0,0 97@0 via 97@30 97@60")
    == "2 pieces, 0 added, flaws: too_thin deep_curve hole"
}

test "glass that's exactly as wide as the limit is divided like any other" {
  expect outcome(
    each(
      "repeat 6 mirrored polygon red 0,0 95@0 via 95@15 95@30",
      "repeat 4 polygon red 20,20 80,20 80,25 25,25 25,80 20,80",
    )
  ).ends_with("flaws: ")
}
