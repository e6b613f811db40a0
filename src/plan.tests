import ./design
import ./designs { Hand, Kind, Ornament, Sketch }
import ./geometry { Point, point }
import ./limbs { Limb, Stretchy }
import ./model
import ./model_output
import ./picture
import ./report
import ./ruler
import ./shapes

fn checked_plan(text: Str, limits: Limits = Limits {}, budget: Int = patches.usual_budget) -> Plan {
  drawing = design.parse(text)
  plan = Plan.new(drawing, limits, budget)
  model.expect_rules(drawing, plan)
  model_output.expect_output(plan, 3.0, picture.draw(plan, 3.0), report.cut_list(plan))
  plan
}

fn Plan.flag_count(self) -> Int { @pieces.sum(placed => placed.piece.flags().size) }

test "each example keeps the rules, and needs no flags" {
  expect checked_plan(each(designs.examples)).flag_count() == 0
}

test "each example keeps the rules for other cutters" {
  limits =
    each(Limits { corner: 8.0 }, Limits { corner: 170.0, neck: 12.0 }, Limits { longest: 15.0 })
  _ = checked_plan(each(designs.examples), limits)
}

test "tiles of one shape share a template, though they aren't copies under the symmetry" {
  plan = checked_plan("""
    radius 100 repeat 4 background ivory
    polygon red 80@0 120@0 120@30 80@30
    polygon red 80@30 120@30 120@60 80@60
    polygon blue 80@60 120@60 120@90 80@90
    """)

  expect plan.templates.map(template => "{template.quantity} {template.glass.name}").sorted()
    == ["1 ivory", "4 blue", "8 red"]
}

// The large arc turns outward by under 1° at each corner, which used to cancel the small one's
// turns.
test "a deep curve is found though a long outward curve runs on from it" {
  hook = """
    radius 5000 repeat 2 background ivory
    polygon red 3000,0 via 2000,1000 1000,0 via 900,-100 800,0 600,0 600,-500 3000,-500
    """

  flagged =
    checked_plan(hook, Limits { longest: 0.0 }).pieces.flat_map(placed => placed.piece.flags())
  expect flagged.any(flag => flag.kind == :deep_curve and flag.at.x < 1000.0 and flag.at.x > 800.0)
}

// How far round a point each ivory piece goes, in degrees, counting its sides that are this near.
fn Plan.wraps(self, middle: Point, reach: F64) -> List<F64> {
  @pieces.filter(placed => @templates[placed.template].glass.name == "ivory").map(placed => {
    ruler.sides(placed.piece.shape.outlines)
      .filter(side => [side.start, side.end].all(end => (end - middle).length() < reach))
      .sum(side => ruler.angle_between(side.start - middle, side.end - middle))
  })
}

test "glass that goes round a dented circle is divided" {
  roundel = "radius 100 repeat 4 background ivory polygon red 35,20 via 55,40 35,60 via 15,40"
  bead = "radius 80 repeat 5 mirrored background ivory polygon red 33,43 via 36,46 33,49 via 30,46"
  (text, middle, reach) = each(
    ("{roundel} polygon gold 15.7,34.8 40.2,59.3 49.1,25.9", point(35.0, 40.0), 20.2),
    (bead, point(33.0, 46.0), 3.2),
  )

  plan = checked_plan(text)
  expect plan.flag_count() == 0
  expect plan.wraps(middle, reach).all(degrees => degrees < 190.0)
}

test "the narrowest wedges still make a window" {
  size = each("10 repeat 299", "10 repeat 149 mirrored", "24.1 repeat 360 mirrored")
  expect checked_plan("background ivory radius {size}").pieces.size == 1
}

// This wedge is too narrow, so it has to be made without the parser.
test "no plan is made if its pieces wouldn't fill the window" {
  drawing = Design { ..design.parse("radius 100 repeat 360 background ivory"), radius: 10.0 }
  expect Plan.new(drawing, Limits {}) fails tiling.Misfit { .. }
}

// A random run found this one, where a pocket's mouth hid a neck.
test "a design with a pocket beside a neck keeps the rules" {
  sketch = Sketch { symmetry: Symmetry { repeats: 4, is_mirrored: true }, polygons: 3, hand: :free }
  _ = checked_plan(sketch.draw(3_274_033_989))
}

type FewRepeats = Int where 2 <= it <= 9
type FewPolygons = Int where 1 <= it <= 4

test "any design keeps the rules" (
  seed: u32,
  repeats: FewRepeats,
  is_mirrored: Bool,
  polygons: FewPolygons,
  hand: Hand,
) {
  set_time_limit(120s)
  sketch = Sketch { symmetry: Symmetry { repeats, is_mirrored }, polygons, hand }
  _ = checked_plan(sketch.draw(seed))
}

type ManyRepeats = Int where 20 <= it <= 120

test "a narrow wedge has the colors that were drawn, wherever the corners are" (
  seed: u32,
  repeats: ManyRepeats,
  is_mirrored: Bool,
) {
  set_time_limit(120s)
  symmetry = Symmetry { repeats, is_mirrored }
  sketch = Sketch { radius: 150.0, symmetry, polygons: 3, hand: :astray }

  // For this cutter every piece is too thin, which spares the model its slow search for necks.
  _ = checked_plan(sketch.draw(seed), Limits { neck: 1000.0 })
}

fn expect_rules_for(kind: Kind, seed: u32) {
  sketch = kind.sketch(seed)
  _ = checked_plan(sketch.draw(seed), designs.limits(seed, sketch.radius))
}

test "any design with arcs keeps the rules for any cutter" (seed: u32) {
  set_time_limit(120s)
  expect_rules_for(:usual, seed)
}

test "any design of the smallest radius keeps the rules for any cutter" (seed: u32) {
  set_time_limit(120s)
  expect_rules_for(:smallest, seed)
}

fn expect_rules_with_cuts(kind: Kind, seed: u32) {
  sketch = Sketch { ..kind.sketch(seed), cuts: 1 + seed % 5 }
  _ = checked_plan(sketch.draw(seed), designs.limits(seed, sketch.radius))
}

test "any design with cuts keeps the rules for any cutter" (seed: u32, is_small: Bool) {
  set_time_limit(120s)
  expect_rules_with_cuts(if is_small { :smallest } else { :usual }, seed)
}

test "any cut between fins has a warning only if it isn't in the picture" (seed: u32) {
  set_time_limit(120s)
  _ = checked_plan(designs.fins(seed, [2, 2, 3, 4, 8][seed % 5]))
}

test "cuts keep the rules at the largest radius, and with many repeats" {
  set_time_limit(120s)
  expect_rules_with_cuts(each(Kind.largest, :dozens, :hundreds), each(12, 15, 16, 18, 21, 25))
}

test "neither the order of the cuts nor giving them twice changes the picture" (
  seed: u32,
  repeats: FewRepeats,
  is_mirrored: Bool,
  hand: Hand,
) {
  set_time_limit(120s)
  text =
    Sketch { symmetry: Symmetry { repeats, is_mirrored }, polygons: 2, hand, cuts: 6 }.draw(seed)
  reordered = "{text.lines().last_items(6).reversed().join("\n")}\n{text}"
  expect picture.draw(Plan.new(design.parse(reordered), Limits {}), 3.0)
    == picture.draw(Plan.new(design.parse(text), Limits {}), 3.0)
}

// The next three have fixed seeds, because some designs of their kinds take minutes.
test "designs of the largest radius keep the rules" {
  set_time_limit(120s)
  expect_rules_for(:largest, u32(each(10..29)))
}

test "designs with dozens of repeats keep the rules" {
  set_time_limit(120s)
  expect_rules_for(:dozens, u32(each(0..27)))
}

test "designs with hundreds of repeats keep the rules" {
  set_time_limit(120s)
  expect_rules_for(:hundreds, each(0, 1, 2, 3, 4, 6, 9, 12, 15, 16, 18, 21, 25, 29, 31, 32))
}

// A line that was tried and removed leaves a node straight across from a hole's corner. Its
// rounding error, times the length of a long side, used to hide the neck between them.
test "a neck is found where it ends at a node on a long side" { expect_rules_for(:largest, 1103) }

// Both ways round a tiny hole used to reach the same corner. Rounding then decided whether that was
// a turn of 180° inward or outward, and did so differently for each copy.
test "the copies of a tiny hole get the same flags" { expect_rules_for(:smallest, 11_253) }

test "a ring of crowded holes has its necks between neighbors" { expect_rules_for(:dozens, 3039) }

// All the lines that were tried used to go to one stretch of the rim, and leave too thin a piece.
test "a corner is halved if no shorter line will do" {
  set_time_limit(120s)
  expect_rules_for(:largest, each(5479, 5716, 5843))
}

// The model once took their necks for dead ends, or looked out of the glass through a corner.
test "designs with bent necks, or tails on a diagonal, keep the rules" {
  set_time_limit(120s)
  (kind, seed) = each(
    (Kind.usual, 5148),
    (Kind.usual, 100_060),
    (Kind.usual, 102_354),
    (Kind.usual, 103_356),
    (Kind.smallest, 101_204),
  )
  expect_rules_for(kind, u32(seed))
}

// The seeds that are quick seldom have any added lines at so many repeats.
test "a window of 360 barbed rays is divided 360 ways" {
  set_time_limit(120s)
  plan = checked_plan("""
    radius 3000 repeat 360 {each("", "mirrored")} background ivory
    polygon gold 0,0 3100@0 3100@0.2 2620@0.2 2600@0.35 2580@0.2
    """)

  // Each ray, and each gap between two, tapers to the center. Nothing else is flagged.
  expect plan.added_lines().size >= 360 and plan.flag_count() == 720
  expect plan.flags().all(flag => flag.kind == :tail and flag.at.length() < 0.001)
}

test "any roomy ornament is mended, with no flag left" (
  seed: u32,
  repeats: FewRepeats,
  is_mirrored: Bool,
  ornament: Ornament,
) {
  set_time_limit(120s)
  text = ornament.draw(seed, Symmetry { repeats, is_mirrored })
  corner = [20.0, 30.0, 45.0][seed % 3]

  unmended = Plan.new(design.parse(text), Limits { corner, longest: 0.0 })
  expect unmended.pieces.any(placed => placed.piece.flags().any(flag => flag.kind == ornament.flaw))
  expect checked_plan(text, Limits { corner }).flag_count() == 0
}

test "a cut is made between any roomy ornaments" (
  seed: u32,
  repeats: FewRepeats,
  is_mirrored: Bool,
  ornament: Ornament,
) {
  set_time_limit(120s)
  text = ornament.draw(seed, Symmetry { repeats, is_mirrored })
  plan = checked_plan("{text}\ncut 0,50", Limits { longest: 0.0 })
  expect plan.warnings == [] and plan.added_lines().size == repeats
}

test "any crowded piece keeps the rules when it's mended in patches" (
  seed: u32,
  repeats: FewRepeats,
  is_mirrored: Bool,
) {
  set_time_limit(120s)
  text = designs.crowd(seed, Symmetry { repeats, is_mirrored })
  longest = [200.0, 200.0, 30.0][seed % 3]
  _ = checked_plan(text, Limits { longest }, budget: 0)
}

type StripWidth = Int where 3 <= it <= 8

test "any border or bent strip that's as wide as the limit is mended" (
  width: StripWidth,
  repeats: FewRepeats,
  is_mirrored: Bool,
  slant: u8,
  is_border: Bool,
) {
  set_time_limit(120s)
  symmetry = Symmetry { repeats, is_mirrored }
  (neck, angle) = (F64(width), symmetry.wedge_angle())
  (inner, degrees) = (130.0 - neck, angle.to_degrees())
  strip = [(0.0, 0.0), (20.0, 0.0), (20.0, neck), (neck, neck), (neck, 20.0), (0.0, 20.0)]
    .map(((x, y)) => geometry.point(x - 10.0, y - 10.0).rotate(geometry.polar(1.0, F64(slant))))
    .map(at => at + geometry.polar(100.0, angle / 2.0))
  outline = if is_border {
    "{inner}@0 via {inner}@{degrees / 2.0} {inner}@{degrees} 900@{degrees} 900@{degrees / 2.0} 900@0"
  } else {
    strip.map(at => "{at.x},{at.y}").join(" ")
  }

  header = "radius 130 background ivory {designs.repeat(symmetry)}"
  plan = checked_plan("{header} polygon red {outline}", Limits { neck })
  expect plan.pieces.all(placed => {
    plan.templates[placed.template].glass.name == "ivory" or placed.piece.flags().is_empty()
  })
}

type LimbNeck = Int where 2 <= it <= 20

test "any tail has one flag, at its tip, and no other limb has one" (
  seed: u32,
  limb: Limb,
  neck: LimbNeck,
) {
  set_time_limit(120s)
  figure = limb.draw(seed, F64(neck))
  plan = checked_plan(figure.text, Limits { neck: F64(neck), longest: 0.0 })
  flagged = plan.flags().filter(flag => flag.kind == :tail)
  expect flagged.size == 2 * figure.tips.size
  expect figure.tips.all(tip => flagged.any(flag => (flag.at - tip).length() < 0.001))
}

test "no limb is divided so as to give it a tail" (seed: u32, limb: Limb, neck: LimbNeck) {
  set_time_limit(120s)
  figure = limb.draw(seed, F64(neck))
  plan = checked_plan(figure.text, Limits { neck: F64(neck), corner: [30.0, 170.0][seed % 2] })
  if figure.tips.is_empty() { expect plan.flags().all(flag => flag.kind != :tail) }
}

fn Plan.has_tail(self) -> Bool { @flags().any(flag => flag.kind == :tail) }

test "a long neck that only just widens isn't divided so that it's a tail" {
  text = """
    radius 100 repeat 6 mirrored background ivory
    polygon red 60@26 75@10 30@21
    polygon teal 85@0 75@15 15@0
    {each("cut 40@30", "")}
    """

  expect not checked_plan(text, Limits { longest: each(0.0, 100.0) }).has_tail()
}

// At the very edge, the least change to a piece or to how it lies may tip the answer.
test "a piece that's as near as can be to having a tail isn't given one" (
  seed: u32,
  repeats: FewRepeats,
  limb: Stretchy,
) {
  set_time_limit(120s)
  var without = 0.0, with_tail = 1.0
  for _ in 0..14 {
    stretch = (without + with_tail) / 2.0
    drawn = Plan.new(design.parse(limb.draw(seed, repeats, stretch)), Limits { longest: 0.0 })
    if drawn.has_tail() { with_tail = stretch } else { without = stretch }
  }

  expect 0.0 < without and with_tail < 1.0
  plan = Plan.new(design.parse(limb.draw(seed, repeats, without)), Limits {})
  expect plan.added_lines().size > 0 and not plan.has_tail()
}

type TileSide = Int where 1 <= it <= 300

test "the legend gives the size of any rectangle, at any slant" (
  a: TileSide,
  b: TileSide,
  slant: u8,
) {
  (long, short) = (F64(max(a, b)), F64(min(a, b)))
  corners = shapes.rectangle(0.0, 0.0, long, short)
    .map(at => at.rotate(geometry.polar(1.0, F64(slant))))
    .map(at => "{at.x + 500.0},{at.y}")
  tile = design.parse("radius 1000 repeat 2 background ivory polygon red {corners.join(" ")}")
  plan = Plan.new(tile, Limits { longest: 0.0 })
  expect picture.draw(plan, 3.0).contains(">red, {long} × {short} mm<")
}
