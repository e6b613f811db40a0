import ./design
import ./designs { Kind }
import ./flaws { Limits }
import ./model_printout
import ./patterns { Heart }
import ./plan { Plan }

fn checked(text: Str, heart: Heart, paper: Paper, limits: Limits = Limits {}) -> Booklet {
  plan = Plan.new(design.parse(text), limits)
  book = Booklet.new(plan, heart, paper)
  stock = if paper == :a4 { model_printout.a4() } else { model_printout.letter() }
  model_printout.expect_printout(plan, heart, stock, draw(book), report.pattern_list(plan, book))
  book
}

test "each example's patterns keep the rules" {
  (heart, paper) = each((1.5, Paper.a4), (0.0, Paper.letter), (5.0, Paper.a4))
  _ = checked(each(designs.examples), heart, paper)
}

test "a side along the very edge of a grid is drawn" {
  tile = "polygon red 0,0 0,245 {each(185.0, 185.000_4)},245 185,0"
  book = checked("radius 400 repeat 2 mirrored background ivory {tile}", 0.0, :a4)
  expect book.patterns[0]?.size == paper.Extent { width: 490, height: 370 }
  expect book.page_numbers(0).size == 4
}

test "a frame with every label's room taken is labeled at the top of its page" {
  frame = "polygon red 0,0 0,122 92,122 92,0 polygon blue 0,0 0,118 88,118 88,0"
  book = checked("radius 200 repeat 2 mirrored background ivory {frame}", 1.5, :a4, Limits {
    longest: 0.0,
  })

  expect book.pages.count(page => page.tile is none and page.figures[0].pose.label is none) == 1
}

type Tenths = Int where 0 <= it <= 50

test "any design's patterns keep the rules, for any heart and paper" (
  seed: u32,
  heart: Tenths,
  paper: Paper,
  is_small: Bool,
) {
  set_time_limit(120s)
  sketch = (if is_small { Kind.smallest } else { Kind.usual }).sketch(seed)
  _ = checked(sketch.draw(seed), F64(heart) / 10.0, paper, designs.limits(seed, sketch.radius))
}
