// Every template's pattern, and the pages that they're printed on.
import ./cards { Card, Pose }
import ./labels { Label }
import ./packing
import ./paper { Paper }
import ./patterns { Heart, Pattern }
import ./plan { Plan }
import ./spread { Spread, Tile }

pub const max_pages = 200

pub data TooManyPages { count: Int }

// A template's pattern on a page. The pose is measured from the top left of the page's area.
pub data Figure { template: Size, pose: Pose }

// A page with a tile has one figure, and shows only a part of it.
pub data Page { figures: List<Figure>, tile: Tile? = none }

// `patterns` and `labels` have an item for each template.
pub type Booklet {
  pub readonly heart: Heart,
  pub readonly paper: Paper,
  pub readonly patterns: List<Pattern?>,
  pub readonly labels: List<Label>,
  pub readonly pages: List<Page>,
}

// A template whose pattern stays whole, and the ways that it can lie.
data Whole { template: Size, cards: List<Card> }

pub fn Booklet.new(plan: Plan, heart: Heart, paper: Paper) -> Booklet {
  patterns = plan.templates.map(template => Pattern.of(template.shape, heart))
  labels = List.filled_by(plan.templates.size, template => Label.of(plan, template))

  var wholes = List<Whole>(), spreads = List<(Size, Spread)>()
  for template, found in patterns {
    pattern = found else continue
    ways = cards.for_pattern(pattern, labels[template].size(), paper.area())
    if ways.is_empty() {
      spreads.push((template, Spread.over(pattern.size, paper)))
    } else {
      wholes.push(Whole { template, cards: ways })
    }
  }

  shared = shared_pages(wholes, paper)
  count = shared.size + spreads.sum(((_, spread)) => spread.page_count())
  if count > max_pages { fail TooManyPages { count } }

  pages = shared + spreads.flat_map(((template, spread)) => tiled_pages(template, spread))
  Booklet { heart, paper, patterns, labels, pages }
}

fn shared_pages(wholes: [Whole], paper: Paper) -> List<Page> {
  sizes = wholes.map(whole => whole.cards.map(card => card.size))
  var pages = List<Page>(), done = 0
  while done < wholes.size {
    var figures = List<Figure>()
    for placed in packing.fill_page(paper.area(), sizes[done..]) {
      pose = wholes[done].cards[placed.choice].pose.moved(placed.slot.top_left())
      figures.push(Figure { template: wholes[done].template, pose })
      done += 1
    }

    if figures.is_empty() { panic("every card fits an empty page") }
    pages.push(Page { figures })
  }

  pages
}

fn tiled_pages(template: Size, spread: Spread) -> List<Page> {
  spread.tiles().map(tile => {
    pose = Pose { is_turned: spread.is_turned, middle: tile.middle(), label: none }
    Page { figures: [Figure { template, pose }], tile }
  })
}

// The numbers of the pages that a template's pattern is on. They start at 1.
pub fn Booklet.page_numbers(self, template: Int) -> List<Int> {
  var numbers = List<Int>()
  for at, page in @pages {
    if page.figures.any(figure => figure.template == template) { numbers.push(at + 1) }
  }

  numbers
}
