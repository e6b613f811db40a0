// Lays rectangles out on a page, in order, for as long as it finds room.
import ./geometry { Point, point }
import ./paper { Extent }

const gap = 5

// How an item is best laid depends on those that follow it, so this many layouts are kept in hand.
const most_layouts = 16

// In millimeters from the top left of the area.
pub data Slot { left: Int, top: Int, right: Int, bottom: Int }

pub fn Slot.top_left(self) -> Point { point(F64(@left), -F64(@top)) }

// `choice` is a position among the item's sizes.
pub data Placement { choice: Size, slot: Slot }

// `spaces` are the largest rectangles that are still free, and may overlap each other.
type Layout { area: Extent, placements: List<Placement>, spaces: List<Slot> }
  claim every placed in @placements { is_in(placed.slot, @area) }
  claim are_all_apart(@placements)
  claim every space in @spaces {
    is_in(space, @area) and every placed in @placements { are_apart(placed.slot, space) }
  }

spec fn is_in(slot: Slot, area: Extent) -> Bool {
  0 <= slot.left <= slot.right <= area.width and 0 <= slot.top <= slot.bottom <= area.height
}

spec fn are_apart(a: Slot, b: Slot) -> Bool {
  b.left - a.right >= 5 or a.left - b.right >= 5 or b.top - a.bottom >= 5 or a.top - b.bottom >= 5
}

spec fn are_all_apart(placements: [Placement]) -> Bool {
  every i in 0..placements.size {
    every j in 0..i { are_apart(placements[j].slot, placements[i].slot) }
  }
}

spec fn has_its_size(placed: Placement, sizes: [Extent]) -> Bool {
  placed.choice < sizes.size
    and placed.slot.right - placed.slot.left == sizes[placed.choice].width
    and placed.slot.bottom - placed.slot.top == sizes[placed.choice].height
}

// Each item has some sizes to choose from. This places the first few items.
pub fn fill_page(area: Extent, items: [List<Extent>]) -> List<Placement> {
  claim result.size <= items.size
  claim every at, placed in result { has_its_size(placed, items[at]) and is_in(placed.slot, area) }
  claim are_all_apart(result)

  whole = Slot { left: 0, top: 0, right: area.width, bottom: area.height }
  var layouts: List<Layout> = [Layout { area, placements: [], spaces: [whole] }]
  for done, sizes in items {
    invariant every layout in layouts {
      layout.area == area
        and layout.placements.size == done
        and every at, placed in layout.placements { has_its_size(placed, items[at]) }
    }

    var fuller = layouts.flat_map(layout => layout.ways_to_add(sizes))
    if fuller.is_empty() { break }
    fuller.sort_by(layout => layout.cost())
    fuller.truncate(most_layouts)
    layouts = fuller
  }

  layouts[0].placements
}

// Each size that fits goes as near to the top as it can, and then to the left.
fn Layout.ways_to_add(self, sizes: [Extent]) -> List<Layout> {
  claim every way in result {
    way.area == @area
      and way.placements.size == @placements.size + 1
      and way.placements[..@placements.size] == @placements
      and has_its_size(way.placements[@placements.size], sizes)
  }

  var ways = List<Layout>()
  for choice, size in sizes {
    roomy = @spaces.filter(space => space.holds(space.corner(size)))
    best = roomy.min_by(space => (space.top, space.left)) else continue
    slot = best.corner(size)
    ways.push(Layout {
      area: @area,
      placements: @placements + [Placement { choice, slot }],
      spaces: largest(@spaces.flat_map(space => space.clear_of(slot))),
    })
  }

  ways
}

// It's best to keep near the top, and then to leave the room in one piece.
fn Layout.cost(self) -> (Int, Int) {
  depth = @placements.map(placed => placed.slot.bottom).max() else 0
  (depth, -(@spaces.map(space => space.area()).max() else 0))
}

// Leaves out each space that's inside another.
fn largest(spaces: [Slot]) -> List<Slot> {
  claim every space in result { spaces.has(space) }

  var kept = List<Slot>()
  for space in spaces.sorted_by(each => -each.area()) {
    if not kept.any(larger => larger.holds(space)) { kept.push(space) }
  }

  kept
}

// The largest parts of this space that leave a gap round a slot.
fn Slot.clear_of(self, taken: Slot) -> List<Slot> {
  [
    Slot { ..self, right: min(@right, taken.left - gap) },
    Slot { ..self, left: max(@left, taken.right + gap) },
    Slot { ..self, bottom: min(@bottom, taken.top - gap) },
    Slot { ..self, top: max(@top, taken.bottom + gap) },
  ].filter(part => part.left < part.right and part.top < part.bottom)
}

// A slot of this size at the top left.
fn Slot.corner(self, size: Extent) -> Slot {
  Slot { ..self, right: @left + size.width, bottom: @top + size.height }
}

fn Slot.holds(self, other: Slot) -> Bool {
  @left <= other.left and other.right <= @right and @top <= other.top and other.bottom <= @bottom
}

fn Slot.area(self) -> Int { (@right - @left) * (@bottom - @top) }
