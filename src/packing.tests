const area = Extent { width: 190, height: 250 }

fn either_way(width: Int, height: Int) -> List<Extent> {
  [Extent { width, height }, Extent { width: height, height: width }]
}

fn how_many_fit(sizes: [(Int, Int)]) -> Int {
  fill_page(area, sizes.map(((width, height)) => either_way(width, height))).size
}

test "two share a page if there's just room for the gap" {
  expect how_many_fit([(250, 92), (250, 93)]) == 2 and how_many_fit([(250, 93), (250, 93)]) == 1
  expect how_many_fit([(190, 120), (190, 125)]) == 2 and how_many_fit([(190, 121), (190, 125)]) == 1
}

test "an item is turned to make room for a later one" {
  expect how_many_fit([(180, 40), (250, 145)]) == 2
}

test "small items fill the room beside a large one" {
  expect how_many_fit([(250, 160)] + List.filled(20, (25, 20))) == 11
}

test "no item jumps the queue" { expect how_many_fit([(190, 190), (190, 190), (10, 10)]) == 1 }

test "squares fill the page in rows" {
  slots = fill_page(area, List.filled(99, either_way(60, 60))).map(placed => placed.slot)
  expect slots.size == 9
  expect slots[..4].map(slot => (slot.left, slot.top)) == [(0, 0), (65, 0), (130, 0), (0, 65)]
}

type Side = Int where 1 <= it <= 190

test "a page ends only if the next item fits nowhere on it" (sides: List<(Side, Side)>) {
  items = sides.map(((width, height)) => either_way(width, height))
  slots = fill_page(area, items).map(placed => placed.slot)
  next = items.get(slots.size) else return

  // Whatever fits can be slid up and left until something stops it.
  for size in next {
    for left in [0] + slots.map(slot => slot.right + 5) {
      for top in [0] + slots.map(slot => slot.bottom + 5) {
        (right, bottom) = (left + size.width, top + size.height)
        expect right > area.width or bottom > area.height or slots.any(slot => {
          slot.left - 5 < right
            and left < slot.right + 5
            and slot.top - 5 < bottom
            and top < slot.bottom + 5
        })
      }
    }
  }
}
