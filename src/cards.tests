import ./shape { Shape }
import ./shapes { polygon, rectangle, tile }

const area = Extent { width: 190, height: 250 }
const label = Extent { width: 21, height: 14 }

fn cards(shape: Shape) -> List<Card> {
  for_pattern(Pattern.of(shape, 0.0) else panic("glass is left"), label, area)
}

fn sizes(shape: Shape) -> List<(Int, Int)> {
  cards(shape).map(card => (card.size.width, card.size.height))
}

test "a label goes in the glass if there's room, and otherwise below or beside it" {
  expect sizes(tile(40.0, 30.0)) == [(40, 30), (30, 40)]
  expect sizes(tile(40.0, 15.0)) == [(40, 15), (21, 54), (36, 40)]
  expect sizes(tile(8.0, 4.0)) == [(21, 18), (29, 14), (21, 22), (25, 14)]
}

test "a pattern that just fits has a card, and one that just doesn't has none" {
  expect sizes(tile(250.0, 190.0)) == [(190, 250)] and sizes(tile(250.0, 3.0)) == [(24, 250)]
  expect cards(each(tile(250.1, 3.0), tile(190.1, 190.1))).is_empty()
}

test "a frame that leaves no room for its label has the page to itself" {
  var frame = tile(245.0, 185.0)
  frame.outlines.push(rectangle(5.0, 5.0, 240.0, 180.0).reversed())
  pose = Pose { is_turned: true, middle: point(95.0, -125.0), label: none }
  expect cards(frame) == [Card { size: area, pose }]
}

test "a label is near its pattern, and not across an empty corner" {
  thin = polygon([(0.0, 0.0), (150.0, 0.0), (150.0, 3.0), (3.0, 3.0), (3.0, 90.0), (0.0, 90.0)])
  pattern = Pattern.of(thin, 0.0) else panic("glass is left")
  for card in cards(thin) {
    part = (if card.pose.is_turned { pattern.turned() } else { pattern }).parts[0]
    center = (card.pose.label else panic("it has room")) + middle(label) - card.pose.middle
    expect -14.0 < part.depth(center) <= -7.0
  }
}
