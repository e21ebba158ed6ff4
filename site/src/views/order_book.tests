import test_tabs { BoundingBox, css, wait }
import ../helpers { day_and_cash, open, take_jars, take_teapots }
import ../rules/samples { amphora, jug, order, tea_set }
import ../rules/setup { game_after, game_with }
import ../rules/shapes { Shape }

with test_tabs

test "a board fills day by day, and stays for the evening that it's shipped" {
  tab = open()
  tab.click(take_teapots)
  expect tab.count(css(".piece")) == 0 and tab.count(css(".gap")) == 4
  tab.click("Next day")
  expect tab.count(css(".piece .swan-part")) == 3 and tab.count(css(".gap")) == 1
  expect tab.texts(css(".open :is(small, .badge, p)"))
    == ["Willow Tea Rooms · 3 made", "Due in 3 days", "Ready tomorrow, for $72"]
  tab.click("Next day")
  expect tab.count(css(".shipped .piece")) == 4
  expect tab.texts(css(".order p")) == ["Paid $72 · +4 renown"]
  tab.click("Next day")
  expect tab.is_visible("The boards are bare. Take an order from a buyer at the door.")
}

test "an order that's overbooked goes out short, as its board warned" {
  tab = open()
  tab.click(take_jars)
  tab.click(take_teapots)
  expect tab.texts(css(".order p"))
    == ["Ready in 2 days, for $36", "2 short, for $18: too few Melon bodies"]
  for _ in 0..4 { tab.click("Next day") }
  expect tab.texts(css(".stamp, .order p")) == ["2 short", "Paid $18 · −2 renown"]
  expect day_and_cash(tab) == "5 $184"
}

test "a piece stands on its own order's board, and on no other" {
  tab = open(game_after([:accept(4), :accept(5), :next_day]))
  expect tab.count(css(".open:first-child .piece")) == 3
  expect tab.count(css(".open:last-child .piece")) == 0
    and tab.count(css(".open:last-child .gap")) == 4
}

fn are_apart(boxes: [BoundingBox]) -> Bool {
  boxes.all(box => boxes.count(other => other.overlaps(box)) == 1)
}

test "on a phone, no pot of a large order covers another" {
  // The molds cast for three amphoras on the first day, and then for one a day.
  var game = game_with(molds: tea_set + [Shape.trumpet], orders: [order(1, amphora, 20, due: 20)])
  for _ in 0..8 { game.play(:next_day) }
  tab = open(game)
  tab.resize(390, 800)
  wait(1s)
  expect tab.count(css(".piece")) == 10 and tab.count(css(".gap")) == 10
  expect are_apart(tab.bounding_boxes(css(".board svg")))
  expect not tab.overflows_horizontally(css("html"))
}

fn is_inside(box: BoundingBox, outer: BoundingBox) -> Bool {
  outer.x <= box.x <= outer.x + outer.width - box.width
    and outer.y <= box.y <= outer.y + outer.height - box.height
}

test "at any width, every board shows each of its pots whole, and at least 44 pixels wide" {
  set_time_limit(120s)

  // There's an order of each size. A third of them have just been shipped.
  var orders = List<Order>()
  for size in 1..=24 {
    orders.push(order(-size, [amphora, jug][size % 2], size, due: 2 + size % 3))
  }

  var game = game_with(molds: tea_set + [Shape.trumpet], orders: orders)
  game.play(:next_day)
  sizes =
    game.shipped_today.map(it => it.order.quantity) + game.workshop.orders.map(it => it.quantity)
  tab = open(game)
  wait(1s)
  for width in [360, 375, 390, 480, 640, 768, 959, 960, 1100, 1280, 1920] {
    tab.resize(width, 800)
    pots = tab.bounding_boxes(css(".board svg"))
    boards = tab.bounding_boxes(css(".board"))
    expect are_apart(pots) and pots.all(pot => pot.width >= 44.0 and pot.height >= 44.0)
    expect boards.map(board => pots.count(pot => is_inside(pot, board))) == sizes
    expect not tab.overflows_horizontally(css("html"))
  }
}
