import json
import test_tabs { BrowserTab, css, role }
import ../helpers { day_and_cash, forecasts, lines_beside, open }
import ../rules/evenings { Pick }
import ../rules/molds { Grade }
import ../rules/player { Career, take_every_offer }
import ../rules/samples { jar, jug, onion_jar, order, tea_set }
import ../rules/setup { game_after, game_with }
import ../rules/shapes { Shape }

with test_tabs

// Asks about the order at this place in the line, and returns the question's title and what it says
// of the other orders.
fn ask_about(tab: BrowserTab, place: Int) -> List<Text> {
  tab.click(css(".boards > :nth-child({place} of .open) header button"))
  lines = lines_beside(tab, css("dialog"))
  expect lines[0].starts_with("The buyer takes any that are made at half price, and you lose up to")
  tab.texts(css("dialog h2")) + lines[1..]
}

fn confirm(tab: BrowserTab) { tab.click(role(:button, "Give up")) }

fn paid_next_day(tab: BrowserTab) -> List<Text> {
  tab.click("Next day")
  tab.texts(css(".shipped > p"))
}

test "giving up asks first, and then sells what's made at half price" {
  tab = open(game_after([:accept(5), :next_day]))
  tab.click("Give up 4 Melon teapots")
  expect tab.has_text(css("dialog"), "you lose up to 1 renown")
  tab.click("Keep the order")
  expect tab.count(css(".open")) == 1
  tab.click("Give up 4 Melon teapots")
  confirm(tab)
  expect tab.count(css(".open")) == 0 and day_and_cash(tab) == "2 $157"
}

test "giving up shows in the cash, the renown and the ledger, and Undo takes it all back" {
  tab = open(game_with(renown: 2, offers: [], orders: [order(1, jar, 6, due: 7)]))
  tab.click("Next day")
  tab.click("Give up 6 Melon jars")
  expect tab.has_text(css("dialog"), "you lose up to 3 renown")
  confirm(tab)
  expect day_and_cash(tab) == "2 $145" and tab.texts(css(".goal"))[0] == "Renown 0 of 20"
  tab.click("Ledger")
  expect tab.texts(css("tbody :is(th, td)"))
    == ["Melon jar", "Willow Tea Rooms", "2", "3 of 6", "$15", "−3"]

  tab.click("Undo")
  expect day_and_cash(tab) == "2 $130" and tab.texts(css(".goal"))[0] == "Renown 2 of 20"
  expect tab.is_visible("Nothing has been shipped yet.")
  tab.click("Workshop")
  expect tab.texts(css(".open small")) == ["Willow Tea Rooms · 3 made"]
  expect tab.count(css("dialog")) == 0
}

test "the question says that another order would get the worn parts" {
  tab = open(game_with(offers: [], loose: List.filled(3, (Shape.ring, Grade.blurred)), orders: [
    order(1, jar, 3, due: 3, buyer: :canteen),
    Order { ..order(2, jar, 3, due: 6, buyer: :hotel), price: 20 },
  ]))
  expect forecasts(tab)[1].ends_with("for $60")
  expect ask_about(tab, 2)
    == ["Give up 3 Melon jars for The Grand Hotel?", "No change to your other orders' pay"]
  tab.click("Keep the order")
  expect ask_about(tab, 1)
    == ["Give up 3 Melon jars for Railway Canteen?", "Costs your other orders $45"]
  confirm(tab)
  expect paid_next_day(tab) == ["Paid $15 (3 blurred) · +0 renown"]
  expect day_and_cash(tab) == "2 $145"
}

test "the question says whom it would rescue, and nothing of other orders once there are none" {
  orders = [order(1, jar, 6, due: 3), order(2, jar, 3, due: 4, buyer: :canteen)]
  tab = open(game_with(offers: [], orders: orders))
  expect forecasts(tab)
    == ["2 short, for $20: too few Melon bodies", "2 short, for $5: too few Melon bodies"]
  expect ask_about(tab, 1) == [
    "Give up 6 Melon jars for Willow Tea Rooms?",
    "Rescues Railway Canteen",
    "Earns your other orders $25",
  ]
  confirm(tab)
  expect ask_about(tab, 1) == ["Give up 3 Melon jars for Railway Canteen?"]
  tab.click("Keep the order")
  expect paid_next_day(tab) == ["Paid $30 · +3 renown"]
}

fn three_orders_and_a_rack() -> Game {
  game_with(offers: [], molds: tea_set + [Shape.onion], racks: 1, orders: [
    order(1, onion_jar, 5, due: 2, buyer: :fairground),
    order(2, jar, 6, due: 3),
    order(3, jug, 4, due: 4, buyer: :canteen),
  ])
}

test "giving up can rescue one order and leave another short, and the question says both" {
  tab = open(three_orders_and_a_rack())
  expect forecasts(tab).map(it => it.cut('$').1?.first_bytes(2)) == ["15", "25", "40"]
  expect ask_about(tab, 1) == [
    "Give up 5 Onion jars for Pier Fairground?",
    "Leaves Railway Canteen short",
    "Rescues Willow Tea Rooms",
    "Earns your other orders $10",
  ]
  confirm(tab)
  expect paid_next_day(tab).is_empty()
  expect paid_next_day(tab) == ["Paid $60 · +6 renown"]
  expect paid_next_day(tab) == ["Paid $15 · −1 renown"]
}

test "the question doesn't count an offer that giving up would help" {
  tab = open(game_after([:accept(4)]))
  expect tab.count(css(".offer .bad")) == 1
  expect ask_about(tab, 1) == ["Give up 4 Melon jars for Pier Fairground?"]
}

test "by keyboard, the order is kept unless Give up is chosen, and the focus stays close by" {
  tab = open(game_after([:accept(4), :accept(5)]))
  for key in ["enter", "escape"] {
    tab.press_in("Give up 4 Melon jars", "enter")
    expect tab.is_focused("Keep the order")
    tab.press(key)
    expect tab.count(css(".open")) == 2 and tab.is_focused("Give up 4 Melon jars")
  }

  for key in ["enter", "tab", "enter"] { tab.press(key) }
  expect tab.count(css(".open")) == 1 and tab.is_focused(css("section:has(.boards)"))
}

test "an order isn't given up once another tab has made the question's figures wrong" {
  tab = open(game_after([:accept(4), :accept(5)]))
  expect ask_about(tab, 1).has("Rescues Willow Tea Rooms")
  newer = json.encode(game_after([:accept(4), :accept(5), :buy(:rack)]))
  tab.store(:local, "game", newer, is_heard: each(true, false))
  confirm(tab)
  expect tab.stored(:local, "game") == newer
  expect ask_about(tab, 1)[1..] == ["No change to your other orders' pay"]
}

test "giving up one order doesn't close another that a second tab has put in its place" {
  tab = open(game_after([:accept(5)]))
  tab.click("Give up 4 Melon teapots")
  var other = Game(2)
  other.play(:accept(5))
  tab.store(:local, "game", json.encode(other))
  confirm(tab)
  expect tab.texts(css(".open h3")) == ["5 Melon jars"]
}

test "the question fits a phone" {
  tab = open(three_orders_and_a_rack())
  tab.resize(320, 640)
  _ = ask_about(tab, 1)
  box = tab.bounding_box(css("dialog"))
  expect box.x >= 0.0 and box.x + box.width <= 320.0
  expect not tab.overflows_horizontally(css("dialog"))
}

test "in any game, what's said before giving up is what then happens to the other orders" (
  career: Career,
  pick: Pick,
) {
  set_time_limit(120s)
  var game = career.game()
  take_every_offer(edit game)
  at = pick % game.workshop.orders.size
  chosen = game.workshop.orders[at]
  tab = open(game)
  said = ask_about(tab, at + 1)
  confirm(tab)

  var after = copy game
  after.play(:give_up(chosen.id))
  expect tab.stored(:local, "game") == json.encode(after)
  expect said[0].ends_with(" for {chosen.buyer.title}?")
  expect said[1..] == helpers.what_then_happens(game, after, given_up: chosen.id)
}
