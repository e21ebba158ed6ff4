import json
import test_tabs { BrowserTab, css, open_tab }
import ../helpers { day_and_cash, forecasts, inspect, lines_beside, open, tile }
import ../rules/evenings { Pick }
import ../rules/molds { Grade }
import ../rules/orders { Order }
import ../rules/player { Career, take_every_offer }
import ../rules/samples { jar, order, tea_set, urn }
import ../rules/setup { game_after, game_with, on_the_eve_of_a_shop }
import ../rules/shapes { Shape }

with test_tabs

fn sell(row: Int) -> Text { css(".copy:nth-child({row}) .sale button") }

fn prices(tab: BrowserTab) -> List<Text> { tab.texts(css(".sale button")) }

fn goals(tab: BrowserTab) -> List<Text> { tab.texts(css(".goal")) }

// The starting shapes, with so many Ring feet side by side in place of the one.
fn with_feet(count: Size) -> List<Shape> {
  List.filled(count, Shape.ring) + tea_set.filter(shape => shape != :ring)
}

test "a copy sells for a fifth of the full price, in one move that's saved and can be undone" {
  tab = open(game_with(offers: []))
  inspect(tab, :melon)
  tab.click("Buy a copy $40")
  expect prices(tab) == ["Sell $16", "Sell $16"] and tab.count(css(".sale p")) == 0
  tab.click(sell(2))
  expect tab.is_visible("Sold the Melon body for $16.")
  expect day_and_cash(tab) == "1 $106" and tab.count(css(".copy")) == 1
  expect goals(tab)[1] == "Products 4 of 12"
  tab.click("Close")
  tab.click("Undo")
  inspect(tab, :melon)
  expect day_and_cash(tab) == "1 $90" and tab.count(css(".copy")) == 2
  tab.click(sell(2))
  tab.reload()
  inspect(tab, :melon)
  expect day_and_cash(tab) == "1 $106" and tab.count(css(".copy")) == 1
}

test "a worn mold sells for a tenth, and the others stay as they were" {
  wear: List<(Shape, Int)> = [(:ring, 39), (:ring, 40), (:ring, 80)]
  tab = open(game_with(offers: [], molds: with_feet(3), water: [(:ring, 6)], wear: wear))
  inspect(tab, :ring)
  expect prices(tab) == ["Sell $8", "Sell $4", "Sell $4"]
  tab.click(sell(2))
  expect day_and_cash(tab) == "1 $134"
  expect tab.texts(css(".copy small")) == ["Wear 39, soft at 40", "Wear 80, with no detail left"]
  expect tab.count(css(".copy:first-child .drop.full")) == 6
}

test "a sale that would leave an order short says so, without counting its own price" {
  jars = order(1, jar, 6, due: 2)
  tab = open(game_with(offers: [], molds: tea_set + [Shape.melon], orders: [jars]))
  expect forecasts(tab) == ["Ready tomorrow, for $60"]
  inspect(tab, :melon)
  for row in 1..=2 {
    expect lines_beside(tab, sell(row))
      == ["Leaves Willow Tea Rooms short", "Costs your orders $45"]
  }

  tab.click(sell(each(1, 2)))
  expect day_and_cash(tab) == "1 $146"
  tab.click("Close")
  tab.click("Next day")
  expect day_and_cash(tab) == "2 $161" and tab.count(css(".shipped .piece")) == 3
}

test "selling a blurred copy earns an order what selling the crisp one would cost it" {
  jars = order(1, jar, 4, due: 3)
  tab = open(game_with(offers: [], molds: with_feet(2), wear: [(:ring, 80)], orders: [jars]))
  expect forecasts(tab) == ["Ready in 2 days, for $30 (2 blurred)"]
  inspect(tab, :ring)
  expect lines_beside(tab, "Sell $4") == ["Earns your orders $10"]
  expect lines_beside(tab, "Sell $8") == ["Costs your orders $10"]
  tab.click("Sell $4")
  tab.click("Close")
  for _ in 2..=3 { tab.click("Next day") }
  expect day_and_cash(tab) == "3 $174" and tab.count(css(".shipped .piece")) == 4
  expect tab.texts(css(".shipped p")) == ["Paid $40 · +4 renown"]
}

test "a shape that no order uses says so, before the offer that it would lose" {
  tab = open(game_after([:accept(4)]))
  inspect(tab, :swan)
  expect lines_beside(tab, "Sell $12")
    == ["No change to your orders' pay", "Loses the offer from Willow Tea Rooms"]
}

test "a shape's only mold takes its dialog, tile and level with it, but not its spares" {
  tab = open(
    game_with(
      offers: [],
      molds: tea_set + [Shape.trumpet],
      loose: List.filled(3, (Shape.trumpet, Grade.crisp)),
      levels: [(:trumpet, 4)],
    )
  )
  expect goals(tab)[1] == "Products 7 of 12" and tab.is_visible("4 of 24 cupboard places")
  inspect(tab, :trumpet)
  tab.click("Sell $12")
  expect tab.count(css("dialog")) == 0 and tab.count(css(".mold")) == 5
  expect goals(tab)[1] == "Products 4 of 12" and tab.is_visible("0 of 24 cupboard places")
  tab.click("Mold maker")
  tab.click("Buy Trumpet neck $60")
  expect day_and_cash(tab) == "1 $82" and tab.count(css("dialog")) == 0
  tab.click("Workshop")
  expect tab.texts(tile(:trumpet, inside: ".spare")) == ["3 spare"]
}

fn check_keeps_catalog(tab: BrowserTab, shapes: [Shape]) {
  for shape in shapes {
    inspect(tab, shape)
    expect tab.is_disabled(sell(1))
    expect lines_beside(tab, sell(1)) == ["Can't be sold: your catalog would be empty"]
  }
}

test "a sale that would leave the catalog empty is refused, and says why" {
  tab = open(game_with(offers: []))
  check_keeps_catalog(tab, [:melon, :ring])
  inspect(tab, :button)
  tab.click("Sell $8")
  tab.click("Catalog")
  expect tab.texts(css(".plate h3, .product .name")) == ["Jugs 1", "Melon $10"]
  tab.click("Workshop")
  check_keeps_catalog(tab, [:melon, :ring, :swan, :ear])
}

test "a smaller catalog costs no renown or rank" {
  tab = open(game_with(from: on_the_eve_of_a_shop(), rank: :shop))
  expect goals(tab) == ["Renown 20 of 70", "Products 14 of 48"]
  inspect(tab, :onion)
  tab.click("Sell $24")
  tab.click("Next day")
  expect day_and_cash(tab) == "2 $154" and tab.texts(css("#rank b")) == ["Back-street shop"]
  expect goals(tab) == ["Renown 20 of 70", "Products 7 of 48"]
}

test "a shape's only mold names the orders that keep it from being sold" {
  tab = open(game_with(orders: [order(1, jar, 1), order(2, urn, 1, buyer: :grocer)]))
  inspect(tab, :ear)
  expect tab.is_disabled("Sell $8")
  expect lines_beside(tab, "Sell $8")
    == ["Can't be sold: it's needed for your order from Pruitt's Grocery"]
  inspect(tab, :button)
  expect lines_beside(tab, "Sell $8")
    == ["Can't be sold: it's needed for your orders from Willow Tea Rooms and Pruitt's Grocery"]
  tab.click("Buy a copy $20")
  expect not tab.is_disabled(sell(1)) and not tab.is_disabled(sell(2))
}

test "a sale names the offers that it would lose, and Undo brings them back" {
  tab = open()
  inspect(tab, :swan)
  expect lines_beside(tab, "Sell $12") == ["Loses the offer from Willow Tea Rooms"]
  tab.click("Sell $12")
  expect tab.is_visible(helpers.take_jars) and not tab.is_visible(helpers.take_teapots)
  tab.click("Undo")
  expect tab.is_visible(helpers.take_teapots) and tab.count(css("dialog")) == 0
}

// In a short window the dialog keeps its height, so nothing else moves under the pointer.
test "a double click sells one mold, though the next takes its place" {
  tab = open(game_with(offers: [], molds: with_feet(3)))
  tab.resize(1280, 480)
  inspect(tab, :ring)
  tab.double_click(sell(1))
  expect day_and_cash(tab) == "1 $138" and tab.count(css(".copy")) == 2
}

test "a double click on Remake doesn't sell the mold, though Sell takes its place" {
  jars = order(1, jar, 4)
  tab = open(game_with(offers: [], molds: with_feet(2), wear: [(:ring, 40)], orders: [jars]))
  tab.resize(1280, 480)
  inspect(tab, :ring)
  tab.double_click("Remake $10")
  expect day_and_cash(tab) == "1 $120" and prices(tab) == ["Sell $8", "Sell $8"]
}

test "by keyboard, a second Enter sells nothing, and the focus stays close by" {
  wear: List<(Shape, Int)> = [(:ring, 0), (:ring, 40), (:ring, 80)]
  tab = open(game_with(offers: [], molds: with_feet(3), wear: wear))
  inspect(tab, :ring)
  tab.press_in(sell(1), "enter")
  tab.press("enter")
  expect day_and_cash(tab) == "1 $138" and tab.is_focused(css("dialog ul:has(.copy)"))
  expect tab.attribute(css(".copy:last-child [role=group]"), "aria-label") == "Copy 2, blurred"
  tab.press("escape")
  tab.press_in(tile(:swan), "enter")
  tab.press_in("Sell $12", "enter")
  expect tab.is_focused(css(".bench"))
  tab.click("Mold maker")
  tab.press_in(css("#card-ear button"), "enter")
  tab.press_in("Sell $8", "enter")
  expect tab.is_focused(css("section:has(#card-ear)"))
  tab.press("u")
  expect day_and_cash(tab) == "1 $150"
}

test "a dialog closes when another tab sells its last mold, and stays closed" {
  first = open()
  inspect(first, :swan)
  second = open_tab("/")
  inspect(second, :swan)
  second.click("Sell $12")
  expect first.count(css("dialog")) == 0 and day_and_cash(first) == "1 $142"
  second.click("Undo")
  expect first.count(css("dialog")) == 0 and first.count(css(".mold")) == 5
}

test "a tab that has fallen behind doesn't sell the mold that has moved into that place" {
  tab = open(game_after([:buy(:mold(:trumpet))]))
  inspect(tab, :ear)
  newer = json.encode(game_after([:buy(:mold(:trumpet)), :sell(2)]))
  tab.store(:local, "game", newer, is_heard: false)
  tab.click("Sell $8")
  expect tab.stored(:local, "game") == newer and not tab.is_visible("Sold the Ear handle for $8.")
  tab.click("Sell $8")
  expect day_and_cash(tab) == "1 $90" and tab.is_visible("Sold the Ear handle for $8.")
}

test "the help gives the prices" {
  tab = open()
  tab.click("How to play")
  expect tab.has_text(css("dialog"), "A crisp one fetches a fifth of the shape's full price")
  expect tab.has_text(css("dialog"), "a soft or blurred one a tenth")
}

test "on any screen, a mold's buttons and their lines are clear of each other" {
  orders = each<List<Order>>([order(1, jar, 4, due: 3)], [])
  tab = open(game_with(molds: with_feet(2), wear: [(:ring, 80)], orders: orders))
  inspect(tab, :ring)
  for width in [360, 700, 1280] {
    tab.resize(width, 800)
    boxes = tab.bounding_boxes(css(".copy :is(.state, button, .remark)"))
    expect boxes.all(box => boxes.count(other => other.overlaps(box)) == 1)
    expect not tab.overflows_horizontally(css("html, dialog, .copy"))
  }
}

test "in any game, a sale pays what its button says, and what's said beside it then happens" (
  career: Career,
  pick: Pick,
  buys_copy: Bool,
) {
  set_time_limit(120s)
  var game = game_with(from: career.game(), money: 900)
  take_every_offer(edit game)
  at = pick % game.workshop.molds.size
  shape = game.workshop.molds[at].shape
  if buys_copy { game.play(:buy(:mold(shape))) }
  game.play(:next_day)

  tab = open(game)
  inspect(tab, shape)
  button = sell(game.workshop.molds[..=at].count(mold => mold.shape == shape))
  (label, said) = (tab.texts(button), lines_beside(tab, button))
  var sold = copy game
  sold.play(:sell(at))
  expect tab.is_disabled(button) == (sold == game)
  if sold == game {
    expect said.size == 1 and said[0].starts_with("Can't be sold: ")
    return
  }

  tab.click(button)
  expect tab.stored(:local, "game") == json.encode(sold)
  expect label == ["Sell ${sold.money - game.money}"]
  lost = game.offers.filter(offer => not sold.offers.has(offer))
  expect said
    == helpers.what_then_happens(game, sold)
      + lost.map(it => "Loses the offer from {it.buyer.title}")
}
