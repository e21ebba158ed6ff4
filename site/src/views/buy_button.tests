import json
import test_tabs { BrowserTab, css, wait }
import ../helpers { day_and_cash, forecasts, inspect, lines_beside, open, tile }
import ../rules/evenings { Pick }
import ../rules/orders { Buyer }
import ../rules/player { Career }
import ../rules/products { Product }
import ../rules/samples { jar, onion_jar, order, tea_set, urn }
import ../rules/setup { game_after, game_with }
import ../rules/shapes { Shape }

with test_tabs

test "a copy that would take another order's place in the racks says so before it's bought" {
  tab = open(game_with(molds: tea_set + [Shape.onion], racks: 2, orders: [
    order(1, jar, 7, due: 4),
    order(2, onion_jar, 12, due: 5, buyer: :apothecary),
  ]))
  expect lines_beside(tab, "Buy a drying rack $210") == ["No change to your orders' pay"]
  inspect(tab, :onion)
  expect lines_beside(tab, "Buy a copy $60") == ["No change to your orders' pay"]
  inspect(tab, :melon)
  expect lines_beside(tab, "Buy a copy $40")
    == ["Leaves Okafor's Apothecary short", "Costs your orders $70"]
  tab.click("Buy a copy $40")
  expect forecasts(tab)[1] == "2 short, for $50: too few Onion bodies"
}

test "a rack that rescues one order and leaves another short says both" {
  teapot = Product { ..onion_jar, form: :teapot, spout: :swan, handle: :ear }
  tab = open(game_with(molds: tea_set + [Shape.onion], orders: [
    order(1, jar, 6, due: 3),
    order(2, teapot, 3, due: 3, buyer: :hotel),
  ]))
  expect forecasts(tab) == ["2 short, for $20: too few Melon bodies", "Ready in 2 days, for $30"]
  expect lines_beside(tab, "Buy a drying rack $70")
    == ["Leaves The Grand Hotel short", "Rescues Willow Tea Rooms", "Earns your orders $20"]
  tab.click("Buy a drying rack $70")
  for _ in 0..2 { tab.click("Next day") }
  expect tab.texts(css(".stamp, .order p"))
    == ["Shipped", "Paid $60 · +6 renown", "1 short", "Paid $10 · −1 renown"]
}

const rescue: List<Text> = ["Rescues Willow Tea Rooms", "Earns your orders $54"]

test "the lines are the same with no cash" {
  cash = each(130, 0)
  tab = open(game_with(from: game_after([:accept(4), :accept(5)]), money: cash))
  expect lines_beside(tab, "Buy a drying rack $70") == rescue
  inspect(tab, :melon)
  expect lines_beside(tab, "Buy a copy $40") == rescue
  expect tab.is_disabled("Buy a copy $40") == (cash == 0)
}

test "the lines follow a purchase, and its Undo" {
  tab = open(game_after([:accept(4), :accept(5)]))
  inspect(tab, :melon)
  tab.click("Buy a copy $40")
  tab.click("Close")
  expect lines_beside(tab, "Buy a drying rack $70") == ["No change to your orders' pay"]
  tab.click("Undo")
  expect lines_beside(tab, "Buy a drying rack $70") == rescue
}

fn jars_from_a_soft_body(due: Int) -> Game {
  game_with(wear: [(:melon, 40)], orders: [order(1, jar, 4, due: due)])
}

test "a remake that would come back too wet says so" {
  tab = open(jars_from_a_soft_body(3))
  warning: List<Text> = ["Leaves Willow Tea Rooms short", "Costs your orders $22"]
  expect forecasts(tab) == ["Ready in 2 days, for $32 (4 soft)"]
  expect lines_beside(tab, "Remake 1 worn mold $20") == warning
  inspect(tab, :melon)
  expect lines_beside(tab, "Remake $20") == warning
  expect lines_beside(tab, "Buy a copy $40") == ["Earns your orders $4"]
}

test "a remake that has time to dry says what it earns" {
  tab = open(jars_from_a_soft_body(5))
  expect lines_beside(tab, "Remake 1 worn mold $20") == ["Earns your orders $8"]
  inspect(tab, :melon)
  expect lines_beside(tab, "Remake $20") == ["Earns your orders $8"]
}

test "remaking one worn mold changes what remaking the rest would cost and earn" {
  worn: List<(Shape, Int)> = [(:melon, 40), (:ear, 80)]
  tab = open(game_with(money: 29, offers: [], wear: worn, orders: [order(1, urn, 3, due: 6)]))
  expect forecasts(tab) == ["Ready tomorrow, for $15 (3 blurred)"]
  expect tab.is_disabled("Remake 2 worn molds $30")
  expect lines_beside(tab, "Remake 2 worn molds $30") == ["Earns your orders $15"]
  inspect(tab, :ear)
  expect lines_beside(tab, "Remake $10") == ["Earns your orders $9"]
  tab.click("Remake $10")
  tab.click("Close")
  expect forecasts(tab) == ["Ready in 3 days, for $24 (3 soft)"]
  expect tab.is_disabled("Remake 1 worn mold $20")
  expect lines_beside(tab, "Remake 1 worn mold $20") == ["Earns your orders $6"]
}

test "a line names each buyer once" {
  buyers = [Buyer.florist, Buyer.tea_room, Buyer.grocer, Buyer.tea_room]
  orders = List.filled_by(4, id => order(id, jar, 1, due: 2, buyer: buyers[id]))

  // The body's mold is wet, and casts only for the florist.
  tab = open(game_with(water: [(:melon, 6)], orders: orders))
  inspect(tab, :melon)
  expect lines_beside(tab, "Buy a copy $40")
    == ["Rescues Willow Tea Rooms and Pruitt's Grocery", "Earns your orders $30"]
}

test "nothing is said until an order is open, and never of a new shape" {
  tab = open(game_with(wear: [(:melon, 40)]))
  inspect(tab, :melon)
  expect tab.count(css(".purchase")) == 5 and tab.count(css(".purchase p")) == 0
  tab.click("Close")
  tab.click(helpers.take_jars)
  expect tab.count(css(".purchase p")) == 2
  tab.click("Mold maker")
  expect tab.count(css(".purchase")) == 23 and tab.count(css(".purchase p")) == 0
}

test "on any screen, each button's lines are right below it, clear of the other buttons" {
  tab = open(jars_from_a_soft_body(3))
  tab.resize(each(360, 700, 1280), 800)
  place = each(".bench", "dialog")
  if place == "dialog" { inspect(tab, :melon) }
  buttons = tab.bounding_boxes(css("{place} .purchase button"))
  frames = tab.bounding_boxes(css("{place} .purchase"))
  for at, lines in tab.bounding_boxes(css("{place} .purchase .remark")) {
    expect lines.x == buttons[at].x and 0.0 <= lines.y - buttons[at].y - buttons[at].height < 8.0
    expect frames.count(frame => frame.overlaps(lines)) == 1
  }

  expect not tab.overflows_horizontally(css("html, {place}"))
}

test "a double click buys one rack or cupboard, and a separate click buys the next" {
  tab = open(game_with(money: 500))
  tab.double_click("Buy a drying rack $70")
  expect day_and_cash(tab) == "1 $430" and tab.has_text(css(".racks"), "1 rack, ")
  tab.double_click("Buy a cupboard $30")
  expect day_and_cash(tab) == "1 $400" and tab.is_visible("0 of 48 cupboard places")
  tab.click("Buy a drying rack $140")
  expect day_and_cash(tab) == "1 $260" and tab.has_text(css(".racks"), "2 racks, ")
}

test "a double click buys one copy, though the next costs the same" {
  tab = open()
  inspect(tab, :melon)
  tab.double_click("Buy a copy $40")
  expect day_and_cash(tab) == "1 $90" and tab.count(css(".copy")) == 2
  tab.click("Buy a copy $40")
  expect day_and_cash(tab) == "1 $50" and tab.count(css(".copy")) == 3
}

test "a double click in a tab that has fallen behind doesn't pay a price that it didn't show" {
  tab = open(game_with(money: 500))
  newer = json.encode(game_with(from: game_after([:buy(:rack)]), money: 500))
  tab.store(:local, "game", newer, is_heard: false)
  tab.double_click("Buy a drying rack $70")
  expect tab.stored(:local, "game") == newer and tab.is_visible("Buy a drying rack $140")
}

test "two separate taps buy two, and a double click on Next day passes two days" {
  tab = open()
  tab.tap("Buy a cupboard $30")
  wait(1s)
  tab.tap("Buy a cupboard $60")
  tab.double_click("Next day")
  expect day_and_cash(tab) == "3 $40"
}

test "each Enter buys one, and after any purchase the focus stays close by" {
  tab = open(game_with(money: 400))
  tab.resize(1280, 800)
  tab.press_in("Buy a cupboard $30", "enter")
  tab.press("enter")
  expect day_and_cash(tab) == "1 $310" and tab.is_focused("Buy a cupboard $90")
  tab.click("Buy a cupboard $90")
  expect tab.is_focused(css(".cupboards .purchase"))
  tab.press("tab")
  expect tab.is_focused("Buy a cupboard $120")

  // This leaves too little for the next, whose button is disabled.
  tab.press("enter")
  wait(1s)
  expect day_and_cash(tab) == "1 $100" and tab.is_focused(css(".cupboards .purchase"))
}

// Taps one point of the screen twice, whatever is there by the second time. The frame is something
// round the button that outlasts it.
fn double_tap(tab: BrowserTab, button: Str, frame: Str) {
  tab.hover(button)
  box = tab.bounding_box(button)
  (x, y) = (box.x + box.width / 2.0, box.y + box.height / 2.0)
  for _ in 0..2 {
    origin = tab.bounding_box(frame)
    tab.finger_down(frame, x - origin.x, y - origin.y)
    tab.finger_up()
    wait(200ms)
  }
}

// The buttons are found by their prices, so this also tries any that's added later. The mold
// maker's cards are all alike, so only the feet are tried.
test "a double click or tap on any button with a price does just what one click does" {
  set_time_limit(120s)
  by_finger = each(false, true)
  (opener, place) =
    each(("Workshop", "main"), ("Mold maker", "[aria-label=Feet]"), (tile(:melon), "dialog"))
  game = game_with(from: jars_from_a_soft_body(5), money: 9000)
  tab = open(game)

  // In a short window a dialog keeps its height, so its buttons stay under the pointer.
  tab.resize(1280, 480)
  tab.click(opener)
  labels = tab.texts(css("{place} button:enabled")).filter(label => label.has('$'))
  expect labels.size >= 2

  for label in labels {
    button = css("{place} button", text: label)
    tab.click(button)
    (cash, once) = (day_and_cash(tab), tab.stored(:local, "game"))
    expect once != json.encode(game)
    tab.store(:local, "game", json.encode(game))
    wait(1s)

    if by_finger { double_tap(tab, button, css(place)) } else { tab.double_click(button) }
    expect "{label}: {day_and_cash(tab)}" == "{label}: {cash}"
    expect tab.stored(:local, "game") == once
    tab.store(:local, "game", json.encode(game))
    wait(1s)
  }
}

// Buys the thing, however little cash there is, and tells what then really happens to the orders.
fn lines_in_hindsight(game: Game, purchase: Purchase) -> List<Text> {
  var buying = game_with(from: game, money: 9000)
  buying.play(:buy(purchase))
  helpers.what_then_happens(game, buying)
}

fn check_lines(tab: BrowserTab, button: Str, game: Game, purchase: Purchase) {
  if game.cost(purchase) is none {
    expect tab.count(button) == 0
  } else {
    expect lines_beside(tab, button) == lines_in_hindsight(game, purchase)
  }
}

test "in any game, what's said beside a purchase is what then happens to the orders" (
  career: Career,
  pick: Pick,
) {
  set_time_limit(120s)
  game = career.game()
  tab = open(game)
  check_lines(tab, css(".bench .heading button", showing: "rack"), game, :rack)
  check_lines(tab, css(".bench .heading button", showing: "Remake"), game, :remake_worn)

  molds = game.workshop.molds
  shape = molds[pick % molds.size].shape
  inspect(tab, shape)
  check_lines(tab, css(".duplicate button"), game, :mold(shape))
  var row = 0
  for at, mold in molds {
    if mold.shape != shape { continue }
    row += 1
    check_lines(tab, css(".copy:nth-child({row}) .purchase button"), game, :remake(at))
  }
}
