import test_tabs { BrowserTab, css }
import ../helpers { game_in, game_with_money, open }
import ../rules/evenings { Pick }
import ../rules/player { play_out }
import ../rules/samples { jar, onion_jar, order, tea_set }
import ../rules/shapes { Shape }
import ../rules/workshop { Workshop }

with test_tabs

// The lines that describe this button to a screen reader, if they also show.
fn lines_beside(tab: BrowserTab, button: Str) -> List<Text> {
  id = tab.attribute(button, "aria-describedby") else return []
  tab.texts(css("#{id} p"))
}

fn inspect(tab: BrowserTab, shape: Shape) {
  if tab.count(css("dialog")) > 0 { tab.click("Close") }
  tab.click(css(".shelves li:nth-child(1 of :has(.{shape.name}-part)) button"))
}

test "a copy that would take another order's place in the racks says so before it's bought" {
  var workshop = Workshop(tea_set + [Shape.onion])
  for _ in 0..2 { workshop.add_rack() }
  workshop.take_on(order(1, jar, 7, due: 4))
  workshop.take_on(order(2, onion_jar, 12, due: 5, buyer: :apothecary))
  tab = open(game_in(workshop))
  expect lines_beside(tab, "Buy a drying rack $210") == ["No change to your orders' pay"]
  inspect(tab, :onion)
  expect lines_beside(tab, "Buy a copy $60") == ["No change to your orders' pay"]
  inspect(tab, :melon)
  expect lines_beside(tab, "Buy a copy $40")
    == ["Leaves Okafor's Apothecary short", "Costs your orders $70"]
  tab.click("Buy a copy $40")
  expect tab.texts(css(".open > p"))[1] == "2 short, for $50: too few Onion bodies"
}

// Buys the thing, however little cash there is, and tells what then really happens to the orders.
fn lines_in_hindsight(game: Game, purchase: Purchase) -> List<Text> {
  if game.workshop.orders.is_empty() { return [] }
  var buying = game_with_money(9000, game: game)
  buying.play(:buy(purchase))
  bought = play_out(buying)

  var spoiled = List<Str>(), rescued = List<Str>(), gain = 0
  for was in play_out(game) {
    now = bought.first_where(it => it.order.id == was.order.id) else panic("it was shipped")
    (buyer, wanted) = (was.order.buyer.title, was.order.quantity)
    if now.pieces.size < wanted == was.pieces.size and not spoiled.has(buyer) {
      spoiled.push(buyer)
    }

    if was.pieces.size < wanted == now.pieces.size and not rescued.has(buyer) {
      rescued.push(buyer)
    }

    gain += now.pay() - was.pay()
  }

  var lines = List<Text>()
  if not spoiled.is_empty() { lines.push("Leaves {spoiled.join(" and ")} short") }
  if not rescued.is_empty() { lines.push("Rescues {rescued.join(" and ")}") }
  if gain < 0 { lines.push("Costs your orders ${(-gain).with_commas()}") }
  if gain > 0 { lines.push("Earns your orders ${gain.with_commas()}") }
  if lines.is_empty() { ["No change to your orders' pay"] } else { lines }
}

fn check_lines(tab: BrowserTab, button: Str, game: Game, purchase: Purchase) {
  if game.cost(purchase) is none {
    expect tab.count(button) == 0
  } else {
    expect lines_beside(tab, button) == lines_in_hindsight(game, purchase)
  }
}

type Day = Int where 1 <= it <= 20
type Nights = Int where 0 <= it <= 2

// Careful play gathers racks, copies and wear. Then the player takes every offer.
test "in any game, what's said beside a purchase is what then happens to the orders" (
  seed: u16,
  day: Day,
  greedy_nights: Nights,
  pick: Pick,
) {
  set_time_limit(120s)
  var game = player.played(seed, day)
  for _ in 0..greedy_nights {
    for offer in copy game.offers { game.play(:accept(offer.id)) }
    game.play(:next_day)
  }

  tab = open(game)
  check_lines(tab, css(".bench .heading button", showing: "rack"), game, :rack)
  check_lines(tab, css(".bench .heading button", showing: "Remake"), game, :remake_worn)

  molds = game.workshop.molds
  shape = molds[pick % molds.size].shape
  inspect(tab, shape)
  check_lines(tab, css(".duplicate button"), game, :mold(shape))
  var row = 0
  for at, mold in molds {
    if mold.shape != shape { continue }
    row += 1
    check_lines(tab, css(".copy:nth-child({row}) button"), game, :remake(at))
  }
}
