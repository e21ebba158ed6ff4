// What the tests of the page share. Their evenings come from rules/setup.tests.
import json
import test_tabs { BrowserTab, css, open_tab }
import ./rules/game { Game }
import ./rules/player { play_out }
import ./rules/setup { game_after }
import ./rules/shapes { Shape }

pub const take_jars = "Take order from Pier Fairground"
pub const take_teapots = "Take order from Willow Tea Rooms"

pub fn open(game: Game = game_after([])) -> BrowserTab {
  tab = open_tab("/")
  tab.store(:local, "game", json.encode(game))
  tab
}

pub fn saved_game(tab: BrowserTab) -> Game {
  text = tab.stored(:local, "game") else panic("the test began with a save")
  json.try_decode<Game>(text) else panic("every save can be read")
}

pub fn day_and_cash(tab: BrowserTab) -> Text { tab.texts(css("#day, #cash")).join(" ") }

// What each open order's board says of how it will end.
pub fn forecasts(tab: BrowserTab) -> List<Text> { tab.texts(css(".open > p")) }

// The lines that describe this button to a screen reader, if they also show.
pub fn lines_beside(tab: BrowserTab, button: Str) -> List<Text> {
  id = tab.attribute(button, "aria-describedby") else return []
  tab.texts(css("#{id} p"))
}

// Plays out a game without a move and with it, and tells how the orders really differ, apart from
// one that the move gave up.
pub fn what_then_happens(game: Game, after_move: Game, given_up: Int? = none) -> List<Text> {
  counted = play_out(game).filter(it => given_up != it.order.id)
  if counted.is_empty() { return [] }
  shipped = play_out(after_move)

  var spoiled = List<Str>(), rescued = List<Str>(), gain = 0
  for was in counted {
    now = shipped.first_where(it => it.order.id == was.order.id) else panic("it was shipped")
    (buyer, wanted) = (was.order.buyer.title, was.order.quantity)
    if now.pieces.size < wanted == was.pieces.size and not spoiled.has(buyer) {
      spoiled.push(buyer)
    }

    if was.pieces.size < wanted == now.pieces.size and not rescued.has(buyer) {
      rescued.push(buyer)
    }

    gain += now.pay() - was.pay()
  }

  orders = if given_up is none { "your orders" } else { "your other orders" }
  var lines = List<Text>()
  if not spoiled.is_empty() { lines.push("Leaves {spoiled.join(" and ")} short") }
  if not rescued.is_empty() { lines.push("Rescues {rescued.join(" and ")}") }
  if gain < 0 { lines.push("Costs {orders} ${(-gain).with_commas()}") }
  if gain > 0 { lines.push("Earns {orders} ${gain.with_commas()}") }
  if lines.is_empty() { ["No change to {orders}' pay"] } else { lines }
}

// The shape's tile on the bench, or what's `inside` it.
pub fn tile(shape: Shape, inside: Str = "") -> Text {
  css(".mold:has(.{shape.name}-part) {inside}".trim())
}

// Opens the shape's dialog from its tile.
pub fn inspect(tab: BrowserTab, shape: Shape) {
  if tab.count(css("dialog")) > 0 { tab.click("Close") }
  tab.click(tile(shape))
}

pub fn start_over(tab: BrowserTab) {
  for button in ["How to play", "Start over…", "Start again"] { tab.click(button) }
}
