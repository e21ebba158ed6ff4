import json
import test_tabs { BrowserTab, css, open_tab }
import ./rules/game { Game, Move }
import ./rules/orders { Order }
import ./rules/player { play_out }
import ./rules/samples
import ./rules/shapes { Shape }
import ./rules/workshop { Workshop }

// On this game's first evening, the fairground wants 4 jars at $9 and the tea rooms want 4 teapots
// at $18, both by day 5.
pub fn game_after(moves: [Move]) -> Game {
  var game = Game(3)
  for move in moves { game.play(move) }
  game
}

pub const take_jars = "Take order from Pier Fairground"
pub const take_teapots = "Take order from Willow Tea Rooms"

pub fn open(game: Game = game_after([])) -> BrowserTab {
  tab = open_tab("/")
  tab.store(:local, "game", json.encode(game))
  tab
}

pub fn day_and_cash(tab: BrowserTab) -> Text { tab.texts(css("#day, #cash")).join(" ") }

// The lines that describe this button to a screen reader, if they also show.
pub fn lines_beside(tab: BrowserTab, button: Str) -> List<Text> {
  id = tab.attribute(button, "aria-describedby") else return []
  tab.texts(css("#{id} p"))
}

// Plays out a game without a move and with it, and tells how the orders really differ, apart from
// one that the move gave up.
pub fn what_then_happens(game: Game, after_move: Game, given_up: Int? = none) -> List<Text> {
  counted = play_out(game).filter(it => given_up != it.order.id)
  if counted.is_empty() { return [] }
  shipped = play_out(after_move)

  var spoiled = List<Str>(), rescued = List<Str>(), gain = 0
  for was in counted {
    now = shipped.first_where(it => it.order.id == was.order.id) else panic("it was shipped")
    (buyer, wanted) = (was.order.buyer.title, was.order.quantity)
    if now.pieces.size < wanted == was.pieces.size and not spoiled.has(buyer) {
      spoiled.push(buyer)
    }

    if was.pieces.size < wanted == now.pieces.size and not rescued.has(buyer) {
      rescued.push(buyer)
    }

    gain += now.pay() - was.pay()
  }

  orders = if given_up is none { "your orders" } else { "your other orders" }
  var lines = List<Text>()
  if not spoiled.is_empty() { lines.push("Leaves {spoiled.join(" and ")} short") }
  if not rescued.is_empty() { lines.push("Rescues {rescued.join(" and ")}") }
  if gain < 0 { lines.push("Costs {orders} ${(-gain).with_commas()}") }
  if gain > 0 { lines.push("Earns {orders} ${gain.with_commas()}") }
  if lines.is_empty() { ["No change to {orders}' pay"] } else { lines }
}

pub fn inspect(tab: BrowserTab, shape: Shape) {
  if tab.count(css("dialog")) > 0 { tab.click("Close") }
  tab.click(css(".shelves li:nth-child(1 of :has(.{shape.name}-part)) button"))
}

// The first evening, as if these molds had come second-hand.
pub fn game_with_wear(wear: [(Shape, Int)], game: Game = game_after([])) -> Game {
  var saved = json.encode(game)
  for (shape, amount) in wear {
    mold = `"shape":"` + shape.name + `","water":0,"wear":`
    saved = saved.replace("{mold}0", "{mold}{amount}")
  }

  json.try_decode<Game>(saved) else panic("wear breaks no rule")
}

pub fn game_with_money(money: Int, game: Game = game_after([])) -> Game {
  saved = json.encode(game).replace(`"money":` + "{game.money}", `"money":` + "{money}")
  json.try_decode<Game>(saved) else panic("money breaks no rule")
}

// A garden shed with 14 products and the renown for a shop, which the next day's work will make it.
pub fn on_the_eve_of_a_shop() -> Game {
  game = without_offers(game_in(Workshop(samples.tea_set + [Shape.onion, Shape.trumpet])))
  saved = json.encode(game).replace(`"renown":0`, `"renown":20`)
  json.try_decode<Game>(saved) else panic("renown breaks no rule")
}

pub fn start_over(tab: BrowserTab) {
  for button in ["How to play", "Start over…", "Start again"] { tab.click(button) }
}

pub fn with_offers(game: Game, offers: List<Order>) -> Game {
  field = `"offers":`
  saved = json.encode(game).replace(field + json.encode(game.offers), field + json.encode(offers))
  json.try_decode<Game>(saved) else panic("the offers don't suit the evening")
}

pub fn without_offers(game: Game) -> Game { with_offers(game, []) }

// The first evening, in this workshop. Its orders need ids under 4, which no offer has.
pub fn game_in(workshop: Workshop) -> Game {
  game = game_after([])
  saved = json.encode(game).replace(json.encode(game.workshop), json.encode(workshop))
  json.try_decode<Game>(saved) else panic("the workshop doesn't suit the first evening")
}
