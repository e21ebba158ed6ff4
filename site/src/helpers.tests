import json
import test_tabs { BrowserTab, css, open_tab }
import ./rules/game { Game, Move }

// On this game's first evening, the fairground wants 4 jars at $9 and the tea rooms want 4 teapots
// at $18, both by day 5.
pub fn game_after(moves: [Move]) -> Game {
  var game = Game(3)
  for move in moves { game.play(move) }
  game
}

pub const take_jars = "Take order from Pier Fairground"
pub const take_teapots = "Take order from Willow Tea Rooms"

pub fn open(game: Game = game_after([])) -> BrowserTab {
  tab = open_tab("/")
  tab.store(:local, "game", json.encode(game))
  tab
}

pub fn day_and_cash(tab: BrowserTab) -> Text { tab.texts(css("#day, #cash")).join(" ") }
