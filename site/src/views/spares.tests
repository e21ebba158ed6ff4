import json
import test_tabs { BrowserTab, css }
import ../helpers { day_and_cash, inspect, open, saved_game, tile }
import ../rules/samples { jar, order, tea_set }
import ../rules/setup { game_after, game_with, with_mixed_feet }

with test_tabs

fn said_on(tab: BrowserTab, shape: Shape) -> List<Text> {
  tab.texts(tile(shape, inside: ":is(.spare, .too-worn)"))
}

fn room(tab: BrowserTab) -> Text { tab.texts(css(".cupboards p"))[0] }

fn refusal(tab: BrowserTab) -> Text { tab.texts(css("dialog [role=alert]")).join("") }

// Returns what the player is told, which is empty if the level was set.
fn set_level(tab: BrowserTab, shape: Shape, typed: Str) -> Text {
  inspect(tab, shape)
  tab.type("Level to keep", typed)
  tab.click("Set level")
  told = refusal(tab)
  tab.click("Close")
  told
}

test "the tiles count the spares as they're cast, and an order takes them at once" {
  tab = open()
  expect room(tab) == "0 of 24 cupboard places" and tab.count(css(".spare")) == 0
  for shape in jar.parts() { expect set_level(tab, shape, "6") == "" }
  expect room(tab) == "18 of 24 cupboard places"
  tab.click("Next day")
  expect tab.texts(css(".spare")) == ["2 of 6 spare", "3 of 6 spare", "3 of 6 spare"]
  for _ in 3..=6 { tab.click("Next day") }
  expect tab.texts(css(".spare")) == List.filled(3, "6 of 6 spare")

  // Day 6's first offer has the id 24.
  game = saved_game(tab)
  offers = [order(24, jar, 8, due: 7)] + game.offers[1..]
  tab.store(:local, "game", json.encode(game_with(from: game, offers: offers)))
  expect tab.texts(css(".offer:first-child .outlook p")) == ["Ready tomorrow, for $80"]
  tab.click(css(".offer:first-child footer > button"))
  expect tab.texts(css(".spare")) == List.filled(3, "0 of 6 spare")
  tab.click("Next day")
  expect day_and_cash(tab) == "7 $210"
  expect tab.texts(css(".spare")) == ["0 of 6 spare", "1 of 6 spare", "1 of 6 spare"]
}

test "a leftover is a spare, with a level or without" {
  tab = open(game_with(water: [(:melon, 6)], orders: [order(1, jar, 2, due: 2)]))
  _ = set_level(tab, :ring, "1")
  tab.click("Next day")
  expect tea_set.map(shape => said_on(tab, shape)) == [[], ["1 of 1 spare"], [], ["1 spare"], []]
}

test "a shape that's under its level with no crisp mold says so, until it has one" {
  tab = open(game_with(wear: [(:ring, 38), (:ear, 40)]))
  _ = set_level(tab, :ring, "6")
  for _ in 2..=3 { tab.click("Next day") }
  expect said_on(tab, :ring) == ["2 of 6 spare", "too worn to cast ahead"]
  expect said_on(tab, :ear).is_empty()
  _ = set_level(tab, :ring, "2")
  expect said_on(tab, :ring) == ["2 of 2 spare"]
  tab.click("Undo")
  inspect(tab, :ring)
  tab.click("Buy a copy $20")
  tab.click("Close")
  expect said_on(tab, :ring) == ["2 of 6 spare"]
  tab.click("Next day")
  expect said_on(tab, :ring) == ["5 of 6 spare"]
  tab.click("Next day")
  expect said_on(tab, :ring) == ["6 of 6 spare"] and tab.count(css(".shelves li")) == 5
  expect tab.texts(tile(:ring, inside: ".gauges > span:last-of-type")) == ["soft", "crisp"]
}

test "a cupboard makes room for higher levels, and each is one move that's saved" {
  tab = open()
  expect set_level(tab, :melon, "20") == ""
  expect set_level(tab, :ring, "5")
    == "That doesn't fit. Your cupboards have room for 4 of this shape. Buy a cupboard for more."
  expect room(tab) == "20 of 24 cupboard places" and set_level(tab, :ring, "4") == ""
  tab.click("Buy a cupboard $30")
  expect set_level(tab, :ring, "28") == "" and room(tab) == "48 of 48 cupboard places"
  expect tab.is_visible("Buy a cupboard $60") and day_and_cash(tab) == "1 $100"
  for _ in 0..2 { tab.click("Undo") }
  tab.reload()
  expect day_and_cash(tab) == "1 $130" and room(tab) == "24 of 24 cupboard places"
  expect tab.texts(css(".spare")) == ["0 of 20 spare", "0 of 4 spare"]
}

test "a level that isn't a whole number from 0 up changes nothing, and says why" {
  tab = open(game_after([:set_level(:ring, 3)]))
  expect set_level(tab, :ring, each("-1", "−1", "2.5", "six", "1e1", ""))
    == "A level has to be a whole number, from 0 up."
  expect said_on(tab, :ring) == ["0 of 3 spare"] and tab.is_disabled("Undo")
}

test "with six cupboards no other is for sale, and none says anything about the orders" {
  tab = open(game_with(from: game_after([:accept(4)]), money: 9000))
  for price in 1..=5 {
    expect tab.count(css(".cupboards .remark")) == 0
    tab.click("Buy a cupboard ${30 * price}")
  }

  expect room(tab) == "0 of 144 cupboard places" and tab.count(css(".cupboards button")) == 0
  expect set_level(tab, :ring, each("145", "99999999999999999999"))
    == "That doesn't fit. Your cupboards have room for 144 of this shape."
  expect set_level(tab, :ring, " 144 ") == "" and room(tab) == "144 of 144 cupboard places"
}

test "a level can be set by keyboard, and its digits aren't shortcuts" {
  tab = open()
  tab.press_in(tile(:ring), "enter")
  expect tab.value("Level to keep") == "0"
  tab.type("Level to keep", "1")
  tab.press_in("Level to keep", "2")
  tab.type("Level to keep", "12")
  tab.press("enter")
  expect tab.texts(css("dialog [role=status]")) == ["0 of 12 spare"]
  expect tab.is_focused("Level to keep")
  tab.press("escape")
  expect tab.is_focused(tile(:ring))
  tab.press("u")
  expect room(tab) == "0 of 24 cupboard places" and tab.is_disabled("Undo")
}

test "the field follows a level that another tab sets, and sets none in a game that wasn't seen" {
  tab = open()
  inspect(tab, :ring)
  tab.store(:local, "game", json.encode(game_after([:set_level(:ring, 5)])))
  expect tab.value("Level to keep") == "5"
  tab.type("Level to keep", "9")
  newer = json.encode(game_after([:set_level(:ring, 7)]))
  tab.store(:local, "game", newer, is_heard: false)
  tab.click("Set level")
  expect tab.stored(:local, "game") == newer and said_on(tab, :ring) == ["0 of 7 spare"]
  expect tab.value("Level to keep") == "9"
}

test "the dialog draws each spare at its own grade, and throws out just the worn ones" {
  tab = open(with_mixed_feet())
  inspect(tab, :ring)
  expect tab.count(css(".casting")) == 3
  for at, grade in ["soft", "crisp", "blurred"] {
    expect tab.count(css(".casting:nth-child({at + 1}) .ring-part.{grade}")) == 1
  }

  expect tab.texts(css(".grades small")) == ["1 crisp, 1 soft, 1 blurred"]
  tab.press_in("Throw out 2 worn spares", "enter")
  expect tab.count(css(".grades button")) == 0 and tab.is_focused(css(".spares"))
  expect tab.count(css(".casting")) == 1 and tab.count(css(".casting .ring-part.crisp")) == 1
  expect tab.has_text(css(".summary"), "You have 3 cast and waiting")
  tab.click("Close")
  tab.reload()
  expect day_and_cash(tab) == "1 $130" and said_on(tab, :ring) == ["1 spare"]
  tab.click("Next day")
  expect tab.texts(css(".order p")) == ["Paid $18 (1 soft) · +2 renown"]
  expect said_on(tab, :ring) == ["1 spare"]
}

test "throwing out mends an offer's forecast, and can be undone" {
  tab = open(game_with(loose: [(:swan, :blurred)]))
  inspect(tab, :swan)
  expect tab.texts(css(".forecasts dd")) == ["Ready in 2 days, for $63 (1 blurred)"]
  tab.click("Throw out 1 worn spare")
  expect tab.texts(css(".forecasts dd")) == ["Ready in 2 days, for $72"]
  expect tab.count(css(".casting")) == 0
  tab.click("Close")
  tab.click("Undo")
  expect said_on(tab, :swan) == ["1 spare"] and tab.is_disabled("Undo")
}

test "a tab that has fallen behind catches up, and throws out nothing until it's asked again" {
  var game = game_with(offers: [], loose: List.filled(3, (Shape.ring, Grade.blurred)))
  tab = open(game)
  inspect(tab, :ring)
  game.play(:buy(:cupboard))
  tab.store(:local, "game", json.encode(game), is_heard: false)
  tab.click("Throw out 3 worn spares")
  expect day_and_cash(tab) == "1 $100" and tab.count(css(".casting")) == 3
  tab.click("Throw out 3 worn spares")
  expect day_and_cash(tab) == "1 $100" and tab.count(css(".casting")) == 0
}

test "a tab that has fallen behind keeps what was typed, and refuses it only once it has caught up" {
  typed = each("six", "25")
  tab = open()
  inspect(tab, :ring)
  tab.type("Level to keep", typed)
  tab.store(:local, "game", json.encode(game_after([:next_day])), is_heard: false)
  tab.click("Set level")
  expect day_and_cash(tab) == "2 $130" and tab.value("Level to keep") == typed
  expect refusal(tab) == ""
  tab.click("Set level")
  expect refusal(tab) != ""
}

test "a dialog that's full of spares fits a phone" {
  feet = List.filled_by(144, at => (Shape.ring, Grade.all[at % 3]))
  tab = open(game_with(loose: feet))
  tab.resize(360, 740)
  inspect(tab, :ring)
  tab.type("Level to keep", "144")
  tab.click("Set level")
  expect tab.count(css(".casting")) == 144 and not tab.overflows_horizontally(css("html, dialog"))
  tab.click("Throw out 96 worn spares")
  expect tab.count(css(".casting")) == 48
}

test "the help explains spares and cupboards" {
  tab = open()
  tab.click("How to play")
  expect tab.has_text(css("dialog"), "Spares are a shape's newest loose castings")
  expect tab.has_text(css("dialog"), "Each holds 24, and you may have 6.")
}

test "a shape that another tab has taken back has no level to set" {
  tab = open(game_after([:buy(:mold(:trumpet))]))
  inspect(tab, :trumpet)
  expect tab.is_visible("Set level")
  tab.store(:local, "game", json.encode(game_after([])))
  expect not tab.is_visible("Set level")
}
