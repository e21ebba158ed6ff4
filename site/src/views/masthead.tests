import test_tabs { css, open_tab }
import ../helpers { open }
import ../rules/game { Game }
import ../rules/player
import ../rules/ranks { Rank }
import ../rules/samples { tea_set }
import ../rules/setup { game_after, game_with, on_the_eve_of_a_shop }
import ../rules/shapes { Shape }

with test_tabs

// The game on the last evening before the simple player reaches this rank.
fn on_the_eve_of(rank: Rank) -> Game {
  var game = Game(3)
  loop {
    before = copy game
    game.play(player.next_move(game))
    if game.rank == rank { return before }
  }
}

test "the goals follow renown and the catalog" {
  tab = open(game_after([:accept(4), :next_day, :next_day, :buy(:mold(:trumpet))]))
  expect tab.texts(css("#rank, .goal"))
    == ["Garden shed · next, a back-street shop", "Renown 4 of 20", "Products 7 of 12"]
  expect tab.attribute(css(".goal:first-child .track div"), "style")?.contains("20%") == true
  expect tab.count(css(".built")) == 1
}

test "a promotion is announced once, and adds a building" {
  tab = open(on_the_eve_of(:shop))
  tab.click("Next day")
  expect tab.is_visible("A back-street shop!")
  tab.click("Back to work")
  tab.click("Next day")
  expect not tab.is_visible("A back-street shop!") and tab.count(css(".built")) == 2
}

test "a promotion that skips a rank is announced alone, and again if its day is played again" {
  molds = tea_set + [Shape.onion, :pedestal, :trumpet, :rope]
  tab = open(game_with(renown: 70, offers: [], molds: molds))
  expect tab.texts(css(".goal")) == ["Renown 70 of 20", "Products 48 of 12"]
  tab.click("Next day")
  expect tab.texts(css("dialog h2")) == ["A town pottery!"]
  tab.click("Back to work")
  expect tab.count(css("dialog")) == 0
  tab.click("Undo")
  expect tab.texts(css("#rank b")) == ["Garden shed"] and tab.count(css("dialog")) == 0
  tab.click("Next day")
  expect tab.texts(css("dialog h2")) == ["A town pottery!"]
}

test "a promotion closes when another tab starts over, and stays closed" {
  first = open(on_the_eve_of_a_shop())
  first.click("Next day")
  expect first.texts(css("dialog h2")) == ["A back-street shop!"]
  second = open_tab("/")
  helpers.start_over(second)
  expect first.texts(css("dialog h2")) == []
  second.click("Undo")
  expect first.texts(css("#rank b")) == ["Back-street shop"] and first.count(css("dialog")) == 0
}

test "the game can be won, and goes on afterward" {
  set_time_limit(120s)
  game = on_the_eve_of(:manufactory)
  tab = open(game)
  tab.click("Next day")
  expect tab.has_text(css("dialog"), "you've won")
  tab.click("Back to work")
  tab.click("Next day")
  expect tab.texts(css("#rank")) == ["World-famous manufactory since day {game.day + 1}"]
}
