import json
import test_tabs { css, open_tab }
import ./helpers { day_and_cash, forecasts, open, take_teapots }
import ./rules/evenings { Pick }
import ./rules/game { Game }
import ./rules/player
import ./rules/samples
import ./rules/setup { game_after, game_with, on_the_eve_of_a_shop }

with test_tabs

test "an order is paid on the day that it's finished, and a reload loses nothing" {
  tab = open()
  tab.click(take_teapots)
  tab.click("Next day")
  tab.reload()
  expect day_and_cash(tab) == "2 $130"
  tab.click("Next day")
  expect day_and_cash(tab) == "3 $202"
}

// game.tests plays the same moves in many more games.
test "README.md's first game goes as it says" {
  tab = open(Game(each(1, 2, 3)))
  expect day_and_cash(tab) == "1 $130" and tab.texts(css(".goal"))[1] == "Products 4 of 12"
  tab.click("Mold maker")
  tab.click("Buy Trumpet neck $60")
  expect day_and_cash(tab) == "1 $70" and tab.texts(css(".goal"))[1] == "Products 7 of 12"

  tab.click("Workshop")
  tab.click(css(".offer:nth-child({each(1, 2)}) footer > button"))
  told = forecasts(tab)[0]
  expect told.starts_with("Ready ")
  pay = try (try told.cut('$').1).to_int()

  tab.click("Next day")
  expect tab.count(css(".piece")) == 3
  expect tab.texts(helpers.tile(:melon, inside: ".gauges > span"))[0] == "wet"

  while tab.count(css(".open")) > 0 { tab.click("Next day") }
  expect tab.texts(css(".stamp, #cash")) == ["${70 + pay}", "Shipped"]
}

test "Undo takes back one move at a time" {
  tab = open()
  tab.click(take_teapots)
  tab.click("Next day")
  tab.click("Undo")
  expect day_and_cash(tab) == "1 $130" and not tab.is_visible(take_teapots)
  tab.click("Undo")
  expect tab.is_visible(take_teapots) and tab.is_disabled("Undo")
}

test "a second tab shares the game, and the first can't undo its moves" {
  first = open()
  first.click(take_teapots)
  open_tab("/").click("Next day")
  expect day_and_cash(first) == "2 $130" and first.is_disabled("Undo")
}

test "a tab that slept through another's moves can't undo them" {
  tab = open()
  tab.click(take_teapots)
  later = game_after([:accept(5), :next_day, :next_day, :next_day])
  tab.store(:local, "game", json.encode(later), is_heard: false)
  tab.click("Undo")
  expect day_and_cash(tab) == "4 $202" and tab.is_disabled("Undo")
}

// Each dialog that shows a part of the game.
table Subject | title: Str {
  promotion   | "A back-street shop!"
  product     | "Melon amphora"
  shape       | "Trumpet neck"
}

fn Subject.is_in(self, game: Game) -> Bool {
  match self {
    :promotion => game.rank == :shop
    :product => game.catalog().has(samples.amphora)
    :shape => game.workshop.shapes.has(:trumpet)
  }
}

type OtherTab = sell(Pick) | buy_neck | next_day | start_over | reach_next_rank | undo_all

test "whatever another tab does, a dialog stays just as long as what it shows" (
  subject: Subject,
  steps: [OtherTab; 4],
) {
  set_time_limit(120s)
  var game = on_the_eve_of_a_shop()
  tab = open(game)
  tab.click("Next day")
  game.play(:next_day)
  if subject != :promotion { tab.click("Back to work") }
  if subject == :shape { helpers.inspect(tab, :trumpet) }
  if subject == :product {
    tab.click("Catalog")
    tab.click(css(".plate:last-child .product:has(.melon-part)"))
  }

  first = copy game
  var has_lasted = true
  for step in steps {
    match step {
      :sell(pick) => game.play(:sell(pick % game.workshop.molds.size))
      :buy_neck => game.play(:buy(:mold(:trumpet)))
      :next_day => game.play(:next_day)
      :start_over => game = Game(1)
      :reach_next_rank => if game.rank == :shop { game = game_with(from: game, rank: :pottery) }
      :undo_all => game = copy first
    }

    tab.store(:local, "game", json.encode(game))
    has_lasted = has_lasted and subject.is_in(game)
    expect tab.texts(css("dialog h2")) == if has_lasted { [subject.title] } else { [] }
  }
}

test "the welcome goes once an order is taken" {
  tab = open()
  expect tab.is_visible("Five molds and a bucket of clay")
  tab.click(take_teapots)
  expect not tab.is_visible("Five molds and a bucket of clay")
}

test "the keys work, but not when they're held down or behind a dialog" {
  tab = open()
  tab.key_down("n")
  tab.key_repeat("n")
  tab.key_up("n")
  expect day_and_cash(tab) == "2 $130"
  tab.press("u")
  tab.press("3")
  expect tab.is_visible("4 products")
  tab.press("?")
  tab.press("n")
  expect day_and_cash(tab) == "1 $130"
}

test "starting over asks first, and can be undone" {
  tab = open()
  tab.click("Next day")
  tab.click("How to play")
  tab.click("Start over…")
  tab.click("Cancel")
  expect day_and_cash(tab) == "2 $130"
  tab.click("Start over…")
  tab.click("Start again")
  expect day_and_cash(tab) == "1 $130"
  tab.click("Undo")
  expect day_and_cash(tab) == "2 $130"
}

test "a save that offers what its molds can't make is set aside, and the page says so" {
  tab = open()
  saved = json.encode(game_after([]))
  tab.store(:local, "game", saved.replace(`"top":"button"`, `"top":"spire"`))
  tab.reload()
  expect tab.is_visible("Your saved game couldn't be read, so this is a new one.")
  tab.click("Next day")
  expect day_and_cash(tab) == "2 $130"
  expect not tab.is_visible("Your saved game couldn't be read, so this is a new one.")
}

test "the game goes on when it can't be saved" {
  tab = open()
  tab.set_storage_full(true)
  tab.click(take_teapots)
  for _ in 0..2 { tab.click("Next day") }
  expect day_and_cash(tab) == "3 $202"
}

test "every room fits a phone" {
  set_time_limit(120s)
  tab = open(player.played(3, 30))
  tab.resize(360, 740)
  for each_room in Room.all {
    tab.click(each_room.title)
    expect not tab.overflows_horizontally(css("html"))
  }
}

// The forecasts are those that the page gave before it had cupboards.
test "an old save opens with a tile for each shape, the same forecasts and both fashions in sight" {
  set_time_limit(120s)
  tab = open_tab("/")
  tab.store(:local, "game", samples.old_save)
  tab.reload()
  tab.resize(1280, 800)
  expect tab.count(css(".mold")) == 20 and tab.count(css(".mold .gauges")) == 39
  expect tab.is_visible("0 of 24 cupboard places")
  expect forecasts(tab) == [
    "Ready tomorrow, for $462 (1 soft)",
    "Ready in 2 days, for $409 (4 soft)",
    "Ready tomorrow, for $191 (8 soft)",
    "Ready in 3 days, for $224 (7 soft)",
  ]
  expect tab.texts(css(".outlook p")) == [
    "14 short, for $69: too few Tulip bodies",
    "Costs your other orders $9",
    "Ready in 3 days, for $192 (15 soft)",
    "Ready in 3 days, for $298 (17 soft)",
    "Leaves The Grand Hotel short",
    "Costs your other orders $167",
    "Ready in 3 days, for $204 (5 soft)",
  ]

  fashions = tab.bounding_boxes(css(".fashion"))
  column = tab.bounding_box(css("aside"))
  expect fashions.size == 2 and tab.count(css(".offer")) == 4
  expect fashions.all(
    box => box.y >= column.y and box.y + box.height <= min(800.0, column.y + column.height)
  )

  tab.resize(360, 740)
  expect not tab.overflows_horizontally(css("html"))
}

test "nothing that's clicked at random breaks the page" {
  set_time_limit(120s)
  open(player.played(3, each(1, 6, 12))).run_random_steps(120)
}
