import test_tabs { css }
import ../helpers { day_and_cash, forecasts, open }
import ../rules/player
import ../rules/setup { game_after, game_with }

with test_tabs

test "a copy of the scarce mold rescues an order" {
  tab = open(game_after([:accept(4), :accept(5), :next_day]))
  tab.click(css(".order .link", text: "Melon bodies"))
  expect tab.has_text(css(".summary"), "0 cast and waiting, and your orders need 5 more")
  tab.click("Buy a copy $40")
  expect tab.texts(css(".copy small")) == ["Wear 4, soft at 40", "Wear 0, soft at 40"]
  tab.press("escape")
  expect tab.count(css(".to-cast", text: "5 to cast")) == 1
  expect day_and_cash(tab) == "2 $90"
    and tab.count(css(".mold")) == 5
    and tab.count(css(".mold .gauges")) == 6
  expect tab.texts(css(".order p")) == ["Ready tomorrow, for $36", "Ready in 2 days, for $72"]
}

test "the dialog shows what a purchase does to the orders, and to the offers that use the shape" {
  tab = open(game_after([:accept(4)]))
  tab.click("Melon bodies")
  expect tab.texts(css(".forecasts dt")) == ["4 Melon jars", "4 Melon teapots (on offer)"]
  tab.click("Buy a copy $40")
  expect tab.texts(css(".forecasts dd")) == ["Ready tomorrow, for $36", "Ready in 2 days, for $72"]
  helpers.inspect(tab, :swan)
  expect tab.texts(css(".forecasts dt")) == ["4 Melon jars", "4 Melon teapots (on offer)"]
}

test "the dialog leaves out an offer that doesn't use the shape" {
  tab = open()
  helpers.inspect(tab, :swan)
  expect tab.texts(css(".forecasts dt")) == ["4 Melon teapots (on offer)"]
}

test "the dialog shows an order that a copy leaves short, though it doesn't use the shape" {
  // The copy takes a place in the racks from the Onion body.
  tab = open(player.played(30, 12))
  helpers.inspect(tab, :melon)
  tab.click("Buy a copy $40")
  expect tab.texts(css(".forecasts dt")).has("7 Onion urns")
  expect tab.texts(css(".forecasts dd")).has("1 short, for $32: too few Onion bodies")
}

test "every mold's dialog repeats the forecast of each order that it covers up" {
  game = player.played(each(1, 2), each(10, 20))
  tab = open(game)
  on_boards = forecasts(tab)
  expect not on_boards.is_empty()
  for shape in game.workshop.shapes {
    helpers.inspect(tab, shape)
    expect tab.texts(css(".forecasts div:not(:has(small)) dd")) == on_boards
  }
}

test "a worn mold blurs everything that uses it, until it's remade" {
  tab = open(game_with(wear: [(:swan, 85)]))
  expect tab.texts(css(".outlook"))
    == ["Ready in 2 days, for $36", "Ready in 2 days, for $36 (4 blurred)"]
  tab.click("Catalog")
  expect tab.count(css(".product .blurred")) == 2
    and tab.count(css(".product .swan-part.blurred")) == 2
  tab.click("Workshop")
  helpers.inspect(tab, :swan)
  expect tab.is_visible("Used in 2 of your 4 products")
  tab.click("Remake $15")
  expect tab.texts(css(".copy .gauges > span")) == ["wet", "crisp"]
    and not tab.is_visible("Remake $15")
  tab.click("Close")
  tab.click("Catalog")
  expect tab.count(css(".blurred")) == 0 and day_and_cash(tab) == "1 $115"
}

test "remaking the worn molds doesn't mend the pieces that they've cast" {
  tab = open(game_with(wear: [(:melon, 45), (:ear, 90)]))
  tab.click(helpers.take_teapots)
  tab.click("Next day")
  tab.click("Remake 2 worn molds $30")
  expect day_and_cash(tab) == "2 $100" and tab.count(css(".mold .part.crisp")) == 5
  expect tab.count(css(".piece .melon-part.soft")) == 3
    and tab.count(css(".piece .ear-part.blurred")) == 3
  expect tab.count(css(".piece .crisp")) == 9
}
