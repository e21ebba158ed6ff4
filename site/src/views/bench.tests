import test_tabs { BrowserTab, css }
import ../helpers { day_and_cash, open }
import ../rules/samples { jar, order, tea_set }
import ../rules/setup { game_after, game_with }

with test_tabs

// The molds stand in this order: body, foot, spout, lid and handle.
fn drops(tab: BrowserTab) -> List<Int> {
  List.filled_by(5, at => tab.count(css(".shelves li:nth-child({at + 1}) .drop.full")))
}

test "a day's casting shows on each mold" {
  tab = open(game_after([:accept(4)]))
  expect drops(tab) == [0, 0, 0, 0, 0]
  tab.click("Next day")
  expect drops(tab) == [6, 4, 0, 4, 0]
  expect tab.texts(css(".gauges > span:first-of-type")) == ["wet", "damp", "dry", "damp", "dry"]
  expect tab.texts(css(".to-cast")).filter(text => text != "") == ["1 to cast"]
  expect tab.attribute(css(".shelves li:nth-child(2) .detail-left"), "width") == "75"
  expect tab.attribute(css(".shelves li:nth-child(2) .water"), "style")?.contains("inset(34%")
    == true
}

test "a rack takes two molds, and rescues an order" {
  tab = open(game_after([:accept(4), :accept(5), :next_day]))
  expect tab.count(css(".order .bad")) == 1
  tab.click("Buy a drying rack $70")
  expect day_and_cash(tab) == "2 $60" and tab.is_disabled("Buy a drying rack $140")
  expect tab.count(css(".rack")) == 2 and tab.count(css(".shelves li:first-child .rack")) == 1
  expect tab.has_text(css(".racks"), "1 rack, with 2 of 2 places")
  expect tab.texts(css(".order p")) == ["Ready tomorrow, for $36", "Ready in 2 days, for $72"]
}

test "a shape has one tile, which shows each copy's water and wear, and which are in a rack" {
  tab = open(
    game_with(
      molds: tea_set + [Shape.ring, Shape.ring],
      water: [(:melon, 1), (:ring, 6), (:ring, 3), (:ring, 4)],
      wear: [(:ring, 3), (:ring, 85), (:ring, 45)],
      racks: 1,
      orders: [order(1, jar, 7)],
    )
  )
  feet = ".shelves li:nth-child(2)"
  expect tab.count(css(".shelves li")) == 5 and drops(tab) == [1, 13, 0, 0, 0]
  expect tab.name_of(css("{feet} button"))
    == "Ring foot 7 to cast copy 1: wet crisp in a rack copy 2: damp blurred copy 3: damp soft in a rack"
  expect tab.name_of(css(".shelves li:first-child button")) == "Melon body 7 to cast dry crisp"
  expect List.filled_by(
    3,
    at => tab.attribute(css("{feet} .each-copy:nth-of-type({at + 1}) .detail-left"), "width"),
  ) == ["77", "0", "35"]
  expect tab.count(css("{feet} .part")) == 1 and tab.count(css("{feet} .part.blurred")) == 1
}
