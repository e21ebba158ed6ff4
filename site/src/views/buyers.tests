import test_tabs { BrowserTab, css, wait }
import ../helpers { forecasts, open, take_jars, take_teapots }
import ../rules/molds { Grade }
import ../rules/player { Career }
import ../rules/samples { jar, jug, order, urn }
import ../rules/setup { game_with }

with test_tabs

test "each offer gives its terms and its forecast" {
  tab = open()
  expect tab.texts(css(".offer h3")) == ["4 Melon jars $36", "4 Melon teapots $72"]
  expect tab.texts(css(".offer small"))
    == ["Pier Fairground · due in 4 days", "Willow Tea Rooms · due in 4 days"]
  expect tab.texts(css(".offer .badge")) == ["easygoing", "in fashion", "fair", "in fashion"]
  expect tab.texts(css(".outlook .good"))
    == ["Ready in 2 days, for $36", "Ready in 2 days, for $72"]
  expect tab.attribute(css(".badge", text: "fair"), "data-tip")
    == "Pays 80% for a soft piece, and 50% for a blurred one"
  expect tab.texts(css(".fashion p")) == ["This week Melon body", "From day 8 Tulip body"]
}

test "taking one offer changes the forecast for the other" {
  tab = open()
  tab.click(take_jars)

  // The body's mold casts 3 + 1 + 1 + 1 by day 5, and the jars take four of those.
  expect tab.texts(css(".outlook .bad")) == ["2 short, for $18: too few Melon bodies"]
  tab.click(take_teapots)
  expect tab.is_visible("No one else is waiting. More buyers call tomorrow.")
}

test "a double click doesn't take the offer that moves up under the pointer" {
  tab = open()
  wait(1s)
  pressed = tab.bounding_box(take_jars)
  tab.double_click(take_jars)
  expect tab.count(css(".order")) == 1 and tab.bounding_box(take_teapots).overlaps(pressed)
}

test "an offer warns of the order that it would spoil" {
  // Here the apothecary's 3 urns are due on day 6, and the grocer's 5 jars on day 5. The body's
  // mold casts 7 by day 6, so two urns would go at half price, for $11 in place of $33.
  var game = Game(2)
  game.play(:accept(4))
  tab = open(game)
  expect tab.texts(css(".outlook p")) == [
    "Ready in 3 days, for $30",
    "Leaves Okafor's Apothecary short",
    "Costs your other orders $22",
  ]
}

test "an offer that would spoil two of a buyer's orders names the buyer once" {
  tab = open(player.played(46, 9))
  warnings = tab.texts(css(".outlook p")).filter(it => it.starts_with("Leaves"))
  expect warnings == List.filled(2, "Leaves Lindqvist's Emporium short")
}

test "an offer warns that it would leave another order the worn parts" {
  // The foot has three crisp castings left. The grocer's jars would cut in and take them, so the
  // apothecary would pay 80% of $33.
  var game = game_with(from: Game(2), wear: [(:ring, 37)])
  game.play(:accept(4))
  game.play(:buy(:mold(:melon)))
  tab = open(game)
  expect tab.texts(css(".order p")) == ["Ready tomorrow, for $33"]
  expect tab.texts(css(".outlook p"))
    == ["Ready tomorrow, for $30 (2 soft)", "Costs your other orders $7"]
  tab.click("Take order from Pruitt's Grocery")
  expect tab.texts(css(".order p"))[1] == "Ready in 2 days, for $26 (3 soft)"
}

test "an offer is drawn with the wear of its molds" {
  tab = open(game_with(wear: [(:swan, 80)]))
  expect tab.count(css(".offer .blurred")) == 1 and tab.count(css(".offer .swan-part.blurred")) == 1
}

fn hotel_jars(quantity: Size) -> Order {
  Order { ..order(4, jar, quantity, due: 4, buyer: :hotel), price: 20 }
}

fn spares_lines(tab: BrowserTab) -> List<Text> {
  tab.texts(css(".outlook p")).filter(line => line.starts_with("Uses"))
}

test "an offer names the worn spares that would spoil it, and leads to where they're thrown out" {
  tab = open(game_with(offers: [hotel_jars(3)], loose: List.filled(3, (Shape.ring, Grade.blurred))))
  expect tab.texts(css(".outlook p"))
    == ["Ready tomorrow, for $15 (3 blurred)", "Uses worn spares: 3 Ring feet"]
  tab.click("Ring feet")
  expect tab.texts(css("dialog h2")) == ["Ring foot"]
  tab.click("Throw out 3 worn spares")
  tab.click("Close")
  expect tab.texts(css(".outlook p")) == ["Ready tomorrow, for $60"]
  expect tab.is_focused(css("aside"))
}

test "an offer counts just the worn spares that it would get, after the open orders" {
  parts: List<(Shape, Grade)> = [
    (:button, :soft), (:button, :blurred), (:ring, :crisp), (:ring, :soft), (:ring, :blurred),
  ]
  tab = open(game_with(offers: [hotel_jars(2), order(5, jug, 1, due: 4)], loose: parts))
  expect spares_lines(tab) == ["Uses worn spares: 1 Ring foot, 2 Button lids"]
  expect tab.count(css(".offer:first-child .link")) == 2
  tab.click("Button lids")
  expect tab.texts(css("dialog h2")) == ["Button lid"]
  tab.click("Close")
  tab.click("Take order from The Grand Hotel")
  expect spares_lines(tab) == ["Uses worn spares: 1 Ring foot"]
}

test "a pair of handles is named once, and a long line of worn spares fits a phone" {
  parts = [Shape.ear, :button, :ring, :melon].flat_map(it => List.filled(5, (it, Grade.soft)))
  tab = open(game_with(offers: [order(4, urn, 2)], loose: parts))
  expect spares_lines(tab)
    == ["Uses worn spares: 2 Melon bodies, 2 Ring feet, 2 Button lids, 4 Ear handles"]
  tab.resize(320, 640)
  expect not tab.overflows_horizontally(css("html, .offer"))
}

test "an offer doesn't say what it would gain another order" {
  tab = open(
    game_with(
      offers: [order(4, jar, 3, due: 3, buyer: :canteen)],
      loose: List.filled(3, (Shape.ring, Grade.blurred)),
      orders: [Order { ..order(1, jar, 3, due: 6, buyer: :hotel), price: 20 }],
    )
  )
  expect forecasts(tab) == ["Ready tomorrow, for $15 (3 blurred)"]
  expect tab.texts(css(".outlook p")) == ["Ready tomorrow, for $24 (3 blurred)"]
  tab.click("Take order from Railway Canteen")
  expect forecasts(tab)[1] == "Ready in 4 days, for $60"
}

test "an offer doesn't say whom it would rescue" {
  game = Career { seed: 19, careful_until: 6, greedy_nights: 1 }.game()
  offer = game.offers[2]
  expect game.prospect(offer.id)?.effect.rescued.size == 1
  tab = open(game_with(from: game, offers: [offer]))
  expect tab.count(css(".outlook p")) == 1
}

test "an offer gives its forecast, its worn spares, whom it leaves short and its cost, in order" {
  tab = open(
    game_with(
      offers: [Order { ..order(4, urn, 3, due: 2, buyer: :hotel), price: 20 }],
      loose: [(:ear, :soft)],
      orders: [order(1, jar, 2, due: 3), order(2, jar, 2, due: 3, buyer: :canteen)],
    )
  )
  expect forecasts(tab) == ["Ready tomorrow, for $20", "Ready in 2 days, for $20"]
  expect tab.texts(css(".outlook p")) == [
    "Ready tomorrow, for $52 (1 soft)",
    "Uses worn spares: 1 Ear handle",
    "Leaves Willow Tea Rooms and Railway Canteen short",
    "Costs your other orders $35",
  ]
  tab.click("Take order from The Grand Hotel")
  expect forecasts(tab)[1..]
    == ["1 short, for $5: too few Melon bodies", "2 short, for $0: too few Melon bodies"]
}
