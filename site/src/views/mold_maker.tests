import json
import test_tabs { css }
import ../helpers { day_and_cash, open }
import ../rules/setup { game_after }

with test_tabs

test "a mold adds as many products as its card promised" {
  tab = open()
  tab.click("Mold maker")
  expect tab.texts(css("#card-onion .gain")) == ["+4 products, up to $14"]
  expect tab.texts(css("#card-trumpet .gain")) == ["+3 products, up to $13"]
  expect tab.texts(css(".advice .link")) == ["Trumpet neck"]
  tab.click(css("#card-trumpet button"))
  expect tab.texts(css(".advice .link")) == ["Onion body"]
  expect tab.is_visible("The Trumpet neck adds 3 products to your catalog.")
  expect day_and_cash(tab) == "1 $70" and tab.is_disabled(css("#card-onion button"))
  expect tab.texts(css("#card-onion .gain")) == ["+7 products, up to $15"]
  tab.click("Catalog")
  expect tab.count(css(".product")) == 7
}

test "a mold that fits nothing says why, and adds nothing" {
  tab = open()
  tab.click("Mold maker")
  expect tab.texts(css("#card-basket .matched")) == ["short grip"]
  expect tab.texts(css(":is(#card-basket, #card-pineapple, #card-dome) .gain")) == [
    "Needs a foot that fits.",
    "Needs a lid or a neck that fits.",
    "Needs a body with a wide mouth.",
  ]
  expect tab.count(css("#card-dome .someday .dome-part")) == 3
  tab.click(css("#card-dome button"))
  expect tab.texts(css("#card-basket .matched")) == ["wide mouth", "short grip"]
  expect tab.count(css("#card-pagoda .matched")) == 0
  tab.click("Catalog")
  expect tab.count(css(".product")) == 4
}

test "a tab that has fallen behind doesn't announce a mold that it didn't buy" {
  tab = open()
  tab.click("Mold maker")
  tab.store(:local, "game", json.encode(game_after([:next_day])), is_heard: false)
  news = "The Trumpet neck adds 3 products to your catalog."
  tab.click(css("#card-trumpet button"))
  expect day_and_cash(tab) == "2 $130" and not tab.is_visible(news)
  tab.click(css("#card-trumpet button"))
  expect day_and_cash(tab) == "2 $70" and tab.is_visible(news)
}

test "a second click doesn't buy a second mold" {
  tab = open()
  tab.click("Mold maker")
  for _ in 0..2 { tab.click(css("#card-trumpet button")) }
  expect day_and_cash(tab) == "1 $70"
}
