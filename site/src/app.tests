import test_tabs { open_tab }
import ./helpers { day_and_cash, open, take_teapots }

with test_tabs

test "an order is paid on the day that it's finished, and a reload loses nothing" {
  tab = open()
  tab.click(take_teapots)
  tab.click("Next day")
  tab.reload()
  expect day_and_cash(tab) == "2 $130"
  tab.click("Next day")
  expect day_and_cash(tab) == "3 $202"
}

test "Undo takes back one move at a time" {
  tab = open()
  tab.click(take_teapots)
  tab.click("Next day")
  tab.click("Undo")
  expect day_and_cash(tab) == "1 $130" and not tab.is_visible(take_teapots)
  tab.click("Undo")
  expect tab.is_visible(take_teapots) and tab.is_disabled("Undo")
}

test "a second tab shares the game, and the first can't undo its moves" {
  first = open()
  first.click(take_teapots)
  open_tab("/").click("Next day")
  expect day_and_cash(first) == "2 $130" and first.is_disabled("Undo")
}
