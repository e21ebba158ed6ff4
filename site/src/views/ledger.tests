import test_tabs { css }
import ../helpers { open }
import ../rules/setup { game_after }

with test_tabs

test "the ledger lists each shipment, newest first, and adds them up" {
  tab = open(game_after([:accept(4), :accept(5)]))
  tab.click("Ledger")
  expect tab.is_visible("Nothing has been shipped yet.")
  for _ in 0..4 { tab.click("Next day") }
  expect tab.texts(css("tbody :is(th, td)")) == [
    "Melon teapot", "Willow Tea Rooms", "5", "2 of 4", "$18", "−2",
    "Melon jar", "Pier Fairground", "3", "4 of 4", "$36", "+4",
  ]
  expect tab.texts(css("#takings")) == ["6 pieces for $54"]
}
