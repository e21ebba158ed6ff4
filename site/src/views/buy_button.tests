import test_tabs { BrowserTab, css }
import ../helpers { game_in, open }
import ../rules/samples { jar, onion_jar, order, tea_set }
import ../rules/shapes { Shape }
import ../rules/workshop { Workshop }

with test_tabs

// The lines that describe this button to a screen reader, if they also show.
fn lines_beside(tab: BrowserTab, button: Str) -> List<Text> {
  id = tab.attribute(button, "aria-describedby") else return []
  tab.texts(css("#{id} p"))
}

fn inspect(tab: BrowserTab, shape: Shape) {
  if tab.count(css("dialog")) > 0 { tab.click("Close") }
  tab.click(css(".shelves li:has(.{shape.name}-part) button"))
}

test "a copy that would take another order's place in the racks says so before it's bought" {
  var workshop = Workshop(tea_set + [Shape.onion])
  for _ in 0..2 { workshop.add_rack() }
  workshop.take_on(order(1, jar, 7, due: 4))
  workshop.take_on(order(2, onion_jar, 12, due: 5, buyer: :apothecary))
  tab = open(game_in(workshop))
  expect lines_beside(tab, "Buy a drying rack $210") == ["No change to your orders' pay"]
  inspect(tab, :onion)
  expect lines_beside(tab, "Buy a copy $60") == ["No change to your orders' pay"]
  inspect(tab, :melon)
  expect lines_beside(tab, "Buy a copy $40")
    == ["Leaves Okafor's Apothecary short", "Costs your orders $70"]
  tab.click("Buy a copy $40")
  expect tab.texts(css(".open > p"))[1] == "2 short, for $50: too few Onion bodies"
}
