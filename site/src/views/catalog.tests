import test_tabs { css, open_tab }

with test_tabs

test "the catalog draws each product from its own parts" {
  tab = open_tab("/")
  tab.click("Catalog")
  expect tab.texts(css(".plate h3")) == ["Teapots 1", "Jugs 1", "Jars 1", "Urns 1"]
  expect tab.texts(css(".product .name")) == ["Melon $12", "Melon $10", "Melon $7", "Melon $11"]
  expect tab.count(css(".product .melon-part")) == 4 and tab.count(css(".product .swan-part")) == 2
  expect tab.count(css(".product .button-part")) == 3 and tab.count(css(".product .ear-part")) == 4
}
