import test_tabs { css, open_tab }
import ../helpers
import ../rules/setup { game_with, on_the_eve_of_a_shop }

with test_tabs

test "the catalog draws each product from its own parts" {
  tab = open_tab("/")
  tab.click("Catalog")
  expect tab.texts(css(".plate h3")) == ["Teapots 1", "Jugs 1", "Jars 1", "Urns 1"]
  expect tab.texts(css(".product .name")) == ["Melon $12", "Melon $10", "Melon $7", "Melon $11"]
  expect tab.texts(css(".product small"))[..2] == ["Button, Swan, Ear, Ring", "Swan, Ear, Ring"]
  expect tab.count(css(".product .melon-part")) == 4 and tab.count(css(".product .swan-part")) == 2
  expect tab.count(css(".product .button-part")) == 3 and tab.count(css(".product .ear-part")) == 4
}

test "the catalog can be narrowed to one part, for as long as its mold is owned" {
  tab = helpers.open()
  tab.click("Mold maker")
  tab.click(css("#card-trumpet button"))
  tab.click("Catalog")
  tab.type("Made with", "Trumpet neck")
  expect tab.texts(css(".plate h3")) == ["Vases 1", "Ewers 1", "Amphoras 1"]
  tab.click("Undo")
  expect tab.is_visible("4 products") and tab.value("Made with") == ""
}

test "a product opens to show its parts and their prices" {
  tab = helpers.open(game_with(wear: [(:ear, 40)]))
  tab.click("Catalog")
  tab.click(css(".plate:last-child .product"))
  expect tab.texts(css(".parts li")) == [
    "Melon body crisp $4", "Ring foot slim base, crisp $1", "Button lid narrow mouth, crisp $2",
    "Ear handle short grip, soft $2", "Ear handle short grip, soft $2", "List price $11",
  ]

  // The lid sits on a foot 10 high and a body 64 high, and then on two gaps of 12 as well.
  lid = css(".stage svg > g:last-child")
  expect tab.attribute(lid, "transform")?.ends_with(" -74.00)") == true
  tab.click("Pull it apart")
  expect tab.attribute(lid, "transform")?.ends_with(" -98.00)") == true
}

test "a product's dialog closes when another tab sells one of its molds, and stays closed" {
  first = helpers.open(on_the_eve_of_a_shop())
  first.click("Catalog")
  first.click(css(".plate:last-child .product:has(.melon-part)"))
  expect first.texts(css("dialog h2")) == ["Melon amphora"]
  second = open_tab("/")
  helpers.inspect(second, :trumpet)
  second.click("Sell $12")
  expect first.texts(css("dialog h2")) == []
  second.click("Undo")
  expect first.is_visible("14 products") and first.count(css("dialog")) == 0
}

test "a long plate unfolds to draw every combination" {
  var game = game_with(money: 5000)
  for shape in [Shape.onion, :pedestal, :bamboo, :spire, :rope] { game.play(:buy(:mold(shape))) }
  tab = helpers.open(game)
  tab.click("Catalog")
  teapots = css(".plate:first-child .product")
  expect tab.count(teapots) == 12

  // There are two choices for each of a teapot's five parts.
  tab.click("Show all 32 teapots")
  expect Set.of(tab.texts(teapots)).size == 32
}

test "with every mold, the catalog draws all 512 products from their own parts" {
  set_time_limit(120s)
  var game = game_with(money: 9000)
  for shape in Shape.all { game.play(:buy(:mold(shape))) }
  tab = helpers.open(game)
  tab.click("Catalog")
  for plate in [
    "128 teapots", "64 jugs", "32 vases", "32 jars", "64 urns", "128 ewers", "64 amphoras",
  ] {
    tab.click("Show all {plate}")
  }

  expect tab.count(css(".product")) == 512 and Set.of(tab.texts(css(".product"))).size == 512

  // Each body is in 64 products, and has a choice of two parts for each place.
  for shape in Shape.all {
    bodies = Shape.all.count(body => shape.fits(body))
    drawn = match shape.role {
      :body => 64
      :lid | :neck => bodies * 14
      :foot => bodies * 32
      :spout => bodies * 20
      :handle => bodies * 36
    }

    expect tab.count(css(".product .{shape.name}-part")) == drawn
  }
}

test "a worn mold blurs its part on every product that uses it, even beside a fresh copy" {
  var game = game_with(wear: [(:ear, 80), (:swan, 40)])
  game.play(:buy(:mold(:ear)))
  tab = helpers.open(game)
  tab.click("Catalog")
  expect tab.count(css(".product .ear-part.blurred")) == 4
    and tab.count(css(".product .blurred")) == 4
  expect tab.count(css(".product .swan-part.soft")) == 2 and tab.count(css(".product .soft")) == 2
}
