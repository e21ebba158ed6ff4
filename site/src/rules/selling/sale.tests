// Selling a mold back: what it pays, what goes with it, and when it's refused.
import ../molds { Grade }
import ../samples { jar, jug, order, tea_set }
import ../setup { game_after, game_with }

test "a crisp mold fetches a fifth of the full price and a worn one a tenth, however wet" {
  feet = game_with(
    offers: [],
    molds: List.filled(6, Shape.ring),
    water: List.filled(6, (Shape.ring, each(0, 3, 6))),
    wear: [0, 39, 40, 79, 80, 500].map(wear => (Shape.ring, wear)),
  ).workshop
  expect feet.molds.map(mold => mold.resale_price()) == [8, 8, 4, 4, 4, 4]
}

test "selling a copy leaves the other molds, the level, the castings and the offers" {
  var game = game_after([:buy(:mold(:melon)), :accept(4), :set_level(:melon, 3), :next_day])
  before = copy game
  game.play(:sell(0))
  expect game.money == before.money + 16 and game.workshop.molds == before.workshop.molds[1..]
  expect game.workshop.cupboards.level(:melon) == 3 and game.workshop.stock == before.workshop.stock
  expect (game.offers, game.renown, game.ledger) == (before.offers, 4, before.ledger)
}

test "a shape's level goes with its only mold, and its castings wait for the next" {
  var game = game_with(
    molds: tea_set + [Shape.trumpet],
    loose: List.filled(3, (Shape.trumpet, Grade.crisp)),
    levels: [(:trumpet, 4), (:ring, 2)],
  )
  game.play(:sell(5))
  expect game.money == 142 and game.catalog().size == 4 and game.cost(:mold(:trumpet)) == 60
  expect game.workshop.cupboards.places_taken() == 2
  game.play(:next_day)
  expect json.try_decode<Game>(json.encode(game)) == game
  game.play(:buy(:mold(:trumpet)))
  expect game.workshop.spares(:trumpet).size == 3 and game.workshop.cupboards.level(:trumpet) == 0
}

test "a sale that would empty the catalog, or of a mold that isn't there, changes nothing" {
  var game = game_after([])
  game.play(:sell(each(0, 1, -1, 5)))
  expect game == game_after([])
  game.play(:sell(3))
  expect game.money == 138 and game.catalog() == [jug]
  expect every at in 0..4 { game.obstacle_to_selling(at) == :empties_catalog }
}

test "a shape's only mold stays while an order uses it, even if its parts are all cast" {
  before = game_with(loose: [(:button, :crisp)], orders: [order(1, jug, 1), order(2, jar, 1)])
  var game = copy before
  expect game.obstacle_to_selling(3) == :needed_for([order(2, jar, 1)])
  expect game.obstacle_to_selling(0) == :empties_catalog
  game.play(:sell(3))
  expect game == before
  game.play(:give_up(2))
  game.play(:sell(3))
  expect game.money == 138 and game.workshop.orders == [order(1, jug, 1)]
}

test "selling a shape's only mold withdraws just the offers that use it" {
  var game = game_after([])
  expect game.offers_relying_on(2).map(it => it.product.form) == [:teapot]
  game.play(:sell(2))
  game.play(:accept(5))
  expect game.offers.map(it => it.product.form) == [:jar] and game.workshop.orders.is_empty()
}

test "a late game can be sold down to one product, and then plays on" {
  var game = json.try_decode<Game>(samples.old_save) else panic("an old save can be read")
  while not game.workshop.orders.is_empty() { game.play(:next_day) }
  before = copy game
  for at in reverse 0..before.workshop.molds.size { game.play(:sell(at)) }
  expect game.catalog().size == 1 and game.workshop.stock == before.workshop.stock
  expect (game.renown, game.rank) == (before.renown, before.rank)
  game.play(:next_day)
  expect game.offers.size == 2 and json.try_decode<Game>(json.encode(game)) == game
}

test "buying a mold and selling it back always loses money" {
  var game = game_with(money: 9000)
  game.play(:buy(:mold(Shape.all[each(0..28)])))
  game.play(:sell(5))
  expect game.money < 9000 and game.workshop == game_after([]).workshop
}
