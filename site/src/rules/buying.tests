import ./setup { game_with }

test "a first mold costs its price, a copy half, and what can't be afforded isn't bought" {
  var game = Game(1)
  game.play(:buy(:mold(:trumpet)))
  expect game.money == 70 and game.catalog().size == 7
  game.play(:buy(:mold(:trumpet)))
  expect game.money == 40 and game.catalog().size == 7 and game.workshop.copies(:trumpet) == 2

  before = copy game
  game.play(
    :buy(each(Purchase.rack, Purchase.mold(:onion), Purchase.remake(0), Purchase.remake(99)))
  )
  expect game == before
}

test "a remade mold costs a quarter, and comes back crisp but wet" {
  var game = Game(1)
  game.play(:accept(game.offers[0].id))
  game.play(:next_day)
  money = game.money
  game.play(:buy(:remake(1)))
  expect game.money == money - 10
  expect game.workshop.molds[1].wear == 0 and game.workshop.molds[1].is_wet()
}

test "each rack costs $70 more than the last, and there's room for eight" {
  var game = game_with(money: 9000)
  for _ in 0..9 { game.play(:buy(:rack)) }
  expect game.workshop.racks == 8 and game.money == 9000 - 2520 and game.cost(:rack) is none
}

test "a cupboard costs $30 for each that you have, and there's room for six" {
  var game = game_with(money: 9000)
  var costs = List<Int?>()
  for _ in 0..7 {
    costs.push(game.cost(:cupboard))
    game.play(:buy(:cupboard))
  }

  expect costs == [30, 60, 90, 120, 150, none, none]
  expect game.workshop.cupboards.places() == 144 and game.money == 9000 - 450
}
