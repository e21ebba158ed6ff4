// How a test gets its evening: game_after plays up to it, and game_with sets it up.
import json
import ./game { Game, Move, with_books }
import ./molds { Grade, Mold, with_state }
import ./orders { Order }
import ./ranks { Rank }
import ./samples { jar, order }
import ./shapes { Shape }
import ./workshop { Workshop, with_contents }

// On this game's first evening, the fairground wants 4 jars at $9 and the tea rooms want 4 teapots
// at $18, both by day 5. Those offers have the ids 4 and 5.
pub fn game_after(moves: [Move]) -> Game {
  var played = Game(3)
  for move in moves { played.play(move) }
  played
}

// That first evening, or the game `from`, with just what's named here changed. It panics if any of
// that can't be had, or if the page wouldn't open the result.
//
// - `molds` starts a new workshop, with these in the order that they were bought.
// - `water` and `wear` go to a shape's first mold, and if it's named again, to its next.
// - `racks`, `loose` and `orders` are added. The castings are oldest first, and the orders are in
//   the order that they were taken.
pub fn game_with(
  from: Game = game_after([]),
  money: Int? = none,
  renown: Int? = none,
  rank: Rank? = none,
  offers: List<Order>? = none,
  molds: List<Shape>? = none,
  water: [(Shape, Int)] = [],
  wear: [(Shape, Int)] = [],
  racks: Int = 0,
  loose: [(Shape, Grade)] = [],
  levels: [(Shape, Int)] = [],
  orders: [Order] = [],
) -> Game {
  var works = if molds is some(bought) { Workshop(bought) } else { copy from.workshop }
  var used = copy works.molds, stock = copy works.stock
  for at, drops in by_position(water, used) {
    used[at] = with_state(used[at], drops, used[at].wear)
  }

  for at, amount in by_position(wear, used) {
    used[at] = with_state(used[at], used[at].water, amount)
  }

  for (shape, grade) in loose {
    var mold = with_state(Mold(shape), 0, 40 * Int(grade))
    stock.cast(edit mold)
  }

  works = with_contents(works, used, stock)
  for _ in 0..racks { works.add_rack() }
  for taken in orders { works.take_on(taken) }
  for (shape, level) in levels {
    works.set_level(shape, level)
    if works.cupboards.level(shape) != level { panic("a level can't be had") }
  }

  wanted = with_books(
    from,
    money else from.money,
    renown else from.renown,
    rank else from.rank,
    works,
    offers else from.offers,
  )

  // No proof covers a test's code, but reading a save checks the game's rules.
  json.try_decode<Game>(json.encode(wanted)) else panic("this evening breaks a rule")
}

// Each amount, under the position of the mold that it's for.
fn by_position(amounts: [(Shape, Int)], owned: [Mold]) -> Map<Int, Int> {
  var placed = Map<Int, Int>()
  for (shape, amount) in amounts {
    copies = List.filled_by(owned.size, at => at).filter(at => owned[at].shape == shape)
    at = copies.first_where(it => not placed.has(it)) else panic("there's no such mold")
    placed[at] = amount
  }

  placed
}

// An order for two jars needs the oldest two of these five feet.
pub fn with_mixed_feet() -> Game {
  grades: List<Grade> = [:soft, :crisp, :soft, :crisp, :blurred]
  game_with(loose: grades.map(grade => (Shape.ring, grade)), orders: [order(1, jar, 2, due: 3)])
}

// A garden shed with 14 products and the renown for a shop, which the next day's work will make it.
pub fn on_the_eve_of_a_shop() -> Game {
  game_with(renown: 20, offers: [], molds: samples.tea_set + [Shape.onion, Shape.trumpet])
}

test "an evening has just what's asked for, with each copy's own water and wear" {
  expect game_with() == game_after([])
  found = game_with(
    money: 7,
    renown: 8,
    rank: :shop,
    offers: [],
    molds: [:ring, :melon, :ring, :button],
    water: [(:ring, 6), (:melon, 1)],
    wear: [(:ring, 0), (:ring, 45)],
    racks: 2,
    loose: [(:ear, :blurred), (:ring, :soft), (:ring, :crisp)],
    levels: [(:melon, 3)],
    orders: [order(1, jar, 2)],
  )
  works = found.workshop
  expect (found.money, found.renown, found.rank, found.offers.size) == (7, 8, :shop, 0)
  expect works.molds.map(it => (it.shape, it.water, it.wear))
    == [(:ring, 6, 0), (:melon, 1, 0), (:ring, 0, 45), (:button, 0, 0)]
  expect works.stock.loose.map(it => (it.shape, it.grade))
    == [(:ear, :blurred), (:ring, :soft), (:ring, :crisp)]
  expect (works.racks, works.cupboards.level(:melon), works.orders) == (2, 3, [order(1, jar, 2)])
}
