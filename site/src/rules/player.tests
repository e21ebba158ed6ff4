// A simple player, which shows that the game can be won, and about how long that takes.
import json
import ./forecast
import ./game { Game, Move, Purchase }
import ./molds { soft_at }
import ./orders { Shipment }
import ./products { added_by }
import ./shapes { Shape }

pub fn next_move(game: Game) -> Move {
  for offer in game.offers.sorted_by(it => -it.full_pay()) {
    found = game.prospect(offer.id) else panic("this is on offer")
    if found.shipment.is_full() and found.effect.left_short.is_empty() { return :accept(offer.id) }
  }

  purchase = wanted(game)
  if game.can_buy(purchase) { :buy(purchase) } else { :next_day }
}

fn wanted(game: Game) -> Purchase {
  workshop = game.workshop
  for at, mold in workshop.molds {
    if mold.wear >= soft_at and can_spare(game, at) { return :remake(at) }
  }

  if workshop.racks * 4 + 6 <= workshop.molds.size and game.cost(:rack) is not none { return :rack }
  for shape in workshop.shapes {
    if workshop.to_cast(shape) > 16 * workshop.copies(shape) { return :mold(shape) }
  }

  new_shapes = Shape.all.filter(shape => not workshop.shapes.has(shape))
  best =
    new_shapes.max_by(shape => (added_by(shape, workshop.shapes).size + 1) * 1000 / shape.price)
  :mold(best else return :rack)
}

fn can_spare(game: Game, at: Int) -> Bool {
  var workshop = copy game.workshop
  workshop.remake_mold(at)
  forecast.shipments(workshop, game.day).all(shipment => shipment.is_full())
}

pub fn played(seed: Int, last_day: Int) -> Game {
  var game = Game(seed)
  while game.day < last_day and game.rank != :manufactory { game.play(next_move(game)) }
  game
}

pub fn take_every_offer(edit game: Game) {
  for offer in copy game.offers { game.play(:accept(offer.id)) }
}

pub type Day = Int where 1 <= it <= 20
pub type Nights = Int where 0 <= it <= 2

// Careful play gathers racks, shapes, copies and wear. Then the player takes every offer for a few
// nights, which leaves some orders short.
pub data Career { seed: u16, careful_until: Day, greedy_nights: Nights }

// The evening after those nights, with its own offers still at the door.
pub fn Career.game(self) -> Game {
  var game = played(@seed, @careful_until)
  for _ in 0..@greedy_nights {
    take_every_offer(edit game)
    game.play(:next_day)
  }

  game
}

// What really becomes of the open orders, if the player only lets the days pass.
pub fn play_out(take game: Game) -> List<Shipment> {
  var shipped = List<Shipment>()
  while not game.workshop.orders.is_empty() {
    game.play(:next_day)
    shipped.extend(game.shipped_today)
  }

  shipped
}

test "a player who trusts the forecasts is never late, and wins in six to ten weeks" {
  set_time_limit(120s)
  game = played(each(1, 2, 3), 70)
  expect game.rank == :manufactory and game.day > 42
  expect game.ledger.all(line => line.sent == line.ordered)
}

test "a game reads back the same after every move" {
  var game = Game(4)
  while game.day < 30 {
    game.play(next_move(game))
    expect json.try_decode<Game>(json.encode(game)) == game
  }
}
