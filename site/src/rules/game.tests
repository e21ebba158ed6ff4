import ./evenings { Level, Pick }
import ./player { play_out, take_every_offer }
import ./samples
import ./setup { game_with }

test "an offer can be accepted only once, and only on its own evening" {
  var game = Game(1)
  (first, second) = (game.offers[0].id, game.offers[1].id)
  game.play(:accept(first))
  game.play(:accept(first))
  expect game.workshop.orders.map(it => it.id) == [first]
  game.play(:next_day)
  game.play(:accept(second))
  expect not game.workshop.orders.any(it => it.id == second)
}

test "every order ends as it was forecast" (seed: u16) {
  var game = Game(seed)
  game.play(:buy(:rack))
  take_every_offer(edit game)
  expected = forecast.shipments(game.workshop, game.day)
  var shipped = List<Shipment>()
  for _ in 0..6 {
    game.play(:next_day)
    shipped.extend(game.shipped_today)
  }

  expect shipped == expected and game.ledger.reversed() == expected.map(it => LedgerLine(it))
  expect game.money == 60 + expected.sum(it => it.pay())
}

test "either of the first evening's offers can be filled without buying anything" (seed: u16) {
  var game = Game(seed)
  game.play(:accept(game.offers[each(0, 1)].id))
  expect forecast.shipments(game.workshop, game.day)[0].is_full()
}

test "the moves of README.md's first game end as it says, whatever the offers" (seed: u16) {
  var game = Game(seed)
  game.play(:buy(:mold(:trumpet)))
  expect game.money == 70 and game.catalog().size == 7
  game.play(:accept(game.offers[each(0, 1)].id))
  told = forecast.shipments(game.workshop, game.day)[0]

  game.play(:next_day)
  expect game.workshop.stock.pieces.size + game.shipped_today.sum(it => it.pieces.size) == 3
  expect game.workshop.molds[0].is_wet()

  while not game.workshop.orders.is_empty() { game.play(:next_day) }
  expect told.is_full() and game.shipped_today == [told] and game.money == 70 + told.pay()
}

type Whim =
  | take_offer(Pick)
  | give_up(Pick)
  | buy(Shape)
  | remake(Pick)
  | sell(Pick)
  | buy_rack
  | set_level(Pick, Level)
  | throw_out(Pick)
  | wait

// Picks wrap around at five, so that they often name a mold or an order that's there, and sometimes
// one that isn't.
fn Whim.move(self, game: Game) -> Move {
  match self {
    :take_offer(pick) => :accept(game.offers.get(pick % 2)?.id else return :next_day)
    :give_up(pick) => :give_up(game.workshop.orders.get(pick % 5)?.id else return :next_day)
    :buy(shape) => :buy(:mold(shape))
    :remake(pick) => :buy(:remake(pick % 5))
    :sell(pick) => :sell(game.workshop.molds.size - 1 - pick % 5)
    :buy_rack => :buy(:rack)
    :set_level(pick, level) => :set_level(first_molds[pick % 5], level)
    :throw_out(pick) => :throw_out(first_molds[pick % 5])
    :wait => :next_day
  }
}

test "after any moves, an offer ends as forecast and spoils just the orders named" (
  seed: u16,
  whims: [Whim; 30],
) {
  var game = Game(seed)
  for whim in whims { game.play(whim.move(game)) }
  for offer in game.offers {
    found = game.prospect(offer.id) else panic("this is on offer")
    var busier = copy game
    busier.play(:accept(offer.id))
    shipped = play_out(busier)
    expect shipped.has(found.shipment)

    short = shipped.filter(it => it.pieces.size < it.order.quantity).map(it => it.order.id)
    on_time = play_out(game).filter(it => it.pieces.size == it.order.quantity).map(it => it.order)
    expect found.effect.left_short == on_time.filter(order => short.has(order.id))
  }
}

// Play that takes offers at random soon has orders that are short, and molds that are worn.
test "taking an offer adds to the cash just what its forecast says" (seed: u16, whims: [Whim; 60]) {
  var game = Game(seed)
  for whim in whims { game.play(whim.move(game)) }
  for offer in game.offers {
    found = game.prospect(offer.id) else panic("this is on offer")
    var busier = copy game
    busier.play(:accept(offer.id))
    gain = play_out(busier).sum(it => it.pay()) - play_out(game).sum(it => it.pay())
    expect gain == found.shipment.pay() + found.effect.gain
  }
}

test "after any moves, the orders end as they were forecast to with a purchase" (
  seed: u16,
  whims: [Whim; 60],
  pick: Pick,
) {
  var game = Game(seed)
  for whim in whims { game.play(whim.move(game)) }
  at = pick % game.workshop.molds.size
  shape = game.workshop.molds[at].shape
  for purchase in [Purchase.mold(shape), Purchase.remake(at), Purchase.remake_worn, Purchase.rack] {
    var buying = game_with(from: game, money: 9000)
    has_forecast = buying.can_buy(purchase) and not game.workshop.orders.is_empty()
    buying.play(:buy(purchase))
    expect game.forecast_buying(purchase)
      == if has_forecast { some(play_out(buying)) } else { none }
  }
}

test "after any moves, the orders end as they were forecast to without a mold" (
  seed: u16,
  whims: [Whim; 60],
) {
  var game = game_with(from: Game(seed), money: 9000)
  for whim in whims { game.play(whim.move(game)) }
  for at in 0..game.workshop.molds.size {
    var selling = copy game
    selling.play(:sell(at))
    has_forecast = selling != game and not game.workshop.orders.is_empty()
    expect game.forecast_selling(at) == if has_forecast { some(play_out(selling)) } else { none }
  }
}

test "after any moves, the ledger explains the renown, and the game reads back" (
  seed: u16,
  whims: [Whim; 60],
) {
  var game = Game(seed)
  for whim in whims { game.play(whim.move(game)) }
  var renown = 0
  for line in game.ledger.reversed() { renown = max(0, renown + line.renown) }
  expect game.renown == renown
  expect Set.of(game.ledger.map(line => line.order_id)).size == game.ledger.size
  expect json.try_decode<Game>(json.encode(game)) == game
}

test "renown alone earns no rank, and a long game's ledger keeps its last 100 lines" {
  var game = Game(1)
  var lines = List<LedgerLine>()
  while lines.size <= 100 {
    if game.workshop.orders.is_empty() and game.workshop.molds[0].water <= 2 {
      game.play(:accept(game.offers[0].id))
    }

    game.play(:next_day)
    lines.extend(game.shipped_today.map(it => LedgerLine(it)))
  }

  expect game.ledger == lines[1..].reversed()
  expect game.renown >= 20 and game.rank == :shed
}

// The figures are those that the game gave before it had cupboards.
test "an old save has one cupboard and no levels, and plays as it did" {
  var game = json.try_decode<Game>(samples.old_save) else panic("an old save can be read")
  expect game.workshop.cupboards.places() == 24 and game.workshop.cupboards.places_taken() == 0
  expect play_out(game).map(it => (it.order.id, it.day, it.pay()))
    == [(197, 51, 462), (189, 51, 191), (185, 52, 409), (192, 53, 224)]
  while game.day < 60 { game.play(player.next_move(game)) }
  expect (game.money, game.renown, game.workshop.stock.cast_count) == (12, 726, 3610)
  expect game.workshop.molds.sum(mold => mold.wear) == 840
}
