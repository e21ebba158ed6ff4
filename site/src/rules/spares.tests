// Levels, casting ahead and throwing out, and what they mustn't do to the orders.
import ./evenings { Evening, Level, Pick, Wear, first_workshop }
import ./forecast
import ./game { Game }
import ./molds { Grade }
import ./samples { jar, order, tea_set }
import ./setup { game_with, with_mixed_feet }

fn spare_counts(workshop: Workshop) -> List<Int> { tea_set.map(it => workshop.spares(it).size) }

// Returns each evening's spares: bodies, feet, spouts, lids and handles.
fn pass_days(edit workshop: Workshop, first: Int, last: Int) -> List<List<Int>> {
  var seen = List<List<Int>>()
  for day in first..=last {
    _ = workshop.work(day)
    seen.push(spare_counts(workshop))
  }

  seen
}

fn set_for_jars() -> Workshop {
  var workshop = Workshop(tea_set)
  for shape in jar.parts() { workshop.set_level(shape, 6) }
  workshop
}

test "the levels together must fit in the cupboards" {
  var game = Game(1)
  game.play(:set_level(:melon, 20))
  before = copy game
  game.play(:set_level(:ring, each(5, -1, Int.max_value())))
  expect game == before
  game.play(:set_level(:ring, 4))
  expect game.workshop.cupboards.places_taken() == 24
  game.play(:buy(:cupboard))
  game.play(:set_level(:ring, 28))
  expect game.money == 100 and game.workshop.cupboards.places_taken() == 48
  expect game.workshop.shapes.map(it => game.workshop.cupboards.level(it)) == [20, 28, 0, 0, 0]
}

test "only a shape that's owned has a level, and one that's put back to 0 leaves no trace" {
  var game = Game(1)
  game.play(:set_level(:onion, 1))
  game.play(:set_level(:ring, 3))
  game.play(:set_level(:ring, 0))
  expect game == Game(1)
}

test "a save whose levels don't fit its cupboards isn't read" {
  var game = Game(1)
  game.play(:set_level(:ring, 24))
  saved = json.encode(game)
  expect json.try_decode<Game>(saved) == game
  for (right, wrong) in [
    (`"ring",24`, `"ring",25`),
    (`"ring",24`, `"ring",-1`),
    (`"count":1`, `"count":7`),
  ] {
    expect json.try_decode<Game>(saved.replace(right, wrong)) is none
  }
}

test "each shape is cast up to its level, while its mold is dry" {
  var workshop = set_for_jars()
  expect pass_days(edit workshop, 2, 7) == [
    [2, 3, 0, 3, 0],
    [3, 5, 0, 5, 0],
    [4, 6, 0, 6, 0],
    [5, 6, 0, 6, 0],
    [6, 6, 0, 6, 0],
    [6, 6, 0, 6, 0],
  ]
  expect workshop.molds.map(mold => mold.wear) == [6, 6, 0, 6, 0]
}

test "a rack that no order wants speeds up casting ahead" {
  var workshop = Workshop(tea_set)
  workshop.add_rack()
  workshop.set_level(:melon, 6)
  expect pass_days(edit workshop, 2, 4).map(counts => counts[0]) == [2, 4, 6]
}

test "spares fill an order that the molds alone couldn't" {
  var workshop = set_for_jars(), bare = Workshop(tea_set)
  _ = pass_days(edit workshop, 2, 6)
  rush = order(1, jar, 8, due: 7)
  without = forecast.prospect(bare, rush, 6).shipment
  expect (without.missing(), without.pay()) == (5, 15)
  told = forecast.prospect(workshop, rush, 6).shipment
  workshop.take_on(rush)
  expect spare_counts(workshop) == [0, 0, 0, 0, 0]
  expect workshop.work(7) == [told] and (told.missing(), told.pay()) == (0, 80)
  expect spare_counts(workshop) == [0, 1, 0, 1, 0]
}

test "what a short order leaves over counts toward the level" {
  var workshop = game_with(offers: [], molds: jar.parts(), water: [(:melon, 6)]).workshop
  workshop.set_level(:ring, 1)
  workshop.take_on(order(1, jar, 2, due: 2))
  expect workshop.work(2).map(it => (it.pieces.size, it.pay())) == [(1, 5)]
  expect workshop.molds[1].is_fit() and workshop.molds[1].cast_today == 2
  expect spare_counts(workshop) == [0, 1, 0, 1, 0]
}

test "a level gives a mold no claim on the racks" {
  var workshop = Workshop(tea_set)
  workshop.add_rack()
  workshop.take_on(order(1, jar, 9, due: 4))
  for shape in [Shape.swan, Shape.ear] { workshop.set_level(shape, 9) }
  expect pass_days(edit workshop, 2, 2) == [[0, 0, 3, 0, 3]]
  expect workshop.racked().map(at => workshop.molds[at].shape) == [:melon, :ring]
  expect pass_days(edit workshop, 3, 3) == [[0, 0, 5, 0, 5]]
  expect workshop.racked().map(at => workshop.molds[at].shape) == [:melon, :button]
  expect workshop.work(4).map(it => (it.missing(), it.pay())) == [(0, 90)]
  expect spare_counts(workshop) == [0, 0, 7, 0, 7]
  expect pass_days(edit workshop, 5, 5) == [[0, 0, 9, 0, 9]]
}

test "a mold that has gone soft casts no spares, and a copy takes over" {
  var workshop = game_with(offers: [], molds: [:ring], wear: [(:ring, 38)]).workshop
  workshop.set_level(:ring, 6)
  expect pass_days(edit workshop, 2, 3).map(counts => counts[1]) == [2, 2]
  workshop.add_mold(:ring)
  expect pass_days(edit workshop, 4, 5).map(counts => counts[1]) == [5, 6]
  expect workshop.molds.map(mold => mold.wear) == [40, 4]
  expect workshop.spares(:ring).all(it => it.grade == :crisp)
}

test "lowering a level throws nothing out, and what's left takes no room" {
  var workshop = set_for_jars()
  _ = pass_days(edit workshop, 2, 6)
  for shape in jar.parts() { workshop.set_level(shape, 0) }
  workshop.set_level(:swan, 24)
  expect pass_days(edit workshop, 7, 7) == [[6, 6, 3, 6, 0]]
}

test "throwing out removes just the worn spares, and leaves an order its worn foot" {
  var workshop = with_mixed_feet().workshop
  expect workshop.worn_spares(:ring).map(it => it.serial) == [2, 4]
  workshop.throw_out_worn_spares(:ring)
  expect workshop.stock.loose.map(it => (it.serial, it.grade))
    == [(0, :soft), (1, :crisp), (3, :crisp)]
  expect workshop.work(2).map(it => (it.grades(), it.pay())) == [([:soft, :crisp], 18)]
  expect workshop.stock.loose.map(it => it.serial) == [3]
}

test "throwing out leaves other shapes alone, and the level is then made up with new castings" {
  var workshop = game_with(loose: [(:ear, :soft), (:ring, :blurred), (:ear, :blurred)]).workshop
  workshop.set_level(:ear, 2)
  expect pass_days(edit workshop, 2, 2) == [[0, 1, 0, 0, 2]] and workshop.stock.cast_count == 3
  workshop.throw_out_worn_spares(:ear)
  _ = workshop.work(3)
  expect workshop.stock.loose.map(it => (it.serial, it.shape, it.grade))
    == [(1, :ring, :blurred), (3, :ear, :crisp), (4, :ear, :crisp)]
}

// The serial numbers are left out, since casting ahead moves them on.
fn delivery(shipment: Shipment) -> (Order, Int, List<List<(Shape, Grade)>>, Shape?) {
  pieces = shipment.pieces.map(piece => piece.parts.map(part => (part.shape, part.grade)))
  blamed = if shipment.is_full() { none } else { some(shipment.scarcest) }
  (shipment.order, shipment.day, pieces, blamed)
}

// Some molds start out worn, so that castings of one shape differ in grade.
test "from any evening of play, the orders ship the same whatever is kept or thrown out" (
  play: [Evening; 10],
  wear: [Wear; 6],
  levels: [Level; 6],
  leftovers: List<(Pick, Grade)>,
) {
  shapes = first_workshop().shapes
  var workshop = game_with(
    molds: shapes,
    wear: List.filled_by(6, at => (shapes[at], wear[at])),
    loose: leftovers.map(((pick, grade)) => (shapes[pick % shapes.size], grade)),
  ).workshop
  for _ in 0..5 { workshop.add_cupboard() }
  for day, evening in play {
    _ = evening.spend(edit workshop, day)
    var plain = copy workshop, stocked = copy workshop
    for at, shape in shapes {
      plain.set_level(shape, 0)
      stocked.set_level(shape, levels[at])
      stocked.throw_out_worn_spares(shape)
    }

    expected = forecast.shipments(plain, day).map(delivery)
    expect forecast.shipments(workshop, day).map(delivery) == expected
    expect forecast.shipments(stocked, day).map(delivery) == expected
    _ = workshop.work(day + 1)
  }
}
