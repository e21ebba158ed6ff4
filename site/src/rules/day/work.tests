import ../evenings { Days, Wish }
import ../samples { jar, jug, onion_jar, order, tea_set, urn }
import ../setup { game_with }

fn made(workshop: Workshop) -> List<(Int, Int)> { workshop.orders.map(it => (it.id, it.made)) }

test "one body mold makes three pieces on its first day, and then one a day" {
  var workshop = Workshop(tea_set)
  workshop.take_on(order(1, jar, 5))
  expect workshop.work(2).is_empty() and made(workshop) == [(1, 3)]
  expect workshop.molds.map(mold => mold.water) == [6, 5, 0, 5, 0]
  expect workshop.work(3).is_empty() and made(workshop) == [(1, 4)]
  expect workshop.work(4).map(shipment => shipment.pay()) == [50]
  expect workshop.stock.cast_count == 15 and workshop.stock.loose.is_empty()
}

test "a rack goes to the mold that's holding up the earliest order" {
  var workshop = Workshop(tea_set + [Shape.onion])
  workshop.add_rack()
  workshop.take_on(order(1, jug, 20, due: 9))
  workshop.take_on(order(2, onion_jar, 6, due: 4))
  _ = workshop.work(2)
  expect workshop.racked().map(at => workshop.molds[at].shape) == [:onion, :melon]
  expect workshop.work(3).map(shipment => shipment.order.id) == [2]
}

test "a rack goes to a shape's only mold before copies that share their work" {
  var workshop = Workshop(tea_set + [Shape.melon, Shape.melon])
  workshop.add_rack()
  workshop.take_on(order(1, jar, 20))
  _ = workshop.work(2)
  expect workshop.racked().map(at => workshop.molds[at].shape) == [:ring, :button]
}

test "of molds that are wanted equally, the wettest get the rack" {
  var workshop = game_with(
    molds: [:melon, :melon, :melon, :ring, :ring, :button, :button, :swan, :ear],
    water: [(:melon, 4), (:melon, 6), (:melon, 6)],
    racks: 1,
    orders: [order(1, jar, 8, due: 2)],
  ).workshop
  expect workshop.racked() == [1, 2]
  expect workshop.work(2).map(it => (it.missing(), it.pay())) == [(0, 80)]
}

test "a second copy doubles what a shape can cast" {
  var workshop = Workshop(tea_set + [Shape.melon])
  workshop.take_on(order(1, jar, 9))
  _ = workshop.work(2)
  expect made(workshop) == [(1, 6)]
}

test "an earlier deadline goes first, and a tie goes to the order that was taken first" {
  var workshop = Workshop(tea_set)
  workshop.take_on(order(1, jar, 4, due: 8))
  workshop.take_on(order(3, jar, 4, due: 5))
  workshop.take_on(order(2, jar, 4, due: 5))
  _ = workshop.work(2)
  expect made(workshop) == [(3, 3), (2, 0), (1, 0)]
}

test "a later order gets only the feet that an earlier one can spare" {
  var workshop = Workshop(tea_set + [Shape.onion])
  workshop.take_on(order(1, jar, 5, due: 5))
  workshop.take_on(order(2, onion_jar, 3, due: 6))
  _ = workshop.work(2)
  expect made(workshop) == [(1, 3), (2, 1)]
}

test "an order goes out short on the evening that it's due" {
  var workshop = Workshop(tea_set)
  workshop.take_on(order(1, jar, 6, due: 3))
  expect workshop.work(2).is_empty()
  expect workshop.work(3).map(shipment => (shipment.missing(), shipment.pay())) == [(2, 20)]
  expect workshop.orders.is_empty() and workshop.stock.count(:ring) == 2
}

test "a worn foot spoils the pieces that stand on it" {
  var workshop = Workshop([:melon, :melon, :ring, :button, :button])
  for _ in 0..3 { workshop.add_rack() }
  workshop.take_on(order(1, jar, 30))
  for day in 2..=5 { _ = workshop.work(day) }

  // Four days wear the foot by 36, so its next four castings are its last crisp ones.
  grades = workshop.work(6)[0].grades()
  expect grades.count(grade => grade == :crisp) == 28 and grades[28..] == [:soft, :soft]
}

type Racks = Int where 0 <= it <= 3

fn shipments(wishes: [Wish], racks: Int, last_due: Int) -> List<Shipment> {
  var workshop = Workshop(tea_set + [Shape.onion, Shape.ring])
  for _ in 0..racks { workshop.add_rack() }
  for id, wish in wishes {
    wanted = wish.order(id, 1)
    if wanted.due <= last_due { workshop.take_on(wanted) }
  }

  var shipped = List<Shipment>()
  for day in 2..=8 { shipped.append(workshop.work(day)) }

  // Every casting has either gone out in one piece, or is still loose.
  used = shipped.sum(it => it.pieces.size * it.order.product.parts().size)
  expect workshop.stock.cast_count == used + workshop.stock.loose.size
  expect shipped.all(it => it.pieces.size == it.order.made and it.day <= it.order.due)
  expect workshop.orders.is_empty() and workshop.stock.pieces.is_empty()
  shipped
}

test "later orders never delay or shorten an earlier one" (
  wishes: [Wish; 5],
  racks: Racks,
  days: Days,
) {
  due = 1 + days
  alone = shipments(wishes, racks, due)
  crowded = shipments(wishes, racks, 8).filter(it => it.order.due <= due)
  expect crowded.map(it => (it.order, it.day)) == alone.map(it => (it.order, it.day))
}

test "an order that goes out short leaves its spare feet to another that's due that day" {
  var workshop = Workshop([:melon, :onion, :ring, :button, :button])
  workshop.take_on(order(1, jar, 6, due: 2))
  workshop.take_on(order(2, onion_jar, 2, due: 2))
  shipped = workshop.work(2)
  expect shipped.map(it => it.missing()) == [3, 0] and shipped[0].scarcest == :melon
}

test "a short order blames the part that it ran out of, and not one that it left to another" {
  var workshop = Workshop([:melon, :melon, :ring, :ring, :button, :button, :ear])
  workshop.take_on(order(1, urn, 5, due: 2))
  workshop.take_on(order(2, jar, 9, due: 3))
  expect workshop.work(2).map(it => (it.missing(), it.scarcest)) == [(2, :ear)]
  expect made(workshop) == [(2, 3)] and workshop.stock.count(:melon) == 0
}
