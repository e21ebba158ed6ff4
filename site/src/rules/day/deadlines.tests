// What the orders at the back of the line can do to those at the front, over days of play.
import ../evenings { Evening, Wear, six_molds, first_workshop }
import ../forecast
import ../molds { Grade }
import ../orders { Order, Shipment }
import ../samples { jar, onion_jar, order, tea_set }
import ../setup { game_with }
import ../shapes { Shape }
import ../workshop { Workshop }

// Some molds start out worn, so that castings of one shape soon differ in grade.
test "from any evening of play, no order is delayed or paid less for those behind it" (
  play: [Evening; 8],
  wear: [Wear; 6],
) {
  worn = List.filled_by(6, at => (six_molds[at], Int(wear[at])))
  var workshop = game_with(molds: six_molds, wear: worn).workshop
  for day, evening in play {
    _ = evening.spend(edit workshop, day)
    for front in 1..=workshop.orders.size { compare_with_front_alone(workshop, front, play, day) }
    _ = workshop.work(day + 1)
  }
}

// What a buyer gets. The serial numbers are left out, since every order's castings move them on.
fn delivery(shipment: Shipment) -> (Order, List<List<Grade>>, Int) {
  grades = shipment.pieces.map(piece => piece.parts.map(part => part.grade))
  (shipment.order, grades, shipment.pay())
}

// Plays on beside a workshop that keeps only the first orders in the line, and takes no others.
fn compare_with_front_alone(workshop: Workshop, front: Int, play: [Evening], today: Int) {
  ids = workshop.orders[..front].map(it => it.id)
  last_due = workshop.orders[front - 1].due
  var crowded = copy workshop, alone = copy workshop
  for behind in workshop.orders[front..] { _ = alone.close(behind.id, today) }

  for day in today + 1..=last_due {
    shipped = crowded.work(day).filter(it => ids.has(it.order.id))
    expect shipped.map(delivery) == alone.work(day).map(delivery)
    expect crowded.orders.filter(it => ids.has(it.id)) == alone.orders

    // An order that cuts in changes the front of the line, which is compared from that evening.
    evening = play.get(day) else continue
    if evening.orders(day).any(it => it.due < last_due) { return }
    evening.shop(edit alone)
    if evening.spend(edit crowded, day) is some(given_up) {
      _ = alone.close(given_up.order.id, day)
    }
  }

  expect alone.orders.is_empty()
}

test "an urgent order waits for a mold that was wetted before it came" {
  urgent = order(2, jar, 3, due: 3)
  var busy = Workshop(tea_set)
  busy.take_on(order(1, jar, 9, due: 7))
  _ = busy.work(2)
  expect forecast.prospect(Workshop(tea_set), urgent, 2).shipment.is_full()

  // The body's mold has dried enough for one casting, and the urgent order gets it.
  busy.take_on(urgent)
  expect busy.work(3).map(it => it.order) == [Order { ..urgent, made: 1 }]
  expect busy.orders.map(it => it.made) == [3]
}

// Three feet and lids would do for either of the orders ahead, but they need four between them.
test "a later order waits until there are enough parts for all the orders ahead, together" {
  var workshop = first_workshop()
  for taken in [
    order(1, jar, 5, due: 6),
    order(2, jar, 2, due: 7),
    order(3, onion_jar, 1, due: 8),
  ] {
    workshop.take_on(taken)
  }

  expect workshop.work(2).is_empty() and workshop.orders.map(it => it.made) == [3, 0, 0]
  expect [Shape.ring, :button, :onion].map(it => workshop.stock.count(it)) == [3, 3, 1]
  expect workshop.stock.loose.size == 7
  expect forecast.shipments(workshop, 2).map(it => (it.order.id, it.day, it.is_full()))
    == [(3, 3, true), (1, 4, true), (2, 6, true)]
}

test "a later order doesn't take the last crisp parts from an earlier one" {
  var workshop = Workshop([:melon, :onion, :ring, :button, :button])
  for _ in 0..3 { workshop.add_rack() }
  for day in 1..=35 {
    workshop.take_on(order(day, [jar, onion_jar][day % 2], 1, due: day))
    _ = workshop.work(day)
  }

  // The foot has four crisp castings left. The later order is joined a day before the last jar.
  earlier = order(36, jar, 4, due: 37)
  workshop.take_on(earlier)
  alone = forecast.outcome(forecast.shipments(workshop, 35), earlier)
  workshop.take_on(order(37, onion_jar, 1, due: 38))
  crowded = forecast.outcome(forecast.shipments(workshop, 35), earlier)
  expect (alone.day, alone.pay()) == (37, 40) and (crowded.day, crowded.pay()) == (37, 40)
}
