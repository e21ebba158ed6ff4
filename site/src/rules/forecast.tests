import ./evenings { Pick, Wish, Wishes, six_molds, first_workshop }
import ./molds { Grade }
import ./samples { jar, order, tea_set }
import ./setup { game_with }

test "an empty order book has nothing to forecast" {
  expect shipments(Workshop(tea_set), 1).is_empty()
}

test "a later offer waits its turn" {
  var workshop = Workshop(tea_set)
  workshop.take_on(order(1, jar, 5, due: 4))
  found = prospect(workshop, order(2, jar, 2, due: 7), 1)
  expect found.shipment.day == 6
    and found.shipment.pay() == 20
    and found.effect.left_short.is_empty()
}

test "an earlier offer names the orders that it would spoil, but not those that are lost anyway" {
  var workshop = Workshop(tea_set)
  workshop.take_on(order(1, jar, 5, due: 4))
  workshop.take_on(order(2, jar, 9, due: 5))
  found = prospect(workshop, order(3, jar, 2, due: 3), 1)
  expect found.shipment.day == 2 and found.effect.left_short.map(it => it.id) == [1]
}

fn count_thrown_out(take workshop: Workshop, shape: Shape) -> Int {
  before = workshop.stock.count(shape)
  workshop.throw_out_worn_spares(shape)
  before - workshop.stock.count(shape)
}

test "an offer counts the spares that can be thrown out before it's taken, and not after" (
  loose: [(Pick, Grade); 40],
  taken: Wishes,
  wish: Wish,
) {
  shapes = first_workshop().shapes
  parts = loose.map(((pick, grade)) => (shapes[pick % shapes.size], grade))
  var workshop = game_with(molds: six_molds, loose: parts).workshop
  for id, it in taken { workshop.take_on(it.order(id, 1)) }
  offer = wish.order(taken.size, 1)
  told = prospect(workshop, offer, 1).worn_spares

  var busier = copy workshop
  busier.take_on(offer)
  for shape in shapes {
    stuck = count_thrown_out(workshop, shape) - count_thrown_out(busier, shape)
    expect told.filter(it => it.0 == shape) == if stuck == 0 { [] } else { [(shape, stuck)] }
  }

  expect told == told.sorted_by(it => offer.product.parts().find(it.0) else panic("it's a part"))
}
