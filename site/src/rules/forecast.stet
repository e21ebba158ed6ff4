// What will become of the order book if nothing more is bought or taken on. The workshop has no
// luck in it, so a forecast just runs a copy of it forward.
import ./orders { Order, Shipment }
import ./products { Product }
import ./shapes { Shape }
import ./workshop { Workshop }

pub fn shipments(workshop: Workshop, today: Int) -> List<Shipment> {
  var future = copy workshop
  var shipped = List<Shipment>()
  var day = today
  while not future.orders.is_empty() {
    day += 1
    shipped.append(future.work(day))
  }

  shipped
}

// What a move would do to the orders that are already open. `gain` is the change in their pay.
pub data Effect { left_short: List<Order>, rescued: List<Order>, gain: Int }

// Compares the forecasts without the move and with it.
pub fn effect(before: [Shipment], after: [Shipment]) -> Effect {
  spoiled = before.filter(it => it.is_full() and not outcome(after, it.order).is_full())
  rescued = before.filter(it => not it.is_full() and outcome(after, it.order).is_full())
  Effect {
    left_short: spoiled.map(it => it.order),
    rescued: rescued.map(it => it.order),
    gain: before.sum(it => outcome(after, it.order).pay() - it.pay()),
  }
}

// How an offer would end, and what taking it would do to the open orders. `worn_spares` counts, by
// shape, those that could no longer be thrown out once it was taken.
pub data Prospect { shipment: Shipment, effect: Effect, worn_spares: List<(Shape, Int)> }

pub fn prospect(workshop: Workshop, offer: Order, today: Int) -> Prospect {
  proved require offer.product.can_be_made(workshop.shapes) and workshop.is_new(offer)

  var busier = copy workshop
  busier.take_on(offer)
  after = shipments(busier, today)
  Prospect {
    shipment: outcome(after, offer),
    effect: effect(shipments(workshop, today), after),
    worn_spares: worn_spares_used(offer.product, workshop, busier),
  }
}

// These are in the order of the product's parts. A pair of handles is one shape.
fn worn_spares_used(product: Product, before: Workshop, after: Workshop) -> List<(Shape, Int)> {
  Set.of(product.parts()).keys().filter_map(shape => {
    used = before.worn_spares(shape).size - after.worn_spares(shape).size
    if used > 0 { some((shape, used)) } else { none }
  })
}

pub fn outcome(shipped: [Shipment], order: Order) -> Shipment {
  shipped.first_where(it => it.order.id == order.id) else panic("every order is shipped in the end")
}
