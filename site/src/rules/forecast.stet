// What will become of the order book if nothing more is bought or taken on. The workshop has no
// luck in it, so a forecast just runs a copy of it forward.
import ./orders { Order, Shipment }
import ./workshop { Workshop }

pub fn shipments(workshop: Workshop, today: Int) -> List<Shipment> {
  var future = copy workshop
  var shipped = List<Shipment>()
  var day = today
  while not future.orders.is_empty() {
    day += 1
    shipped.append(future.work(day))
  }

  shipped
}

// How an offer would end, the orders that would go out short because of it, and how much less all
// the other orders would be paid.
pub data Prospect { shipment: Shipment, crowded_out: List<Order>, lost_pay: Int }

pub fn prospect(workshop: Workshop, offer: Order, today: Int) -> Prospect {
  proved require offer.product.can_be_made(workshop.shapes) and workshop.is_new(offer)

  var busier = copy workshop
  busier.take_on(offer)
  after = shipments(busier, today)
  before = shipments(workshop, today)
  on_time = before.filter(it => it.is_full()).map(it => it.order)

  Prospect {
    shipment: outcome(after, offer),
    crowded_out: on_time.filter(order => not outcome(after, order).is_full()),
    lost_pay: before.sum(it => it.pay() - outcome(after, it.order).pay()),
  }
}

pub fn outcome(shipped: [Shipment], order: Order) -> Shipment {
  shipped.first_where(it => it.order.id == order.id) else panic("every order is shipped in the end")
}
