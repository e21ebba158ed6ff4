// A line in the ledger, which is all that's kept of a shipment once its day is over.
import fields
import ./orders { Shipment }

pub data Sale {
  order_id: Int,
  day: Int,
  buyer: Text,
  product: Text,
  ordered: Int,
  sent: Int,
  pay: Int,
  renown: Int,
}

pub Sale is fields.Fields

pub fn Sale.new(shipment: Shipment) -> Sale {
  order = shipment.order
  Sale {
    order_id: order.id,
    day: shipment.day,
    buyer: order.buyer.title,
    product: order.product.title(),
    ordered: order.quantity,
    sent: shipment.pieces.size,
    pay: shipment.pay(),
    renown: shipment.renown(),
  }
}
