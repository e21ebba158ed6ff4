// A line in the ledger, which is all that's kept of a shipment once its day is over.
import fields
import ./orders { Shipment }

pub data LedgerLine {
  order_id: Int,
  day: Int,
  buyer: Text,
  product: Text,
  ordered: Int,
  sent: Int,
  pay: Int,
  renown: Int,
}

pub LedgerLine is fields.Fields

pub fn LedgerLine.new(shipment: Shipment) -> LedgerLine {
  order = shipment.order
  LedgerLine {
    order_id: order.id,
    day: shipment.day,
    buyer: order.buyer.title,
    product: order.product.title(),
    ordered: order.quantity,
    sent: shipment.pieces.size,
    pay: shipment.pay(),
    renown: shipment.renown(),
  }
}
