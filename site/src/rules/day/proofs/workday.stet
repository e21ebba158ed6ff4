// Lemmas for Workshop.serve_orders, which gives each order its turn, and for casting ahead.
part of workday

// One more turn keeps the line in order, if it leaves those that are `ahead` what they need.
pub proof fn takes_its_turn(
  orders: [Order],
  worked: [Order],
  order: Order,
  ahead: [Order],
  before: Stock,
  after: Stock,
  day: Int,
) {
  require orders.size == worked.size + 1
  require fills_by_deadline(orders[..worked.size], worked, before, day)
  require ahead == still_waiting(worked, day)
  require order.made == orders[worked.size].made or has_shared_parts(ahead, order, after)
  require every shape: Shape {
    after.count(shape) >= min(before.count(shape), parts_owed(ahead, shape))
  }

  claim fills_by_deadline(orders, worked + [order], after, day)

  // Those that were waiting at an earlier turn are among those that are waiting now.
  prove every at in 0..=worked.size {
    every shape: Shape {
      parts_owed(still_waiting(worked[..at], day), shape) <= parts_owed(ahead, shape)
    }
  }
}

// Whether the order at this place lacked a part when its turn ended, if the day began with
// `supply`.
pub spec fn ran_out(at: Int, orders: [Order], worked: [Order], supply: Stock) -> Bool {
  any shape: Shape {
    taken = parts_owed(orders[..at + 1], shape) - parts_owed(worked[..at + 1], shape)
    supply.count(shape) - taken < worked[at].product.uses(shape)
  }
}

// What was there after an order's turn is what's left now, and what those behind it took.
pub proof fn counts_from_behind(
  orders: [Order],
  worked: [Order],
  supply: Stock,
  stock: Stock,
  day: Int,
) {
  require worked.size == orders.size
  require every shape: Shape {
    stock.count(shape) - parts_owed(worked, shape)
      == supply.count(shape) - parts_owed(orders, shape)
  }

  require every at, order in worked {
    order.due > day or order.made == order.quantity or ran_out(at, orders, worked, supply)
  }

  claim serves_due_orders_first(orders, worked, stock, day)

  prove every at in 0..orders.size {
    every shape: Shape {
      parts_owed(orders, shape)
          == parts_owed(orders[..at + 1], shape) + parts_owed(orders[at + 1..], shape)
        and parts_owed(worked, shape)
          == parts_owed(worked[..at + 1], shape) + parts_owed(worked[at + 1..], shape)
    }
  }
}

// Whether an open order is short of this shape, or one has gone out short for want of it.
spec fn is_lacking(shape: Shape, workshop: Workshop, shipped: [Shipment]) -> Bool {
  workshop.stock.count(shape) < parts_owed(workshop.orders, shape) or any shipment in shipped {
    shipment.pieces.size != shipment.order.quantity
      and workshop.stock.count(shape) < shipment.order.product.uses(shape)
  }
}

// A shape is lacking only because all of its molds are wet.
proof fn lacks_only_when_wet(before: Workshop, served: Workshop, shipped: [Shipment], day: Int) {
  require works_on_orders(before, served, shipped, day)
  claim every mold in served.molds { mold.is_wet() or not is_lacking(mold.shape, served, shipped) }

  prove every worked: List<Order>, shape: Shape {
    if ships_what_is_ready(worked, served.orders, shipped, day)
        and is_lacking(shape, served, shipped) {
      served.stock.count(shape) < parts_owed(worked, shape)
    }
  } by {
    owes_what_is_lacking(worked, served, shipped, day, shape)
  }
}

proof fn owes_what_is_lacking(
  worked: [Order],
  served: Workshop,
  shipped: [Shipment],
  day: Int,
  shape: Shape,
) {
  require ships_what_is_ready(worked, served.orders, shipped, day)
  require is_lacking(shape, served, shipped)
  claim served.stock.count(shape) < parts_owed(worked, shape)

  prove every at, shipment in shipped {
    shipped.map(it => it.order)[at] == shipment.order and worked.has(shipment.order)
  }
}

// So casting ahead adds nothing that an order was waiting for, and takes none of its molds.
pub proof fn casts_nothing_that_is_lacking(
  before: Workshop,
  served: Workshop,
  after: Workshop,
  shipped: [Shipment],
  day: Int,
) {
  require works_on_orders(before, served, shipped, day) and casts_ahead(served, after)
  claim takes_no_needed_mold(served, after.molds)
  claim joins_all_it_can(after.orders, after.stock) and sends_all_it_can(shipped, after.stock)

  lacks_only_when_wet(before, served, shipped, day)
  prove every shape: Shape {
    if is_lacking(shape, served, shipped) { after.stock.count(shape) == served.stock.count(shape) }
  } by {
    pours_nothing_when_wet(served.molds, after.molds, shape)
  }

  prove every at, order in served.orders {
    every shape: Shape {
      order.made == order.quantity
        or parts_owed(served.orders[..at], shape) + order.product.uses(shape)
          <= parts_owed(served.orders, shape)
    }
  } by {
    owes_another_piece(served.orders, at, shape)
  }
}

proof fn owes_another_piece(orders: [Order], at: Int, shape: Shape) {
  require 0 <= at < orders.size
  claim orders[at].made == orders[at].quantity
    or parts_owed(orders[..at], shape) + orders[at].product.uses(shape) <= parts_owed(orders, shape)
}

proof fn pours_nothing_when_wet(before: [Mold], after: [Mold], shape: Shape) {
  require are_cast_ahead_from(after, before)
  require every mold in before { mold.shape != shape or mold.is_wet() }
  claim pours_today(after, shape) == pours_today(before, shape)

  if before.size > 0 {
    pours_nothing_when_wet(before[..before.size - 1], after[..after.size - 1], shape)
  }
}
