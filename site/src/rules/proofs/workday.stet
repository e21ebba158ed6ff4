// Lemmas for Workshop.serve_orders, which gives each order its turn.
part of workday

// One more turn keeps the line in order, if it leaves those that are `ahead` what they need.
pub proof fn takes_its_turn(
  orders: [Order],
  worked: [Order],
  order: Order,
  ahead: [Order],
  before: Stock,
  after: Stock,
  day: Int,
) {
  require orders.size == worked.size + 1
  require fills_by_deadline(orders[..worked.size], worked, before, day)
  require every it in worked {
    it.due <= order.due and (it.due <= day or it.made == it.quantity or ahead.has(it))
  }

  require every waiting in ahead {
    order.made == orders[worked.size].made or has_shared_parts(waiting, order, after)
  }

  require every waiting in ahead {
    every shape: Shape {
      after.count(shape) >= min(before.count(shape), waiting.needs(shape))
    }
  }

  claim fills_by_deadline(orders, worked + [order], after, day)
}

// Whether the order at this place lacked a part when its turn ended, if the day began with
// `supply`.
pub spec fn ran_out(at: Int, orders: [Order], worked: [Order], supply: Stock) -> Bool {
  any shape: Shape {
    taken = parts_owed(orders[..at + 1], shape) - parts_owed(worked[..at + 1], shape)
    supply.count(shape) - taken < worked[at].product.uses(shape)
  }
}

// What was there after an order's turn is what's left now, and what those behind it took.
pub proof fn counts_from_behind(
  orders: [Order],
  worked: [Order],
  supply: Stock,
  stock: Stock,
  day: Int,
) {
  require worked.size == orders.size
  require every shape: Shape {
    stock.count(shape) - parts_owed(worked, shape)
      == supply.count(shape) - parts_owed(orders, shape)
  }

  require every at, order in worked {
    order.due > day or order.made == order.quantity or ran_out(at, orders, worked, supply)
  }

  claim serves_due_orders_first(orders, worked, stock, day)

  prove every at in 0..orders.size {
    every shape: Shape {
      parts_owed(orders, shape)
          == parts_owed(orders[..at + 1], shape) + parts_owed(orders[at + 1..], shape)
        and parts_owed(worked, shape)
          == parts_owed(worked[..at + 1], shape) + parts_owed(worked[at + 1..], shape)
    }
  }
}
