// A day's work at the benches: pouring the parts that orders need, joining them into pieces, and
// casting spares.
//
// Proof aid for the rules in workday.stet: every claim in this file.
import ../molds {
  Mold, are_cast_ahead_from, are_poured_from, next_to_cast_ahead, next_to_pour, pours_today,
}
import ../orders { Order, demand, parts_owed }
import ../shapes { Shape }
import ../stock { Stock }

// Casts this shape until there are as many as are wanted, or all of its molds are wet.
pub fn pour(edit molds: List<Mold>, edit stock: Stock, shape: Shape, wanted: Int) {
  claim molds.size == old molds.size and stock.pieces == old stock.pieces
  claim stock.has_kept_all(old stock)
  claim every at, before in old molds { molds[at].shape == before.shape }

  // Each casting that reaches the stock has dampened and worn a mold of its shape.
  claim are_poured_from(molds, old molds)
  claim every it: Shape {
    stock.count(it) - old stock.count(it) == pours_today(molds, it) - pours_today(old molds, it)
  }

  // Nothing is cast that isn't wanted.
  claim old stock.count(shape) <= stock.count(shape) <= max(wanted, old stock.count(shape))
  claim every other: Shape {
    other == shape or stock.count(other) == old stock.count(other)
  }

  // A wet mold is left just as it was.
  claim every at, before in old molds {
    if before.is_wet() { molds[at] == before }
  }

  // No mold stands idle while its part is wanted.
  claim stock.count(shape) >= wanted or every mold in molds { mold.shape != shape or mold.is_wet() }

  while stock.count(shape) < wanted {
    at = next_to_pour(molds, shape) else break
    stock.cast(edit molds[at])
  }
}

// Casts this shape until there are as many as are wanted, or none of its molds is fit.
pub fn pour_ahead(edit molds: List<Mold>, edit stock: Stock, shape: Shape, wanted: Int) {
  claim stock.has_gained_crisp(old stock) and are_cast_ahead_from(molds, old molds)
  claim every it: Shape {
    stock.count(it) - old stock.count(it) == pours_today(molds, it) - pours_today(old molds, it)
  }

  claim old stock.count(shape) <= stock.count(shape) <= max(wanted, old stock.count(shape))
  claim every other: Shape {
    other == shape or stock.count(other) == old stock.count(other)
  }

  claim stock.count(shape) >= wanted
    or every mold in molds { mold.shape != shape or not mold.is_fit() }

  while stock.count(shape) < wanted {
    at = next_to_cast_ahead(molds, shape) else break
    stock.cast(edit molds[at])
  }
}

// Whether one more piece can be joined from the parts that no earlier order needs.
fn can_join(order: Order, earlier: [Order], stock: Stock) -> Bool {
  order.made < order.quantity
    and Shape.all.all(
      shape => order.product.uses(shape) == 0
        or stock.count(shape) >= demand(earlier, shape) + order.product.uses(shape)
    )
}

// Whether the order is finished, or lacks a part once the earlier orders have had theirs.
pub spec fn is_held_up(order: Order, earlier: [Order], stock: Stock) -> Bool {
  order.made == order.quantity or any shape: Shape {
    order.product.uses(shape) > 0
      and stock.count(shape) - parts_owed(earlier, shape) < order.product.uses(shape)
  }
}

// Whether the stock holds all that the waiting orders need together, of each part that the other
// uses.
pub spec fn has_shared_parts(waiting: [Order], other: Order, stock: Stock) -> Bool {
  every shape: Shape {
    other.product.uses(shape) == 0 or stock.count(shape) >= parts_owed(waiting, shape)
  }
}

// Joins as many of the order's pieces as it can have without holding up an earlier one. The oldest
// castings were poured for the earlier ones, and are left for them.
pub fn fill(edit order: Order, earlier: [Order], edit stock: Stock) {
  claim order == Order { ..old order, made: order.made } and order.made >= old order.made
  claim stock.has_kept_all(old stock)
  claim is_held_up(order, earlier, stock)
  claim order.made == old order.made or has_shared_parts(earlier, order, stock)
  claim every shape: Shape { stock.count(shape) <= old stock.count(shape) }
  claim every shape: Shape {
    stock.count(shape) >= min(old stock.count(shape), parts_owed(earlier, shape))
  }

  // Each piece that's counted is in the stock, and has taken its product's parts.
  claim every shape: Shape {
    stock.count(shape) - order.owes(shape) == old stock.count(shape) - old order.owes(shape)
  }

  claim every id: Int {
    stock.made_for(id) - old stock.made_for(id)
      == if id == order.id { order.made - old order.made } else { 0 }
  }

  claim every piece in stock.pieces {
    (old stock.pieces).has(piece) or (piece.order_id == order.id and piece.is_a(order.product))
  }

  while can_join(order, earlier, stock) {
    stock.join(order.product.parts(), order.id, shape => demand(earlier, shape))
    order.made += 1
  }
}
