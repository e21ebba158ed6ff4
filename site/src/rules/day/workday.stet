// What a day's work has to do, said by comparing the workshop on one evening and the next.
// Workshop.work and Game.play are proved to do it.
import ../molds { Mold, are_cast_ahead_from, pours_today }
import ../orders { Order, Shipment, parts_owed }
import ../shapes { Shape }
import ../stock { Stock, times_joined }
import ../workshop { Workshop }
import ./casting { has_shared_parts, is_held_up }
import ./drying { are_wanted_equally, is_wanted_as_soon }

part proofs/workday

// `served` is the workshop once the orders have shipped, and before anything is cast ahead.
pub spec fn is_days_work(before: Workshop, after: Workshop, shipped: [Shipment], day: Int) -> Bool {
  keeps_house_rules(before, after, shipped) and any served: Workshop {
    works_on_orders(before, served, shipped, day)
      and casts_ahead(served, after)
      and takes_no_needed_mold(served, after.molds)
  }
}

// These hold both before the spares are cast and at the end of the day.
pub spec fn keeps_house_rules(before: Workshop, after: Workshop, shipped: [Shipment]) -> Bool {
  after.racks == before.racks
    and after.cupboards == before.cupboards
    and cares_for_molds(before, after.molds)
    and accounts_for_castings(before.stock, after.stock, shipped)
    and joins_all_it_can(after.orders, after.stock)
    and sends_all_it_can(shipped, after.stock)
}

// `worked` is the order book with the day's pieces counted, including the orders that were shipped.
pub spec fn works_on_orders(
  before: Workshop,
  after: Workshop,
  shipped: [Shipment],
  day: Int,
) -> Bool {
  keeps_house_rules(before, after, shipped)
    and casts_what_is_wanted(before, after.molds)
    and any worked: List<Order> {
      only_adds_pieces(before.orders, worked)
        and accounts_for_parts(before, worked, after)
        and fills_by_deadline(before.orders, worked, after.stock, day)
        and serves_due_orders_first(before.orders, worked, after.stock, day)
        and ships_what_is_ready(worked, after.orders, shipped, day)
    }
}

// Casting ahead only adds crisp castings, as the newest, from molds that are dry and crisp. Each
// shape is poured until its spares reach its level or it has no such mold, and no further.
pub spec fn casts_ahead(before: Workshop, after: Workshop) -> Bool {
  after.orders == before.orders
    and after.stock.has_gained_crisp(before.stock)
    and are_cast_ahead_from(after.molds, before.molds)
    and every shape: Shape {
      after.stock.count(shape) - before.stock.count(shape)
        == pours_today(after.molds, shape) - pours_today(before.molds, shape)
    }
    and every shape: Shape {
      after.stock.count(shape) == before.stock.count(shape)
        or spare_count(after, shape) <= before.cupboards.level(shape)
    }
    and every mold in after.molds {
      spare_count(after, mold.shape) >= before.cupboards.level(mold.shape) or not mold.is_fit()
    }
}

pub spec fn spare_count(workshop: Workshop, shape: Shape) -> Int {
  max(0, workshop.stock.count(shape) - parts_owed(workshop.orders, shape))
}

// No mold is wetted or worn for a spare while an open order is short of its part.
pub spec fn takes_no_needed_mold(before: Workshop, molds: [Mold]) -> Bool {
  molds.size == before.molds.size and every at, mold in before.molds {
    before.stock.count(mold.shape) >= parts_owed(before.orders, mold.shape) or molds[at] == mold
  }
}

// The racks hold two molds each. A mold that the bench wouldn't dry is left out only if they're
// full of ones that the line of orders wants as soon, and never for a drier one that's wanted
// equally.
pub spec fn racks_by_deadline(workshop: Workshop, racked: [Int]) -> Bool {
  racked.size <= 2 * workshop.racks
    and racked.all_distinct(at => at)
    and racked.all(at => 0 <= at < workshop.molds.size and workshop.molds[at].water > 2)
    and every at, mold in workshop.molds {
      if mold.water > 2 and not racked.has(at) {
        racked.size == 2 * workshop.racks and every chosen in racked {
          rival = workshop.molds[chosen]
          is_wanted_as_soon(rival, mold, workshop.orders, workshop.stock)
            and if are_wanted_equally(
              rival, mold, workshop.molds, workshop.orders, workshop.stock,
            ) {
              rival.water >= mold.water
            }
        }
      }
    }
}

// Each mold dries overnight. Then each casting dampens and wears it, and none is made once it's
// wet.
pub spec fn cares_for_molds(before: Workshop, molds: [Mold]) -> Bool {
  molds.size == before.molds.size and any racked: List<Int> {
    racks_by_deadline(before, racked)
      and every at, mold in molds { mold.is_poured_from(before.molds[at].dried(racked.has(at))) }
  }
}

pub spec fn only_adds_pieces(orders: [Order], worked: [Order]) -> Bool {
  worked.size == orders.size and every at, order in worked {
    order.made >= orders[at].made and Order { ..order, made: orders[at].made } == orders[at]
  }
}

// Each part that was loose or was poured today is either loose now, or in one of the day's pieces.
pub spec fn accounts_for_parts(before: Workshop, worked: [Order], after: Workshop) -> Bool {
  every shape: Shape {
    before.stock.count(shape) + pours_today(after.molds, shape)
      == after.stock.count(shape) + parts_owed(before.orders, shape) - parts_owed(worked, shape)
  }
}

// Each casting that was in the stock or was made today is in the stock or in a shipment, once, and
// no other is. So one that was shipped or thrown out never comes back. No piece is taken apart.
pub spec fn accounts_for_castings(before: Stock, after: Stock, shipped: [Shipment]) -> Bool {
  after.cast_count >= before.cast_count
    and before.pieces.all(
      piece => after.pieces.has(piece) or shipped.any(it => it.pieces.has(piece))
    )
    and every serial: Int {
      after.balance(serial) + shipped.sum(it => times_joined(it.pieces, serial))
        == before.balance(serial)
    }
}

// No two buyers are sent the same casting, whether on one day or on different ones, and none is
// sent one that was thrown out.
pub proof fn nothing_is_sent_twice(before: Stock, after: Stock, shipped: [Shipment], serial: Int) {
  require accounts_for_castings(before, after, shipped)

  spec times_sent = shipped.sum(it => times_joined(it.pieces, serial))
  claim times_sent <= 1
  claim if before.is_gone(serial) { times_sent == 0 }
  claim after.is_gone(serial) == (before.is_gone(serial) or times_sent == 1)

  stock.holds_once_at_most(before, serial)
  stock.holds_once_at_most(after, serial)
}

// For the orders, a shape is cast until they have enough or all of its molds are wet, and no
// further.
pub spec fn casts_what_is_wanted(before: Workshop, molds: [Mold]) -> Bool {
  every mold in molds {
    wanted = max(0, parts_owed(before.orders, mold.shape) - before.stock.count(mold.shape))
    poured = pours_today(molds, mold.shape)
    poured == wanted or (poured < wanted and mold.is_wet())
  }
}

// If an order got a piece, enough of those parts are left for all the orders that are still waiting
// ahead of it, together. The line is in order of deadline, as Workshop claims.
pub spec fn fills_by_deadline(orders: [Order], worked: [Order], stock: Stock, day: Int) -> Bool {
  worked.size == orders.size and every at, order in worked {
    if order.made > orders[at].made {
      has_shared_parts(still_waiting(worked[..at], day), order, stock)
    }
  }
}

spec fn still_waiting(worked: [Order], day: Int) -> [Order] {
  worked.filter(order => order.made < order.quantity and order.due > day)
}

// An order that's due is finished, or couldn't have had another piece even with all the parts that
// went to those behind it.
pub spec fn serves_due_orders_first(
  orders: [Order],
  worked: [Order],
  stock: Stock,
  day: Int,
) -> Bool {
  worked.size == orders.size and every at, order in worked {
    order.due > day or order.made == order.quantity or any shape: Shape {
      taken_behind = parts_owed(orders[at + 1..], shape) - parts_owed(worked[at + 1..], shape)
      stock.count(shape) + taken_behind < order.product.uses(shape)
    }
  }
}

// No piece of an open order is left unmade while there are parts to spare for it.
pub spec fn joins_all_it_can(kept: [Order], stock: Stock) -> Bool {
  every at, order in kept { is_held_up(order, kept[..at], stock) }
}

// No order goes out short while the parts for another of its pieces are left on the shelf.
pub spec fn sends_all_it_can(shipped: [Shipment], stock: Stock) -> Bool {
  every shipment in shipped {
    shipment.pieces.size == shipment.order.quantity
      or any shape: Shape { stock.count(shape) < shipment.order.product.uses(shape) }
  }
}

// Just the orders that are finished or due go out, each with its own pieces.
pub spec fn ships_what_is_ready(
  worked: [Order],
  kept: [Order],
  shipped: [Shipment],
  day: Int,
) -> Bool {
  kept == still_waiting(worked, day)
    and shipped.map(it => it.order)
      == worked.filter(order => order.made == order.quantity or order.due <= day)
    and every shipment in shipped { shipment.day == day and shipment.is_as_ordered() }
}
