// Which molds spend the night in the drying racks.
//
// Proof aid for workday.racks_by_deadline: every claim in this file.
import ../molds { Mold, drops_dried_on_bench, drops_per_casting }
import ../orders { Order, demand, parts_owed }
import ../shapes { Shape }
import ../stock { Stock }

pub const places_per_rack = 2

// Whether, going down the line, an order is short of this mold's part as soon as one is of the
// other's.
pub spec fn is_wanted_as_soon(mold: Mold, other: Mold, orders: [Order], stock: Stock) -> Bool {
  every front in 1..=orders.size {
    if parts_owed(orders[..front], other.shape) > stock.count(other.shape) {
      parts_owed(orders[..front], mold.shape) > stock.count(mold.shape)
    }
  }
}

// The drops that each copy of this shape has to soak up to finish these orders, rounded down.
spec fn thirst(shape: Shape, molds: [Mold], orders: [Order], stock: Stock) -> Int {
  short = max(0, parts_owed(orders, shape) - stock.count(shape))
  short * drops_per_casting(shape) / max(1, molds.count(mold => mold.shape == shape))
}

// Whether the order at this place is the first in the line to be short of this shape. The place
// after the last order stands for none.
spec fn is_first_wanted_at(at: Int, shape: Shape, orders: [Order], stock: Stock) -> Bool {
  0 <= at <= orders.size
    and parts_owed(orders[..at], shape) <= stock.count(shape)
    and (at == orders.size or parts_owed(orders[..at + 1], shape) > stock.count(shape))
}

// Whether no order is short of either mold's part, or the first that is needs as much of both.
pub spec fn are_wanted_equally(
  mold: Mold,
  other: Mold,
  molds: [Mold],
  orders: [Order],
  stock: Stock,
) -> Bool {
  every at in 0..=orders.size {
    if is_first_wanted_at(at, mold.shape, orders, stock) {
      is_first_wanted_at(at, other.shape, orders, stock)
        and (at == orders.size
          or thirst(mold.shape, molds, orders[..at + 1], stock)
            == thirst(other.shape, molds, orders[..at + 1], stock))
    }
  }
}

// The positions of the molds that a rack would help, starting with the one that needs it most.
pub fn queue_for_racks(molds: [Mold], orders: [Order], stock: Stock) -> List<Int> {
  claim every at: Int {
    result.has(at) == (0 <= at < molds.size and molds[at].water > 2)
  }

  claim result.all_distinct(at => at)
  claim every later in 0..result.size {
    every earlier in 0..later {
      is_wanted_as_soon(molds[result[earlier]], molds[result[later]], orders, stock)
    }
  }

  // Of molds that are wanted equally, the wettest goes first.
  claim every later in 0..result.size {
    every earlier in 0..later {
      (first, second) = (molds[result[earlier]], molds[result[later]])
      if are_wanted_equally(first, second, molds, orders, stock) { first.water >= second.water }
    }
  }

  var queue = List<Int>()
  for at, mold in molds {
    if mold.water > drops_dried_on_bench { queue.push(at) }
  }

  queue.sort_by(at => urgency(molds[at], molds, orders, stock))
  queue
}

// Sorts first by the earliest order that's waiting for this mold, and then by how much water
// each copy has to soak up for that order, since the thirstiest shape is the one that holds it up.
// Last comes the water that it holds.
fn urgency(mold: Mold, molds: [Mold], orders: [Order], stock: Stock) -> (Int, Int, Int) {
  claim 0 <= result.0 <= orders.size
  claim every front in 1..=orders.size {
    (front > result.0) == (parts_owed(orders[..front], mold.shape) > stock.count(mold.shape))
  }

  claim is_first_wanted_at(result.0, mold.shape, orders, stock)
  claim result.1
    == if result.0 < orders.size {
      -thirst(mold.shape, molds, orders[..result.0 + 1], stock)
    } else {
      0
    }

  claim result.2 == -mold.water

  copies = molds.count(other => other.shape == mold.shape)
  for at in 0..orders.size {
    short = demand(orders[..at + 1], mold.shape) - stock.count(mold.shape)
    if short > 0 {
      return (at, -(short * drops_per_casting(mold.shape) / copies), -mold.water)
    }
  }

  (orders.size, 0, -mold.water)
}
