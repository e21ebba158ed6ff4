// Which molds spend the night in the drying racks.
import ./molds { Mold, drops_dried_on_bench, drops_per_casting }
import ./orders { Order, demand }
import ./stock { Stock }

pub const places_per_rack = 2

// The positions of the molds that a rack would help, starting with the one that needs it most.
pub fn queue_for_racks(molds: [Mold], orders: [Order], stock: Stock) -> List<Int> {
  var queue = List<Int>()
  for at, mold in molds {
    if mold.water > drops_dried_on_bench { queue.push(at) }
  }

  queue.sort_by(at => urgency(molds[at], molds, orders, stock))
  queue
}

// Sorts first by the earliest order that's waiting for this mold, and then by how much water
// each copy has to soak up for that order, since the thirstiest shape is the one that holds it up.
fn urgency(mold: Mold, molds: [Mold], orders: [Order], stock: Stock) -> (Int, Int, Int) {
  copies = molds.count(other => other.shape == mold.shape)
  for at in 0..orders.size {
    short = demand(orders[..at + 1], mold.shape) - stock.count(mold.shape)
    if short > 0 {
      return (at, -(short * drops_per_casting(mold.shape) / copies), -mold.water)
    }
  }

  (orders.size, 0, -mold.water)
}
