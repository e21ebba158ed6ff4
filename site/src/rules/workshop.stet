// The workshop: its molds, racks, cupboards, stock and order book. Its parts have the day's work,
// what selling a mold does to it, and its spares.
import json { Json }
import ./cupboards { Cupboards, most_cupboards }
import ./day/casting
import ./day/drying { places_per_rack, queue_for_racks }
import ./day/workday { is_days_work }
import ./molds { Mold, are_poured_from, pours_today, shapes_of }
import ./orders { Order, Shipment, demand, have_different_ids, parts_owed }
import ./products { Product }
import ./shapes { Shape }
import ./stock { Casting, Stock }

part day/work, selling/removal, spares

// `shapes` lists each shape that there's a mold for, once.
pub type Workshop {
  pub readonly molds: List<Mold>,
  pub readonly shapes: List<Shape>,
  pub readonly racks: Size = 0,
  pub readonly cupboards: Cupboards = Cupboards(),
  pub readonly stock: Stock = Stock(),
  pub readonly orders: List<Order> = [],
}
  // Whatever is on order has matching joints, and a mold for each of its parts.
  claim every order in @orders { order.product.can_be_made(@shapes) }
  // allow(slow-guard): there are only 28 shapes.
  claim every shape in @shapes { @molds.any(mold => mold.shape == shape) }
  // allow(slow-guard): there are only 28 shapes.
  claim every mold in @molds { @shapes.has(mold.shape) }
  // allow(slow-guard): there are only 28 shapes.
  claim every later, shape in @shapes {
    every earlier in 0..later { @shapes[earlier] != shape }
  }
  // The order book is kept by deadline.
  // allow(slow-guard): only a few orders are open at once.
  claim every later, order in @orders {
    every earlier in 0..later { @orders[earlier].due <= order.due }
  }
  // allow(slow-guard): only a few orders are open at once.
  claim have_different_ids(@orders)
  // The stock has the pieces that the orders count as made, each with just its product's parts.
  // allow(slow-guard): only the pieces of open orders are kept.
  claim every order in @orders { @stock.made_for(order.id) == order.made }
  // allow(slow-guard): only the pieces of open orders are kept.
  claim every piece in @stock.pieces {
    any order in @orders { piece.order_id == order.id and piece.is_a(order.product) }
  }

pub Workshop is Json

pub fn Workshop.new(shapes: [Shape]) -> Workshop {
  first_molds = shapes.map(shape => Mold(shape))
  Workshop { molds: first_molds, shapes: shapes_of(first_molds) }
}

pub fn Workshop.copies(self, shape: Shape) -> Int { @molds.count(mold => mold.shape == shape) }

pub fn Workshop.add_mold(edit self, shape: Shape) {
  // Proof aid for Game, whose offers and catalog have to outlast a purchase.
  claim every owned in old @shapes { @shapes.has(owned) }
  claim @shapes.has(shape)

  @molds.push(Mold(shape))
  @shapes = shapes_of(@molds)
  prove every order in @orders { order.product.can_be_made(@shapes) } by {
    products.stays_makeable(order.product, old @shapes, @shapes)
  }
}

pub fn Workshop.remake_mold(edit self, at: Int) { @molds[at].remake() }

pub fn Workshop.remake_worn_molds(edit self) {
  for at in 0..@molds.size {
    if @molds[at].is_worn() { @remake_mold(at) }
  }
}

pub fn Workshop.add_rack(edit self) { @racks += 1 }

pub fn Workshop.add_cupboard(edit self) {
  proved require @cupboards.count < most_cupboards

  @cupboards.add()
}

pub fn Workshop.is_new(self, order: Order) -> Bool {
  order.made == 0 and @orders.all(other => other.id != order.id)
}

// Of two orders that are due on the same day, the one that was taken first goes first.
pub spec fn Workshop.has_taken_on(self, before: Workshop, order: Order) -> Bool {
  @molds == before.molds
    and @racks == before.racks
    and @cupboards == before.cupboards
    and @stock == before.stock
    and any at in 0..=before.orders.size {
      (ahead, behind) = (before.orders[..at], before.orders[at..])
      @orders == ahead + [order] + behind
        and ahead.all(other => other.due <= order.due)
        and behind.all(other => other.due > order.due)
    }
}

pub fn Workshop.take_on(edit self, order: Order) {
  proved require order.product.can_be_made(@shapes) and @is_new(order)
  claim @has_taken_on(old self, order)

  at = @orders.find_where(other => other.due > order.due) else @orders.size
  @orders.insert(at, order)
}

// How many more of this shape have to be cast to fill every order.
pub fn Workshop.to_cast(self, shape: Shape) -> Int {
  max(0, demand(@orders, shape) - @stock.count(shape))
}

// Sends off whatever has been made for an order. Its loose parts stay for the others.
pub fn Workshop.close(edit self, order_id: Int, day: Int) -> Shipment? {
  at = try @orders.find_where(order => order.id == order_id)
  @send_off(at, day)
}

pub spec fn Workshop.has_sent_off(self, before: Workshop, at: Int, shipment: Shipment) -> Bool {
  @molds == before.molds
    and @racks == before.racks
    and @cupboards == before.cupboards
    and @stock.loose == before.stock.loose
    and before.orders.get(at) == shipment.order
    and @orders == before.orders.without(at)
    and shipment.is_as_ordered()
    and workday.accounts_for_castings(before.stock, @stock, [shipment])
}

fn Workshop.send_off(edit self, at: Int, day: Int) -> Shipment {
  claim @has_sent_off(old self, at, result) and result.day == day

  order = @orders.remove(at)
  scarcest = @stock.scarcest(order.product)
  Shipment { order, day, pieces: @stock.ship(order.id), scarcest }
}
