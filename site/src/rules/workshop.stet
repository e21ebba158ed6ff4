// The workshop: its molds, racks, cupboards, stock and order book, and what it does in a day.
import json { Json }
import ./cupboards { Cupboards, most_cupboards }
import ./day/casting
import ./day/drying { places_per_rack, queue_for_racks }
import ./day/workday { is_days_work }
import ./molds { Mold, are_poured_from, pours_today, shapes_of }
import ./orders { Order, Shipment, demand, have_different_ids, parts_owed }
import ./products { Product }
import ./shapes { Shape }
import ./stock { Casting, Stock }

part day/work

// `shapes` lists each shape that there's a mold for, once.
pub type Workshop {
  pub readonly molds: List<Mold>,
  pub readonly shapes: List<Shape>,
  pub readonly racks: Size = 0,
  pub readonly cupboards: Cupboards = Cupboards(),
  pub readonly stock: Stock = Stock(),
  pub readonly orders: List<Order> = [],
}
  // Whatever is on order has matching joints, and a mold for each of its parts.
  claim every order in @orders { order.product.can_be_made(@shapes) }
  // allow(slow-guard): there are only 28 shapes.
  claim every shape in @shapes { @molds.any(mold => mold.shape == shape) }
  // allow(slow-guard): there are only 28 shapes.
  claim every mold in @molds { @shapes.has(mold.shape) }
  // allow(slow-guard): there are only 28 shapes.
  claim every later, shape in @shapes {
    every earlier in 0..later { @shapes[earlier] != shape }
  }
  // The order book is kept by deadline.
  // allow(slow-guard): only a few orders are open at once.
  claim every later, order in @orders {
    every earlier in 0..later { @orders[earlier].due <= order.due }
  }
  // allow(slow-guard): only a few orders are open at once.
  claim have_different_ids(@orders)
  // The stock has the pieces that the orders count as made, each with just its product's parts.
  // allow(slow-guard): only the pieces of open orders are kept.
  claim every order in @orders { @stock.made_for(order.id) == order.made }
  // allow(slow-guard): only the pieces of open orders are kept.
  claim every piece in @stock.pieces {
    any order in @orders { piece.order_id == order.id and piece.is_a(order.product) }
  }

pub Workshop is Json

pub fn Workshop.new(shapes: [Shape]) -> Workshop {
  first_molds = shapes.map(shape => Mold(shape))
  Workshop { molds: first_molds, shapes: shapes_of(first_molds) }
}

pub fn Workshop.copies(self, shape: Shape) -> Int { @molds.count(mold => mold.shape == shape) }

pub fn Workshop.add_mold(edit self, shape: Shape) {
  claim every owned in old @shapes { @shapes.has(owned) }
  claim @shapes.has(shape)

  @molds.push(Mold(shape))
  @shapes = shapes_of(@molds)
  prove every order in @orders { order.product.can_be_made(@shapes) } by {
    products.stays_makeable(order.product, old @shapes, @shapes)
  }
}

pub spec fn Workshop.is_only_mold(self, at: Int) -> Bool {
  only = @molds.get(at) else return false
  every other, mold in @molds { other == at or mold.shape != only.shape }
}

// Whether the product has a part that only this mold casts.
pub spec fn Workshop.is_needed_for(self, at: Int, product: Product) -> Bool {
  @is_only_mold(at) and product.uses(@molds[at].shape) > 0
}

// The shapes that there would still be a mold for, without this one.
pub fn Workshop.shapes_without(self, at: Int) -> List<Shape> {
  claim every shape: Shape {
    result.has(shape)
      == (@shapes.has(shape) and not (shape == @molds[at].shape and @is_only_mold(at)))
  }

  claim every product: Product {
    product.can_be_made(result)
      == (product.can_be_made(@shapes) and not @is_needed_for(at, product))
  }

  shapes_of(@molds[..at] + @molds[at + 1..])
}

// The open orders that couldn't be made without this mold.
pub fn Workshop.orders_relying_on(self, at: Int) -> List<Order> {
  claim result == @orders.filter(order => @is_needed_for(at, order.product))

  left = @shapes_without(at)
  @orders.filter(order => not order.product.can_be_made(left))
}

// Just that mold has gone, and its shape's level if it was the last. Every casting stays.
pub spec fn Workshop.has_removed_mold(self, before: Workshop, at: Int) -> Bool {
  identical(self, Workshop { ..before, molds: @molds, shapes: @shapes, cupboards: @cupboards })
    and @molds == before.molds.without(at)
    and @cupboards.count == before.cupboards.count
    and every shape: Shape {
      is_gone = shape == before.molds[at].shape and before.is_only_mold(at)
      @cupboards.level(shape) == if is_gone { 0 } else { before.cupboards.level(shape) }
    }
}

pub fn Workshop.remove_mold(edit self, at: Int) {
  proved require 0 <= at < @molds.size and @orders_relying_on(at).is_empty()
  claim @has_removed_mold(old self, at)

  @shapes = @shapes_without(at)
  shape = @molds.remove(at).shape
  if not @shapes.has(shape) { @cupboards.set_level(shape, 0) }
}

pub fn Workshop.remake_mold(edit self, at: Int) { @molds[at].remake() }

pub fn Workshop.remake_worn_molds(edit self) {
  for at in 0..@molds.size {
    if @molds[at].is_worn() { @remake_mold(at) }
  }
}

pub fn Workshop.add_rack(edit self) { @racks += 1 }

pub fn Workshop.add_cupboard(edit self) {
  proved require @cupboards.count < most_cupboards

  @cupboards.add()
}

// A level that can be had changes just that level, and any other changes nothing.
pub spec fn Workshop.has_set_level(self, before: Workshop, shape: Shape, level: Int) -> Bool {
  was = before.cupboards
  others = was.places_taken() - was.level(shape)
  if not before.shapes.has(shape) or level < 0 or others + level > 24 * was.count {
    return identical(self, before)
  }

  identical(self, Workshop { ..before, cupboards: @cupboards })
    and @cupboards.count == was.count
    and every it: Shape {
      @cupboards.level(it) == if it == shape { level } else { was.level(it) }
    }
}

pub fn Workshop.set_level(edit self, shape: Shape, level: Int) {
  claim @has_set_level(old self, shape, level)

  if @shapes.has(shape) { @cupboards.set_level(shape, level) }
}

pub fn Workshop.is_new(self, order: Order) -> Bool {
  order.made == 0 and @orders.all(other => other.id != order.id)
}

// Of two orders that are due on the same day, the one that was taken first goes first.
pub spec fn Workshop.has_taken_on(self, before: Workshop, order: Order) -> Bool {
  @molds == before.molds
    and @racks == before.racks
    and @cupboards == before.cupboards
    and @stock == before.stock
    and any at in 0..=before.orders.size {
      (ahead, behind) = (before.orders[..at], before.orders[at..])
      @orders == ahead + [order] + behind
        and ahead.all(other => other.due <= order.due)
        and behind.all(other => other.due > order.due)
    }
}

pub fn Workshop.take_on(edit self, order: Order) {
  proved require order.product.can_be_made(@shapes) and @is_new(order)
  claim @has_taken_on(old self, order)

  at = @orders.find_where(other => other.due > order.due) else @orders.size
  @orders.insert(at, order)
}

// How many more of this shape have to be cast to fill every order.
pub fn Workshop.to_cast(self, shape: Shape) -> Int {
  max(0, demand(@orders, shape) - @stock.count(shape))
}

// The newest loose castings of this shape, beyond all that the open orders still need.
pub fn Workshop.spares(self, shape: Shape) -> List<Casting> {
  claim result.size == workday.spare_count(self, shape)

  loose = @stock.loose.filter(casting => casting.shape == shape)
  loose[min(loose.size, demand(@orders, shape))..]
}

pub fn Workshop.is_too_worn_to_cast_ahead(self, shape: Shape) -> Bool {
  @molds.all(mold => mold.shape != shape or mold.is_worn())
    and @spares(shape).size < @cupboards.level(shape)
}

pub fn Workshop.worn_spares(self, shape: Shape) -> List<Casting> {
  @spares(shape).filter(casting => casting.grade != :crisp)
}

// Just the soft and blurred spares of this shape have gone, for good. The oldest castings, which
// are those that the open orders still need, are all there, whatever their grade.
pub spec fn Workshop.has_thrown_out(self, before: Workshop, shape: Shape) -> Bool {
  loose = before.stock.loose.filter(casting => casting.shape == shape)
  needed = min(loose.size, parts_owed(before.orders, shape))
  identical(self, Workshop { ..before, stock: @stock })
    and @stock.pieces == before.stock.pieces
    and @stock.cast_count == before.stock.cast_count
    and @stock.loose == before.stock.loose.filter(
      casting => casting.grade == :crisp or not loose[needed..].has(casting)
    )
    and every casting in loose[..needed] { @stock.loose.has(casting) }
    and every casting in before.stock.loose {
      @stock.loose.has(casting) or @stock.is_gone(casting.serial)
    }
    and every serial: Int {
      if before.stock.is_gone(serial) { @stock.is_gone(serial) }
    }
}

pub fn Workshop.throw_out_worn_spares(edit self, shape: Shape) {
  claim @has_thrown_out(old self, shape)

  worn = @worn_spares(shape)
  spec loose = @stock.loose.filter(casting => casting.shape == shape)
  spec needed = min(loose.size, parts_owed(@orders, shape))
  prove every casting: Casting {
    worn.has(casting) == (casting.grade != :crisp and loose[needed..].has(casting))
  }

  prove loose.all_distinct(casting => casting.serial)

  // So none of the oldest castings, which the orders need, is thrown out.
  prove every casting in loose[..needed] { @stock.loose.has(casting) and not worn.has(casting) }
  @stock.throw_out(worn)
}

// Sends off whatever has been made for an order. Its loose parts stay for the others.
pub fn Workshop.close(edit self, order_id: Int, day: Int) -> Shipment? {
  at = try @orders.find_where(order => order.id == order_id)
  @send_off(at, day)
}

pub spec fn Workshop.has_sent_off(self, before: Workshop, at: Int, shipment: Shipment) -> Bool {
  @molds == before.molds
    and @racks == before.racks
    and @cupboards == before.cupboards
    and @stock.loose == before.stock.loose
    and before.orders.get(at) == shipment.order
    and @orders == before.orders.without(at)
    and shipment.is_as_ordered()
    and workday.accounts_for_castings(before.stock, @stock, [shipment])
}

fn Workshop.send_off(edit self, at: Int, day: Int) -> Shipment {
  claim @has_sent_off(old self, at, result) and result.day == day

  order = @orders.remove(at)
  scarcest = @stock.scarcest(order.product)
  Shipment { order, day, pieces: @stock.ship(order.id), scarcest }
}
