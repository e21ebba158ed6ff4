// The workshop's side of a sale: what relies on a mold, and what goes with it.
part of workshop

pub spec fn Workshop.is_only_mold(self, at: Int) -> Bool {
  only = @molds.get(at) else return false
  every other, mold in @molds { other == at or mold.shape != only.shape }
}

// Whether the product has a part that only this mold casts.
pub spec fn Workshop.is_needed_for(self, at: Int, product: Product) -> Bool {
  @is_only_mold(at) and product.uses(@molds[at].shape) > 0
}

// The shapes that there would still be a mold for, without this one.
pub fn Workshop.shapes_without(self, at: Int) -> List<Shape> {
  // Proof aid for the rules of a sale, which go by is_only_mold and is_needed_for.
  claim every shape: Shape {
    result.has(shape)
      == (@shapes.has(shape) and not (shape == @molds[at].shape and @is_only_mold(at)))
  }

  claim every product: Product {
    product.can_be_made(result)
      == (product.can_be_made(@shapes) and not @is_needed_for(at, product))
  }

  shapes_of(@molds[..at] + @molds[at + 1..])
}

// The open orders that couldn't be made without this mold.
pub fn Workshop.orders_relying_on(self, at: Int) -> List<Order> {
  claim result == @orders.filter(order => @is_needed_for(at, order.product))

  left = @shapes_without(at)
  @orders.filter(order => not order.product.can_be_made(left))
}

// Just that mold has gone, and its shape's level if it was the last. Every casting stays.
pub spec fn Workshop.has_removed_mold(self, before: Workshop, at: Int) -> Bool {
  identical(self, Workshop { ..before, molds: @molds, shapes: @shapes, cupboards: @cupboards })
    and @molds == before.molds.without(at)
    and @cupboards.count == before.cupboards.count
    and every shape: Shape {
      is_gone = shape == before.molds[at].shape and before.is_only_mold(at)
      @cupboards.level(shape) == if is_gone { 0 } else { before.cupboards.level(shape) }
    }
}

pub fn Workshop.remove_mold(edit self, at: Int) {
  proved require 0 <= at < @molds.size and @orders_relying_on(at).is_empty()
  claim @has_removed_mold(old self, at)

  @shapes = @shapes_without(at)
  shape = @molds.remove(at).shape
  if not @shapes.has(shape) { @cupboards.set_level(shape, 0) }
}
