// Selling a mold: when it's refused, what it pays, and what it would do to the offers and orders.
part of game

// Why a mold can't be sold.
pub type Obstacle = empties_catalog | needed_for(List<Order>)

// An empty catalog is named first, since waiting for the orders wouldn't mend that.
pub fn Game.obstacle_to_selling(self, at: Int) -> Obstacle? {
  require 0 <= at < @workshop.molds.size
  claim (result is none) == @may_sell(at)

  shape = @workshop.molds[at].shape
  prove (@workshop.copies(shape) > 1) == not @workshop.is_only_mold(at)
  if @workshop.copies(shape) > 1 { return none }

  left = products.catalog(@workshop.shapes_without(at))
  prove every product: Product { @can_offer(product) == product.can_be_made(@workshop.shapes) } by {
    products.nothing_else_is_needed(product, @workshop.shapes)
  }

  if left.is_empty() { return :empties_catalog }

  // The first product that's left shows that one does without this shape.
  prove left.has(left[0]) and @can_offer(left[0]) and left[0].uses(shape) == 0

  waiting = @workshop.orders_relying_on(at)
  if waiting.is_empty() { none } else { :needed_for(waiting) }
}

// Only a shape's last mold is ever refused: if an open order uses it, or every product does.
spec fn Game.may_sell(self, at: Int) -> Bool {
  if not (0 <= at < @workshop.molds.size) { return false }
  if not @workshop.is_only_mold(at) { return true }
  shape = @workshop.molds[at].shape
  @workshop.orders.all(order => order.product.uses(shape) == 0)
    and any product: Product { @can_offer(product) and product.uses(shape) == 0 }
}

pub fn Game.can_sell(self, at: Int) -> Bool {
  claim result == @may_sell(at)

  // Proof aid for calling Workshop.remove_mold.
  claim if result {
    @workshop.orders.all(order => not @workshop.is_needed_for(at, order.product))
  }

  0 <= at < @workshop.molds.size and @obstacle_to_selling(at) is none
}

// The offers that selling this mold would withdraw.
pub fn Game.offers_relying_on(self, at: Int) -> List<Order> {
  claim result == @offers.filter(offer => @workshop.is_needed_for(at, offer.product))

  left = @workshop.shapes_without(at)
  @offers.filter(offer => not offer.product.can_be_made(left))
}

// A sale pays the mold's price and takes just that mold and the offers that need it, or else
// changes nothing.
spec fn Game.has_sold(self, before: Game, at: Int) -> Bool {
  if not before.may_sell(at) { return identical(self, before) }
  identical(self, Game { ..before, money: @money, workshop: @workshop, offers: @offers })
    and @money == before.money + before.workshop.molds[at].resale_price()
    and @workshop.has_removed_mold(before.workshop, at)
    and @offers
      == before.offers.filter(offer => not before.workshop.is_needed_for(at, offer.product))
}

fn Game.sell(edit self, at: Int) {
  claim @has_sold(old self, at)

  // Selling and buying back never makes money.
  claim if old @can_sell(at) {
    @cost(:mold((old @workshop).molds[at].shape)) is some(cost) and 0 < @money - old @money < cost
  }

  if not @can_sell(at) { return }
  left = @workshop.shapes_without(at)
  prove @offers.all_distinct(offer => offer.id)
  @offers.retain(offer => offer.product.can_be_made(left))
  prove @offers.all_distinct(offer => offer.id)
  prove have_different_ids(@offers)
  @money += @workshop.molds[at].resale_price()
  @workshop.remove_mold(at)
}

// How the open orders would end after just this sale. It's none if no order is open, or the mold
// can't be sold.
pub fn Game.forecast_selling(self, at: Int) -> List<Shipment>? {
  if @workshop.orders.is_empty() or not @can_sell(at) { return none }

  var smaller = copy @workshop
  smaller.remove_mold(at)
  forecast.shipments(smaller, @day)
}
