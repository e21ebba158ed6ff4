// A whole game: the workshop, its money and its name, and the moves that a player can make.
import json { Json }
import ./cupboards { most_cupboards }
import ./day/workday { is_days_work }
import ./forecast { Prospect }
import ./ledger { LedgerLine }
import ./market
import ./molds { Mold }
import ./orders { Order, Shipment, have_different_ids }
import ./products { Product, has_no_repeats }
import ./ranks { Rank }
import ./shapes { Shape }
import ./workshop { Workshop }

const first_molds: List<Shape> = [:melon, :ring, :swan, :button, :ear]
const first_money = 130
pub const most_racks = 8
pub const ledger_length = 100

pub type Purchase = mold(Shape) | remake(at: Int) | remake_worn | rack | cupboard

// Why a mold can't be sold.
pub type Obstacle = empties_catalog | needed_for(List<Order>)

pub type Move =
  | accept(order_id: Int)
  | give_up(order_id: Int)
  | buy(Purchase)
  | sell(at: Int)
  | set_level(shape: Shape, level: Int)
  | throw_out(Shape)
  | next_day

// The player acts in the evening, so `day` is the day whose work has just been done.
pub type Game {
  pub readonly seed: Int,
  pub readonly day: Int = 1,
  pub readonly money: Int = first_money,
  pub readonly renown: Int = 0,
  pub readonly rank: Rank = :shed,
  pub readonly promoted_on: Int = 1,
  pub readonly workshop: Workshop,
  pub readonly offers: List<Order> = [],
  pub readonly shipped_today: List<Shipment> = [],
  pub readonly ledger: List<LedgerLine> = [],
}
  // Whatever is offered has matching joints, and a mold for each of its parts.
  claim every offer in @offers { offer.product.can_be_made(@workshop.shapes) }
  claim @money >= 0 and @renown >= 0 and @day >= 1
  // No two orders ever share an id, so none can be sent another's pieces.
  // allow(slow-guard): there are at most four offers.
  claim have_different_ids(@offers) and every offer in @offers { @workshop.is_new(offer) }
  // Nothing stays open past its deadline.
  claim every offer in @offers { market.day_offered(offer) <= @day < offer.due }
  claim every order in @workshop.orders { market.day_offered(order) <= @day < order.due }

pub Game is Json

pub fn Game.new(seed: Int) -> Game {
  var game = Game { seed, workshop: Workshop(first_molds) }
  game.receive_buyers()
  game
}

pub fn Game.catalog(self) -> List<Product> {
  // It has just the products whose joints match and whose molds you own, once each.
  claim every product: Product { result.has(product) == @can_offer(product) }
  claim has_no_repeats(result)

  products.catalog(@workshop.shapes)
}

spec fn Game.can_offer(self, product: Product) -> Bool {
  product.has_matching_joints() and every part in product.parts() {
    any mold in @workshop.molds { mold.shape == part }
  }
}

pub fn Game.fashion(self, weeks_ahead: Int = 0) -> Shape {
  market.fashion(@seed, market.week_of(@day) + weeks_ahead)
}

pub fn Game.prospect(self, order_id: Int) -> Prospect? {
  offer = try @offers.first_where(it => it.id == order_id)
  forecast.prospect(@workshop, offer, @day)
}

// A move that isn't possible does nothing, since it may come from a second click or an old tab.
pub fn Game.play(edit self, move: Move) {
  claim match move {
    :accept(order_id) => @has_accepted(old self, order_id)
    :give_up(order_id) => @has_given_up(old self, order_id)
    :buy(purchase) => @has_bought(old self, purchase)
    :sell(at) => @has_sold(old self, at)
    :set_level(shape, level) =>
      @has_kept_books(old self) and @workshop.has_set_level(old @workshop, shape, level)
    :throw_out(shape) =>
      @has_kept_books(old self) and @workshop.has_thrown_out(old @workshop, shape)
    :next_day => @has_passed_a_day(old self)
  }

  // A purchase leaves the orders with just the forecast that was given for it.
  claim if move is :buy(purchase) and old @can_buy(purchase) {
    if old @forecast_buying(purchase) is some(told) { told == forecast.shipments(@workshop, @day) }
  }

  // So does a sale.
  claim if move is :sell(at) {
    if old @forecast_selling(at) is some(told) { told == forecast.shipments(@workshop, @day) }
  }

  // So does giving up an order, for the others.
  claim if move is :give_up(order_id) {
    if old @forecast_giving_up(order_id) is some(told) {
      told == forecast.shipments(@workshop, @day)
    }
  }

  // No move puts you out of business.
  claim every product: Product {
    if old @can_offer(product) {
      any left: Product { @can_offer(left) }
    }
  }

  match move {
    :accept(order_id) => @accept(order_id)
    :give_up(order_id) => @give_up(order_id)
    :buy(purchase) => @buy(purchase)
    :sell(at) => @sell(at)
    :set_level(shape, level) => @workshop.set_level(shape, level)
    :throw_out(shape) => @workshop.throw_out_worn_spares(shape)
    :next_day => @next_day()
  }
}

// Whether nothing has changed outside the workshop.
spec fn Game.has_kept_books(self, before: Game) -> Bool {
  identical(self, Game { ..before, workshop: @workshop })
}

spec fn Game.has_accepted(self, before: Game, order_id: Int) -> Bool {
  offer = before.offers.first_where(it => it.id == order_id) else return self == before
  @day == before.day and @money == before.money and @workshop.has_taken_on(before.workshop, offer)
}

fn Game.accept(edit self, order_id: Int) {
  claim @has_accepted(old self, order_id)

  at = @offers.find_where(offer => offer.id == order_id) else return
  @workshop.take_on(@offers.remove(at))
}

spec fn Game.has_given_up(self, before: Game, order_id: Int) -> Bool {
  at = before.workshop.orders.find_where(it => it.id == order_id) else return self == before
  shipment = @shipped_today.last() else return false
  @day == before.day
    and @money == before.money + shipment.earnings()
    and @shipped_today == before.shipped_today + [shipment]
    and @workshop.has_sent_off(before.workshop, at, shipment)
}

fn Game.give_up(edit self, order_id: Int) {
  claim @has_given_up(old self, order_id)

  if @workshop.close(order_id, @day) is some(shipment) { @settle(shipment) }
}

// How the other orders would end after giving up just this one. It's none if no other is open.
pub fn Game.forecast_giving_up(self, order_id: Int) -> List<Shipment>? {
  var rest = copy @workshop
  _ = rest.close(order_id, @day)
  if rest.orders.is_empty() { none } else { forecast.shipments(rest, @day) }
}

// This is none if the thing isn't for sale. The first mold of a shape pays for its model, so
// copies and remakes cost less.
pub fn Game.cost(self, purchase: Purchase) -> Int? {
  match purchase {
    :mold(shape) => if @workshop.copies(shape) == 0 { shape.price } else { shape.price / 2 }
    :remake(at) => {
      mold = try @workshop.molds.get(at)
      if mold.wear > 0 { remake_price(mold) } else { none }
    }
    :remake_worn => {
      worn = @workshop.molds.filter(mold => mold.is_worn())
      if worn.is_empty() { none } else { worn.sum(remake_price) }
    }
    :rack => if @workshop.racks < most_racks { 70 * (@workshop.racks + 1) } else { none }
    :cupboard => {
      owned = @workshop.cupboards.count
      if owned < most_cupboards { 30 * owned } else { none }
    }
  }
}

fn remake_price(mold: Mold) -> Int { mold.shape.price / 4 }

pub fn Game.can_buy(self, purchase: Purchase) -> Bool {
  @cost(purchase) is some(cost) and cost <= @money
}

// A purchase takes just its price and delivers just what was bought, or else changes nothing.
spec fn Game.has_bought(self, before: Game, purchase: Purchase) -> Bool {
  cost = before.cost(purchase) else return identical(self, before)
  if cost > before.money { return identical(self, before) }
  (was, now) = (before.workshop, @workshop)
  @day == before.day
    and cost > 0
    and @money == before.money - cost
    and now.stock == was.stock
    and now.orders == was.orders
    and now.racks == was.racks + Int(purchase == :rack)
    and now.cupboards.count == was.cupboards.count + Int(purchase == :cupboard)
    and Shape.all.all(shape => now.cupboards.level(shape) == was.cupboards.level(shape))
    and match purchase {
      :mold(shape) => now.molds == was.molds + [Mold(shape)]
      :remake(at) => now.molds == was.molds.with_item_at(at, was.molds[at].remade())
      :remake_worn =>
        now.molds == was.molds.map(mold => if mold.is_worn() { mold.remade() } else { mold })
      :rack | :cupboard => now.molds == was.molds
    }
}

fn Game.buy(edit self, purchase: Purchase) {
  claim @has_bought(old self, purchase)
  claim if old @can_buy(purchase) {
    old @cost(purchase) == old @money - @money
  } else {
    identical(self, old self)
  }

  cost = @cost(purchase) else return
  if cost > @money { return }
  @money -= cost
  deliver(purchase, edit @workshop)
}

fn deliver(purchase: Purchase, edit workshop: Workshop) {
  proved require purchase != :cupboard or workshop.cupboards.count < most_cupboards

  match purchase {
    :mold(shape) => workshop.add_mold(shape)
    :remake(at) => workshop.remake_mold(at)
    :remake_worn => workshop.remake_worn_molds()
    :rack => workshop.add_rack()
    :cupboard => workshop.add_cupboard()
  }
}

// How the open orders would end after just this purchase, whether or not there's the cash for it.
// It's none if no order is open, or the thing isn't for sale, or is a cupboard or a new shape,
// which no order can use.
pub fn Game.forecast_buying(self, purchase: Purchase) -> List<Shipment>? {
  if @workshop.orders.is_empty() or @cost(purchase) is none or purchase == :cupboard { return none }
  if purchase is :mold(shape) and @workshop.copies(shape) == 0 { return none }

  var equipped = copy @workshop
  deliver(purchase, edit equipped)
  forecast.shipments(equipped, @day)
}

// An empty catalog is named first, since waiting for the orders wouldn't mend that.
pub fn Game.obstacle_to_selling(self, at: Int) -> Obstacle? {
  require 0 <= at < @workshop.molds.size
  claim (result is none) == @may_sell(at)

  shape = @workshop.molds[at].shape
  prove (@workshop.copies(shape) > 1) == not @workshop.is_only_mold(at)
  if @workshop.copies(shape) > 1 { return none }

  left = products.catalog(@workshop.shapes_without(at))
  prove every product: Product { @can_offer(product) == product.can_be_made(@workshop.shapes) } by {
    products.nothing_else_is_needed(product, @workshop.shapes)
  }

  if left.is_empty() { return :empties_catalog }

  // The first product that's left shows that one does without this shape.
  prove left.has(left[0]) and @can_offer(left[0]) and left[0].uses(shape) == 0

  waiting = @workshop.orders_relying_on(at)
  if waiting.is_empty() { none } else { :needed_for(waiting) }
}

// Only a shape's last mold is ever refused: if an open order uses it, or every product does.
spec fn Game.may_sell(self, at: Int) -> Bool {
  if not (0 <= at < @workshop.molds.size) { return false }
  if not @workshop.is_only_mold(at) { return true }
  shape = @workshop.molds[at].shape
  @workshop.orders.all(order => order.product.uses(shape) == 0)
    and any product: Product { @can_offer(product) and product.uses(shape) == 0 }
}

pub fn Game.can_sell(self, at: Int) -> Bool {
  claim result == @may_sell(at)
  claim if result {
    @workshop.orders.all(order => not @workshop.is_needed_for(at, order.product))
  }

  0 <= at < @workshop.molds.size and @obstacle_to_selling(at) is none
}

// The offers that selling this mold would withdraw.
pub fn Game.offers_relying_on(self, at: Int) -> List<Order> {
  claim result == @offers.filter(offer => @workshop.is_needed_for(at, offer.product))

  left = @workshop.shapes_without(at)
  @offers.filter(offer => not offer.product.can_be_made(left))
}

// How the open orders would end after just this sale. It's none if no order is open, or the mold
// can't be sold.
pub fn Game.forecast_selling(self, at: Int) -> List<Shipment>? {
  if @workshop.orders.is_empty() or not @can_sell(at) { return none }

  var smaller = copy @workshop
  smaller.remove_mold(at)
  forecast.shipments(smaller, @day)
}

// A sale pays the mold's price and takes just that mold and the offers that need it, or else
// changes nothing.
spec fn Game.has_sold(self, before: Game, at: Int) -> Bool {
  if not before.may_sell(at) { return identical(self, before) }
  identical(self, Game { ..before, money: @money, workshop: @workshop, offers: @offers })
    and @money == before.money + before.workshop.molds[at].resale_price()
    and @workshop.has_removed_mold(before.workshop, at)
    and @offers
      == before.offers.filter(offer => not before.workshop.is_needed_for(at, offer.product))
}

fn Game.sell(edit self, at: Int) {
  claim @has_sold(old self, at)

  // Selling and buying back never makes money.
  claim if old @can_sell(at) {
    @cost(:mold((old @workshop).molds[at].shape)) is some(cost) and 0 < @money - old @money < cost
  }

  if not @can_sell(at) { return }
  left = @workshop.shapes_without(at)
  prove @offers.all_distinct(offer => offer.id)
  @offers.retain(offer => offer.product.can_be_made(left))
  prove @offers.all_distinct(offer => offer.id)
  prove have_different_ids(@offers)
  @money += @workshop.molds[at].resale_price()
  @workshop.remove_mold(at)
}

spec fn Game.has_passed_a_day(self, before: Game) -> Bool {
  @day == before.day + 1
    and is_days_work(before.workshop, @workshop, @shipped_today, @day)
    and @money == before.money + @shipped_today.sum(shipment => shipment.earnings())
    and every product: Product {
      if @can_offer(product) { not @offers.is_empty() }
    }
}

fn Game.next_day(edit self) {
  claim @has_passed_a_day(old self)

  @day += 1
  @offers.clear()
  @shipped_today.clear()
  shipped = @workshop.work(@day)
  spec worked = @workshop
  for settled, shipment in shipped {
    invariant identical(@workshop, worked) and @shipped_today == shipped[..settled]
    invariant @money == old @money + shipped[..settled].sum(it => it.earnings())

    @settle(shipment)
  }

  earned = @rank.promoted(@renown, @catalog().size)
  if earned != @rank { (@rank, @promoted_on) = (earned, @day) }
  @receive_buyers()
}

fn Game.settle(edit self, shipment: Shipment) {
  claim @money == old @money + shipment.earnings()
    and @shipped_today == old @shipped_today + [shipment]

  @money += shipment.pay()
  @renown = max(0, @renown + shipment.renown())
  @shipped_today.push(shipment)
  @ledger.insert(0, LedgerLine(shipment))
  if @ledger.size > ledger_length { @ledger.truncate(ledger_length) }
}

fn Game.receive_buyers(edit self) {
  proved require every order in @workshop.orders { market.day_offered(order) < @day }

  @offers = market.offers(@catalog(), @rank, @seed, @day)
}
