// A whole game: the workshop, its money and its name, and the moves that a player can make. Its
// parts have buying and selling.
import json { Json }
import ./cupboards { most_cupboards }
import ./day/workday { is_days_work }
import ./forecast { Prospect }
import ./ledger { LedgerLine }
import ./market
import ./molds { Mold }
import ./orders { Order, Shipment, have_different_ids }
import ./products { Product, has_no_repeats }
import ./ranks { Rank }
import ./shapes { Shape }
import ./workshop { Workshop }

part buying, selling/sale

const first_molds: List<Shape> = [:melon, :ring, :swan, :button, :ear]
const first_money = 130
pub const ledger_length = 100

pub type Move =
  | accept(order_id: Int)
  | give_up(order_id: Int)
  | buy(Purchase)
  | sell(at: Int)
  | set_level(shape: Shape, level: Int)
  | throw_out(Shape)
  | next_day

// The player acts in the evening, so `day` is the day whose work has just been done.
pub type Game {
  pub readonly seed: Int,
  pub readonly day: Int = 1,
  pub readonly money: Int = first_money,
  pub readonly renown: Int = 0,
  pub readonly rank: Rank = :shed,
  pub readonly promoted_on: Int = 1,
  pub readonly workshop: Workshop,
  pub readonly offers: List<Order> = [],
  pub readonly shipped_today: List<Shipment> = [],
  pub readonly ledger: List<LedgerLine> = [],
}
  // Whatever is offered has matching joints, and a mold for each of its parts.
  claim every offer in @offers { offer.product.can_be_made(@workshop.shapes) }
  claim @money >= 0 and @renown >= 0 and @day >= 1
  // No two orders ever share an id, so none can be sent another's pieces.
  // allow(slow-guard): there are at most four offers.
  claim have_different_ids(@offers) and every offer in @offers { @workshop.is_new(offer) }
  // Nothing stays open past its deadline.
  claim every offer in @offers { market.day_offered(offer) <= @day < offer.due }
  claim every order in @workshop.orders { market.day_offered(order) <= @day < order.due }

pub Game is Json

pub fn Game.new(seed: Int) -> Game {
  var game = Game { seed, workshop: Workshop(first_molds) }
  game.receive_buyers()
  game
}

pub fn Game.catalog(self) -> List<Product> {
  // It has just the products whose joints match and whose molds you own, once each.
  claim every product: Product { result.has(product) == @can_offer(product) }
  claim has_no_repeats(result)

  products.catalog(@workshop.shapes)
}

spec fn Game.can_offer(self, product: Product) -> Bool {
  product.has_matching_joints() and every part in product.parts() {
    any mold in @workshop.molds { mold.shape == part }
  }
}

pub fn Game.fashion(self, weeks_ahead: Int = 0) -> Shape {
  market.fashion(@seed, market.week_of(@day) + weeks_ahead)
}

pub fn Game.prospect(self, order_id: Int) -> Prospect? {
  offer = try @offers.first_where(it => it.id == order_id)
  forecast.prospect(@workshop, offer, @day)
}

// A move that isn't possible does nothing, since it may come from a second click or an old tab.
pub fn Game.play(edit self, move: Move) {
  claim match move {
    :accept(order_id) => @has_accepted(old self, order_id)
    :give_up(order_id) => @has_given_up(old self, order_id)
    :buy(purchase) => @has_bought(old self, purchase)
    :sell(at) => @has_sold(old self, at)
    :set_level(shape, level) =>
      @has_kept_books(old self) and @workshop.has_set_level(old @workshop, shape, level)
    :throw_out(shape) =>
      @has_kept_books(old self) and @workshop.has_thrown_out(old @workshop, shape)
    :next_day => @has_passed_a_day(old self)
  }

  // A purchase leaves the orders with just the forecast that was given for it.
  claim if move is :buy(purchase) and old @can_buy(purchase) {
    if old @forecast_buying(purchase) is some(told) { told == forecast.shipments(@workshop, @day) }
  }

  // So does a sale.
  claim if move is :sell(at) {
    if old @forecast_selling(at) is some(told) { told == forecast.shipments(@workshop, @day) }
  }

  // So does giving up an order, for the others.
  claim if move is :give_up(order_id) {
    if old @forecast_giving_up(order_id) is some(told) {
      told == forecast.shipments(@workshop, @day)
    }
  }

  // No move puts you out of business.
  claim every product: Product {
    if old @can_offer(product) {
      any left: Product { @can_offer(left) }
    }
  }

  match move {
    :accept(order_id) => @accept(order_id)
    :give_up(order_id) => @give_up(order_id)
    :buy(purchase) => @buy(purchase)
    :sell(at) => @sell(at)
    :set_level(shape, level) => @workshop.set_level(shape, level)
    :throw_out(shape) => @workshop.throw_out_worn_spares(shape)
    :next_day => @next_day()
  }
}

// Whether nothing has changed outside the workshop.
spec fn Game.has_kept_books(self, before: Game) -> Bool {
  identical(self, Game { ..before, workshop: @workshop })
}

spec fn Game.has_accepted(self, before: Game, order_id: Int) -> Bool {
  offer = before.offers.first_where(it => it.id == order_id) else return self == before
  @day == before.day and @money == before.money and @workshop.has_taken_on(before.workshop, offer)
}

fn Game.accept(edit self, order_id: Int) {
  claim @has_accepted(old self, order_id)

  at = @offers.find_where(offer => offer.id == order_id) else return
  @workshop.take_on(@offers.remove(at))
}

spec fn Game.has_given_up(self, before: Game, order_id: Int) -> Bool {
  at = before.workshop.orders.find_where(it => it.id == order_id) else return self == before
  shipment = @shipped_today.last() else return false
  @day == before.day
    and @money == before.money + shipment.earnings()
    and @shipped_today == before.shipped_today + [shipment]
    and @workshop.has_sent_off(before.workshop, at, shipment)
}

fn Game.give_up(edit self, order_id: Int) {
  claim @has_given_up(old self, order_id)

  if @workshop.close(order_id, @day) is some(shipment) { @settle(shipment) }
}

// How the other orders would end after giving up just this one. It's none if no other is open.
pub fn Game.forecast_giving_up(self, order_id: Int) -> List<Shipment>? {
  var rest = copy @workshop
  _ = rest.close(order_id, @day)
  if rest.orders.is_empty() { none } else { forecast.shipments(rest, @day) }
}

spec fn Game.has_passed_a_day(self, before: Game) -> Bool {
  @day == before.day + 1
    and is_days_work(before.workshop, @workshop, @shipped_today, @day)
    and @money == before.money + @shipped_today.sum(shipment => shipment.earnings())
    and every product: Product {
      if @can_offer(product) { not @offers.is_empty() }
    }
}

fn Game.next_day(edit self) {
  claim @has_passed_a_day(old self)

  @day += 1
  @offers.clear()
  @shipped_today.clear()
  shipped = @workshop.work(@day)
  spec worked = @workshop
  for settled, shipment in shipped {
    invariant identical(@workshop, worked) and @shipped_today == shipped[..settled]
    invariant @money == old @money + shipped[..settled].sum(it => it.earnings())

    @settle(shipment)
  }

  earned = @rank.promoted(@renown, @catalog().size)
  if earned != @rank { (@rank, @promoted_on) = (earned, @day) }
  @receive_buyers()
}

fn Game.settle(edit self, shipment: Shipment) {
  // Proof aid for has_given_up and has_passed_a_day.
  claim @money == old @money + shipment.earnings()
    and @shipped_today == old @shipped_today + [shipment]

  @money += shipment.pay()
  @renown = max(0, @renown + shipment.renown())
  @shipped_today.push(shipment)
  @ledger.insert(0, LedgerLine(shipment))
  if @ledger.size > ledger_length { @ledger.truncate(ledger_length) }
}

fn Game.receive_buyers(edit self) {
  proved require every order in @workshop.orders { market.day_offered(order) < @day }

  @offers = market.offers(@catalog(), @rank, @seed, @day)
}
