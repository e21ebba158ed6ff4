// Buying: what's for sale, what it costs, and what it would do to the orders.
part of game

pub const most_racks = 8

pub type Purchase = mold(Shape) | remake(at: Int) | remake_worn | rack | cupboard

// This is none if the thing isn't for sale. The first mold of a shape pays for its model, so
// copies and remakes cost less.
pub fn Game.cost(self, purchase: Purchase) -> Int? {
  match purchase {
    :mold(shape) => if @workshop.copies(shape) == 0 { shape.price } else { shape.price / 2 }
    :remake(at) => {
      mold = try @workshop.molds.get(at)
      if mold.wear > 0 { remake_price(mold) } else { none }
    }
    :remake_worn => {
      worn = @workshop.molds.filter(mold => mold.is_worn())
      if worn.is_empty() { none } else { worn.sum(remake_price) }
    }
    :rack => if @workshop.racks < most_racks { 70 * (@workshop.racks + 1) } else { none }
    :cupboard => {
      owned = @workshop.cupboards.count
      if owned < most_cupboards { 30 * owned } else { none }
    }
  }
}

fn remake_price(mold: Mold) -> Int { mold.shape.price / 4 }

pub fn Game.can_buy(self, purchase: Purchase) -> Bool {
  @cost(purchase) is some(cost) and cost <= @money
}

// A purchase takes just its price and delivers just what was bought, or else changes nothing.
spec fn Game.has_bought(self, before: Game, purchase: Purchase) -> Bool {
  cost = before.cost(purchase) else return identical(self, before)
  if cost > before.money { return identical(self, before) }
  (was, now) = (before.workshop, @workshop)
  @day == before.day
    and cost > 0
    and @money == before.money - cost
    and now.stock == was.stock
    and now.orders == was.orders
    and now.racks == was.racks + Int(purchase == :rack)
    and now.cupboards.count == was.cupboards.count + Int(purchase == :cupboard)
    and Shape.all.all(shape => now.cupboards.level(shape) == was.cupboards.level(shape))
    and match purchase {
      :mold(shape) => now.molds == was.molds + [Mold(shape)]
      :remake(at) => now.molds == was.molds.with_item_at(at, was.molds[at].remade())
      :remake_worn =>
        now.molds == was.molds.map(mold => if mold.is_worn() { mold.remade() } else { mold })
      :rack | :cupboard => now.molds == was.molds
    }
}

fn Game.buy(edit self, purchase: Purchase) {
  claim @has_bought(old self, purchase)

  // The buttons ask can_buy too, so going through it here holds their answer to the same claim.
  if not @can_buy(purchase) { return }

  // A claim says nothing of a call that panics, so this rules out the panic below.
  prove @cost(purchase) is not none
  cost = @cost(purchase) else panic("it's for sale")
  @money -= cost
  deliver(purchase, edit @workshop)
}

fn deliver(purchase: Purchase, edit workshop: Workshop) {
  proved require purchase != :cupboard or workshop.cupboards.count < most_cupboards

  match purchase {
    :mold(shape) => workshop.add_mold(shape)
    :remake(at) => workshop.remake_mold(at)
    :remake_worn => workshop.remake_worn_molds()
    :rack => workshop.add_rack()
    :cupboard => workshop.add_cupboard()
  }
}

// How the open orders would end after just this purchase, whether or not there's the cash for it.
// It's none if no order is open, or the thing isn't for sale, or is a cupboard or a new shape,
// which no order can use.
pub fn Game.forecast_buying(self, purchase: Purchase) -> List<Shipment>? {
  if @workshop.orders.is_empty() or @cost(purchase) is none or purchase == :cupboard { return none }
  if purchase is :mold(shape) and @workshop.copies(shape) == 0 { return none }

  var equipped = copy @workshop
  deliver(purchase, edit equipped)
  forecast.shipments(equipped, @day)
}
