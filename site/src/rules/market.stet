// The buyers who call each evening, and the fashions that they follow. All of it comes from the
// game's seed, so undoing a day never brings different buyers.
import random { Rng }
import ./orders { Buyer, Order, have_different_ids }
import ./products { Product }
import ./ranks { Rank }
import ./shapes { Shape }

pub const days_per_week = 7
pub const fashion_bonus_percent = 50
const most_callers = 4

pub fn week_of(day: Int) -> Int { (day - 1) / days_per_week + 1 }

// Costlier shapes come into fashion as the weeks go by.
pub fn fashion(seed: Int, week: Int) -> Shape {
  var rng = random.stream(seed, -week)
  cheapest = min(week * 60, 200)
  shapes = Shape.all.filter(shape => cheapest <= shape.price <= week * 140)
  shapes[rng.below(shapes.size)]
}

pub table callers(catalog_size: Int) -> Int {
  0       => 0
  1..=11  => 2
  12..=63 => 3
  else    => most_callers
}

// Each evening has its own run of ids.
pub fn day_offered(order: Order) -> Int { order.id / most_callers }

// The first caller asks for the shape that's in fashion, if the catalog has it.
pub fn offers(catalog: [Product], rank: Rank, seed: Int, day: Int) -> List<Order> {
  proved require day >= 0
  claim every offer in result { catalog.has(offer.product) }
  claim every offer in result { offer.due > day and offer.made == 0 }
  claim have_different_ids(result) and every offer in result { day_offered(offer) == day }
  claim result.size == callers(catalog.size)

  var rng = random.stream(seed, day)
  in_fashion = fashion(seed, week_of(day))
  var offered = List<Order>()
  for turn, buyer in rng.sample(Buyer.all, callers(catalog.size)) {
    choices = prefer(catalog, it => turn > 0 or it.uses(in_fashion) > 0)
    liked = prefer(choices, it => buyer.likes.has(it.form))
    product = liked[rng.below(liked.size)]
    quantity = rng.between(rank.smallest_order, rank.largest_order)
    days = rng.between(fewest_days(rank, quantity), 6)
    offered.push(Order {
      id: day * most_callers + turn,
      buyer,
      product,
      quantity,
      price: price(product, buyer, days, in_fashion),
      due: day + days,
    })
  }

  offered
}

// A beginner is given long enough to fill any one order with a single set of molds.
fn fewest_days(rank: Rank, quantity: Int) -> Int {
  if rank == :shed { max(2, quantity - 2) } else { 2 }
}

// Those that are wanted, or all of them if none is.
fn prefer(products: [Product], is_wanted: fn(Product) -> Bool) -> List<Product> {
  wanted = products.filter(is_wanted)
  if wanted.is_empty() { products } else { wanted }
}

table haste_percent(days: Int) -> Int {
  2    => 125
  3    => 110
  else => 100
}

fn price(product: Product, buyer: Buyer, days: Int, in_fashion: Shape) -> Int {
  fashion_percent = if product.uses(in_fashion) > 0 { 100 + fashion_bonus_percent } else { 100 }
  millionths = product.list_price() * buyer.standard.percent * haste_percent(days) * fashion_percent
  (millionths + 500_000) / 1_000_000
}
