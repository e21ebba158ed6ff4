// Wholesale orders, the buyers who place them, and what they pay.
import json { Json }
import ./molds { Grade }
import ./products { Form, Product }
import ./shapes { Shape }
import ./stock { Piece }

// `percent` is what such a buyer offers, compared with the list price.
pub table Standard | percent: Int {
  easygoing        | 85
  fair             | 100
  fussy            | 130
}

pub table percent_paid(standard: Standard, grade: Grade) -> Int {
  _          | :crisp   => 100
  :easygoing | :soft    => 100
  :easygoing | :blurred => 80
  :fair      | :soft    => 80
  :fair      | :blurred => 50
  :fussy     | :soft    => 60
  :fussy     | :blurred => 25
}

// No buyer pays more for a worse piece.
claim every standard: Standard {
  percent_paid(standard, :crisp)
    >= percent_paid(standard, :soft)
    >= percent_paid(standard, :blurred)
}

pub table Buyer | title: Str             | standard: Standard | likes: [Form] {
  tea_room      | "Willow Tea Rooms"     | :fair              | [:teapot, :jug]
  canteen       | "Railway Canteen"      | :easygoing         | [:teapot, :jug]
  grocer        | "Pruitt's Grocery"     | :easygoing         | [:jar, :urn]
  florist       | "Fern & Foxglove"      | :fair              | [:vase, :amphora]
  apothecary    | "Okafor's Apothecary"  | :fair              | [:jar, :urn, :ewer]
  fairground    | "Pier Fairground"      | :easygoing         | [:vase, :ewer, :amphora]
  hotel         | "The Grand Hotel"      | :fussy             | [:teapot, :ewer]
  emporium      | "Lindqvist's Emporium" | :fussy             | [:teapot, :urn, :amphora]
}

// `price` is for one crisp piece, and `due` is the last day on which the order is worked on.
pub data Order {
  key id: Int,
  buyer: Buyer,
  product: Product,
  quantity: Size,
  price: Size,
  due: Int,
  made: Int = 0,
} where 0 <= made <= quantity

pub Order is Json

pub fn have_different_ids(orders: [Order]) -> Bool {
  every later, order in orders {
    every earlier in 0..later { orders[earlier].id != order.id }
  }
}

pub fn Order.full_pay(self) -> Int { @quantity * @price }

pub fn Order.leaves_on(self, day: Int) -> Bool { @made == @quantity or @due <= day }

// How many more castings of this shape the order will take.
pub fn Order.needs(self, shape: Shape) -> Int { (@quantity - @made) * @product.uses(shape) }

// How many castings of this shape the orders' unmade pieces have in all.
pub spec fn parts_owed(orders: [Order], shape: Shape) -> Int {
  // Proof aid for the rules of a day's work.
  claim result >= 0
  claim every order in orders { order.owes(shape) <= result }

  orders.sum(order => order.owes(shape))
}

pub spec fn Order.owes(self, shape: Shape) -> Int {
  // Proof aid for parts_owed.
  claim result >= 0

  (@quantity - @made) * @product.uses(shape)
}

pub fn demand(orders: [Order], shape: Shape) -> Int {
  // Proof aid for the rules of a day's work, which go by parts_owed.
  claim result == parts_owed(orders, shape)
  claim every order in orders { order.needs(shape) <= result }

  orders.sum(order => order.needs(shape))
}

// An order that has been closed. If it's short, `scarcest` is the part that it most lacked.
pub data Shipment { order: Order, day: Int, pieces: List<Piece>, scarcest: Shape }

pub Shipment is Json

// Whether it has every piece that was made for its order, each with just the product's parts.
pub spec fn Shipment.is_as_ordered(self) -> Bool {
  @pieces.size == @order.made
    and every piece in @pieces { piece.order_id == @order.id and piece.is_a(@order.product) }
}

pub fn Shipment.grades(self) -> List<Grade> { @pieces.map(piece => piece.grade()) }

pub fn Shipment.missing(self) -> Int { @order.quantity - @pieces.size }

pub fn Shipment.is_full(self) -> Bool { @missing() == 0 }

spec fn Shipment.is_all_crisp(self) -> Bool {
  every piece in @pieces {
    every part in piece.parts { part.grade == :crisp }
  }
}

// Each piece is paid by its grade. A buyer who is sent too few takes them at half price.
pub spec fn Shipment.earnings(self) -> Int {
  percents = @pieces.sum(piece => percent_paid(@order.buyer.standard, piece.grade()))
  @order.price * percents / if @pieces.size == @order.quantity { 100 } else { 200 }
}

pub fn Shipment.pay(self) -> Int {
  claim 0 <= result <= @order.price * @pieces.size
  claim result == @earnings()

  // Good work is paid what was agreed, and even the worst gets a quarter, or an eighth if it's
  // short.
  claim if @pieces.size == @order.quantity and @is_all_crisp() {
    result == @order.price * @order.quantity
  }

  claim result >= @order.price * @pieces.size / if @pieces.size == @order.quantity { 4 } else { 8 }

  percents = @grades().sum(grade => percent_paid(@order.buyer.standard, grade))
  worth = @order.price * percents / 100
  if @is_full() { worth } else { worth / 2 }
}

// A full order earns a point for each piece that isn't blurred. A short one earns none, and loses
// a point for each piece that's missing.
pub fn Shipment.renown(self) -> Int {
  if @is_full() { @grades().count(grade => grade != :blurred) } else { -@missing() }
}
