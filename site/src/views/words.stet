// The phrases that several views share.
import ../rules/cupboards { Cupboards }
import ../rules/molds { Grade }
import ../rules/orders { Order, Shipment }
import ../rules/products { Product }
import ../rules/shapes { Shape }

pub fn dollars(amount: Int) -> Text { "${amount.with_commas()}" }

pub fn signed(number: Int) -> Text {
  if number < 0 { "−{-number}" } else { "+{number}" }
}

// Names every part but the body, which is already in the product's title.
pub fn fittings(product: Product) -> Text {
  parts = [product.top, product.spout, product.handle, some(product.foot)]
  parts.filter_map(part => part?.word).join(", ")
}

pub fn goods(order: Order) -> Text {
  "{order.quantity} {order.product.body.word} {order.product.form.plural.lower_ascii()}"
}

// Names each of these orders' buyers once.
pub fn buyers(orders: [Order]) -> Text {
  Set.of(orders.map(order => order.buyer)).keys().map(buyer => buyer.title).join(" and ")
}

pub fn plural(shape: Shape) -> Text { "{shape.word} {shape.role.plural.lower_ascii()}" }

pub fn room_taken(cupboards: Cupboards) -> Text {
  "{cupboards.places_taken()} of {cupboards.places()} cupboard places"
}

pub fn when(day: Int, today: Int) -> Text {
  if day == today + 1 { "tomorrow" } else { "in {day - today} days" }
}

// Counts those of the grades that are named, as in "2 soft, 1 blurred".
pub fn tally(grades: [Grade], named: [Grade]) -> Text {
  counts = named.filter_map(grade => {
    count = grades.count(it => it == grade)
    if count > 0 { some("{count} {grade.name}") } else { none }
  })

  counts.join(", ")
}

// Counts the worn pieces, as in " (2 soft, 1 blurred)". It's empty if there are none.
pub fn flaws(shipment: Shipment) -> Text {
  counts = tally(shipment.grades(), [:soft, :blurred])
  if counts.is_empty() { "" } else { " ({counts})" }
}

// The class that colors a remark about this shipment.
pub fn tone(shipment: Shipment) -> Literal {
  if not shipment.is_full() { return "bad" }
  if shipment.pay() < shipment.order.full_pay() { "caution" } else { "good" }
}
