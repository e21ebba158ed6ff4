// Products and orders that several files' tests use.
import json
import ./molds { Grade }
import ./orders { Buyer, Order }
import ./products { Product }
import ./shapes { Shape }
import ./stock { Stock }
import ./workshop { Workshop }

pub const tea_set: List<Shape> = [:melon, :ring, :swan, :button, :ear]

pub const jar = Product { form: :jar, body: :melon, foot: :ring, top: :button }
pub const onion_jar = Product { ..jar, body: :onion }
pub const urn = Product { ..jar, form: :urn, handle: :ear }
pub const jug = Product { form: :jug, body: :melon, foot: :ring, spout: :swan, handle: :ear }
pub const amphora = Product { ..urn, form: :amphora, top: :trumpet }

// Saved before there were cupboards, on day 50, with 39 molds of 20 shapes and four offers.
pub const old_save: Str = embed "golden/before_cupboards.json"

pub fn order(
  id: Int,
  product: Product,
  quantity: Size,
  due: Int = 9,
  buyer: Buyer = :tea_room,
) -> Order {
  Order { id, buyer, product, quantity, price: 10, due }
}

// A workshop with no orders, whose molds each have so much water and wear.
pub fn workshop_with(molds: [(Shape, Int, Int)]) -> Workshop {
  var saved = json.encode(Workshop(molds.map(mold => mold.0)))
  for (_, water, wear) in molds {
    (before, after) = saved.cut_text(`"water":0,"wear":0`)
    state = `"wear":` + "{wear}" + `,"water":` + "{water}"
    saved = before + state + (after else panic("there's a mold for each"))
  }

  json.try_decode<Workshop>(saved) else panic("water and wear break no rule")
}

// Gives these loose castings, oldest first, to a workshop that has cast nothing.
pub fn with_loose(workshop: Workshop, parts: [(Shape, Grade)]) -> Workshop {
  var stock = Stock()
  for (shape, grade) in parts {
    var mold = copy workshop_with([(shape, 0, 40 * Int(grade))]).molds[0]
    stock.cast(edit mold)
  }

  saved = json.encode(workshop).replace(json.encode(Stock()), json.encode(stock))
  json.try_decode<Workshop>(saved) else panic("loose castings break no rule")
}

// An order for two jars needs the oldest two of these five feet.
pub fn with_mixed_feet() -> Workshop {
  grades: List<Grade> = [:soft, :crisp, :soft, :crisp, :blurred]
  var workshop = with_loose(Workshop(tea_set), grades.map(grade => (Shape.ring, grade)))
  workshop.take_on(order(1, jar, 2, due: 3))
  workshop
}
