// Products and orders that several files' tests use.
import json
import ./orders { Buyer, Order }
import ./products { Product }
import ./shapes { Shape }
import ./workshop { Workshop }

pub const tea_set: List<Shape> = [:melon, :ring, :swan, :button, :ear]

pub const jar = Product { form: :jar, body: :melon, foot: :ring, top: :button }
pub const onion_jar = Product { ..jar, body: :onion }
pub const urn = Product { ..jar, form: :urn, handle: :ear }
pub const jug = Product { form: :jug, body: :melon, foot: :ring, spout: :swan, handle: :ear }
pub const amphora = Product { ..urn, form: :amphora, top: :trumpet }

// Saved before there were cupboards, on day 50, with 39 molds of 20 shapes and four offers.
pub const old_save: Str = embed "golden/before_cupboards.json"

pub fn order(
  id: Int,
  product: Product,
  quantity: Size,
  due: Int = 9,
  buyer: Buyer = :tea_room,
) -> Order {
  Order { id, buyer, product, quantity, price: 10, due }
}

// A workshop with no orders, whose molds each have so much water and wear.
pub fn workshop_with(molds: [(Shape, Int, Int)]) -> Workshop {
  var saved = json.encode(Workshop(molds.map(mold => mold.0)))
  for (_, water, wear) in molds {
    (before, after) = saved.cut_text(`"water":0,"wear":0`)
    state = `"wear":` + "{wear}" + `,"water":` + "{water}"
    saved = before + state + (after else panic("there's a mold for each"))
  }

  json.try_decode<Workshop>(saved) else panic("water and wear break no rule")
}
