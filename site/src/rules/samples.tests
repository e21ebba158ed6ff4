// Products and orders that several files' tests use.
import ./orders { Buyer, Order }
import ./products { Product }
import ./shapes { Shape }

pub const tea_set: List<Shape> = [:melon, :ring, :swan, :button, :ear]

pub const jar = Product { form: :jar, body: :melon, foot: :ring, top: :button }
pub const onion_jar = Product { ..jar, body: :onion }
pub const urn = Product { ..jar, form: :urn, handle: :ear }
pub const jug = Product { form: :jug, body: :melon, foot: :ring, spout: :swan, handle: :ear }
pub const amphora = Product { ..urn, form: :amphora, top: :trumpet }

// Saved before there were cupboards, on day 50, with 39 molds of 20 shapes and four offers.
pub const old_save: Str = embed "golden/before_cupboards.json"

pub fn order(
  id: Int,
  product: Product,
  quantity: Size,
  due: Int = 9,
  buyer: Buyer = :tea_room,
) -> Order {
  Order { id, buyer, product, quantity, price: 10, due }
}
