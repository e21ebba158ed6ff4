// What generated tests draw from: the ranges that they share, and what a player might do in an
// evening.
import ./orders { Order, Shipment }
import ./products { Product }
import ./samples { jar, jug, onion_jar, order, tea_set, urn }
import ./shapes { Shape }
import ./workshop { Workshop }

// This picks from a list, and wraps around if the list is shorter.
pub type Pick = Int where 0 <= it <= 255
pub type Quantity = Int where 1 <= it <= 24
pub type Days = Int where 1 <= it <= 7
pub type Level = Int where 0 <= it <= 24
pub type Wear = Int where 0 <= it <= 80

pub data Wish { product: Pick, quantity: Quantity, days: Days }

pub type Chore = give_up(Pick) | buy_copy(Pick) | sell_copy(Pick) | remake(Pick) | buy_rack | rest
pub type Wishes = List<Wish> where it.size <= 3
pub data Evening { wishes: Wishes, chore: Chore, level: (Pick, Level)?, throw_out: Pick? }

// Some of these share every part, and some share only a foot.
const wares: List<Product> = [jar, onion_jar, urn, jug, Product { ..jug, body: :onion }]

pub const six_molds: List<Shape> = tea_set + [Shape.onion]

pub fn first_workshop() -> Workshop { Workshop(six_molds) }

pub fn Wish.order(self, id: Int, day: Int) -> Order {
  order(id, wares[@product % wares.size], @quantity, due: day + @days)
}

pub fn Evening.orders(self, day: Int) -> List<Order> {
  List.filled_by(@wishes.size, turn => @wishes[turn].order(day * 10 + turn, day))
}

// The id of the order that's given up, if any is.
pub fn Evening.given_up(self, workshop: Workshop) -> Int? {
  :give_up(pick) = @chore else return none
  if workshop.orders.is_empty() { none } else { workshop.orders[pick % workshop.orders.size].id }
}

pub fn Evening.shop(self, edit workshop: Workshop) {
  match @chore {
    :buy_copy(pick) => workshop.add_mold(workshop.shapes[pick % workshop.shapes.size])
    :sell_copy(pick) => {
      at = pick % workshop.molds.size
      if workshop.copies(workshop.molds[at].shape) > 1 { workshop.remove_mold(at) }
    }
    :remake(pick) => workshop.remake_mold(pick % workshop.molds.size)
    :buy_rack => workshop.add_rack()
    :give_up(_) | :rest => {}
  }
}

pub fn Evening.plan_spares(self, edit workshop: Workshop) {
  if @level is some((pick, level)) {
    workshop.set_level(workshop.shapes[pick % workshop.shapes.size], level)
  }

  if @throw_out is some(pick) {
    workshop.throw_out_worn_spares(workshop.shapes[pick % workshop.shapes.size])
  }
}

// Returns what was sent for the order that was given up.
pub fn Evening.spend(self, edit workshop: Workshop, day: Int) -> Shipment? {
  for taken in @orders(day) { workshop.take_on(taken) }
  @shop(edit workshop)
  @plan_spares(edit workshop)
  workshop.close(try @given_up(workshop), day)
}
