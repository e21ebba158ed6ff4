import ./products { catalog }
import ./samples { jug, tea_set }

expect [1, 7, 8, 14, 15].map(week_of) == [1, 1, 2, 2, 3]
expect [1, 11, 12, 63, 64].map(callers) == [2, 2, 3, 3, 4]

test "the price follows the buyer, the deadline and the fashion" {
  expect price(jug, :tea_room, 4, :lotus) == 10
  expect price(jug, :canteen, 6, :lotus) == 9
  expect price(jug, :tea_room, 3, :lotus) == 11
  expect price(jug, :tea_room, 4, :swan) == 15
  expect price(jug, :hotel, 2, :swan) == 24
}

test "nobody calls for an empty catalog" { expect offers([], :shed, 1, 1).is_empty() }

test "offers suit the rank, and no two share an id" (seed: u16) {
  products = catalog(tea_set)
  var ids = Set<Int>()
  for day in 1..=10 {
    for offer in offers(products, :shed, seed, day) {
      expect 3 <= offer.quantity <= 6 and 2 <= offer.due - day <= 6
      ids.add(offer.id)
    }
  }

  expect ids.size == 20
}

test "the first caller asks for what's in fashion" {
  products = catalog(Shape.all)
  for day in 1..=100 {
    offered = offers(products, :works, 5, day)
    expect offered.size == 4 and offered[0].product.uses(fashion(5, week_of(day))) > 0
  }
}
