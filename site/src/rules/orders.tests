import ./samples { jar, order, urn }
import ./stock { Casting }

// What's sent for an order of three jars at $10, whose bodies have these grades.
fn shipment(grades: [Grade], buyer: Buyer = :tea_room) -> Shipment {
  pieces =
    grades.map(grade => Piece { order_id: 1, parts: [Casting { serial: 0, shape: :melon, grade }] })
  Shipment { order: order(1, jar, 3, buyer: buyer), day: 2, pieces, scarcest: :melon }
}

fn pay(buyer: Buyer, grades: [Grade]) -> Int { shipment(grades, buyer).pay() }

test "fussier buyers pay less for worn detail" {
  expect pay(:hotel, [:crisp, :crisp, :crisp]) == 30
  expect pay(:canteen, [:crisp, :soft, :blurred]) == 28
  expect pay(:tea_room, [:crisp, :soft, :blurred]) == 23
  expect pay(:hotel, [:crisp, :soft, :blurred]) == 18
}

test "a short shipment is paid at half price" {
  expect pay(:tea_room, [:crisp, :soft]) == 9
  expect pay(:tea_room, []) == 0
}

test "demand counts pairs of handles, and leaves out the pieces that are made" {
  orders = [Order { ..order(1, urn, 5), made: 2 }, order(2, jar, 4)]
  expect demand(orders, :ear) == 6 and demand(orders, :melon) == 7 and demand(orders, :swan) == 0
}

test "blurred pieces earn no renown, and missing ones cost it" {
  expect shipment([:crisp, :soft, :blurred]).renown() == 2
  expect shipment([:crisp]).renown() == -2
}
