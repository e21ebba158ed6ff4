import ./samples { jar, order, tea_set }

test "an empty order book has nothing to forecast" {
  expect shipments(Workshop(tea_set), 1).is_empty()
}

test "a later offer waits its turn" {
  var workshop = Workshop(tea_set)
  workshop.take_on(order(1, jar, 5, due: 4))
  found = prospect(workshop, order(2, jar, 2, due: 7), 1)
  expect found.shipment.day == 6 and found.shipment.pay() == 20 and found.crowded_out.is_empty()
}

test "an earlier offer names the orders that it would spoil, but not those that are lost anyway" {
  var workshop = Workshop(tea_set)
  workshop.take_on(order(1, jar, 5, due: 4))
  workshop.take_on(order(2, jar, 9, due: 5))
  found = prospect(workshop, order(3, jar, 2, due: 3), 1)
  expect found.shipment.day == 2 and found.crowded_out.map(it => it.id) == [1]
}
