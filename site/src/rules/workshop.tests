import ./samples { jar, order, tea_set }

test "a save whose pieces don't match its orders isn't read" {
  var workshop = Workshop(tea_set)
  workshop.take_on(order(1, jar, 5))
  workshop.take_on(order(2, jar, 5))
  _ = workshop.work(2)
  saved = json.encode(workshop)
  expect json.try_decode<Workshop>(saved) == workshop
  for (right, wrong) in [
    (`"made":3`, `"made":4`),
    (`"id":2`, `"id":1`),
    (`"shape":"melon","grade"`, `"shape":"ear","grade"`),
  ] {
    expect json.try_decode<Workshop>(saved.replace(right, wrong)) is none
  }
}
