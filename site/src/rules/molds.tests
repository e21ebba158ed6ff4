test "a body's mold is wet after three castings, and the last wears it double" {
  var mold = Mold(:melon)
  var seen = List<(Dampness, Int)>()
  while not mold.is_wet() {
    _ = mold.pour()
    seen.push((mold.dampness(), mold.wear))
  }

  expect seen == [(:dry, 1), (:damp, 2), (:wet, 4)]
}

test "a smaller mold is wet after six castings" {
  var mold = Mold(:swan)
  var wear = List<Int>()
  while not mold.is_wet() {
    _ = mold.pour()
    wear.push(mold.wear)
  }

  expect wear == [1, 2, 3, 5, 7, 9]
}

test "a night takes two drops on the bench, and all of them in a rack" {
  var mold = Mold { shape: :ring, water: 6 }
  mold.dry_overnight(false)
  expect mold.water == 4
  mold.dry_overnight(true)
  expect mold.water == 0
}

test "detail goes soft at 40 wear and blurs at 80" {
  wear: List<Size> = [0, 39, 40, 79, 80, 900]
  expect wear.map(it => Mold { shape: :ring, wear: it }.grade())
    == [:crisp, :crisp, :soft, :soft, :blurred, :blurred]
}

test "the driest copy is poured, and of those the least worn" {
  molds = [
    Mold { shape: :ear },
    Mold { shape: :ring, water: 3 },
    Mold { shape: :ring, water: 1, wear: 90 },
    Mold { shape: :ring, water: 1, wear: 8 },
    Mold { shape: :melon, water: 6 },
  ]
  expect next_to_pour(molds, :ring) == 3
  expect next_to_pour(molds, :melon) is none
  expect worst_grade(molds, :ring) == :blurred and worst_grade(molds, :ear) == :crisp
  expect shapes_of(molds) == [:melon, :ring, :ear]
}

test "a spare is poured in the driest fit copy, then the least worn, then the first bought" {
  molds = [
    Mold { shape: :ring, wear: 40 },
    Mold { shape: :ring, water: 2 },
    Mold { shape: :ring, water: 1, wear: 39 },
    Mold { shape: :ring, water: 1, wear: 8 },
    Mold { shape: :ring, water: 1, wear: 8 },
    Mold { shape: :melon, water: 3 },
  ]
  expect next_to_cast_ahead(molds, :ring) == 3 and next_to_cast_ahead(molds[..3], :ring) == 2
  expect next_to_cast_ahead(molds[..1], :ring) is none and next_to_cast_ahead(molds, :melon) is none
}
