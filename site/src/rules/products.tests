import ./samples { tea_set }

test "five molds make four products" {
  expect catalog(tea_set).map(product => (product.title(), product.list_price()))
    == [("Melon teapot", 12), ("Melon jug", 10), ("Melon jar", 7), ("Melon urn", 11)]
}

test "an urn takes two castings of its handle" {
  urn = catalog(tea_set)[3]
  expect urn.parts() == [:melon, :ring, :button, :ear, :ear]
  expect urn.uses(:ear) == 2 and urn.uses(:swan) == 0
}

test "nothing can be made without a body and a foot" {
  expect catalog([]).is_empty()
  expect catalog([:melon, :swan, :button, :ear]).is_empty()
  expect catalog([:ring, :swan, :button, :ear]).is_empty()
}

test "a part whose joint matches no body adds nothing" {
  expect added_by(each(Shape.dome, Shape.plinth, Shape.beak, Shape.bow), tea_set).is_empty()
}

test "one well-chosen mold adds more than a dozen products" {
  expect added_by(:pedestal, tea_set + [Shape.onion, Shape.trumpet]).size == 14
}

test "all the molds make 512 different products" {
  products = catalog(Shape.all)
  expect products.size == 512 and Set.of(products).size == 512
}

// The catalog is proved to hold only what can be made, so if the count is right, none is left out.
test "the catalog has every combination once" (left_out: List<Shape>) {
  owned = Shape.all.filter(shape => not left_out.has(shape))
  expected = owned.filter(shape => shape.role == :body).sum(body => combinations(body, owned))
  products = catalog(owned)
  expect products.size == expected and Set.of(products).size == expected
}

fn combinations(body: Shape, owned: [Shape]) -> Int {
  fitting = owned.filter(shape => body.joints.has(shape.joints[0]))
  counts = Role.all.map(role => fitting.count(shape => shape.role == role))
  [_, feet, spouts, lids, handles, necks] = counts else panic("a role was added")
  tops = lids + necks
  feet * (tops + tops * handles + spouts * handles + tops * spouts * handles)
}

expect best_value(tea_set) == :trumpet and best_value(Shape.all) is none
