import ./samples

fn stock_of(shapes: [Shape]) -> Stock {
  var stock = Stock()
  for shape in shapes {
    var mold = Mold(shape)
    stock.cast(edit mold)
  }

  stock
}

fn serials(castings: [Casting]) -> List<Int> { castings.map(casting => casting.serial) }

test "each piece takes the oldest castings that are left" {
  var stock = stock_of([:ear, :melon, :ear, :ear, :melon, :ring])
  stock.join([:melon, :ear, :ear], 7, _ => 0)
  stock.join([:melon, :ear], 8, _ => 0)
  expect stock.pieces.map(piece => serials(piece.parts)) == [[1, 0, 2], [4, 3]]
  expect serials(stock.loose) == [5]
}

test "a piece passes over the castings that are set aside" {
  var stock = stock_of([:ear, :melon, :ear, :ear, :melon, :ear, :ear])
  stock.join([:melon, :ear, :ear], 7, shape => if shape == :ear { 2 } else { 0 })
  expect serials(stock.pieces[0].parts) == [1, 3, 5] and serials(stock.loose) == [0, 2, 4, 6]
}

test "shipping takes just that order's pieces" {
  var stock = stock_of([:melon, :melon, :melon])
  stock.join([:melon], 7, _ => 0)
  stock.join([:melon], 8, _ => 0)
  expect stock.ship(8).map(piece => serials(piece.parts)) == [[1]]
  expect stock.ship(8).is_empty()
  expect stock.pieces_for(7).size == 1 and stock.count(:melon) == 1
}

test "a save that has one casting in two pieces isn't read" {
  var stock = stock_of([:melon, :melon])
  stock.join([:melon], 7, _ => 0)
  stock.join([:melon], 7, _ => 0)
  saved = json.encode(stock)
  expect json.try_decode<Stock>(saved) == stock
  expect json.try_decode<Stock>(saved.replace(`"serial":1`, `"serial":0`)) is none
}

test "one handle is too few for an urn" {
  expect stock_of([:melon, :ring, :button, :ear]).scarcest(samples.urn) == :ear
}
