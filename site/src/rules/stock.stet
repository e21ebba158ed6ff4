// The parts that have been cast, and the pieces that have been joined from them.
import json { Json }
import ./molds { Grade, Mold }
import ./products { Product }
import ./shapes { Shape }

part proofs/stock

// The serial number tells a casting from every other, including those that have been shipped.
pub data Casting { serial: Int, shape: Shape, grade: Grade }

pub data Piece { order_id: Int, parts: List<Casting> }

// A piece is only as good as its worst part.
pub fn Piece.grade(self) -> Grade {
  claim every part in @parts { Int(part.grade) <= Int(result) }
  claim result == :crisp or any part in @parts { part.grade == result }

  var worst = Grade.crisp
  for part in @parts { worst = worst.or_worse(part.grade) }
  worst
}

// Whether the piece has just this product's parts.
pub fn Piece.is_a(self, product: Product) -> Bool {
  Shape.all.all(shape => @parts.count(part => part.shape == shape) == product.uses(shape))
}

pub type Stock {
  pub readonly cast_count: Int = 0,
  pub readonly loose: List<Casting> = [],
  pub readonly pieces: List<Piece> = [],
}
  // No casting is in two pieces, or twice in one.
  // allow(slow-guard): only the pieces of open orders are kept.
  claim every i, piece in @pieces {
    every j, other in @pieces { i == j or share_none(piece.parts, other.parts) }
  }
  claim every piece in @pieces { are_distinct(piece.parts) }
  // A casting that's in a piece can't be picked up again.
  // allow(slow-guard): only the pieces of open orders are kept.
  claim every piece in @pieces { share_none(piece.parts, @loose) }
  claim are_distinct(@loose)
  claim every casting in @loose { casting.serial < @cast_count }
  claim every piece in @pieces {
    every part in piece.parts { part.serial < @cast_count }
  }

pub Stock is Json

fn share_none(some_parts: [Casting], others: [Casting]) -> Bool {
  some_parts.all(part => others.all(other => part.serial != other.serial))
}

fn are_distinct(parts: [Casting]) -> Bool {
  every i, part in parts {
    every j, other in parts { i == j or part.serial != other.serial }
  }
}

// How many times the casting with this serial number is in these pieces.
pub spec fn times_joined(pieces: [Piece], serial: Int) -> Int {
  pieces.sum(piece => piece.parts.count(part => part.serial == serial))
}

pub spec fn Stock.times_held(self, serial: Int) -> Int {
  @loose.count(part => part.serial == serial) + times_joined(@pieces, serial)
}

// Whether it has been cast, and then shipped or thrown out.
pub spec fn Stock.is_gone(self, serial: Int) -> Bool {
  serial < @cast_count and @times_held(serial) == 0
}

// Casting a part or joining it doesn't change this. Only shipping it or throwing it out does.
pub spec fn Stock.balance(self, serial: Int) -> Int {
  @times_held(serial) - Int(serial < @cast_count)
}

// Whether no casting has been lost, doubled or brought back since then, and no piece taken apart.
pub spec fn Stock.has_kept_all(self, before: Stock) -> Bool {
  @cast_count >= before.cast_count
    and before.pieces.all(piece => @pieces.has(piece))
    and every serial: Int { @balance(serial) == before.balance(serial) }
}

// Whether the only change since then is some new, crisp castings, behind the loose ones.
pub spec fn Stock.has_gained_crisp(self, before: Stock) -> Bool {
  @has_kept_all(before)
    and @pieces == before.pieces
    and @loose.size >= before.loose.size
    and every at, casting in @loose {
      if at < before.loose.size { casting == before.loose[at] } else { casting.grade == :crisp }
    }
}

pub fn Stock.new() -> Stock { Stock {} }

pub fn Stock.count(self, shape: Shape) -> Int { @loose.count(casting => casting.shape == shape) }

// The part of this product that would run out first.
pub fn Stock.scarcest(self, product: Product) -> Shape {
  product.parts().min_by(part => @count(part) / product.uses(part))
    else panic("every product has a body")
}

pub fn Stock.made_for(self, order_id: Int) -> Int {
  @pieces.count(piece => piece.order_id == order_id)
}

pub fn Stock.pieces_for(self, order_id: Int) -> List<Piece> {
  @pieces.filter(piece => piece.order_id == order_id)
}

pub fn Stock.cast(edit self, edit mold: Mold) {
  proved require not mold.is_wet()
  claim @loose
    == old @loose
      + [Casting { serial: old @cast_count, shape: mold.shape, grade: old mold.grade() }]
  claim mold.is_poured_from(old mold) and mold.cast_today == old mold.cast_today + 1
  claim @pieces == old @pieces and @cast_count == old @cast_count + 1
  claim @has_kept_all(old self)

  grade = mold.pour()
  @loose.push(Casting { serial: @cast_count, shape: mold.shape, grade })
  @cast_count += 1
}

// Joins one piece from the oldest castings of its shapes, after those that are set aside.
pub fn Stock.join(edit self, shapes: [Shape], order_id: Int, set_aside: fn(Shape) -> Int) {
  claim every shape: Shape {
    @count(shape) == old @count(shape) - shapes.count(it => it == shape)
  }

  claim @pieces.size == old @pieces.size + 1 and @cast_count == old @cast_count
  claim every part in @pieces[old @pieces.size].parts { (old @loose).has(part) }

  // The new piece has the shapes that were asked for, and just the castings that are no longer
  // loose.
  claim @pieces.last() is some(piece)
    and @pieces == old @pieces + [piece]
    and piece.order_id == order_id
    and is_permutation(@loose + piece.parts, old @loose)
    and every shape: Shape {
      piece.parts.count(part => part.shape == shape) == shapes.count(it => it == shape)
    }

  claim @has_kept_all(old self)

  var parts = List<Casting>()
  for wanted in shapes {
    invariant is_permutation(@loose + parts, old @loose)
    invariant are_distinct(parts) and are_distinct(@loose) and share_none(parts, @loose)
    invariant every part in parts { (old @loose).has(part) }
    invariant every casting in @loose { (old @loose).has(casting) }

    at = find_casting(@loose, wanted, set_aside(wanted))
    parts.push(@loose.remove(at))
  }

  @pieces.push(Piece { order_id, parts })
}

// The position of the casting of this shape that has so many older ones.
fn find_casting(castings: [Casting], shape: Shape, older: Int) -> Int {
  var passed = 0
  for at, casting in castings {
    if casting.shape != shape { continue }
    if passed == older { return at }
    passed += 1
  }

  panic("a part hasn't been cast")
}

pub fn Stock.throw_out(edit self, castings: [Casting]) {
  claim @pieces == old @pieces and @cast_count == old @cast_count
  claim @loose == old @loose.filter(casting => not castings.has(casting))
  claim every casting in old @loose { @is_gone(casting.serial) == castings.has(casting) }
  claim every serial: Int {
    if (old self).is_gone(serial) { @is_gone(serial) }
  }

  @loose.retain(casting => not castings.has(casting))
}

// Hands over an order's pieces. Their castings leave with them, and never come back.
pub fn Stock.ship(edit self, order_id: Int) -> List<Piece> {
  claim @loose == old @loose and @cast_count == old @cast_count
  claim result == old @pieces.filter(piece => piece.order_id == order_id)
  claim @pieces == old @pieces.filter(piece => piece.order_id != order_id)
  claim result.size == old @made_for(order_id)
  claim every other: Int {
    other == order_id or @made_for(other) == old @made_for(other)
  }

  claim every serial: Int {
    @balance(serial) == old @balance(serial) - times_joined(result, serial)
  }

  shipped = @pieces_for(order_id)
  @pieces.retain(piece => piece.order_id != order_id)
  shipped
}
