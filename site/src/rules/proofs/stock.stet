// The stock's claims compare castings two at a time. These lemmas turn that into a count.
part of stock

pub proof fn holds_once_at_most(stock: Stock, serial: Int) {
  claim 0 <= stock.times_held(serial) <= Int(serial < stock.cast_count)

  is_joined_once(stock.pieces, serial)
}

proof fn is_joined_once(pieces: [Piece], serial: Int) {
  require every i, piece in pieces {
    are_distinct(piece.parts)
      and every j, other in pieces { i == j or share_none(piece.parts, other.parts) }
  }

  claim times_joined(pieces, serial)
    == Int(pieces.any(piece => piece.parts.any(part => part.serial == serial)))

  if pieces.last() is some(last) { is_joined_once(pieces[..pieces.size - 1], serial) }
}
