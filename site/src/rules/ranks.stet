// The stages that the works grows through. Each asks for both renown and a larger catalog.

pub table Rank | title: Str | renown: Int | products: Int | smallest_order: Size
    | largest_order: Size {
  shed        | "Garden shed"              | 0   | 0   | 3  | 6
  shop        | "Back-street shop"         | 20  | 12  | 4  | 9
  pottery     | "Town pottery"             | 70  | 48  | 6  | 14
  works       | "Canal-side works"         | 160 | 120 | 10 | 20
  manufactory | "World-famous manufactory" | 400 | 240 | 14 | 24
}

pub fn Rank.next(self) -> Rank? { Rank.all.get(Int(self) + 1) }

// The rank that these figures earn. A rank is never lost, even if renown is.
pub fn Rank.promoted(self, renown: Int, products: Int) -> Rank {
  claim Int(result) >= Int(self)
  claim result == self or (renown >= result.renown and products >= result.products)
  claim every rank: Rank {
    if renown >= rank.renown and products >= rank.products { Int(result) >= Int(rank) }
  }

  Rank.all.last_where(
    rank => Int(rank) > Int(self) and renown >= rank.renown and products >= rank.products
  ) else self
}

expect Rank.shed.promoted(19, 500) == :shed and Rank.shed.promoted(500, 11) == :shed
expect Rank.shed.promoted(20, 12) == :shop and Rank.shed.promoted(160, 119) == :pottery
expect Rank.works.promoted(0, 120) == :works
