// Spares: which castings they are, the levels that they're kept at, and throwing out the worn ones.
// Casting them is the last step of the day's work.
part of workshop

// The newest loose castings of this shape, beyond all that the open orders still need.
pub fn Workshop.spares(self, shape: Shape) -> List<Casting> {
  claim result.size == workday.spare_count(self, shape)

  loose = @stock.loose.filter(casting => casting.shape == shape)
  loose[min(loose.size, demand(@orders, shape))..]
}

pub fn Workshop.is_too_worn_to_cast_ahead(self, shape: Shape) -> Bool {
  @molds.all(mold => mold.shape != shape or mold.is_worn())
    and @spares(shape).size < @cupboards.level(shape)
}

pub fn Workshop.worn_spares(self, shape: Shape) -> List<Casting> {
  @spares(shape).filter(casting => casting.grade != :crisp)
}

// A level that can be had changes just that level, and any other changes nothing.
pub spec fn Workshop.has_set_level(self, before: Workshop, shape: Shape, level: Int) -> Bool {
  was = before.cupboards
  others = was.places_taken() - was.level(shape)
  if not before.shapes.has(shape) or level < 0 or others + level > 24 * was.count {
    return identical(self, before)
  }

  identical(self, Workshop { ..before, cupboards: @cupboards })
    and @cupboards.count == was.count
    and every it: Shape {
      @cupboards.level(it) == if it == shape { level } else { was.level(it) }
    }
}

pub fn Workshop.set_level(edit self, shape: Shape, level: Int) {
  claim @has_set_level(old self, shape, level)

  if @shapes.has(shape) { @cupboards.set_level(shape, level) }
}

// Just the soft and blurred spares of this shape have gone, for good. The oldest castings, which
// are those that the open orders still need, are all there, whatever their grade.
pub spec fn Workshop.has_thrown_out(self, before: Workshop, shape: Shape) -> Bool {
  loose = before.stock.loose.filter(casting => casting.shape == shape)
  needed = min(loose.size, parts_owed(before.orders, shape))
  identical(self, Workshop { ..before, stock: @stock })
    and @stock.pieces == before.stock.pieces
    and @stock.cast_count == before.stock.cast_count
    and @stock.loose == before.stock.loose.filter(
      casting => casting.grade == :crisp or not loose[needed..].has(casting)
    )
    and every casting in loose[..needed] { @stock.loose.has(casting) }
    and every casting in before.stock.loose {
      @stock.loose.has(casting) or @stock.is_gone(casting.serial)
    }
    and every serial: Int {
      if before.stock.is_gone(serial) { @stock.is_gone(serial) }
    }
}

pub fn Workshop.throw_out_worn_spares(edit self, shape: Shape) {
  claim @has_thrown_out(old self, shape)

  worn = @worn_spares(shape)
  spec loose = @stock.loose.filter(casting => casting.shape == shape)
  spec needed = min(loose.size, parts_owed(@orders, shape))
  prove every casting: Casting {
    worn.has(casting) == (casting.grade != :crisp and loose[needed..].has(casting))
  }

  prove loose.all_distinct(casting => casting.serial)

  // So none of the oldest castings, which the orders need, is thrown out.
  prove every casting in loose[..needed] { @stock.loose.has(casting) and not worn.has(casting) }
  @stock.throw_out(worn)
}
