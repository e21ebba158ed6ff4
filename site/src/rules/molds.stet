// A plaster mold, which every casting dampens and wears.
import json { Json }
import ./shapes { Shape }

// Water is counted in drops.
pub const damp_at = 3
pub const wet_at = 6
pub const drops_dried_on_bench = 2

pub const soft_at = 40
pub const blurred_at = 80

// How much of a mold's detail is left, from best to worst.
pub type Grade = crisp | soft | blurred

pub Grade is Json

pub fn Grade.or_worse(self, other: Grade) -> Grade {
  if Int(other) > Int(self) { other } else { self }
}

pub type Dampness = dry | damp | wet

pub type Mold {
  pub readonly shape: Shape,
  pub readonly water: Size = 0,
  pub readonly wear: Size = 0,
  pub readonly cast_today: Size = 0,
}
  // However hard it's worked, a mold is never soaked past what one last casting could add.
  claim @water <= wet_at + 1

pub Mold is Json

pub fn Mold.new(shape: Shape) -> Mold { Mold { shape } }

// A body holds more clay than any other part, so its mold soaks up more water.
pub fn drops_per_casting(shape: Shape) -> Int {
  if shape.role == :body { 2 } else { 1 }
}

pub fn Mold.is_wet(self) -> Bool {
  claim result == (@water >= 6)

  @water >= wet_at
}

pub fn Mold.dampness(self) -> Dampness {
  if @is_wet() { :wet } else if @water >= damp_at { :damp } else { :dry }
}

pub fn Mold.grade(self) -> Grade {
  if @wear >= blurred_at { :blurred } else if @wear >= soft_at { :soft } else { :crisp }
}

pub fn Mold.is_worn(self) -> Bool { @grade() != :crisp }

// What the mold maker pays to take it back.
pub fn Mold.resale_price(self) -> Int {
  claim if @wear < 40 { 5 * result == @shape.price } else { 10 * result == @shape.price }

  @shape.price / if @is_worn() { 10 } else { 5 }
}

// Only a mold that's both dry and crisp is poured for spares.
pub fn Mold.is_fit(self) -> Bool {
  claim result == (@water < 3 and @wear < 40)

  @dampness() == :dry and not @is_worn()
}

// Whether this is that mold after some more castings, or none. Each has dampened and worn it, and
// even the last was poured before it was wet. The figures are those that the player is told.
pub spec fn Mold.is_poured_from(self, before: Mold) -> Bool {
  castings = @cast_today - before.cast_today
  drops = if @shape.role == :body { 2 } else { 1 }
  @shape == before.shape
    and castings >= 0
    and @water == before.water + castings * drops
    and castings <= @wear - before.wear <= 2 * castings
    and (castings == 0 or @water - drops < 6)
}

// The same, where even the last casting was poured while the mold was dry and crisp.
pub spec fn Mold.is_cast_ahead_from(self, before: Mold) -> Bool {
  castings = @cast_today - before.cast_today
  drops = if @shape.role == :body { 2 } else { 1 }
  @is_poured_from(before)
    and @wear == before.wear + castings
    and (castings == 0 or (@water - drops < 3 and @wear - 1 < 40))
}

pub spec fn are_poured_from(molds: [Mold], before: [Mold]) -> Bool {
  molds.size == before.size and every at, mold in molds { mold.is_poured_from(before[at]) }
}

pub spec fn are_cast_ahead_from(molds: [Mold], before: [Mold]) -> Bool {
  molds.size == before.size and every at, mold in molds { mold.is_cast_ahead_from(before[at]) }
}

// How many times the molds of this shape have been poured since last night.
pub spec fn pours_today(molds: [Mold], shape: Shape) -> Int {
  molds.sum(mold => if mold.shape == shape { mold.cast_today } else { 0 })
}

// Returns the grade of the part that was cast. Damp plaster is soft, and wears twice as fast.
pub fn Mold.pour(edit self) -> Grade {
  proved require not @is_wet()
  claim @water > old @water and @wear > old @wear
  claim result == old @grade() and @shape == old @shape
  claim @is_poured_from(old self) and @cast_today == old @cast_today + 1
  claim @wear == old @wear + if old @dampness() == :damp { 2 } else { 1 }

  grade = @grade()
  @wear += if @water >= damp_at { 2 } else { 1 }
  @water += drops_per_casting(@shape)
  @cast_today += 1
  grade
}

// The mold in the morning. A rack takes all of its water, and the bench takes two drops.
pub spec fn Mold.dried(self, is_racked: Bool) -> Mold {
  Mold { ..self, water: if is_racked { 0 } else { max(0, @water - 2) }, cast_today: 0 }
}

pub fn Mold.dry_overnight(edit self, is_racked: Bool) {
  claim self == (old self).dried(is_racked)

  @water = if is_racked { 0 } else { max(0, @water - drops_dried_on_bench) }
  @cast_today = 0
}

// Fresh plaster has all of its detail, but it comes back from the mold maker wet.
pub spec fn Mold.remade(self) -> Mold { Mold { ..self, water: 6, wear: 0 } }

pub fn Mold.remake(edit self) {
  claim self == (old self).remade()

  @wear = 0
  @water = wet_at
}

// The mold to pour this shape into next. Taking the driest spreads the wear over the copies.
pub fn next_to_pour(molds: [Mold], shape: Shape) -> Int? {
  // Proof aid for casting.pour.
  claim if result is some(at) {
    0 <= at < molds.size and molds[at].shape == shape and not molds[at].is_wet()
  }

  claim if result is none {
    every mold in molds { mold.shape != shape or mold.is_wet() }
  }

  readiest(molds, mold => mold.shape == shape and not mold.is_wet())
}

// The mold to pour a spare of this shape into next.
pub fn next_to_cast_ahead(molds: [Mold], shape: Shape) -> Int? {
  // It's the driest of the fit ones, then the least worn, then the first bought.
  claim every other, mold in molds {
    if mold.shape == shape and mold.is_fit() {
      result is some(at) and (molds[at].water, molds[at].wear, at) <= (mold.water, mold.wear, other)
    }
  }

  // Proof aid for casting.pour_ahead.
  claim if result is some(at) {
    0 <= at < molds.size and molds[at].shape == shape and molds[at].is_fit()
  }

  readiest(molds, mold => mold.shape == shape and mold.is_fit())
}

fn readiest(molds: [Mold], can_pour: fn(Mold) -> Bool) -> Int? {
  var best: Int? = none
  for at, mold in molds {
    if not can_pour(mold) { continue }
    if best is some(other) and not mold.is_readier_than(molds[other]) { continue }
    best = at
  }

  best
}

fn Mold.is_readier_than(self, other: Mold) -> Bool { (@water, @wear) < (other.water, other.wear) }

// The grade of the most worn mold of this shape.
pub fn worst_grade(molds: [Mold], shape: Shape) -> Grade {
  claim every mold in molds { mold.shape != shape or Int(mold.grade()) <= Int(result) }
  claim result == :crisp or any mold in molds { mold.shape == shape and mold.grade() == result }

  var worst = Grade.crisp
  for mold in molds {
    if mold.shape == shape { worst = worst.or_worse(mold.grade()) }
  }

  worst
}

pub fn shapes_of(molds: [Mold]) -> List<Shape> {
  // Proof aid for Workshop's claims about its shapes.
  claim every shape: Shape { result.has(shape) == molds.any(mold => mold.shape == shape) }
  claim result.all_distinct(shape => shape)

  prove every at, shape in Shape.all { Int(shape) == at }
  Shape.all.filter(shape => molds.any(mold => mold.shape == shape))
}
