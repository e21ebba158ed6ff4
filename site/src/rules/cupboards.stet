// The cupboards, and how many spares of each shape they're to keep.
import json { Json }
import ./shapes { Shape }

pub const places_per_cupboard = 24
pub const most_cupboards = 6

// A shape that isn't in `levels` has a level of 0.
pub type Cupboards { pub readonly count: Size = 1, levels: Map<Shape, Size> = Map() }
  claim 1 <= @count <= 6
  // The levels together fit in the cupboards.
  claim @levels.values().sum() <= 24 * @count

pub Cupboards is Json

pub fn Cupboards.new() -> Cupboards { Cupboards {} }

pub fn Cupboards.level(self, shape: Shape) -> Int { @levels.get(shape) else 0 }

pub fn Cupboards.places(self) -> Int { @count * places_per_cupboard }

// Only levels take up room, however many castings are loose.
pub fn Cupboards.places_taken(self) -> Int { @levels.values().sum() }

// The highest level that this shape can have, beside the levels of the others.
pub fn Cupboards.room_for(self, shape: Shape) -> Int { @places() - @places_taken() + @level(shape) }

// A level that's negative or doesn't fit changes nothing.
pub fn Cupboards.set_level(edit self, shape: Shape, level: Int) {
  if level < 0 or level > @room_for(shape) { return }
  if level == 0 { @levels.swap_remove(shape) } else { @levels[shape] = level }
}

pub fn Cupboards.add(edit self) {
  proved require @count < most_cupboards

  @count += 1
}
