// The paths that draw each shape, and where each part goes on a whole pot.
import ../rules/products { Product }
import ../rules/shapes { Shape }
import ./models
import ./sweep { Bounds, Point, Sweep }

pub data Drawing { sweep: Sweep, bounds: Bounds }

const drawings: List<Drawing> = Shape.all.map(shape => {
  sweep = models.outline(shape)
  Drawing { bounds: sweep.bounds(), sweep }
})

pub fn bounds(shape: Shape) -> Bounds { drawings[Int(shape)].bounds }

pub fn strip(shape: Shape, from: F64, to: F64) -> Text {
  drawings[Int(shape)].sweep.strip(from, to)
}

pub fn detail(shape: Shape) -> Text {
  models.detail(shape).map(band => band.path(drawings[Int(shape)].sweep)).join("")
}

// `slope` leans a handle so that both of its ends meet the wall. `side` is -1 for a mirror image.
pub data Placed { shape: Shape, x: F64 = 0.0, y: F64, slope: F64 = 0.0, side: F64 = 1.0 }

pub fn Placed.transform(self) -> Text {
  matrix = [@side, @slope * 0.7, -@slope * @side, 1.0, @x * @side, -@y]
  "matrix({matrix.map(it => it.to_fixed(2)).join(" ")})"
}

// The parts from back to front, each `gap` away from the body. Spouts and handles come first, so
// that the body hides their roots.
pub fn arrange(product: Product, gap: F64) -> List<Placed> {
  claim every shape: Shape {
    result.count(part => part.shape == shape) == product.uses(shape)
  }

  body = Placed { shape: product.body, y: bounds(product.foot).top + gap }
  var placed = List<Placed>()
  if product.spout is some(spout) { placed.push(place_spout(spout, body, gap)) }
  if product.handle is some(handle) {
    right = place_handle(handle, body, gap)
    placed.push(right)
    if product.form.handles == 2 { placed.push(Placed { ..right, side: -1.0 }) }
  }

  placed.push(Placed { shape: product.foot, y: 0.0 })
  placed.push(body)
  if product.top is some(top) {
    placed.push(Placed { shape: top, y: body.y + bounds(body.shape).top + gap })
  }

  placed
}

fn wall(body: Shape, height: F64) -> F64 { drawings[Int(body)].sweep.radius_at(height) }

fn place_spout(spout: Shape, body: Placed, gap: F64) -> Placed {
  height = bounds(body.shape).top - if spout.joints.has(:low) { 40.0 } else { 19.0 }
  Placed { shape: spout, x: -wall(body.shape, height) - 2.0 * gap, y: body.y + height }
}

fn place_handle(handle: Shape, body: Placed, gap: F64) -> Placed {
  span = if handle.joints.has(:short) { 32.0 } else { 48.0 }
  height = bounds(body.shape).top * 0.53 - span / 2.0
  (lower, upper) = (wall(body.shape, height), wall(body.shape, height + span))
  Placed { shape: handle, x: lower + 2.0 * gap, y: body.y + height, slope: (upper - lower) / span }
}

pub fn extent(parts: [Placed]) -> Bounds {
  var whole = Bounds {}
  for part in parts {
    own = bounds(part.shape)
    lean = part.slope * own.top * 0.7
    whole.include(Point { x: (part.x + own.left) * part.side, y: part.y + own.top })
    whole.include(Point { x: (part.x + own.right + lean) * part.side, y: part.y + own.top })
  }

  whole
}

test "parts whose joints match are the same size where they meet" {
  for body in Shape.all {
    for part in Shape.all.filter(shape => shape.fits(body)) {
      if part.role == :foot { expect wall(part, bounds(part).top) == wall(body, 0.0) }
      if part.role == :neck { expect wall(part, 0.0) == wall(body, bounds(body).top) }
      if part.role == :lid {
        expect 0.0 <= wall(part, 0.0) - wall(body, bounds(body).top) <= 2.0
      }
    }
  }
}

test "every shape has detail to lose" {
  for shape in Shape.all {
    expect detail(shape).size > 100 and not detail(shape).contains("NaN")
  }
}
