// Every part is drawn as a circle that's swept along a line while its radius changes. A straight
// line gives a turned part such as a body, and a curved one gives a spout or a handle.

// `y` is measured upward, and is flipped only when a path is written.
pub data Point { x: F64, y: F64 }

fn Point.toward(self, other: Point, share: F64) -> Point {
  Point { x: @x + (other.x - @x) * share, y: @y + (other.y - @y) * share }
}

fn Point.distance(self, other: Point) -> F64 { (other.x - @x).hypot(other.y - @y) }

pub data Circle { x: F64, y: F64, radius: F64 }

// A line across the part. `distance` is how far along the surface it is.
type Rung { left: Point, right: Point, distance: F64 }

pub type Sweep { rungs: List<Rung> }

const steps_between_circles = 6

// A turned part keeps its rungs level. Any other has them square to its line.
pub fn Sweep.new(circles: [Circle], is_turned: Bool) -> Sweep {
  smooth = smoothed(circles)
  var rungs = List<Rung>()
  for at, circle in smooth {
    (before, after) = (smooth[max(at - 1, 0)], smooth[min(at + 1, smooth.size - 1)])
    lean = if is_turned { 0.0 } else { (after.x - before.x).atan2(after.y - before.y) }
    (dx, dy) = (circle.radius * lean.cos(), -circle.radius * lean.sin())
    left = Point { x: circle.x - dx, y: circle.y - dy }
    right = Point { x: circle.x + dx, y: circle.y + dy }
    distance = rungs.last()
      .map(last => last.distance + (last.left.distance(left) + last.right.distance(right)) / 2.0)
    rungs.push(Rung { left, right, distance: distance else 0.0 })
  }

  Sweep { rungs }
}

fn smoothed(circles: [Circle]) -> List<Circle> {
  last = circles.size - 1
  var smooth = List<Circle>()
  for at in 0..last {
    (a, b, c, d) =
      (circles[max(at - 1, 0)], circles[at], circles[at + 1], circles[min(at + 2, last)])
    for step in 0..steps_between_circles {
      t = F64(step) / F64(steps_between_circles)
      smooth.push(Circle {
        x: spline(a.x, b.x, c.x, d.x, t),
        y: spline(a.y, b.y, c.y, d.y, t),
        radius: spline(a.radius, b.radius, c.radius, d.radius, t),
      })
    }
  }

  smooth.push(circles[last])
  smooth
}

// A Catmull-Rom curve, which goes from `b` to `c` as `t` goes from 0 to 1.
fn spline(a: F64, b: F64, c: F64, d: F64, t: F64) -> F64 {
  b + 0.5 * t * (c - a + t * (2.0 * a - 5.0 * b + 4.0 * c - d + t * (3.0 * (b - c) + d - a)))
}

// `along` goes from 0 to 1, and `across` from -1 at the left edge to 1 at the right.
pub fn Sweep.point(self, along: F64, across: F64) -> Point {
  distance = along * @rungs[@rungs.size - 1].distance
  at = @rungs.partition_point(rung => rung.distance < distance).clamp(1, @rungs.size - 1)
  (before, after) = (@rungs[at - 1], @rungs[at])
  share = (distance - before.distance) / (after.distance - before.distance)
  before.point(across).toward(after.point(across), share)
}

fn Rung.point(self, across: F64) -> Point { @left.toward(@right, (across + 1.0) / 2.0) }

pub fn Sweep.radius_at(self, height: F64) -> F64 {
  nearest = @rungs.min_by(rung => (rung.right.y - height).abs()) else panic("a sweep has rungs")
  nearest.right.x
}

// A closed path that runs the whole length of the part, between two places across it.
pub fn Sweep.strip(self, from: F64, to: F64) -> Text {
  up = @rungs.map(rung => rung.point(from))
  down = @rungs.reversed().map(rung => rung.point(to))
  line_through(up + down) + "Z"
}

pub fn line_through(points: [Point]) -> Text {
  "M" + points.map(point => "{point.x.to_fixed(1)} {(-point.y).to_fixed(1)}").join("L")
}

pub data Bounds { left: F64 = 0.0, right: F64 = 0.0, bottom: F64 = 0.0, top: F64 = 0.0 }

pub fn Bounds.include(edit self, point: Point) {
  (@left, @right) = (min(@left, point.x), max(@right, point.x))
  (@bottom, @top) = (min(@bottom, point.y), max(@top, point.y))
}

pub fn Bounds.width(self) -> F64 { @right - @left }

pub fn Bounds.height(self) -> F64 { @top - @bottom }

pub fn Bounds.center(self) -> Point {
  Point { x: (@left + @right) / 2.0, y: (@bottom + @top) / 2.0 }
}

pub fn Sweep.bounds(self) -> Bounds {
  var bounds = Bounds {}
  for rung in @rungs {
    bounds.include(rung.left)
    bounds.include(rung.right)
  }

  bounds
}

test "a cylinder's points are where a ruler would put them" {
  ends = [Circle { x: 0.0, y: 0.0, radius: 10.0 }, Circle { x: 0.0, y: 40.0, radius: 10.0 }]
  cylinder = Sweep(ends, true)
  expect line_through([cylinder.point(0.25, -1.0), cylinder.point(1.0, 0.5)])
    == "M-10.0 -10.0L5.0 -40.0"
  expect cylinder.bounds() == Bounds { left: -10.0, right: 10.0, bottom: 0.0, top: 40.0 }
}
