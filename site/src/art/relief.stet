// The raised detail on a part. A motif is drawn flat in a square tile, and a band of those tiles
// is then wrapped round the part, so that it crowds together at the edges as on a real pot.
import math { pi, tau }
import ./sweep { Point, Sweep, line_through }

pub type Motif = rule | flute | twist | lattice | scale | weave | bead | petal | swag | fern

// `from` and `to` are shares of the way along the part.
pub data Band { motif: Motif, from: F64, to: F64, columns: Int, rows: Int }

pub fn band(motif: Motif, from: F64, to: F64, columns: Int = 1, rows: Int = 1) -> Band {
  Band { motif, from, to, columns, rows }
}

pub fn Band.path(self, sweep: Sweep) -> Text {
  var path = ""
  for row in 0..@rows {
    // Some motifs reach into the tiles beside them, so there are spare ones out of sight.
    for column in -2..@columns + 2 {
      for stroke in strokes(@motif, row, column) {
        points = stroke.filter_map(point => @wrap(point, row, column, sweep))
        if points.size > 1 { path.add(line_through(points)) }
      }
    }
  }

  path
}

// This is none for a point that's round the back.
fn Band.wrap(self, point: Point, row: Int, column: Int, sweep: Sweep) -> Point? {
  round = (F64(column) + point.x) / F64(@columns)
  if round < 0.0 or round > 1.0 { return none }
  along = @from + (@to - @from) * (F64(row) + point.y) / F64(@rows)
  sweep.point(along, -0.96 * (round * pi).cos())
}

fn strokes(motif: Motif, row: Int, column: Int) -> List<List<Point>> {
  match motif {
    :rule => [curve(t => (t, 0.5))]
    :flute => [curve(t => (0.5, t), steps: 20)]
    :twist => [curve(t => (0.5 - 1.5 * (t * pi).cos(), t), steps: 24)]
    :lattice => [
      curve(t => (t, t), steps: 4),
      curve(t => (t, 1.0 - t), steps: 4),
      curve(t => (0.0, 0.42 + 0.16 * t), steps: 1),
    ]
    :scale => [curve(t => (F64(row % 2 + 1) / 2.0 - (t * pi).cos() / 2.0, 1.0 - (t * pi).sin()))]
    :weave => [0.2, 0.5, 0.8].map(
      at => curve(t => if (row + column) % 2 == 0 { (t, at) } else { (at, t) }, steps: 3)
    )
    :bead => [curve(t => (0.5 + 0.26 * (t * tau).cos(), 0.5 + 0.4 * (t * tau).sin()))]
    :petal => [leaf_edge(-0.5), leaf_edge(0.5), curve(t => (0.5, 0.1 + 0.6 * t))]
    :swag => [0.55, 1.0].map(drop => curve(t => (t, 1.0 - drop * (t * pi).sin())))
    :fern => [
      curve(t => (0.5, t), steps: 2),
      curve(t => (0.24 + 0.52 * t, (1.6 * t - 0.8).abs()), steps: 2),
    ]
  }
}

fn leaf_edge(bulge: F64) -> List<Point> { curve(t => (0.5 + bulge * (t * pi).sin(), t), steps: 14) }

fn curve(position: fn(F64) -> (F64, F64), steps: Int = 8) -> List<Point> {
  List.filled_by(steps + 1, step => {
    (x, y) = position(F64(step) / F64(steps))
    Point { x, y }
  })
}
