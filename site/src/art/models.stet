// The outline and the detail of each shape. Parts that share a joint have the same size there:
// a narrow mouth or a slim base has a radius of 15, and a wide or a broad one has 26.
import ../rules/shapes { Shape }
import ./relief { Band, band }
import ./sweep { Circle, Sweep }

// Each pair is a height and the radius there.
fn turned(profile: [(F64, F64)]) -> Sweep {
  Sweep(profile.map(((y, radius)) => Circle { x: 0.0, y, radius }), true)
}

// Each triple is a point on the center line and the radius there. The origin is on the body's wall.
fn bent(line: [(F64, F64, F64)]) -> Sweep {
  Sweep(line.map(((x, y, radius)) => Circle { x, y, radius }), false)
}

pub fn outline(shape: Shape) -> Sweep {
  match shape {
    :melon => turned([(0, 15), (6, 28), (18, 38), (32, 41), (46, 37), (58, 26), (64, 15)])
    :onion => turned([(0, 15), (5, 31), (16, 42), (29, 42), (43, 31), (56, 19), (68, 15)])
    :basket => turned([(0, 26), (12, 34), (32, 38), (52, 34), (64, 26)])
    :tulip => turned([(0, 15), (7, 27), (22, 34), (42, 30), (62, 23), (76, 26)])
    :pear => turned([(0, 26), (9, 37), (24, 40), (42, 31), (58, 22), (72, 19), (82, 15)])
    :column => turned([(0, 26), (4, 30), (12, 30), (42, 28), (72, 27), (80, 28), (84, 26)])
    :mermaid => turned([(0, 15), (16, 19), (38, 30), (58, 37), (72, 34), (81, 24), (85, 15)])
    :pineapple => turned([(0, 15), (6, 27), (21, 36), (41, 38), (62, 34), (78, 26)])
    :ring => turned([(0, 21), (2, 23), (6, 22), (8, 17), (10, 15)])
    :plinth => turned([(0, 32), (2, 33), (7, 33), (9, 29), (12, 26)])
    :pedestal => turned([(0, 26), (3, 26), (7, 16), (13, 8), (18, 8), (21, 13), (24, 15)])
    :bell => turned([(0, 37), (3, 36), (9, 29), (15, 23), (18, 23), (21, 26)])
    :swan =>
      bent([(10, -2, 13), (-10, 0, 10), (-21, 12, 7), (-24, 28, 5), (-30, 39, 4), (-39, 41, 3)])
    :beak => bent([(14, -16, 11), (0, -7, 12), (-9, 5, 8), (-17, 13, 4), (-25, 15, 1)])
    :bamboo => bent([(10, -7, 10), (-6, 7, 8), (-20, 22, 6), (-33, 38, 5)])
    :serpent => bent([
      (10, -12, 10), (-11, -10, 7), (-17, 3, 5), (-14, 18, 4), (-21, 28, 5), (-31, 27, 5),
      (-39, 22, 2),
    ])
    :button => turned([(0, 17), (2, 19), (5, 16), (9, 9), (11, 3), (14, 6), (18, 6), (20, 0)])
    :dome =>
      turned([(0, 28), (2, 30), (5, 26), (13, 21), (19, 11), (21, 3), (25, 6), (29, 5), (31, 0)])
    :spire => turned([(0, 17), (2, 18), (6, 15), (14, 10), (22, 3), (26, 5), (31, 3), (40, 0)])
    :pagoda =>
      turned([(0, 26), (5, 36), (7, 25), (15, 13), (19, 21), (21, 13), (29, 3), (33, 4), (39, 0)])
    :ear =>
      bent([(-6, -3, 4), (8, 2, 4), (21, 13, 4), (25, 27, 5), (17, 37, 5), (4, 35, 4), (-7, 28, 4)])
    :rope =>
      bent([(-7, 2, 4), (8, -2, 4), (22, 4, 4), (27, 16, 4), (22, 29, 4), (8, 34, 4), (-7, 30, 4)])
    :bow =>
      bent([(-6, -4, 3), (9, 6, 3), (24, 25, 4), (29, 44, 5), (20, 56, 5), (6, 53, 4), (-6, 45, 4)])
    :scroll => bent([
      (11, -3, 2), (8, -7, 2), (1, -2, 3), (6, 11, 3), (22, 27, 4), (31, 48, 5), (24, 64, 5),
      (9, 64, 4), (1, 51, 4), (8, 44, 3), (14, 50, 2),
    ])
    :trumpet => turned([(0, 15), (7, 11), (18, 10), (29, 15), (36, 23), (39, 23)])
    :collar => turned([(0, 26), (5, 22), (14, 22), (20, 28), (24, 29)])
    :garlic => turned([(0, 15), (8, 9), (22, 7), (28, 13), (35, 14), (41, 8), (46, 9)])
    :lotus => turned([(0, 26), (6, 17), (12, 15), (20, 24), (30, 29), (38, 35)])
  }
}

pub fn detail(shape: Shape) -> List<Band> {
  match shape {
    :melon => [band(:petal, 0.03, 0.97, columns: 5), band(:fern, 0.25, 0.75, columns: 5, rows: 6)]
    :onion => [band(:twist, 0.03, 0.9, columns: 13), band(:bead, 0.92, 0.97, columns: 7)]
    :basket => [
      band(:weave, 0.1, 0.9, columns: 8, rows: 5),
      band(:rule, 0.0, 0.1),
      band(:rule, 0.9, 1.0),
    ]
    :tulip => [
      band(:petal, 0.02, 0.72, columns: 6),
      band(:swag, 0.77, 0.9, columns: 6),
      band(:rule, 0.9, 0.96),
    ]
    :pear => [
      band(:fern, 0.16, 0.84, columns: 5, rows: 10),
      band(:scale, 0.86, 0.96, columns: 7, rows: 2),
      band(:bead, 0.06, 0.12, columns: 13),
    ]
    :column => [
      band(:flute, 0.1, 0.58, columns: 13),
      band(:rule, 0.6, 0.66, rows: 2),
      band(:swag, 0.7, 0.86, columns: 4),
      band(:bead, 0.88, 0.93, columns: 12),
    ]
    :mermaid => [band(:scale, 0.04, 0.95, columns: 8, rows: 13)]
    :pineapple => [
      band(:lattice, 0.04, 0.8, columns: 8, rows: 5),
      band(:petal, 0.81, 0.99, columns: 10),
    ]
    :ring => [band(:bead, 0.18, 0.48, columns: 9)]
    :plinth => [band(:twist, 0.12, 0.48, columns: 18)]
    :pedestal => [band(:flute, 0.1, 0.75, columns: 8)]
    :bell => [band(:petal, 0.06, 0.74, columns: 10)]
    :swan => [band(:scale, 0.12, 0.52, columns: 3, rows: 6), band(:flute, 0.55, 0.96, columns: 2)]
    :beak => [band(:flute, 0.2, 0.92, columns: 5)]
    :bamboo => [
      band(:rule, 0.36, 0.44, rows: 2),
      band(:rule, 0.62, 0.7, rows: 2),
      band(:rule, 0.86, 0.94, rows: 2),
    ]
    :serpent => [band(:lattice, 0.1, 0.74, columns: 2, rows: 8), band(:bead, 0.84, 0.88)]
    :button => [band(:petal, 0.1, 0.55, columns: 6)]
    :dome => [band(:swag, 0.16, 0.38, columns: 5), band(:flute, 0.42, 0.66, columns: 7)]
    :spire => [band(:twist, 0.08, 0.56, columns: 7)]
    :pagoda => [band(:flute, 0.16, 0.44, columns: 10), band(:flute, 0.6, 0.84, columns: 6)]
    :ear => [band(:bead, 0.14, 0.88, rows: 13)]
    :rope => [band(:scale, 0.06, 0.94, rows: 19)]
    :bow => [band(:fern, 0.12, 0.92, rows: 16)]
    :scroll => [band(:flute, 0.03, 0.97), band(:rule, 0.34, 0.76, rows: 13)]
    :trumpet => [band(:petal, 0.14, 0.88, columns: 5), band(:rule, 0.04, 0.12)]
    :collar => [band(:lattice, 0.2, 0.62, columns: 7), band(:rule, 0.76, 0.86)]
    :garlic => [band(:rule, 0.1, 0.42, rows: 4), band(:petal, 0.46, 0.88, columns: 5)]
    :lotus => [band(:petal, 0.36, 0.98, columns: 7), band(:bead, 0.2, 0.28, columns: 8)]
  }
}
