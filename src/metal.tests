import ./drawing { Segment }
import ./geometry { Coordinate }
import ./sketch { Peg, between, edges_of, line, plate, polygon, rectangle, shape_of }

// Where the line up x = 20 is on the metal, whichever way it's drawn.
fn heights(cuts: [Segment], from: Coordinate, to: Coordinate) -> List<(Coordinate, Coordinate)> {
  up = line(20, from, 20, to)
  stretches = stretches_on_metal(up, up, edges_of(cuts), 0.1)
  expect stretches_on_metal(up.reversed(), up.reversed(), edges_of(cuts), 0.1)
    == stretches.reversed().map(stretch => stretch.reversed())
  stretches.map(stretch => (stretch.from.y, stretch.to.y))
}

test "a line is off the metal beyond the outline and in a hole" {
  expect heights(plate, -5, 55) == [(0, 50)] and heights(plate, 10, 40) == [(10, 40)]
  expect heights(plate, 50, 60) == [] and heights(plate, -0.05, 50.002) == [(0, 50.002)]
  expect heights(plate + rectangle(15, 20, 25, 30), 0, 50) == [(0, 20), (30, 50)]
  expect heights(plate + rectangle(15, 20, 25, 20.001), 0, 50) == [(0, 20), (20.001, 50)]
}

test "a line is off the metal along a cut that's within the tolerance, on either side" {
  expect heights(plate + rectangle(each(19.9, 20, 20.1), 20, 30, 30), 0, 50) == [(0, 20), (30, 50)]
  expect heights(plate + rectangle(20.101, 20, 30, 30), 0, 50) == [(0, 50)]
}

test "a cut may only be near the line as far as it crosses it, or as far as the line goes" {
  leaning = polygon([(0, 0), (100, 0), (100, 50), (20.05, 50), (19.8, 80), (0, 80)])
  expect heights(leaning, 0, 80) == [(0, 50)]

  parting = polygon([(0, 0), (100, 0), (100, 50), (20, 50), (20.3, 150), (0, 150)])
  expect heights(parting, 0, 80) == [(0, 50)]
}

test "a line that only crosses a cut stops at it, at any slant" {
  expect heights(polygon([(0, 0), (21, 0), (19, 100), (0, 100)]), -5, 70) == [(0, 50)]
  expect heights(plate + polygon([(20.05, 20), (25, 30), (10.05, 30)]), 0, 50)
    == [(0, 20.05), (30, 50)]
}

test "a line loses nothing at a tip that it only touches" {
  expect heights(plate + polygon([(20, 25), (30, 20), (30, 30)]), 0, 50) == [(0, 50)]
}

test "a point of a line is in a stretch just if it's on the metal and away from the cuts" (
  from: Peg,
  to: Peg,
) {
  if from == to { return }
  cuts = polygon([(0, 0), (2, 1), (4, 0), (4, 4), (2, 4), (2, 3), (0, 3)])
    + polygon([(1, 2), (3, 2), (3, 1)])
  (drawn, shape) = (between(from, to), shape_of(cuts))
  stretches = stretches_on_metal(drawn, drawn, edges_of(cuts), 0.1)
  for point in List.filled_by(100, i => drawn.point_at(i, 99)) {
    if cuts.any(cut => cut.line().is_near(point, 0.1)) { continue }
    expect stretches.any(stretch => stretch.is_near(point, 0.002)) == shape.has_metal_at(point)
  }
}
