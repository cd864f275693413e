import ./sketch { Peg, at, between, line }

test "lines touch when they cross, meet at an end or overlap" {
  base = line(0, 0, 10, 0)
  expect base.touches(line(5, -1, 5, 1)) and base.meeting_point(line(5, -1, 5, 1)) == at(5, 0)
  expect base.touches(line(5, 0, 5, 1)) and base.touches(line(10, 0, 11, 1))
  expect base.touches(line(8, 0, 20, 0)) and base.meeting_point(line(8, 0, 20, 0)) == at(8, 0)
  expect not base.touches(line(5, 0.001, 5, 1)) and not base.touches(line(10.001, 0, 20, 0))
}

test "the largest lines are exact" {
  diagonal = line(-100_000, -100_000, 100_000, 100_000)
  expect diagonal.meeting_point(line(-100_000, 100_000, 100_000, -100_000)) == at(0, 0)
  expect not diagonal.touches(line(-100_000, -99_999.999, 99_999.999, 100_000))
  expect diagonal.distance(at(-100_000, 100_000)) == 141_421.356
  expect not diagonal.is_near(at(-100_000, 100_000), 100_000)
}

test "a distance is to the nearest point of a line, which may be an end" {
  expect line(0, 0, 10, 0).distance(at(5, 3)) == 3 and line(0, 0, 10, 0).distance(at(13, 4)) == 5
  expect line(0, 0, 3, 4).is_near(at(-1, 2), 2) and not line(0, 0, 3, 4).is_near(at(-1, 2), 1.999)
}

test "lines that touch meet at a point on both" (a: Peg, b: Peg, c: Peg, d: Peg) {
  (first, second) = (between(a, b), between(c, d))
  expect first.touches(second) == second.touches(first)
  if first.touches(second) {
    point = first.meeting_point(second)
    expect first.is_near(point, 0.002) and second.is_near(point, 0.002)
  }
}

test "a distance is that of the nearest of many points along the line" (a: Peg, b: Peg, c: Peg) {
  (measured, point) = (between(a, b), c.point())
  samples = List.filled_by(1001, i => measured.point_at(i, 1000).squared_distance(point).isqrt())
  nearest = samples.min() else panic("there are samples")
  expect (nearest - measured.distance(point).units).abs() <= 5
}

test "lines are clear by a gap when all the points along them are" (
  a: Peg,
  b: Peg,
  c: Peg,
  d: Peg,
) {
  (first, second) = (between(a, b), between(c, d))
  samples = List.filled_by(1001, i => second.distance(first.point_at(i, 1000)))
  nearest = samples.min() else panic("there are samples")
  expect not first.is_clear_of(second, nearest + 0.005)
  if nearest > 0.005 { expect first.is_clear_of(second, nearest - 0.005) }
  expect (first.closest_approach(second).0 - nearest).abs() <= 0.005
}

test "a point along a line is rounded to the nearest micrometer" {
  slope = line(40, 0.05, 100, 0)
  expect slope.point_along(slope.along(at(70, 0))) == at(70, 0.025)
  expect slope.point_along(slope.along(at(69.5, 0))) == at(69.5, 0.025)
  expect slope.point_along(slope.along(at(69.3, 0))) == at(69.3, 0.026)

  diagonal = line(100_000, 100_000, -100_000, -100_000)
  expect diagonal.point_along(diagonal.along(at(-99_999.998, -100_000)))
    == at(-99_999.999, -99_999.999)
}
