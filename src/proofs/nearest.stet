// Why `Line.squared_distance` is the least distance to any point of the line.
part of geometry

// Pythagoras, with the line as an axis.
proof fn reach_splits(line: Line, at: Spot, point: Point) {
  claim squared_reach(line, at, point) * line.squared_length()
    == square(line.across(point) * at.n)
      + square(line.along(point) * at.n - line.squared_length() * at.s)
}

// The point of the line that's nearest to this one.
spec fn foot(line: Line, point: Point) -> Spot {
  if line.along(point) <= 0 {
    Spot { s: 0, n: 1 }
  } else if line.along(point) >= line.squared_length() {
    Spot { s: 1, n: 1 }
  } else {
    Spot { s: line.along(point), n: line.squared_length() }
  }
}

proof fn foot_is_at_the_distance(line: Line, point: Point) {
  claim foot(line, point).is_on_line() and line.squared_distance(point).1 > 0
  claim squared_reach(line, foot(line, point), point) * line.squared_distance(point).1
    == line.squared_distance(point).0 * square(foot(line, point).n)

  reach_splits(line, foot(line, point), point)
}

proof fn nothing_is_nearer(line: Line, at: Spot, point: Point) {
  require at.is_on_line()
  claim squared_reach(line, at, point) * line.squared_distance(point).1
    >= line.squared_distance(point).0 * square(at.n)

  (along, whole, rest) = (line.along(point), line.squared_length(), at.n - at.s)
  if along <= 0 {
    prove squared_reach(line, at, point)
      == line.from.squared_distance(point) * square(at.n)
        + 2 * (at.s * at.n) * -along
        + square(at.s) * whole
  } else if along >= whole {
    prove squared_reach(line, at, point)
      == line.to.squared_distance(point) * square(at.n)
        + 2 * (rest * at.n) * (along - whole)
        + square(rest) * whole
  } else {
    reach_splits(line, at, point)
  }
}

// If a / b >= c / d, then whatever is below or at c / d is below or at a / b.
proof fn ratios_compare(a: Int, b: Int, c: Int, d: Int, limit: Int) {
  require b > 0, d > 0, a * d >= c * b
  claim if c >= limit * d { a >= limit * b }
  claim if c > limit * d { a > limit * b }
}

proof fn distance_decides(line: Line, point: Point, limit: Int) {
  (top, bottom) = (line.squared_distance(point).0, line.squared_distance(point).1)
  claim (top <= square(limit) * bottom) == plane.passes_within(line, point, limit)
  claim (top >= square(limit) * bottom) == plane.stays_from(line, point, limit)

  nearest = foot(line, point)
  least = squared_reach(line, nearest, point)
  foot_is_at_the_distance(line, point)
  ratios_compare(top, bottom, least, square(nearest.n), square(limit))
  prove every at: Spot {
    if at.is_on_line() {
      (reach, allowed) = (squared_reach(line, at, point), square(limit * at.n))
      (top < square(limit) * bottom or reach >= allowed)
        and (top <= square(limit) * bottom or reach > allowed)
    }
  } by {
    nothing_is_nearer(line, at, point)
    ratios_compare(squared_reach(line, at, point), square(at.n), top, bottom, square(limit))
  }
}
