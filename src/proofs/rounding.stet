// Why a micrometer is enough to allow for rounding.
part of audit

proof fn rounding_takes_a_micrometer(line: Line, point: Point, reach: Int) {
  claim if plane.passes_within(line, point, reach) {
    plane.was_written_within(line, point, reach, false)
  }

  claim if reach >= 1 and plane.passes_within(line, point, reach - 1) {
    plane.was_written_within(line, point, reach, true)
  }

  prove every at: plane.Spot {
    if reach >= 1
        and at.is_on_line()
        and plane.squared_reach(line, at, point) <= plane.square((reach - 1) * at.n) {
      plane.is_written_within(line, at, point, reach, true)
    }
  } by {
    across = (plane.x_at(line, at.s, at.n) - point.x.units * at.n).abs()
    up = (plane.y_at(line, at.s, at.n) - point.y.units * at.n).abs()
    two_halves_fit_in_one(across, up, (reach - 1) * at.n, at.n)
  }
}

// Half a step more on each axis takes a point less than one step farther away.
proof fn two_halves_fit_in_one(x: Int, y: Int, reach: Int, step: Int) {
  claim if min(min(x, y), min(reach, step)) >= 0
      and plane.square(x) + plane.square(y) <= plane.square(reach) {
    plane.square(2 * x + step) + plane.square(2 * y + step) <= plane.square(2 * (reach + step))
  }
}
