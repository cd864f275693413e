// Why a border that misses a bend's strip leaves the flange its width.
part of strip

proof fn missing_the_strip_leaves_the_width(strip: Strip, border: Line) {
  (bend, width) = (strip.bend, strip.width)
  claim if bend.bounds().is_beyond(border.bounds(), width.units)
      or strip.is_missed_by(strip.offset(border.from), strip.offset(border.to)) {
    plane.leaves_width(bend, border, width.units, strip.margin.units)
  }

  geometry.distant_bounds_are_apart(bend, border, bend.bounds(), border.bounds(), width)
  (a, b) = (strip.offset(border.from), strip.offset(border.to))
  prove every at: Spots {
    if strip.is_missed_by(a, b) and plane.is_measured(bend, border, at, strip.margin.units) {
      squared_gap(bend, border, at) >= square(width.units * at.n)
    }
  } by {
    offsets_give_the_gap(bend, border, at)
    measured_points_are_in_the_stretch(strip, min(at.s, at.n - at.s), at.n)
    points_in_the_stretch_are_beyond_reach(strip, a, b, at.t, at.n)
    beyond_reach_is_wide_enough(
      strip,
      blend(a.across, b.across, at.t, at.n),
      squared_gap(bend, border, at),
      at.n,
    )
  }
}

proof fn offsets_give_the_gap(bend: Line, border: Line, at: Spots) {
  require plane.skew(bend, border, at) == 0

  whole = bend.squared_length()
  across = blend(bend.across(border.from), bend.across(border.to), at.t, at.n)
  claim blend(bend.along(border.from), bend.along(border.to), at.t, at.n) == at.s * whole
  claim square(across) == squared_gap(bend, border, at) * whole

  (dx, dy) = (bend.to.x.units - bend.from.x.units, bend.to.y.units - bend.from.y.units)
  x = x_at(border, at.t, at.n) - x_at(bend, at.s, at.n)
  y = y_at(border, at.t, at.n) - y_at(bend, at.s, at.n)
  pythagoras(x, y, dx, dy, across, squared_gap(bend, border, at), whole)
}

proof fn pythagoras(x: Int, y: Int, dx: Int, dy: Int, across: Int, squared: Int, whole: Int) {
  require x * dx + y * dy == 0, across == dx * y - dy * x
  require squared == square(x) + square(y), whole == dx * dx + dy * dy
  claim square(across) == squared * whole
}

// The point is `from_end / n` of the way from the nearer end of the bend.
proof fn measured_points_are_in_the_stretch(strip: Strip, from_end: Int, n: Int) {
  whole = strip.bend.squared_length()

  require n > 0, from_end >= 0
  require 4 * from_end >= n or square(from_end) * whole >= square(strip.margin.units * n)

  claim from_end * whole >= strip.skip * n

  // It's in the middle half, or else beyond the margin.
  if 4 * from_end >= n {
    product_grows(4 * strip.skip, n, whole, 4 * from_end)
  } else {
    mul_monotonic(square(strip.skip), square(strip.margin.units) * whole, square(n))
    mul_monotonic(square(strip.margin.units * n), square(from_end) * whole, whole)
    mul_nonnegative(from_end, whole)
    squares_keep_order(from_end * whole, strip.skip * n)
  }
}

proof fn squares_keep_order(a: Int, b: Int) {
  claim if 0 <= a < b { square(a) < square(b) }
}

proof fn points_in_the_stretch_are_beyond_reach(
  strip: Strip,
  a: Offset,
  b: Offset,
  t: Int,
  n: Int,
) {
  (low, high) = (strip.skip, strip.bend.squared_length() - strip.skip)
  (along, across) = (blend(a.along, b.along, t, n), blend(a.across, b.across, t, n))

  require strip.is_missed_by(a, b), n > 0, 0 <= t <= n, low * n <= along <= high * n

  claim across.abs() >= strip.reach * n

  // The point is between the border's ends, which settles it unless the border slopes past.
  geometry.blend_is_between(a.along, b.along, t, n)
  geometry.blend_is_between(a.across, b.across, t, n)
  scaling_keeps_order(max(a.along, b.along), low, n)
  scaling_keeps_order(min(a.along, b.along), high, n)
  scaling_keeps_order(min(a.across, b.across), strip.reach, n)
  scaling_keeps_order(max(a.across, b.across), -strip.reach, n)

  (start, end) = if a.along <= b.along { (a, b) } else { (b, a) }
  (run, rise) = (end.along - start.along, end.across - start.across)
  prove run * across == run * start.across * n + rise * (along - start.along * n)
  a_slope_is_between_its_ends(
    run, rise, start.along, start.across, low, high, along, across, n, strip.reach,
  )
  a_slope_is_between_its_ends(
    run,
    -rise,
    start.along,
    -start.across,
    low,
    high,
    along,
    -across,
    n,
    strip.reach,
  )
}

proof fn a_slope_is_between_its_ends(
  run: Int,
  rise: Int,
  x0: Int,
  y0: Int,
  low: Int,
  high: Int,
  x: Int,
  y: Int,
  n: Int,
  least: Int,
) {
  require n > 0, low * n <= x <= high * n, run * y == run * y0 * n + rise * (x - x0 * n)

  (at_low, at_high) = (run * y0 + rise * (low - x0), run * y0 + rise * (high - x0))
  claim if run > 0 and min(at_low, at_high) >= run * least { y >= least * n }

  if run > 0 and min(at_low, at_high) >= run * least {
    mul_monotonic(run * least, at_low, n)
    mul_monotonic(run * least, at_high, n)
  }
}

proof fn beyond_reach_is_wide_enough(strip: Strip, across: Int, squared: Int, n: Int) {
  whole = strip.bend.squared_length()

  require n > 0, across.abs() >= strip.reach * n, square(across) == squared * whole

  claim squared >= square(strip.width.units * n)

  product_grows(strip.reach * n, strip.reach * n, across.abs(), across.abs())
  mul_monotonic(square(strip.width.units) * whole, square(strip.reach), square(n))
  scaling_keeps_order(squared, square(strip.width.units * n), whole)
}
