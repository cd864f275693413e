// Why a border that misses a bend's strip leaves the flange its width.
part of strip

pub proof fn missing_the_strip_leaves_the_width(strip: Strip, border: Line) {
  (bend, width) = (strip.bend, strip.width)
  claim if bend.bounds().is_beyond(border.bounds(), width.units)
      or strip.is_missed_by(strip.offset(border.from), strip.offset(border.to)) {
    plane.leaves_width(bend, border, width.units, strip.margin.units)
  }

  geometry.distant_bounds_are_apart(bend, border, bend.bounds(), border.bounds(), width)
  (a, b) = (strip.offset(border.from), strip.offset(border.to))
  prove every gauge: Gauge {
    if gauge.at.are_on_lines()
        and plane.skew(bend, border, gauge.at) == 0
        and plane.is_asked(bend, gauge, width.units, strip.margin.units)
        and squared_gap(bend, border, gauge.at) < square(gauge.width) {
      not plane.stay_apart(bend, border, width.units) and not strip.is_missed_by(a, b)
    }
  } by {
    product_grows(gauge.width, gauge.width, width.units * gauge.at.n, width.units * gauge.at.n)
    a_narrow_place_is_in_the_strip(strip, border, gauge)
  }
}

proof fn a_narrow_place_is_in_the_strip(strip: Strip, border: Line, gauge: Gauge) {
  (bend, at) = (strip.bend, gauge.at)

  require at.are_on_lines(), plane.skew(bend, border, at) == 0
  require plane.is_asked(bend, gauge, strip.width.units, strip.margin.units)
  require squared_gap(bend, border, at) < square(gauge.width)

  (a, b) = (strip.offset(border.from), strip.offset(border.to))
  claim not strip.is_missed_by(a, b)

  (whole, from_end) = (bend.squared_length(), min(at.s, at.n - at.s))
  across = blend(a.across, b.across, at.t, at.n)
  offsets_give_the_gap(bend, border, at)
  less_than_the_limit_is_within_reach(strip, across.abs(), gauge.width, at.n)
  a_line_within_reach_is_not_beyond_it(a.across, b.across, at.t, at.n, strip.reach)
  if 4 * from_end >= at.n {
    mul_monotonic(at.n, 4 * at.s, whole)
    mul_monotonic(4 * at.s, 3 * at.n, whole)
    the_rectangle_is_not_missed(strip, a, b, at.t, at.n)
  } else {
    less_than_is_asked_is_in_the_taper(strip, across.abs(), gauge.width, from_end, at.n)
    mul_monotonic(from_end, at.s, whole)
    mul_monotonic(from_end, at.n - at.s, whole)
    the_hexagon_is_not_missed(strip, a, b, at.t, at.n)
  }
}

proof fn offsets_give_the_gap(bend: Line, border: Line, at: Spots) {
  require plane.skew(bend, border, at) == 0

  whole = bend.squared_length()
  across = blend(bend.across(border.from), bend.across(border.to), at.t, at.n)
  claim blend(bend.along(border.from), bend.along(border.to), at.t, at.n) == at.s * whole
  claim square(across) == squared_gap(bend, border, at) * whole

  (dx, dy) = (bend.to.x.units - bend.from.x.units, bend.to.y.units - bend.from.y.units)
  x = x_at(border, at.t, at.n) - x_at(bend, at.s, at.n)
  y = y_at(border, at.t, at.n) - y_at(bend, at.s, at.n)
  pythagoras(x, y, dx, dy, across, squared_gap(bend, border, at), whole)
}

proof fn pythagoras(x: Int, y: Int, dx: Int, dy: Int, across: Int, squared: Int, whole: Int) {
  require x * dx + y * dy == 0, across == dx * y - dy * x
  require squared == square(x) + square(y), whole == dx * dx + dy * dy
  claim square(across) == squared * whole
}

proof fn less_than_the_limit_is_within_reach(strip: Strip, across: Int, width: Int, n: Int) {
  whole = strip.bend.squared_length()

  require n > 0, across >= 0, 0 <= width <= strip.width.units * n
  require square(across) < square(width) * whole

  claim across < strip.reach * n

  product_grows(width, width, strip.width.units * n, strip.width.units * n)
  mul_monotonic(square(width), square(strip.width.units * n), whole)
  product_grows(strip.reach * n, strip.reach * n, across, across)
}

// The point is `from_end / n` of the way from the nearer end of the bend.
proof fn less_than_is_asked_is_in_the_taper(
  strip: Strip,
  across: Int,
  width: Int,
  from_end: Int,
  n: Int,
) {
  (whole, margin) = (strip.bend.squared_length(), strip.margin.units * n)

  require n > 0, across >= 0, width >= 0, from_end >= 0
  require square(across) < square(width) * whole
  require square(from_end) * whole >= square(margin + 2 * width)

  claim strip.skip * n + 2 * across < from_end * whole

  mul_monotonic(square(strip.skip), square(strip.margin.units) * whole, square(n))
  lengths_add(strip.skip * n, 2 * across, margin, 2 * width, whole)
  mul_monotonic(square(margin + 2 * width), square(from_end) * whole, whole)
  product_grows(
    from_end * whole,
    from_end * whole,
    strip.skip * n + 2 * across,
    strip.skip * n + 2 * across,
  )
}

// If `a` is at most `x` times the root of `whole`, and `b` is less than `y` times it, then so is
// their sum.
proof fn lengths_add(a: Int, b: Int, x: Int, y: Int, whole: Int) {
  require a >= 0, b >= 0, x >= 0, y >= 0, whole > 0
  require square(a) <= square(x) * whole, square(b) < square(y) * whole
  claim square(a + b) < square(x + y) * whole

  product_grows(square(a), square(b), square(x) * whole, square(y) * whole)
  squares_keep_order(x * y * whole, a * b)
}

proof fn squares_keep_order(a: Int, b: Int) {
  claim if 0 <= a < b { square(a) < square(b) }
}

proof fn a_line_within_reach_is_not_beyond_it(from: Int, to: Int, t: Int, n: Int, reach: Int) {
  require n > 0, 0 <= t <= n, blend(from, to, t, n).abs() < reach * n
  claim reach > 0 and min(from, to) < reach and max(from, to) > -reach
}

proof fn the_rectangle_is_not_missed(strip: Strip, a: Offset, b: Offset, t: Int, n: Int) {
  (low, high) = (strip.bend.squared_length(), 3 * strip.bend.squared_length())
  (along, across) = (blend(a.along, b.along, t, n), blend(a.across, b.across, t, n))

  require n > 0, 0 <= t <= n, low * n <= along <= high * n, across.abs() < strip.reach * n

  claim not strip.rectangle_is_missed_by(a, b)

  // The point is between the border's ends, which settles it unless the border slopes past.
  geometry.blend_is_between(a.along, b.along, t, n)
  scaling_keeps_order(max(a.along, b.along), low, n)
  scaling_keeps_order(min(a.along, b.along), high, n)

  (start, end) = if a.along <= b.along { (a, b) } else { (b, a) }
  (run, rise) = (end.along - start.along, end.across - start.across)
  a_slope_is_between_its_ends(
    run, rise, start.along, start.across, low, high, along, across, n, strip.reach,
  )
  a_slope_is_between_its_ends(
    run,
    -rise,
    start.along,
    -start.across,
    low,
    high,
    along,
    -across,
    n,
    strip.reach,
  )
}

proof fn a_slope_is_between_its_ends(
  run: Int,
  rise: Int,
  x0: Int,
  y0: Int,
  low: Int,
  high: Int,
  x: Int,
  y: Int,
  n: Int,
  least: Int,
) {
  require n > 0, low * n <= x <= high * n, run * y == run * y0 * n + rise * (x - x0 * n)

  (at_low, at_high) = (run * y0 + rise * (low - x0), run * y0 + rise * (high - x0))
  claim if run > 0 and min(at_low, at_high) >= run * least { y >= least * n }

  if run > 0 and min(at_low, at_high) >= run * least {
    mul_monotonic(run * least, at_low, n)
    mul_monotonic(run * least, at_high, n)
  }
}

proof fn the_hexagon_is_not_missed(strip: Strip, a: Offset, b: Offset, t: Int, n: Int) {
  (along, across) = (blend(a.along, b.along, t, n), blend(a.across, b.across, t, n))
  taper = 4 * strip.skip * n + 8 * across.abs()

  require n > 0, 0 <= t <= n, across.abs() < strip.reach * n
  require taper < along < 4 * strip.bend.squared_length() * n - taper

  claim not strip.hexagon_is_missed_by(a, b)

  // The point is inside all six sides, so the line can't leave one before it enters another.
  if strip.hexagon_is_missed_by(a, b) {
    (from, to) = (strip.depths(a), strip.depths(b))
    prove every i in 0..6 { blend(from[i], to[i], t, n) > 0 }
    prove every i in 0..6 {
      every j in 0..6 { not leaves_before_entering(from[i], to[i], from[j], to[j]) }
    } by {
      a_point_is_inside_both_sides(from[i], to[i], from[j], to[j], t, n)
    }
  }
}

proof fn a_point_is_inside_both_sides(
  from: Int,
  to: Int,
  other_from: Int,
  other_to: Int,
  t: Int,
  n: Int,
) {
  require 0 <= t <= n, blend(from, to, t, n) > 0, blend(other_from, other_to, t, n) > 0
  claim if to <= 0 and other_from <= 0 { from * other_to > to * other_from }

  // Inside each side, what one end adds to the depth outweighs what the other takes from it.
  if to <= 0 and other_from <= 0 {
    (out, short) = (t * -to, (n - t) * -other_from)
    product_grows(out + 1, short + 1, (n - t) * from, t * other_to)
  }
}
