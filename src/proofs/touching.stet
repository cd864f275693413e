// Why `Line.touches` finds just the lines that meet, and `Line.leads_into` misses no overlap.
part of geometry

proof fn no_crossing_is_missed(a: Line, b: Line) {
  is_split = not a.bounds().overlaps(b.bounds()) or a.has_on_one_side(b) or b.has_on_one_side(a)
  claim if is_split { plane.never_meet(a, b) }

  prove every at: Spots {
    if plane.meet_at(a, b, at) { not is_split }
  } by {
    spans_overlap(a.from.x.units, a.to.x.units, b.from.x.units, b.to.x.units, at)
    spans_overlap(a.from.y.units, a.to.y.units, b.from.y.units, b.to.y.units, at)
    offsets_cancel(a, b, at)
    offsets_cancel(b, a, Spots { s: at.t, t: at.s, n: at.n })
  }
}

proof fn spans_overlap(a1: Int, a2: Int, b1: Int, b2: Int, at: Spots) {
  require at.are_on_lines(), blend(a1, a2, at.s, at.n) == blend(b1, b2, at.t, at.n)
  claim min(a1, a2) <= max(b1, b2) and min(b1, b2) <= max(a1, a2)
}

// The shared point is on `a`, so its offset from `a` is zero, and that's a blend of the offsets of
// the ends of `b`.
proof fn offsets_cancel(a: Line, b: Line, at: Spots) {
  require plane.meet_at(a, b, at)
  claim blend(a.across(b.from), a.across(b.to), at.t, at.n) == 0
  claim not a.has_on_one_side(b)
}

proof fn no_crossing_is_made_up(a: Line, b: Line) {
  claim if plane.never_meet(a, b) {
    not a.bounds().overlaps(b.bounds()) or a.has_on_one_side(b) or b.has_on_one_side(a)
  }

  if a.bounds().overlaps(b.bounds()) and not a.has_on_one_side(b) and not b.has_on_one_side(a) {
    if b.across(a.from) != b.across(a.to) {
      gap_vanishes(a, b)
    } else {
      // The lines lie along each other, so an end of one is on the other.
      an_end_is_covered(a, b)
      covered_end_is_shared(a, b, 0)
      covered_end_is_shared(a, b, 1)
      covered_end_is_shared(b, a, 0)
      covered_end_is_shared(b, a, 1)
    }
  }
}

proof fn an_end_is_covered(a: Line, b: Line) {
  require a.across(b.from) == 0, a.across(b.to) == 0, b.across(a.from) == 0, b.across(a.to) == 0
  require a.bounds().overlaps(b.bounds())
  claim a.bounds().contains(b.from.bounds())
    or a.bounds().contains(b.to.bounds())
    or b.bounds().contains(a.from.bounds())
    or b.bounds().contains(a.to.bounds())

  // All four ends are in line, and the spans overlap on each axis.
  one_axis_decides(a, b.from)
  one_axis_decides(a, b.to)
  one_axis_decides(b, a.from)
  one_axis_decides(b, a.to)
}

// A point that's in line is within the line's rectangle if it's within either side that has length.
proof fn one_axis_decides(line: Line, point: Point) {
  require line.across(point) == 0

  (area, x, y) = (line.bounds(), point.x.units, point.y.units)
  claim if (area.left < area.right and area.left <= x <= area.right)
      or (area.bottom < area.top and area.bottom <= y <= area.top) {
    area.contains(point.bounds())
  }

  (dx, dy) = (line.to.x.units - line.from.x.units, line.to.y.units - line.from.y.units)
  prove dx * (y - line.to.y.units) == dy * (x - line.to.x.units)
}

// `end` is 0 for the start of `b`, and 1 for its end.
proof fn covered_end_is_shared(a: Line, b: Line, end: Int) {
  point = if end == 0 { b.from } else { b.to }

  require 0 <= end <= 1, a.across(point) == 0

  claim if a.bounds().contains(point.bounds()) {
    not plane.never_meet(a, b) and not plane.never_meet(b, a)
  }

  (s, n) = if a.from.x != a.to.x {
    ((point.x.units - a.from.x.units).abs(), (a.to.x.units - a.from.x.units).abs())
  } else if a.from.y != a.to.y {
    ((point.y.units - a.from.y.units).abs(), (a.to.y.units - a.from.y.units).abs())
  } else {
    (0, 1)
  }

  if a.bounds().contains(point.bounds()) {
    prove x_at(a, s, n) == point.x.units * n and y_at(a, s, n) == point.y.units * n
    prove plane.meet_at(a, b, Spots { s, t: end * n, n })
    prove plane.meet_at(b, a, Spots { s: end * n, t: s, n })
  }
}

proof fn no_overlap_is_missed(a: Line, b: Line) {
  leads_on = a.to == b.from and (a.across(b.to) != 0 or b.along(a.from) < 0)
  claim if leads_on { plane.join_end_to_start(a, b) }

  prove every at: Spots {
    if leads_on and plane.meet_at(a, b, at) { at.s == at.n and at.t == 0 }
  } by {
    only_the_corner_is_shared(a, b, at)
  }
}

proof fn only_the_corner_is_shared(a: Line, b: Line, at: Spots) {
  require plane.meet_at(a, b, at), a.to == b.from, a.across(b.to) != 0 or b.along(a.from) < 0
  claim at.s == at.n and at.t == 0

  // Lines at an angle only share the corner, and lines in line run away from each other.
  offsets_cancel(a, b, at)
  prove a.across(b.from) == 0
  prove at.t * a.across(b.to) == 0
  prove (at.n - at.s) * a.across(b.to) == 0
  prove (at.n - at.s) * b.along(a.from) == at.t * b.squared_length()
  prove b.squared_length() > 0
}
