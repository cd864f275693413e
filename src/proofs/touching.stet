// Why `Line.touches` misses no crossing, and `Line.leads_into` no overlap.
part of geometry

proof fn no_crossing_is_missed(a: Line, b: Line) {
  is_split = not a.bounds().overlaps(b.bounds()) or a.has_on_one_side(b) or b.has_on_one_side(a)
  claim if is_split { plane.never_meet(a, b) }

  prove every at: Spots {
    if plane.meet_at(a, b, at) { not is_split }
  } by {
    spans_overlap(a.from.x.units, a.to.x.units, b.from.x.units, b.to.x.units, at)
    spans_overlap(a.from.y.units, a.to.y.units, b.from.y.units, b.to.y.units, at)
    offsets_cancel(a, b, at)
    offsets_cancel(b, a, Spots { s: at.t, t: at.s, n: at.n })
  }
}

proof fn spans_overlap(a1: Int, a2: Int, b1: Int, b2: Int, at: Spots) {
  require at.are_on_lines(), blend(a1, a2, at.s, at.n) == blend(b1, b2, at.t, at.n)
  claim min(a1, a2) <= max(b1, b2) and min(b1, b2) <= max(a1, a2)
}

// The shared point is on `a`, so its offset from `a` is zero, and that's a blend of the offsets of
// the ends of `b`.
proof fn offsets_cancel(a: Line, b: Line, at: Spots) {
  require plane.meet_at(a, b, at)
  claim blend(a.across(b.from), a.across(b.to), at.t, at.n) == 0
  claim not a.has_on_one_side(b)
}

proof fn no_overlap_is_missed(a: Line, b: Line) {
  leads_on = a.to == b.from and (a.across(b.to) != 0 or b.along(a.from) < 0)
  claim if leads_on { plane.join_end_to_start(a, b) }

  prove every at: Spots {
    if leads_on and plane.meet_at(a, b, at) { at.s == at.n and at.t == 0 }
  } by {
    only_the_corner_is_shared(a, b, at)
  }
}

proof fn only_the_corner_is_shared(a: Line, b: Line, at: Spots) {
  require plane.meet_at(a, b, at), a.to == b.from, a.across(b.to) != 0 or b.along(a.from) < 0
  claim at.s == at.n and at.t == 0

  offsets_cancel(a, b, at)
  prove a.across(b.from) == 0
  prove at.t * a.across(b.to) == 0
  prove (at.n - at.s) * a.across(b.to) == 0
  prove (at.n - at.s) * b.along(a.from) == at.t * b.squared_length()
  prove b.squared_length() > 0
}
