// Why the audit may look at one corner of a loop, and skip loops that are far apart.
part of audit

proof fn one_corner_decides(edges: [Edge], other: [Edge]) {
  claim if plane.is_closed(edges) and plane.is_closed(other) and rules.never_meet(edges, other) {
    every edge in edges {
      plane.is_inside(edge.from, other) == plane.is_inside(edges[0].from, other)
    }
  }

  if plane.is_closed(edges) and plane.is_closed(other) and rules.never_meet(edges, other) {
    prove every i in 0..edges.size {
      plane.is_inside(edges[i].from, other) == plane.is_inside(edges[0].from, other)
    } by {
      corner_follows_the_first(edges, other, i)
    }
  }
}

proof fn corner_follows_the_first(edges: [Edge], other: [Edge], at: Int) {
  require plane.is_closed(edges), plane.is_closed(other), rules.never_meet(edges, other)
  require 0 <= at < edges.size
  claim plane.is_inside(edges[at].from, other) == plane.is_inside(edges[0].from, other)

  if at > 0 {
    corner_follows_the_first(edges, other, at - 1)
    sides_are_sealed(other, edges[at - 1].line())
  }
}

spec fn fits_in(edges: [Edge], area: Bounds) -> Bool {
  every edge in edges { area.contains(edge.line().bounds()) }
}

// All that the audit would have found out about two loops.
spec fn are_distant(a: [Edge], b: [Edge], gap: Int) -> Bool {
  rules.stay_apart(a, b, gap)
    and (not plane.is_closed(a) or not plane.is_closed(b) or rules.lie_side_by_side(a, b))
}

proof fn distant_loops_are_apart(
  a: [Edge],
  b: [Edge],
  around_a: Bounds,
  around_b: Bounds,
  gap: Length,
) {
  require fits_in(a, around_a), fits_in(b, around_b)
  claim if around_a.is_beyond(around_b, gap.units) { are_distant(a, b, gap.units) }

  if around_a.is_beyond(around_b, gap.units) {
    one_loop_avoids_another(a, b, around_a, around_b, gap)
    one_loop_avoids_another(b, a, around_b, around_a, gap)
  }
}

proof fn one_loop_avoids_another(
  a: [Edge],
  b: [Edge],
  around_a: Bounds,
  around_b: Bounds,
  gap: Length,
) {
  require fits_in(a, around_a), fits_in(b, around_b), around_a.is_beyond(around_b, gap.units)
  claim rules.stay_apart(a, b, gap.units) and rules.never_meet(b, a)
  claim if plane.is_closed(a) { rules.lies_outside(b, a) }

  prove every edge in a {
    every other in b {
      plane.stay_apart(edge.line(), other.line(), gap.units)
        and plane.never_meet(edge.line(), other.line())
    }
  } by {
    geometry.distant_bounds_are_apart(edge.line(), other.line(), around_a, around_b, gap)
  }

  if plane.is_closed(a) {
    prove every edge in b { not plane.is_inside(edge.from, a) } by {
      distant_points_are_outside(a, around_a, edge.from)
    }
  }
}

// The rectangles cover the faulty lines among the first `count` segments.
spec fn cover_faults(
  faulty: [Bounds],
  broken: Bounds?,
  report: Report,
  segments: [Segment],
  count: Int,
) -> Bool {
  every at, segment in segments {
    if at < count and report.fates.get(at) is some(:faulty(_)) and segment.from != segment.to {
      faulty.has(segment.line().bounds())
        and (not rules.is_broken_cut(report, at, segment)
          or (broken is some(area) and area.contains(segment.line().bounds())))
    }
  }
}

proof fn distant_faults_take_nothing(
  outline: [Edge],
  around: Bounds,
  report: Report,
  segments: [Segment],
  faulty: [Bounds],
  broken: Bounds?,
) {
  require fits_in(outline, around), cover_faults(faulty, broken, report, segments, segments.size)
  require every area in faulty { around.is_beyond(area, 0) }
  require if broken is some(area) { around.is_beyond(area, 0) }
  claim if plane.is_closed(outline) { rules.lacks_nothing(outline, report, segments) }

  prove every at, segment in segments {
    if plane.is_closed(outline)
        and report.fates.get(at) is some(:faulty(_))
        and segment.from != segment.to {
      rules.lies_outside([Edge { segment: at, from: segment.from, to: segment.to }], outline)
    }
  } by {
    edge = Edge { segment: at, from: segment.from, to: segment.to }
    one_loop_avoids_another(outline, [edge], around, segment.line().bounds(), 0)
  }
}

// What `rules.has_room_in` asks of each hole.
spec fn leaves_room(hole: [Edge], strip: Strip, spacing: Int, tolerance: Int) -> Bool {
  bend = strip.bend
  is_wide = rules.leaves_width(bend, hole, strip.width.units, strip.margin.units)
  ((every edge in hole {
    plane.stay_apart(bend, edge.line(), spacing) and plane.never_meet(bend, edge.line())
  })
      or ((rules.is_on(bend.from, hole, tolerance) or rules.is_on(bend.to, hole, tolerance))
        and is_wide))
    and (is_wide or not rules.lies_alongside(bend, hole))
}

proof fn distant_holes_leave_room(
  hole: [Edge],
  around: Bounds,
  strip: Strip,
  spacing: Length,
  tolerance: Length,
) {
  require fits_in(hole, around)
  claim if strip.bend.bounds().is_beyond(around, max(spacing, strip.width).units) {
    leaves_room(hole, strip, spacing.units, tolerance.units)
  }

  bend = strip.bend
  if bend.bounds().is_beyond(around, max(spacing, strip.width).units) {
    prove every edge in hole {
      plane.stay_apart(bend, edge.line(), spacing.units)
        and plane.never_meet(bend, edge.line())
        and plane.leaves_width(bend, edge.line(), strip.width.units, strip.margin.units)
    } by {
      geometry.distant_bounds_are_apart(bend, edge.line(), bend.bounds(), around, spacing)
      missing_the_strip_leaves_the_width(strip, edge.line())
    }
  }
}
