// Why `Line.is_clear_of` needs to measure only from the lines' ends.
part of geometry

// Lines are apart if the rectangles around them are.
pub proof fn distant_bounds_are_apart(
  a: Line,
  b: Line,
  around_a: Bounds,
  around_b: Bounds,
  gap: Reach,
) {
  claim if around_a.contains(a.bounds())
      and around_b.contains(b.bounds())
      and around_a.is_beyond(around_b, gap.units) {
    plane.stay_apart(a, b, gap.units) and plane.never_meet(a, b)
  }

  if not a.bounds().grown(gap).overlaps(b.bounds()) {
    no_crossing_is_missed(a, b)
    prove every at: Spots {
      if at.are_on_lines() { squared_gap(a, b, at) >= square(gap.units * at.n) }
    } by {
      spans_stay_apart(a.from.x.units, a.to.x.units, b.from.x.units, b.to.x.units, at, gap.units)
      spans_stay_apart(a.from.y.units, a.to.y.units, b.from.y.units, b.to.y.units, at, gap.units)
    }
  }
}

proof fn spans_stay_apart(a1: Int, a2: Int, b1: Int, b2: Int, at: Spots, gap: Int) {
  require at.are_on_lines(), gap >= 0

  apart = blend(a1, a2, at.s, at.n) - blend(b1, b2, at.t, at.n)
  claim square(apart) >= 0
  claim if max(a1, a2) + gap < min(b1, b2) or max(b1, b2) + gap < min(a1, a2) {
    square(apart) >= square(gap * at.n)
  }

  if max(a1, a2) + gap < min(b1, b2) {
    product_grows(gap * at.n, gap * at.n, -apart, -apart)
  } else if max(b1, b2) + gap < min(a1, a2) {
    product_grows(gap * at.n, gap * at.n, apart, apart)
  }
}

pub proof fn blend_is_between(from: Int, to: Int, part: Int, whole: Int) {
  require 0 <= part <= whole
  claim min(from, to) * whole <= blend(from, to, part, whole) <= max(from, to) * whole
}

// Where the lines would meet if they ran on. If they're parallel, `n` is 0, and `s` and `t` are a
// way to slide along both that keeps the gap the same.
spec fn vanishing_point(a: Line, b: Line) -> Spots {
  (before, after) = (b.across(a.from), b.across(a.to))
  if before > after {
    Spots { s: before, t: -a.across(b.from), n: before - after }
  } else if before < after {
    Spots { s: -before, t: a.across(b.from), n: after - before }
  } else if a.from == a.to {
    Spots { s: 1, t: 0, n: 0 }
  } else {
    Spots { s: a.along(b.to) - a.along(b.from), t: a.squared_length(), n: 0 }
  }
}

proof fn gap_vanishes(a: Line, b: Line) {
  at = vanishing_point(a, b)
  claim x_at(a, at.s, at.n) == x_at(b, at.t, at.n) and y_at(a, at.s, at.n) == y_at(b, at.t, at.n)
  claim at.n > 0 or (at.n == 0 and (at.s != 0 or at.t != 0))
}

// A weighted sum of a start and a goal.
spec data Mix { of_start: Int, of_goal: Int }

spec fn Mix.of(self, start: Int, goal: Int) -> Int { @of_start * start + @of_goal * goal }

// Goes back toward the start just far enough that this value isn't negative.
spec fn Mix.held_back(self, start: Int, goal: Int) -> Mix {
  if @of(start, goal) < 0 { Mix { of_start: -goal, of_goal: start } } else { self }
}

// Going back toward the start doesn't make another value negative.
proof fn holding_back_is_safe(mix: Mix, start: Int, goal: Int, other_start: Int, other_goal: Int) {
  require mix.of_start >= 0, mix.of_goal >= 0, start >= 0, other_start >= 0

  held = mix.held_back(start, goal)
  claim held.of_goal >= 0 and (held == mix or (held.of_start > 0 and held.of(start, goal) == 0))
  claim held.of(start, goal) >= 0
  claim if mix.of(other_start, other_goal) >= 0 { held.of(other_start, other_goal) >= 0 }

  if mix.of(start, goal) < 0 {
    if mix.of(other_start, other_goal) >= 0 {
      mul_nonnegative(mix.of(other_start, other_goal), start)
    }
  }
}

// Slides from a pair of points toward the goal, until one of them reaches an end of its line.
spec fn slide(start: Spots, goal: Spots) -> Mix {
  Mix { of_start: 0, of_goal: 1 }
    .held_back(start.s, goal.s)
    .held_back(start.t, goal.t)
    .held_back(start.n - start.s, goal.n - goal.s)
    .held_back(start.n - start.t, goal.n - goal.t)
}

spec fn Mix.of_spots(self, start: Spots, goal: Spots) -> Spots {
  Spots { s: @of(start.s, goal.s), t: @of(start.t, goal.t), n: @of(start.n, goal.n) }
}

proof fn sliding_reaches_an_end(start: Spots, goal: Spots) {
  require start.are_on_lines(), not (0 <= goal.s <= goal.n and 0 <= goal.t <= goal.n)

  mix = slide(start, goal)
  end = mix.of_spots(start, goal)
  claim mix.of_start > 0 and mix.of_goal >= 0
  claim 0 <= end.s <= end.n and 0 <= end.t <= end.n
  claim end.s == 0 or end.t == 0 or end.s == end.n or end.t == end.n

  (rest_s, rest_t) = (start.n - start.s, start.n - start.t)
  (goal_rest_s, goal_rest_t) = (goal.n - goal.s, goal.n - goal.t)
  whole_way = Mix { of_start: 0, of_goal: 1 }
  first = whole_way.held_back(start.s, goal.s)
  second = first.held_back(start.t, goal.t)
  third = second.held_back(rest_s, goal_rest_s)

  // Each of the four limits is met in turn, and the earlier ones stay met.
  holding_back_is_safe(whole_way, start.s, goal.s, 0, 0)
  holding_back_is_safe(first, start.t, goal.t, start.s, goal.s)
  holding_back_is_safe(second, rest_s, goal_rest_s, start.s, goal.s)
  holding_back_is_safe(second, rest_s, goal_rest_s, start.t, goal.t)
  holding_back_is_safe(third, rest_t, goal_rest_t, start.s, goal.s)
  holding_back_is_safe(third, rest_t, goal_rest_t, start.t, goal.t)
  holding_back_is_safe(third, rest_t, goal_rest_t, rest_s, goal_rest_s)
  prove end.n - end.s == mix.of(rest_s, goal_rest_s)
    and end.n - end.t == mix.of(rest_t, goal_rest_t)
}

proof fn sliding_scales_the_gap(a: Line, b: Line, start: Spots, goal: Spots, mix: Mix) {
  require x_at(a, goal.s, goal.n) == x_at(b, goal.t, goal.n)
  require y_at(a, goal.s, goal.n) == y_at(b, goal.t, goal.n)

  end = mix.of_spots(start, goal)
  claim squared_gap(a, b, end) == square(mix.of_start) * squared_gap(a, b, start)

  prove x_at(a, end.s, end.n) - x_at(b, end.t, end.n)
    == mix.of_start * (x_at(a, start.s, start.n) - x_at(b, start.t, start.n))
  prove y_at(a, end.s, end.n) - y_at(b, end.t, end.n)
    == mix.of_start * (y_at(a, start.s, start.n) - y_at(b, start.t, start.n))
}

spec fn ends_stay_from(a: Line, b: Line, gap: Int) -> Bool {
  plane.stays_from(a, b.from, gap)
    and plane.stays_from(a, b.to, gap)
    and plane.stays_from(b, a.from, gap)
    and plane.stays_from(b, a.to, gap)
}

proof fn an_end_keeps_the_gap(a: Line, b: Line, at: Spots, gap: Int) {
  require ends_stay_from(a, b, gap), at.are_on_lines()
  require at.s == 0 or at.t == 0 or at.s == at.n or at.t == at.n
  claim squared_gap(a, b, at) >= square(gap * at.n)

  (on_a, on_b) = (Spot { s: at.s, n: at.n }, Spot { s: at.t, n: at.n })

  // Whichever point is an end, this is a distance from that end to the other line.
  if at.s == 0 {
    prove squared_gap(a, b, at) == squared_reach(b, on_b, a.from)
  } else if at.s == at.n {
    prove squared_gap(a, b, at) == squared_reach(b, on_b, a.to)
  } else if at.t == 0 {
    prove squared_gap(a, b, at) == squared_reach(a, on_a, b.from)
  } else {
    prove squared_gap(a, b, at) == squared_reach(a, on_a, b.to)
  }
}

// Any two points can slide toward where the lines would meet, which brings them no farther apart.
// The lines don't meet, so one of the points reaches an end first.
proof fn any_points_keep_the_gap(a: Line, b: Line, at: Spots, gap: Int) {
  require plane.never_meet(a, b), ends_stay_from(a, b, gap), at.are_on_lines(), gap >= 0
  claim squared_gap(a, b, at) >= square(gap * at.n)

  goal = vanishing_point(a, b)
  mix = slide(at, goal)
  end = mix.of_spots(at, goal)
  gap_vanishes(a, b)
  sliding_reaches_an_end(at, goal)
  sliding_scales_the_gap(a, b, at, goal, mix)
  an_end_keeps_the_gap(a, b, end, gap)
  scale_cancels(squared_gap(a, b, at), gap, at.n, end.n, mix.of_start)
}

proof fn scale_cancels(squared: Int, gap: Int, n: Int, larger_n: Int, scale: Int) {
  require scale > 0, n > 0, gap >= 0, larger_n >= scale * n
  require square(scale) * squared >= square(gap * larger_n)
  claim squared >= square(gap * n)

  product_grows(gap * scale * n, gap * scale * n, gap * larger_n, gap * larger_n)
  scaling_keeps_order(squared, square(gap * n), square(scale))
}

proof fn ends_decide_the_gap(a: Line, b: Line, gap: Reach) {
  claim if plane.never_meet(a, b) {
    ends_stay_from(a, b, gap.units) == plane.stay_apart(a, b, gap.units)
  }

  if plane.never_meet(a, b) and ends_stay_from(a, b, gap.units) {
    prove every at: Spots {
      if at.are_on_lines() { squared_gap(a, b, at) >= square(gap.units * at.n) }
    } by {
      any_points_keep_the_gap(a, b, at, gap.units)
    }
  }

  prove every at: Spot {
    if at.is_on_line() and plane.stay_apart(a, b, gap.units) {
      least = square(gap.units * at.n)
      squared_reach(a, at, b.from) >= least
        and squared_reach(a, at, b.to) >= least
        and squared_reach(b, at, a.from) >= least
        and squared_reach(b, at, a.to) >= least
    }
  } by {
    ends_are_points_too(a, b, at)
  }
}

proof fn ends_are_points_too(a: Line, b: Line, at: Spot) {
  claim squared_reach(a, at, b.from) == squared_gap(a, b, Spots { s: at.s, t: 0, n: at.n })
  claim squared_reach(a, at, b.to) == squared_gap(a, b, Spots { s: at.s, t: at.n, n: at.n })
  claim squared_reach(b, at, a.from) == squared_gap(a, b, Spots { s: 0, t: at.s, n: at.n })
  claim squared_reach(b, at, a.to) == squared_gap(a, b, Spots { s: at.n, t: at.s, n: at.n })
}
