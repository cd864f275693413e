// Whether each of a part's bends is in a straight fold across the metal, and no two cross. The
// steps suggest the folds, and each is tested, so a slip in those can't get a report through.
part of audit

fn can_be_folded(part: Part, tolerance: Length) -> Bool {
  claim if result { rules.can_be_folded(part, tolerance.units) }

  folds = suggested_folds(part, tolerance)
  no_bends_cross(part.bends, tolerance)
    and are_folds(folds, part, tolerance)
    and no_folds_cross(folds, tolerance)
}

fn suggested_folds(part: Part, tolerance: Length) -> List<List<Leg>> {
  if part.bends.is_empty() { return [] }
  cuts = Cuts(part.shape)
  bends = part.bends.filter_map(run => anchored(run, cuts, tolerance) catch _ { none })
  find_folds(bends, tolerance).map(fold => copy fold.legs)
}

fn are_folds(folds: [List<Leg>], part: Part, tolerance: Length) -> Bool {
  claim if result { rules.are_folds(folds, part, tolerance.units) }

  legs = folds.flat_map(fold => copy fold)
  has_each_bend_once(legs, part.bends.size)
    and folds.all(fold => divides(fold, part, tolerance) and is_straight(fold, tolerance))
}

fn has_each_bend_once(legs: [Leg], bends: Size) -> Bool {
  claim if result {
    every bend in 0..bends { rules.times_folded(legs, bend) == 1 }
  }

  var counts = Map<Size, Int>()
  for at, leg in legs {
    invariant every bend: Size {
      (counts.get(bend) else 0) == rules.times_folded(legs[..at], bend)
    }

    counts.increment(leg.bend)
  }

  every bend in 0..bends { counts.get(bend) == 1 }
}

fn divides(fold: [Leg], part: Part, tolerance: Length) -> Bool {
  claim if result { rules.divides(fold, part, tolerance.units) }

  every i, leg in fold {
    next = fold[if i == fold.size - 1 { 0 } else { i + 1 }]
    part.bends.get(leg.bend) is some(run)
      and (leg.line == span(run) or leg.line == span(run).reversed())
      and is_on_loop(leg.line.to, part.shape, leg.reaches, tolerance)
      and is_on_loop(next.line.from, part.shape, leg.reaches, tolerance)
  }
}

fn is_on_loop(point: Point, shape: Shape, id: LoopId, tolerance: Length) -> Bool {
  claim if result { rules.is_on_loop(point, shape, id, tolerance.units) }

  match id {
    :outline => is_on(point, shape.outline, tolerance)
    :hole(at) => shape.holes.get(at) is some(hole) and is_on(point, hole, tolerance)
  }
}

fn is_straight(fold: [Leg], tolerance: Length) -> Bool {
  claim if result { rules.is_straight(fold, tolerance.units) }

  not fold.is_empty() and runs_along(fold, outer_line(fold), tolerance)
}

fn runs_along(fold: [Leg], line: Line, tolerance: Length) -> Bool {
  claim if result { rules.runs_along(fold, line, tolerance.units) }

  [line.from, line.to].all(end => fold.any(leg => leg.line.from == end or leg.line.to == end))
    and fold.all(
      leg => line.is_near(leg.line.from, tolerance) and line.is_near(leg.line.to, tolerance)
    )
}

fn no_bends_cross(bends: [Chain], tolerance: Length) -> Bool {
  claim if result { rules.no_bends_cross(bends, tolerance.units) }

  lines = bends.map(run => span(run))
  all_crossing_pairs(lines, tolerance, (_, _) => false)
}

// Tests each pair of lines that meet other than at their ends, by their positions.
fn all_crossing_pairs(lines: [Line], tolerance: Length, holds: fn(Size, Size) -> Bool) -> Bool {
  claim if result {
    every i in 0..lines.size {
      every j in 0..i {
        rules.meet_only_at_ends(lines[i], lines[j], tolerance.units) or holds(i, j)
      }
    }
  }

  areas = lines.map(line => line.bounds())
  for i, area in areas {
    for j in 0..i {
      invariant every done in 0..j {
        rules.meet_only_at_ends(lines[i], lines[done], tolerance.units) or holds(i, done)
      }

      proof distant_lines_never_meet(lines[i], lines[j])
      if area.overlaps(areas[j])
          and not meet_only_at_ends(lines[i], lines[j], tolerance)
          and not holds(i, j) {
        return false
      }
    }
  }

  true
}

proof fn distant_lines_never_meet(a: Line, b: Line) {
  claim a.bounds().overlaps(b.bounds()) or plane.never_meet(a, b)

  prove a.bounds().overlaps(b.bounds()) or not a.touches(b)
}

fn meet_only_at_ends(a: Line, b: Line, tolerance: Length) -> Bool {
  claim if result { rules.meet_only_at_ends(a, b, tolerance.units) }

  not a.touches(b)
    or ((b.is_near(a.from, tolerance) or b.is_near(a.to, tolerance))
      and (a.is_near(b.from, tolerance) or a.is_near(b.to, tolerance)))
}

fn no_folds_cross(folds: [List<Leg>], tolerance: Length) -> Bool {
  claim if result { rules.no_folds_cross(folds, tolerance.units) }

  lines = folds.map(fold => outer_line(fold))
  (every i, line in lines { runs_along(folds[i], line, tolerance) })
    and all_crossing_pairs(lines, tolerance, (i, j) => {
      lie_along_one_line(lines[i], lines[j], tolerance)
        or not share_a_loop(folds[i], lines[i], folds[j], lines[j])
    })
}

fn lie_along_one_line(a: Line, b: Line, tolerance: Length) -> Bool {
  claim if result { rules.lie_along_one_line(a, b, tolerance.units) }

  line = span_across(a, b)
  [a.from, a.to, b.from, b.to].all(end => line.is_near(end, tolerance))
}

fn share_a_loop(fold: [Leg], line: Line, other: [Leg], other_line: Line) -> Bool {
  claim result == rules.share_a_loop(fold, line, other, other_line)

  fold.any(
    leg => goes_through(other, other_line, leg.reaches) and goes_through(fold, line, leg.reaches)
  )
}

fn goes_through(fold: [Leg], line: Line, id: LoopId) -> Bool {
  claim result == rules.goes_through(fold, line, id)

  outer = [line.from, line.to]
  any i, leg in fold {
    next = fold[if i == fold.size - 1 { 0 } else { i + 1 }]
    leg.reaches == id
      and (id is :outline or not outer.has(leg.line.to) or not outer.has(next.line.from))
  }
}
