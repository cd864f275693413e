// Whether each of a part's bends is in a straight fold across the metal. The steps suggest the
// folds, and each is tested, so a slip in those can't get a report through.
part of audit

fn can_be_folded(part: Part, tolerance: Length) -> Bool {
  claim if result { rules.can_be_folded(part, tolerance.units) }

  if part.bends.is_empty() { return are_folds([], part, tolerance) }
  cuts = Cuts(part.shape)
  bends = part.bends.filter_map(run => anchored(run, cuts, tolerance) catch _ { none })
  are_folds(find_folds(bends, tolerance).map(fold => copy fold.legs), part, tolerance)
}

fn are_folds(folds: [List<Leg>], part: Part, tolerance: Length) -> Bool {
  claim if result { rules.are_folds(folds, part, tolerance.units) }

  legs = folds.flat_map(fold => copy fold)
  has_each_bend_once(legs, part.bends.size)
    and folds.all(fold => divides(fold, part, tolerance) and is_straight(fold, tolerance))
}

fn has_each_bend_once(legs: [Leg], bends: Size) -> Bool {
  claim if result {
    every bend in 0..bends { rules.times_folded(legs, bend) == 1 }
  }

  var counts = Map<Size, Int>()
  for at, leg in legs {
    invariant every bend: Size {
      (counts.get(bend) else 0) == rules.times_folded(legs[..at], bend)
    }

    counts.increment(leg.bend)
  }

  every bend in 0..bends { counts.get(bend) == 1 }
}

fn divides(fold: [Leg], part: Part, tolerance: Length) -> Bool {
  claim if result { rules.divides(fold, part, tolerance.units) }

  every i, leg in fold {
    next = fold[if i == fold.size - 1 { 0 } else { i + 1 }]
    part.bends.get(leg.bend) is some(run)
      and (leg.line == span(run) or leg.line == span(run).reversed())
      and is_on_loop(leg.line.to, part.shape, leg.reaches, tolerance)
      and is_on_loop(next.line.from, part.shape, leg.reaches, tolerance)
  }
}

fn is_on_loop(point: Point, shape: Shape, number: Size, tolerance: Length) -> Bool {
  claim if result { rules.is_on_loop(point, shape, number, tolerance.units) }

  if number == 0 { return is_on(point, shape.outline, tolerance) }
  shape.holes.get(number - 1) is some(hole) and is_on(point, hole, tolerance)
}

fn is_straight(fold: [Leg], tolerance: Length) -> Bool {
  claim if result { rules.is_straight(fold, tolerance.units) }

  if fold.is_empty() { return false }
  line = outer_line(fold)
  [line.from, line.to].all(end => fold.any(leg => leg.line.from == end or leg.line.to == end))
    and fold.all(
      leg => line.is_near(leg.line.from, tolerance) and line.is_near(leg.line.to, tolerance)
    )
}
