// Tests each report before it's saved. The claims show that one which passes meets rules.stet.
//
// The audit borrows from the steps that built the report, but only for suggestions: which bends
// make a fold (bends.stet, folds.stet and `Cuts`), which lines cover a dropped one (cover.stet) and
// which lines are near another (`Nearby`). It tests each suggestion itself, so a slip in one can
// make it refuse a sound report, but can't get a bad one past. What it does rely on, such as the
// tests in geometry.stet and shape.stet, is covered by the proofs.
part audit/bends, audit/errors, audit/folds, audit/slack, audit/trims, proofs/loops, proofs/rounding

import ./bends { anchored }
import ./cover { steps_along }
import ./drawing { Chain, Edge, Kind, Segment }
import ./fault { Code, Fault }
import ./folds { Leg, find_folds, outer_line, span_across }
import ./geometry { Bounds, Length, Line, Point, Reach }
import ./job { Job }
import ./nearby { Nearby }
import ./plane
import ./report { Fate, Move, Part, Report, Trim }
import ./rules
import ./shape { LoopId, Shape, bounds_of, distant_points_are_outside, encloses, sides_are_sealed }
import ./shop { Limits, Sheet }
import ./spacing { Cuts }
import ./strip { Strip, missing_the_strip_leaves_the_width }

pub fn passes(report: Report, job: Job) -> Bool {
  claim if result { rules.hold(report, job) }

  Job { segments, limits, .. } = job
  left = what_is_left(segments, report)
  accounts_for(report, segments, left)
    and (limits.trim or report.trims.is_empty())
    and drops_only_spare(report, segments, limits)
    and moves_fit(report.moves, job)
    and stretches_are_bent(report, left, limits.tolerance)
    and errors_fit(report, segments, limits.tolerance)
    and report.parts.all(part => is_sound(part.shape))
    and report.parts.all(part => bends_are_on(part, limits.tolerance))
    and are_side_by_side(report.parts.map(part => part.shape.outline))
    and good_parts_lack_nothing(report, shortened(segments, left))
    and report.parts.all(part => not part.is_good() or meets_limits(part, limits))
    and report.parts.all(part => not part.is_good() or can_be_folded(part, limits.tolerance))
    and report.parts.all(part => is_true_to(part, left, report.moves, limits.tolerance))
}

pub fn is_sound(shape: Shape) -> Bool {
  claim if result { rules.is_sound(shape) }

  is_simple_loop(shape.outline)
    and shape.holes.all(hole => is_simple_loop(hole) and is_inside(hole, shape.outline))
    and are_side_by_side(shape.holes)
}

fn are_side_by_side(loops: [Chain]) -> Bool {
  claim if result and loops.all(chain => plane.is_closed(chain)) {
    every i in 0..loops.size {
      every j in 0..i { rules.lie_side_by_side(loops[i], loops[j]) }
    }
  }

  all_close_pairs(loops, 0, (a, b) => is_outside(a, b) and is_outside(b, a))
}

// Tests each pair of loops, unless the rectangles around them are more than `gap` apart.
fn all_close_pairs(loops: [Chain], gap: Length, holds: fn(Chain, Chain) -> Bool) -> Bool {
  claim if result {
    every i in 0..loops.size {
      every j in 0..i {
        holds(loops[i], loops[j]) or are_distant(loops[i], loops[j], gap.units)
      }
    }
  }

  areas = loops.map(chain => bounds_of(chain))
  for i, area in areas {
    reach = area.grown(gap)
    for j in 0..i {
      invariant every done in 0..j {
        holds(loops[i], loops[done]) or are_distant(loops[i], loops[done], gap.units)
      }

      proof distant_loops_are_apart(loops[i], loops[j], area, areas[j], gap)
      if reach.overlaps(areas[j]) and not holds(loops[i], loops[j]) { return false }
    }
  }

  true
}

fn is_simple_loop(chain: Chain) -> Bool {
  claim if result { rules.is_simple_loop(chain) and plane.is_closed(chain) }

  last = chain.size - 1
  chain.size >= 3 and every i in 0..chain.size {
    chain[i].line().leads_into(chain[if i == last { 0 } else { i + 1 }].line())
      and every j in i + 2..chain.size {
        (i == 0 and j == last) or not chain[i].line().touches(chain[j].line())
      }
  }
}

// Loops that don't touch are wholly inside or outside each other, so one corner decides.
fn is_inside(chain: Chain, other: Chain) -> Bool {
  claim if result and plane.is_closed(chain) and plane.is_closed(other) {
    rules.lies_inside(chain, other)
  }

  proof one_corner_decides(chain, other)
  are_apart(chain, other) and encloses(other, chain[0].from)
}

fn is_outside(chain: Chain, other: Chain) -> Bool {
  claim if result and plane.is_closed(chain) and plane.is_closed(other) {
    rules.lies_outside(chain, other)
  }

  proof one_corner_decides(chain, other)
  are_apart(chain, other) and not encloses(other, chain[0].from)
}

fn are_apart(chain: Chain, other: Chain) -> Bool {
  claim if result { rules.never_meet(chain, other) }

  chain.all(a => other.all(b => not b.line().touches(a.line())))
}

fn good_parts_lack_nothing(report: Report, segments: [Segment]) -> Bool {
  claim if result {
    every part in report.parts {
      if part.errors.size == 0 and plane.is_closed(part.shape.outline) {
        rules.lacks_nothing(part.shape.outline, report, segments)
      }
    }
  }

  (faulty, broken) = faulty_areas(report, segments)
  for part in report.parts {
    if not part.is_good() { continue }
    area = bounds_of(part.shape.outline)
    if faulty.any(each => each.overlaps(area)) or broken?.overlaps(area) == true { return false }
    proof distant_faults_take_nothing(part.shape.outline, area, report, segments, faulty, broken)
  }

  true
}

// The rectangle around each faulty line, and the one around all the broken cuts.
fn faulty_areas(report: Report, segments: [Segment]) -> (List<Bounds>, Bounds?) {
  claim cover_faults(result.0, result.1, report, segments, segments.size)

  var faulty = List<Bounds>(), broken: Bounds? = none
  for at, segment in segments {
    some(:faulty(error)) = report.fates.get(at) else continue
    if segment.from == segment.to { continue }
    area = segment.line().bounds()
    faulty.push(area)
    if segment.kind == :cut and report.errors.get(error)?.code != Code.inside_hole {
      broken = area.joined(broken else area)
    }
  }

  (faulty, broken)
}

fn meets_limits(part: Part, limits: Limits) -> Bool {
  claim if result { rules.meets_limits(part, limits) }

  limits.sheet is some(sheet)
    and holes_are_spaced(part.shape, sheet.min_hole_spacing)
    and bends_have_room(part, sheet, limits.tolerance)
}

fn holes_are_spaced(shape: Shape, gap: Length) -> Bool {
  claim if result { rules.holes_are_spaced(shape, gap.units) }

  shape.holes.all(hole => are_spaced(hole, shape.outline, gap))
    and all_close_pairs(shape.holes, gap, (a, b) => are_spaced(a, b, gap))
}

fn are_spaced(chain: Chain, other: Chain, gap: Length) -> Bool {
  claim if result { rules.stay_apart(chain, other, gap.units) }

  chain.all(a => other.all(b => a.line().is_clear_of(b.line(), gap)))
}

pub fn is_true_to(part: Part, left: [List<Segment>], moves: [Move], tolerance: Length) -> Bool {
  claim result == rules.is_true_to(part, left, moves, tolerance.units)

  follows(part.shape.outline, :cut, left, moves, tolerance)
    and part.shape.holes.all(hole => follows(hole, :cut, left, moves, tolerance))
    and part.bends.all(run => follows(run, :bend, left, moves, tolerance))
}

fn follows(
  chain: Chain,
  kind: Kind,
  left: [List<Segment>],
  moves: [Move],
  tolerance: Length,
) -> Bool {
  claim result == rules.follows(chain, kind, left, moves, tolerance.units)

  chain.all(edge => {
    left.get(edge.segment) is some(stretches)
      and stretches.any(
        stretch => stretch.kind == kind and comes_from(edge, stretch, moves, tolerance)
      )
  })
}

fn comes_from(edge: Edge, stretch: Segment, moves: [Move], tolerance: Length) -> Bool {
  claim result == rules.comes_from(edge, stretch, moves, tolerance.units)

  runs_as(edge, stretch, moves, tolerance) or runs_as(edge.reversed(), stretch, moves, tolerance)
}

fn runs_as(edge: Edge, drawn: Segment, moves: [Move], tolerance: Length) -> Bool {
  is_allowed(Move { segment: edge.segment, from: drawn.from, to: edge.from }, moves, tolerance)
    and is_allowed(Move { segment: edge.segment, from: drawn.to, to: edge.to }, moves, tolerance)
}

fn is_allowed(move: Move, shown: [Move], tolerance: Length) -> Bool {
  move.from == move.to or (move.from.is_near(move.to, tolerance) and shown.has(move))
}

fn moves_fit(moves: [Move], job: Job) -> Bool {
  claim if result {
    rules.moves_fit(moves, job.segments, job.limits.tolerance.units, job.is_rounded)
  }

  moves.all(move => {
    job.segments.get(move.segment) is some(drawn)
      and was_written_within(Line { from: move.from, to: move.from }, move.to, job)
      and was_written_within(drawn.line(), move.to, job)
  })
}

fn was_written_within(line: Line, point: Point, job: Job) -> Bool {
  claim if result {
    plane.was_written_within(line, point, job.limits.tolerance.units, job.is_rounded)
  }

  proof rounding_takes_a_micrometer(line, point, job.limits.tolerance.units)
  reach = job.widest_gap()
  (not job.is_rounded or reach < job.limits.tolerance) and line.is_near(point, reach)
}

pub fn accounts_for(report: Report, segments: [Segment], left: [List<Segment>]) -> Bool {
  claim if result { rules.accounts_for(report, segments, left) }

  fates = report.fates
  duplicates = List<Size>.filled_by(fates.size, at => at).filter(at => fates[at] is :duplicate(_))
  fates.size == segments.size == left.size
    and trims_are_in_place(report, segments)
    and duplicates == report.duplicates
    and uses_are_as_listed(report.parts, fates, left)
    and every at, fate in fates {
      match fate {
        :used(part) => part < report.parts.size and not left[at].is_empty()
        :duplicate(original) => fates.get(original) is some(:used(_) | :faulty(_))
        :faulty(error) => error < report.errors.size
      }
    }
}

fn uses_are_as_listed(parts: [Part], fates: [Fate], left: [List<Segment>]) -> Bool {
  require fates.size == left.size
  claim if result { rules.uses_are_as_listed(parts, fates, left) }

  uses = parts.map(part => count_uses(part))
  for at, counts in uses {
    if not counts.all((segment, _) => fates.get(segment) == Fate.used(at)) { return false }
  }

  for segment, fate in fates {
    if fate is :used(part) and uses.get(part)?.get(segment) != left[segment].size { return false }
  }

  prove every at in 0..parts.size {
    every segment in 0..fates.size {
      rules.times_used(parts[at], segment)
        == if fates[segment] is :used(place) and place == at { left[segment].size } else { 0 }
    }
  } by {
    prove if uses[at].has(segment) { fates[segment] == Fate.used(at) }
  }

  true
}

fn count_uses(part: Part) -> Map<Size, Int> {
  claim every segment: Size {
    (result.get(segment) else 0) == rules.times_used(part, segment)
  }

  var counts = Map<Size, Int>()
  edges = part.edges()
  for at, edge in edges {
    invariant every segment: Size {
      (counts.get(segment) else 0) == rules.times_in(edges[..at], segment)
    }

    counts.increment(edge.segment)
  }

  counts
}
