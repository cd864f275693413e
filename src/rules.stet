// The rules that every report meets, in the words of plane.stet. Nothing here runs. audit.stet is
// proved to pass only the reports that meet them.
import ./drawing { Chain, Edge, Kind, Segment }
import ./fault { Code, Fault }
import ./folds { Leg }
import ./geometry { Line, Point }
import ./job { Job }
import ./plane { square }
import ./report { Fate, Move, Part, Report, Trim }
import ./shape { LoopId, Shape }
import ./shop { Limits, Sheet }

pub spec fn hold(report: Report, job: Job) -> Bool {
  Job { segments, limits, is_rounded } = job
  tolerance = limits.tolerance.units
  left = what_is_left(segments, report)
  accounts_for(report, segments, left)
    and (limits.trim or report.trims.size == 0)
    and drops_only_spare(report, segments, left, limits)
    and moves_fit(report.moves, segments, tolerance, is_rounded)
    and stretches_are_bent(report, left, tolerance)
    and errors_fit(report, segments, tolerance)
    and parts_are_separate(report.parts)
    and every part in report.parts {
      is_sound(part.shape)
        and is_true_to(part, left, report.moves, tolerance)
        and bends_are_on(part, tolerance)
        and (part.errors.size > 0
          or (lacks_nothing(part.shape.outline, report, shortened(segments, left))
            and meets_limits(part, limits)
            and can_be_folded(part, tolerance)))
    }
}

// For each segment, the stretches before, between and after its trims that have any length. Nothing
// is left of a duplicate.
pub spec fn what_is_left(segments: [Segment], report: Report) -> [List<Segment>] {
  range_list(0, segments.size).map(at => if report.fates.get(at) is some(:duplicate(_)) {
    []
  } else {
    between(segments[at], report.trims.filter(trim => trim.segment == at))
  })
}

pub spec fn between(drawn: Segment, trims: [Trim]) -> [Segment] {
  around(drawn, trims).filter(stretch => stretch.from != stretch.to)
}

pub spec fn around(drawn: Segment, trims: [Trim]) -> [Segment] {
  range_list(0, trims.size + 1).map(at => Segment {
    kind: drawn.kind,
    from: if at == 0 { drawn.from } else { trims[at - 1].to },
    to: if at == trims.size { drawn.to } else { trims[at].from },
  })
}

// Each segment from the start of what's left of it to the end. If that's nothing, it has no length.
pub spec fn shortened(segments: [Segment], left: [List<Segment>]) -> [Segment] {
  range_list(0, segments.size).map(at => Segment {
    kind: segments[at].kind,
    from: left.get(at)?.first()?.from else segments[at].from,
    to: left.get(at)?.last()?.to else segments[at].from,
  })
}

// Trims are in order of segment and then along it. Each lies on its line as drawn, to a micrometer.
pub spec fn trims_are_in_place(report: Report, segments: [Segment]) -> Bool {
  every at, trim in report.trims {
    segments.get(trim.segment) is some(drawn)
      and report.fates.get(trim.segment) is some(:used(_) | :faulty(_))
      and plane.passes_within(drawn.line(), trim.from, 1)
      and plane.passes_within(drawn.line(), trim.to, 1)
      and 0
        <= plane.progress(drawn.line(), trim.from)
        < plane.progress(drawn.line(), trim.to)
        <= plane.squared_length(drawn.line())
      and (at == 0 or comes_before(report.trims[at - 1], trim, drawn.line()))
  }
}

spec fn comes_before(trim: Trim, next: Trim, line: Line) -> Bool {
  trim.segment < next.segment
    or (trim.segment == next.segment
      and plane.progress(line, trim.to) < plane.progress(line, next.from))
}

// No trim or duplicate takes away anything that would be cut or bent, apart from specks. New ends
// are rounded, so what's only spare with trimming on may be 3 micrometers beyond the tolerance.
pub spec fn drops_only_spare(
  report: Report,
  segments: [Segment],
  left: [List<Segment>],
  limits: Limits,
) -> Bool {
  tolerance = limits.tolerance.units
  (every trim in report.trims {
    is_speck(report, segments, trim.segment, tolerance)
      or (segments.get(trim.segment) is some(drawn)
        and is_spare(
          Segment { kind: drawn.kind, from: trim.from, to: trim.to },
          left,
          report.parts,
          tolerance + 3,
        ))
  })
    and every at, extra in segments {
      if report.fates.get(at) is some(:duplicate(of)) {
        segments.get(of) is some(original)
          and (lies_along(extra, original, leeway(report, segments, left, of, tolerance))
            or (limits.trim
              and extra.kind == original.kind
              and come_within(extra.line(), original.line(), tolerance + 3)
              and is_spare(extra, left, report.parts, tolerance + 3)))
      }
    }
}

// How far a double may be from a segment as it was drawn. That's nothing if the segment has lost a
// stretch to other lines, or the two distances would add up.
pub spec fn leeway(
  report: Report,
  segments: [Segment],
  left: [List<Segment>],
  at: Int,
  tolerance: Int,
) -> Int {
  is_whole = left.get(at) is some([stretch]) and segments.get(at) == stretch
  if is_whole or is_speck(report, segments, at, tolerance) { tolerance } else { 0 }
}

// Marks on the line divide it into steps, each of which lies along a line that's kept. A bend's may
// also lie along a part's edge, or be off the metal.
pub spec fn is_spare(dropped: Segment, left: [List<Segment>], parts: [Part], reach: Int) -> Bool {
  any marks: List<Point> {
    marks.first() == dropped.from and marks.last() == dropped.to and every i in 1..marks.size {
      plane.passes_within(dropped.line(), marks[i], 1)
        and is_spare_step(marks[i - 1], marks[i], dropped.kind, left, parts, reach)
    }
  }
}

pub spec fn is_spare_step(
  from: Point,
  to: Point,
  kind: Kind,
  left: [List<Segment>],
  parts: [Part],
  reach: Int,
) -> Bool {
  (any line: Line {
    may_cover(line, kind, left, parts)
      and plane.passes_within(line, from, reach)
      and plane.passes_within(line, to, reach)
  }) or (kind == :bend and is_off_metal(Edge { segment: 0, from, to }, parts))
}

pub spec fn is_off_metal(step: Edge, parts: [Part]) -> Bool {
  every part in parts {
    lies_outside([step], part.shape.outline)
      or any hole in part.shape.holes { lies_inside([step], hole) }
  }
}

pub spec fn may_cover(line: Line, kind: Kind, left: [List<Segment>], parts: [Part]) -> Bool {
  (any stretches in left {
    stretches.has(Segment { kind, from: line.from, to: line.to })
  })
    or (kind == :bend and any part in parts {
      has_edge(part.shape.outline, line) or any hole in part.shape.holes { has_edge(hole, line) }
    })
}

pub spec fn has_edge(edges: [Edge], line: Line) -> Bool {
  any edge in edges { edge.line() == line }
}

pub spec fn is_speck(report: Report, segments: [Segment], at: Int, tolerance: Int) -> Bool {
  segments.get(at) is some(drawn)
    and drawn.kind == :cut
    and plane.squared_length(drawn.line()) <= square(tolerance)
    and report.fates.get(at) is some(:faulty(error))
    and report.errors.get(error)?.code == Code.speck
}

pub spec fn meets_limits(part: Part, limits: Limits) -> Bool {
  limits.sheet is some(sheet)
    and holes_are_spaced(part.shape, sheet.min_hole_spacing.units)
    and bends_have_room(part, sheet, limits.tolerance.units)
}

// No part is inside another, as a hole that was taken for a part would be.
pub spec fn parts_are_separate(parts: [Part]) -> Bool {
  every i in 0..parts.size {
    every j in 0..i {
      lie_side_by_side(parts[i].shape.outline, parts[j].shape.outline)
    }
  }
}

// No faulty line is on or inside the outline, as its own hole or bend would be. Nor is it among
// broken cuts, as a hole in a broken outline would be.
pub spec fn lacks_nothing(outline: [Edge], report: Report, segments: [Segment]) -> Bool {
  (every at, segment in segments {
    if report.fates.get(at) is some(:faulty(_)) and segment.from != segment.to {
      lies_outside([Edge { segment: at, from: segment.from, to: segment.to }], outline)
    }
  }) and every edge in outline { not is_among_broken_cuts(edge.from, report, segments) }
}

// Some broken cut reaches as far left as the point, some as far right, and so on.
pub spec fn is_among_broken_cuts(point: Point, report: Report, segments: [Segment]) -> Bool {
  (any at, it in segments {
    is_broken_cut(report, at, it) and min(it.from.x, it.to.x) <= point.x
  })
    and (any at, it in segments {
      is_broken_cut(report, at, it) and max(it.from.x, it.to.x) >= point.x
    })
    and (any at, it in segments {
      is_broken_cut(report, at, it) and min(it.from.y, it.to.y) <= point.y
    })
    and any at, it in segments {
      is_broken_cut(report, at, it) and max(it.from.y, it.to.y) >= point.y
    }
}

// A loop inside a hole is faulty, but it's whole, and is in a part that's rejected for it.
pub spec fn is_broken_cut(report: Report, at: Int, segment: Segment) -> Bool {
  segment.kind == :cut
    and segment.from != segment.to
    and report.fates.get(at) is some(:faulty(error))
    and report.errors.get(error)?.code != Code.inside_hole
}

// One closed outline that doesn't cross itself, with all the holes inside it, and none in another.
pub spec fn is_sound(shape: Shape) -> Bool {
  is_simple_loop(shape.outline)
    and (every hole in shape.holes { is_simple_loop(hole) and lies_inside(hole, shape.outline) })
    and every i in 0..shape.holes.size {
      every j in 0..i { lie_side_by_side(shape.holes[i], shape.holes[j]) }
    }
}

// Each edge has just a corner in common with the next, and nothing with any that isn't next to it.
pub spec fn is_simple_loop(edges: [Edge]) -> Bool {
  last = edges.size - 1
  edges.size >= 3 and every i in 0..edges.size {
    plane.join_end_to_start(edges[i].line(), edges[if i == last { 0 } else { i + 1 }].line())
      and every j in i + 2..edges.size {
        (i == 0 and j == last) or plane.never_meet(edges[i].line(), edges[j].line())
      }
  }
}

pub spec fn lies_inside(inner: [Edge], outer: [Edge]) -> Bool {
  never_meet(inner, outer) and every edge in inner { plane.is_inside(edge.from, outer) }
}

pub spec fn lies_outside(edges: [Edge], other: [Edge]) -> Bool {
  never_meet(edges, other) and every edge in edges { not plane.is_inside(edge.from, other) }
}

pub spec fn lie_side_by_side(a: [Edge], b: [Edge]) -> Bool {
  lies_outside(a, b) and lies_outside(b, a)
}

pub spec fn never_meet(edges: [Edge], others: [Edge]) -> Bool {
  every a in edges {
    every b in others { plane.never_meet(b.line(), a.line()) }
  }
}

pub spec fn holes_are_spaced(shape: Shape, gap: Int) -> Bool {
  (every hole in shape.holes { stay_apart(hole, shape.outline, gap) })
    and every i in 0..shape.holes.size {
      every j in 0..i { stay_apart(shape.holes[i], shape.holes[j], gap) }
    }
}

pub spec fn stay_apart(edges: [Edge], others: [Edge], gap: Int) -> Bool {
  every a in edges {
    every b in others { plane.stay_apart(a.line(), b.line(), gap) }
  }
}

// Each bend's pieces join up in a straight line, from one of the part's edges to another.
pub spec fn bends_are_on(part: Part, tolerance: Int) -> Bool {
  every run in part.bends {
    (every i in 1..run.size {
      run[i - 1].to == run[i].from and plane.passes_within(span(run), run[i].from, tolerance)
    })
      and every end in [span(run).from, span(run).to] {
        is_on(end, part.shape.outline, tolerance)
          or any hole in part.shape.holes { is_on(end, hole, tolerance) }
      }
  }
}

pub spec fn span(run: Chain) -> Line { Line { from: run[0].from, to: run[run.size - 1].to } }

pub spec fn is_on(point: Point, edges: [Edge], tolerance: Int) -> Bool {
  any edge in edges { plane.passes_within(edge.line(), point, tolerance) }
}

pub spec fn can_be_folded(part: Part, tolerance: Int) -> Bool {
  no_bends_cross(part.bends, tolerance) and any folds: List<List<Leg>> {
    are_folds(folds, part, tolerance) and no_folds_cross(folds, tolerance)
  }
}

pub spec fn no_bends_cross(bends: [Chain], tolerance: Int) -> Bool {
  every i in 0..bends.size {
    every j in 0..i { meet_only_at_ends(span(bends[i]), span(bends[j]), tolerance) }
  }
}

// If the lines meet at all, each has an end within the tolerance of the other.
pub spec fn meet_only_at_ends(a: Line, b: Line, tolerance: Int) -> Bool {
  plane.never_meet(a, b) or (ends_on(a, b, tolerance) and ends_on(b, a, tolerance))
}

pub spec fn ends_on(line: Line, other: Line, tolerance: Int) -> Bool {
  plane.passes_within(other, line.from, tolerance) or plane.passes_within(other, line.to, tolerance)
}

// Each fold is taken as one line between its outer ends, across metal and holes alike.
pub spec fn no_folds_cross(folds: [List<Leg>], tolerance: Int) -> Bool {
  any lines: List<Line> {
    lines.size == folds.size and every i in 0..folds.size {
      runs_along(folds[i], lines[i], tolerance) and every j in 0..i {
        meet_only_at_ends(lines[i], lines[j], tolerance)
          or lie_along_one_line(lines[i], lines[j], tolerance)
          or not share_a_loop(folds[i], lines[i], folds[j], lines[j])
      }
    }
  }
}

pub spec fn lie_along_one_line(a: Line, b: Line, tolerance: Int) -> Bool {
  any line: Line {
    every end in [a.from, a.to, b.from, b.to] { plane.passes_within(line, end, tolerance) }
  }
}

// Both folds reach the outline, or both pass through one hole. That leaves out a tab's fold and one
// that passes over the tab, which stays flat as the other is made.
pub spec fn share_a_loop(fold: [Leg], line: Line, other: [Leg], other_line: Line) -> Bool {
  any leg in fold {
    goes_through(other, other_line, leg.reaches) and goes_through(fold, line, leg.reaches)
  }
}

// A fold doesn't go through a hole that only its outer ends are on.
pub spec fn goes_through(fold: [Leg], line: Line, id: LoopId) -> Bool {
  any i, leg in fold {
    next = fold[if i == fold.size - 1 { 0 } else { i + 1 }]
    leg.reaches == id
      and (id is :outline or is_inner(leg.line.to, line) or is_inner(next.line.from, line))
  }
}

pub spec fn is_inner(end: Point, line: Line) -> Bool { end != line.from and end != line.to }

// Each bend is in one fold, and each fold runs straight across the metal.
pub spec fn are_folds(folds: [List<Leg>], part: Part, tolerance: Int) -> Bool {
  (every bend in 0..part.bends.size { times_folded(folds.flat_map(fold => fold), bend) == 1 })
    and every fold in folds {
      divides(fold, part, tolerance) and is_straight(fold, tolerance)
    }
}

pub spec fn times_folded(legs: [Leg], bend: Int) -> Int { legs.count(leg => leg.bend == bend) }

// Each bend ends on the loop that the next starts on, and the last on the one that the first does.
pub spec fn divides(fold: [Leg], part: Part, tolerance: Int) -> Bool {
  every i, leg in fold {
    next = fold[if i == fold.size - 1 { 0 } else { i + 1 }]
    part.bends.get(leg.bend) is some(run)
      and (leg.line == span(run) or leg.line == Line { from: span(run).to, to: span(run).from })
      and is_on_loop(leg.line.to, part.shape, leg.reaches, tolerance)
      and is_on_loop(next.line.from, part.shape, leg.reaches, tolerance)
  }
}

pub spec fn is_on_loop(point: Point, shape: Shape, id: LoopId, tolerance: Int) -> Bool {
  match id {
    :outline => is_on(point, shape.outline, tolerance)
    :hole(at) => shape.holes.get(at) is some(hole) and is_on(point, hole, tolerance)
  }
}

pub spec fn is_straight(fold: [Leg], tolerance: Int) -> Bool {
  any line: Line { runs_along(fold, line, tolerance) }
}

// The line is between two of the fold's ends, and every end is within the tolerance of it.
pub spec fn runs_along(fold: [Leg], line: Line, tolerance: Int) -> Bool {
  has_end(fold, line.from) and has_end(fold, line.to) and every leg in fold {
    plane.passes_within(line, leg.line.from, tolerance)
      and plane.passes_within(line, leg.line.to, tolerance)
  }
}

pub spec fn has_end(fold: [Leg], end: Point) -> Bool {
  any leg in fold { leg.line.from == end or leg.line.to == end }
}

// A flange is wide enough up to the outline, each other bend, a hole that its bend ends on, and a
// hole that lies alongside most of the bend.
pub spec fn bends_have_room(part: Part, sheet: Sheet, tolerance: Int) -> Bool {
  width = sheet.min_flange_width.units
  margin = 3 * tolerance
  every at, run in part.bends {
    has_room_in(part.shape, span(run), width, margin, sheet.min_hole_spacing.units, tolerance)
      and every other, other_run in part.bends {
        other == at or plane.leaves_width(span(run), span(other_run), width, margin)
      }
  }
}

// Each end of the bend is on the outline or a hole that leaves the width. Every other hole keeps
// its spacing from the bend, and leaves the width too if it lies alongside.
pub spec fn has_room_in(
  shape: Shape,
  bend: Line,
  width: Int,
  margin: Int,
  spacing: Int,
  tolerance: Int,
) -> Bool {
  leaves_width(bend, shape.outline, width, margin)
    and (every end in [bend.from, bend.to] {
      is_on(end, shape.outline, tolerance) or any hole in shape.holes {
        is_on(end, hole, tolerance) and leaves_width(bend, hole, width, margin)
      }
    })
    and (every hole in shape.holes {
      (every edge in hole {
        plane.stay_apart(bend, edge.line(), spacing) and plane.never_meet(bend, edge.line())
      })
        or ((is_on(bend.from, hole, tolerance) or is_on(bend.to, hole, tolerance))
          and leaves_width(bend, hole, width, margin))
    })
    and every hole in shape.holes {
      if lies_alongside(bend, hole) { leaves_width(bend, hole, width, margin) }
    }
}

pub spec fn lies_alongside(bend: Line, hole: [Edge]) -> Bool {
  any first in hole {
    any last in hole { plane.span_most_of(bend, first.from, last.from) }
  }
}

pub spec fn leaves_width(bend: Line, edges: [Edge], width: Int, margin: Int) -> Bool {
  every edge in edges { plane.leaves_width(bend, edge.line(), width, margin) }
}

// Each of the part's edges is what's left of a segment of the right kind, with any gaps closed.
pub spec fn is_true_to(part: Part, left: [List<Segment>], moves: [Move], tolerance: Int) -> Bool {
  follows(part.shape.outline, :cut, left, moves, tolerance)
    and (every hole in part.shape.holes { follows(hole, :cut, left, moves, tolerance) })
    and every run in part.bends { follows(run, :bend, left, moves, tolerance) }
}

pub spec fn follows(
  edges: [Edge],
  kind: Kind,
  left: [List<Segment>],
  moves: [Move],
  tolerance: Int,
) -> Bool {
  every edge in edges {
    left.get(edge.segment) is some(stretches) and any stretch in stretches {
      stretch.kind == kind and comes_from(edge, stretch, moves, tolerance)
    }
  }
}

// Only a bend is trimmed into several stretches, and then its part has every one.
pub spec fn stretches_are_bent(report: Report, left: [List<Segment>], tolerance: Int) -> Bool {
  every at, stretches in left {
    stretches.size <= 1
      or (report.fates.get(at) is some(:used(place))
        and report.parts.get(place) is some(part)
        and every stretch in stretches {
          any run in part.bends {
            any edge in run {
              edge.segment == at and comes_from(edge, stretch, report.moves, tolerance)
            }
          }
        })
  }
}

pub spec fn comes_from(edge: Edge, stretch: Segment, moves: [Move], tolerance: Int) -> Bool {
  (may_become(stretch.from, edge.from, edge.segment, moves, tolerance)
      and may_become(stretch.to, edge.to, edge.segment, moves, tolerance))
    or (may_become(stretch.from, edge.to, edge.segment, moves, tolerance)
      and may_become(stretch.to, edge.from, edge.segment, moves, tolerance))
}

// A point stays where it was drawn, or moves within the tolerance and is shown to the estimator.
spec fn may_become(from: Point, to: Point, segment: Size, shown: [Move], tolerance: Int) -> Bool {
  from == to
    or (square(to.x.units - from.x.units) + square(to.y.units - from.y.units) <= square(tolerance)
      and shown.has(Move { segment, from, to }))
}

// Each move ends within the tolerance of where its point was written, however that was rounded. A
// trim's new end was rounded once more, so it's held to the line that was written as well.
pub spec fn moves_fit(
  moves: [Move],
  segments: [Segment],
  tolerance: Int,
  is_rounded: Bool,
) -> Bool {
  every move in moves {
    segments.get(move.segment) is some(drawn)
      and plane.was_written_within(
        Line { from: move.from, to: move.from },
        move.to,
        tolerance,
        is_rounded,
      )
      and plane.was_written_within(drawn.line(), move.to, tolerance, is_rounded)
  }
}

// Each segment has one fate, and that fate is true.
pub spec fn accounts_for(report: Report, segments: [Segment], left: [List<Segment>]) -> Bool {
  report.fates.size == segments.size == left.size
    and trims_are_in_place(report, segments)
    and uses_are_as_listed(report.parts, report.fates, left)
    and every at, fate in report.fates {
      report.duplicates.has(at) == (fate is :duplicate(_)) and match fate {
        :used(part) => part < report.parts.size and left[at].size > 0
        :duplicate(original) => report.fates.get(original) is some(:used(_) | :faulty(_))
        :faulty(error) => error < report.errors.size
      }
    }
}

// A segment is in a part once for each of its stretches if its fate says so, and otherwise not at
// all.
pub spec fn uses_are_as_listed(parts: [Part], fates: [Fate], left: [List<Segment>]) -> Bool {
  fates.size == left.size and every at, part in parts {
    every segment, fate in fates {
      times_used(part, segment)
        == if fate is :used(place) and place == at { left[segment].size } else { 0 }
    }
  }
}

pub spec fn times_used(part: Part, segment: Int) -> Int {
  times_in(part.shape.outline, segment)
    + part.shape.holes.sum(hole => times_in(hole, segment))
    + part.bends.sum(run => times_in(run, segment))
}

pub spec fn times_in(edges: [Edge], segment: Int) -> Int {
  edges.count(edge => edge.segment == segment)
}

pub spec fn lies_along(extra: Segment, original: Segment, tolerance: Int) -> Bool {
  extra.kind == original.kind
    and plane.passes_within(original.line(), extra.from, tolerance)
    and plane.passes_within(original.line(), extra.to, tolerance)
}

// Each faulty segment is one of some that share its error, and that the error is about. Errors are
// found after repairs, which may move two lines toward each other, and are located to 2
// micrometers.
pub spec fn errors_fit(report: Report, segments: [Segment], tolerance: Int) -> Bool {
  every at, fate in report.fates {
    if fate is :faulty(error) {
      error < report.errors.size and any group: List<Size> {
        group.has(at)
          and all_have_error(group, error, report.fates)
          and is_about(report.errors[error], group, segments, 2 * tolerance + 2)
      }
    }
  }
}

pub spec fn all_have_error(group: [Size], error: Int, fates: [Fate]) -> Bool {
  every at in group {
    fates.get(at) is some(:faulty(its_error)) and its_error == error
  }
}

// The error names one of the segments and is located on one, and they're one tangle of one kind.
pub spec fn is_about(error: Fault, group: [Size], segments: [Segment], slack: Int) -> Bool {
  (every at in group { at < segments.size })
    and error.segments.first() is some(named)
    and group.has(named)
    and (every at in group { segments[at].kind == segments[named].kind })
    and (any at in group { plane.passes_within(segments[at].line(), error.at, slack) })
    and hang_together(group.map(at => segments[at].line()), slack)
}

pub spec fn hang_together(lines: [Line], slack: Int) -> Bool {
  any trail: List<Line> {
    is_trail(trail, slack)
      and (every line in lines { trail.has(line) })
      and every line in trail { lines.has(line) }
  }
}

// Each line but the first comes within the slack of an earlier one.
pub spec fn is_trail(lines: [Line], slack: Int) -> Bool {
  every i in 1..lines.size {
    any j in 0..i { come_within(lines[j], lines[i], slack) }
  }
}

pub spec fn come_within(a: Line, b: Line, slack: Int) -> Bool {
  not plane.stay_apart(a, b, slack) or not plane.never_meet(a, b)
}
