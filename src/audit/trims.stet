// What a report's trims leave of the segments, and whether they took anything that's needed.
part of audit

fn what_is_left(segments: [Segment], report: Report) -> List<List<Segment>> {
  claim result == rules.what_is_left(segments, report)

  var own = List.filled(segments.size, List<Trim>())
  for done, trim in report.trims {
    invariant own.size == segments.size and every at in 0..own.size {
      own[at] == report.trims[..done].filter(each => each.segment == at)
    }

    if trim.segment < own.size { own[trim.segment].push(trim) }
  }

  List.filled_by(segments.size, at => if report.fates.get(at) is some(:duplicate(_)) {
    []
  } else {
    between(segments[at], own[at])
  })
}

fn between(drawn: Segment, trims: [Trim]) -> List<Segment> {
  claim result == rules.between(drawn, trims)

  stretches = List.filled_by(trims.size + 1, at => Segment {
    kind: drawn.kind,
    from: if at == 0 { drawn.from } else { trims[at - 1].to },
    to: if at == trims.size { drawn.to } else { trims[at].from },
  })

  prove stretches == rules.around(drawn, trims)
  stretches.filter(stretch => stretch.from != stretch.to)
}

fn shortened(segments: [Segment], left: [List<Segment>]) -> List<Segment> {
  claim result == rules.shortened(segments, left)

  List.filled_by(segments.size, at => Segment {
    kind: segments[at].kind,
    from: left.get(at)?.first()?.from else segments[at].from,
    to: left.get(at)?.last()?.to else segments[at].from,
  })
}

fn stretches_are_bent(report: Report, left: [List<Segment>], tolerance: Length) -> Bool {
  claim if result { rules.stretches_are_bent(report, left, tolerance.units) }

  every at, stretches in left {
    stretches.size <= 1
      or (report.fates.get(at) is some(:used(place))
        and report.parts.get(place) is some(part)
        and stretches.all(
          stretch => part.bends.any(
            run => run.any(
              edge => edge.segment == at and comes_from(edge, stretch, report.moves, tolerance)
            )
          )
        ))
  }
}

fn trims_are_in_place(report: Report, segments: [Segment]) -> Bool {
  claim if result { rules.trims_are_in_place(report, segments) }

  every at, trim in report.trims {
    segments.get(trim.segment) is some(drawn)
      and report.fates.get(trim.segment) is some(:used(_) | :faulty(_))
      and lies_on(trim, drawn.line())
      and (at == 0 or comes_before(report.trims[at - 1], trim, drawn.line()))
  }
}

fn lies_on(trim: Trim, line: Line) -> Bool {
  line.is_near(trim.from, on_line_slack)
    and line.is_near(trim.to, on_line_slack)
    and 0 <= line.along(trim.from) < line.along(trim.to) <= line.squared_length()
}

fn comes_before(trim: Trim, next: Trim, line: Line) -> Bool {
  trim.segment < next.segment
    or (trim.segment == next.segment and line.along(trim.to) < line.along(next.from))
}

pub fn drops_only_spare(report: Report, segments: [Segment], limits: Limits) -> Bool {
  claim if result {
    rules.drops_only_spare(report, segments, rules.what_is_left(segments, report), limits)
  }

  (left, tolerance) = (what_is_left(segments, report), limits.tolerance)
  cover = Cover(left, report.parts, limits.trim)
  report.trims.all(
    trim => is_speck(report, segments, trim.segment, tolerance)
      or (segments.get(trim.segment) is some(drawn)
        and cover.spares(Segment { kind: drawn.kind, from: trim.from, to: trim.to }, tolerance))
  )
    and every at, extra in segments {
      if report.fates.get(at) is some(:duplicate(of)) {
        segments.get(of) is some(original)
          and extra.kind == original.kind
          and (lies_along(extra, original, leeway(report, segments, left, of, tolerance))
            or (limits.trim
              and not extra.line().is_clear_of(original.line(), tolerance + spare_slack)
              and cover.spares(extra, tolerance)))
      } else {
        true
      }
    }
}

fn lies_along(extra: Segment, original: Segment, tolerance: Length) -> Bool {
  original.line().is_near(extra.from, tolerance) and original.line().is_near(extra.to, tolerance)
}

fn leeway(
  report: Report,
  segments: [Segment],
  left: [List<Segment>],
  at: Size,
  tolerance: Length,
) -> Length {
  claim result.units == rules.leeway(report, segments, left, at, tolerance.units)

  is_whole = left.get(at) is some([stretch]) and segments.get(at) == stretch
  if is_whole or is_speck(report, segments, at, tolerance) { tolerance } else { 0 }
}

// The lines that a dropped one of each kind may lie along, each with an index to them.
type Cover {
  left: [List<Segment>],
  parts: [Part],
  cuts: (List<Line>, Nearby),
  bends: (List<Line>, Nearby),
}
  claim every line in @cuts.0 { rules.may_cover(line, :cut, @left, @parts) }
  claim every line in @bends.0 { rules.may_cover(line, :bend, @left, @parts) }

// It has no lines unless `is_needed`.
fn Cover.new(left: [List<Segment>], parts: [Part], is_needed: Bool) -> Cover {
  claim result.left == left and result.parts == parts

  cuts = if is_needed { covers_for(:cut, left, parts) } else { [] }
  bends = if is_needed { covers_for(:bend, left, parts) } else { [] }
  Cover { left, parts, cuts: indexed(cuts), bends: indexed(bends) }
}

fn indexed(take lines: List<Line>) -> (List<Line>, Nearby) {
  claim result.0 == old lines

  index = Nearby(lines.map(line => line.bounds()))
  (lines, index)
}

fn covers_for(kind: Kind, left: [List<Segment>], parts: [Part]) -> List<Line> {
  claim every line in result { rules.may_cover(line, kind, left, parts) }

  var lines = List<Line>()
  for stretches in left {
    for stretch in stretches {
      if stretch.kind == kind { lines.push(stretch.line()) }
    }
  }

  if kind == :cut { return lines }
  for part in parts {
    for edge in part.shape.outline { lines.push(edge.line()) }
    for hole in part.shape.holes {
      for edge in hole { lines.push(edge.line()) }
    }
  }

  lines
}

fn Cover.spares(self, dropped: Segment, tolerance: Length) -> Bool {
  claim if result { rules.is_spare(dropped, @left, @parts, tolerance.units + 3) }

  (lines, index) = if dropped.kind == :cut { @cuts } else { @bends }
  (line, reach) = (dropped.line(), tolerance + spare_slack)
  var marks: List<Point> = [line.from]
  near = index.overlapping(line.bounds().grown(reach))
  for step in steps_along(line, lines, near, tolerance + search_slack) {
    invariant marks.size > 0 and marks[0] == line.from and every i in 1..marks.size {
      plane.passes_within(line, marks[i], 1)
        and rules.is_spare_step(marks[i - 1], marks[i], dropped.kind, @left, @parts, reach.units)
    }

    from = marks[marks.size - 1]
    holds = if step.by is some(at) {
      lines[at].is_near(from, reach) and lines[at].is_near(step.to, reach)
    } else {
      dropped.kind == :bend and is_off_metal(Edge { segment: 0, from, to: step.to }, @parts)
    }

    if not holds or not line.is_near(step.to, on_line_slack) { return false }
    marks.push(step.to)
  }

  marks.last() == line.to
}

fn is_speck(report: Report, segments: [Segment], at: Size, tolerance: Length) -> Bool {
  claim result == rules.is_speck(report, segments, at, tolerance.units)

  segments.get(at) is some(drawn)
    and drawn.kind == :cut
    and drawn.from.is_near(drawn.to, tolerance)
    and report.fates.get(at) is some(:faulty(error))
    and report.errors.get(error)?.code == Code.speck
}

fn is_off_metal(step: Edge, parts: [Part]) -> Bool {
  claim if result { rules.is_off_metal(step, parts) }

  parts.all(
    part => part.shape.holes.any(hole => encloses(hole, step.from) and misses(step, hole))
      or (not encloses(part.shape.outline, step.from) and misses(step, part.shape.outline))
  )
}

fn misses(step: Edge, chain: Chain) -> Bool {
  claim if result { rules.never_meet([step], chain) }

  chain.all(edge => not edge.line().touches(step.line()))
}
