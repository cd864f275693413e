// What a report's trims leave of the segments, and whether they took anything that's needed.
part of audit

fn what_is_left(segments: [Segment], trims: [Trim]) -> List<List<Segment>> {
  claim result == rules.what_is_left(segments, trims)

  var own = List.filled(segments.size, List<Trim>())
  for trim in trims {
    if trim.segment < own.size { own[trim.segment].push(trim) }
  }

  List.filled_by(segments.size, at => between(segments[at], own[at]))
}

fn between(drawn: Segment, trims: [Trim]) -> List<Segment> {
  claim result == rules.between(drawn, trims)

  List
    .filled_by(trims.size + 1, at => Segment {
      kind: drawn.kind,
      from: if at == 0 { drawn.from } else { trims[at - 1].to },
      to: if at == trims.size { drawn.to } else { trims[at].from },
    })
    .filter(stretch => stretch.from != stretch.to)
}

fn shortened(segments: [Segment], left: [List<Segment>]) -> List<Segment> {
  claim result == rules.shortened(segments, left)

  List.filled_by(segments.size, at => Segment {
    kind: segments[at].kind,
    from: left.get(at)?.first()?.from else segments[at].from,
    to: left.get(at)?.last()?.to else segments[at].from,
  })
}

fn trims_are_in_place(report: Report, segments: [Segment]) -> Bool {
  claim if result { rules.trims_are_in_place(report, segments) }

  every at, trim in report.trims {
    segments.get(trim.segment) is some(drawn)
      and report.fates.get(trim.segment) is some(:used(_) | :faulty(_))
      and lies_on(trim, drawn.line())
      and (at == 0 or comes_before(report.trims[at - 1], trim, drawn.line()))
  }
}

fn lies_on(trim: Trim, line: Line) -> Bool {
  line.is_near(trim.from, 0.001)
    and line.is_near(trim.to, 0.001)
    and 0 <= line.along(trim.from) < line.along(trim.to) <= line.squared_length()
}

fn comes_before(trim: Trim, next: Trim, line: Line) -> Bool {
  trim.segment < next.segment
    or (trim.segment == next.segment and line.along(trim.to) < line.along(next.from))
}

fn drops_only_spare(report: Report, segments: [Segment], tolerance: Length) -> Bool {
  claim if result { rules.drops_only_spare(report, segments, tolerance.units) }

  report.trims.all(trim => is_speck(report, segments, trim.segment, tolerance))
}

fn is_speck(report: Report, segments: [Segment], at: Size, tolerance: Length) -> Bool {
  claim result == rules.is_speck(report, segments, at, tolerance.units)

  segments.get(at) is some(drawn)
    and drawn.kind == :cut
    and drawn.from.is_near(drawn.to, tolerance)
    and report.fates.get(at) is some(:faulty(error))
    and report.errors.get(error)?.code == Code.speck
}
