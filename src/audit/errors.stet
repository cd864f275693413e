// Whether each faulty segment's error is about that segment's lines.
part of audit

fn errors_fit(report: Report, segments: [Segment], tolerance: Length) -> Bool {
  require report.fates.size == segments.size
  claim if result { rules.errors_fit(report, segments, tolerance.units) }

  var groups = List.filled(report.errors.size, List<Size>())
  for at, fate in report.fates {
    invariant groups.size == report.errors.size
    invariant every done in 0..at {
      if report.fates[done] is :faulty(error) { error < groups.size and groups[error].has(done) }
    }

    invariant every error, group in groups { rules.all_have_error(group, error, report.fates) }

    :faulty(error) = fate else continue
    if error >= groups.size { return false }
    groups[error].push(at)
  }

  slack: Reach = tolerance * 2 + 0.002
  every error, group in groups {
    group.is_empty() or is_about(report.errors[error], group, segments, slack)
  }
}

fn is_about(error: Fault, group: [Size], segments: [Segment], slack: Reach) -> Bool {
  claim if result { rules.is_about(error, group, segments, slack.units) }

  if not group.all(at => at < segments.size) { return false }
  error.segments.first() is some(named)
    and group.has(named)
    and group.all(at => segments[at].kind == segments[named].kind)
    and group.any(at => segments[at].line().is_near(error.at, slack))
    and hang_together(group.map(at => segments[at].line()), slack)
}

fn hang_together(lines: [Line], slack: Reach) -> Bool {
  claim if result { rules.hang_together(lines, slack.units) }

  var trail = copy lines, reached = min(1, lines.size)
  for done in 0..trail.size {
    invariant is_permutation(trail, lines) and done <= reached <= trail.size
    invariant rules.is_trail(trail, reached, slack.units)

    if done == reached { return false }
    line = trail[done]
    for at in reached..trail.size {
      invariant is_permutation(trail, lines) and done < reached <= at and trail[done] == line
      invariant rules.is_trail(trail, reached, slack.units)

      if line.is_clear_of(trail[at], slack) { continue }
      trail.swap(reached, at)
      reached += 1
    }
  }

  true
}
