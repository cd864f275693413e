// Whether each faulty segment's error is about that segment's lines.
part of audit

fn errors_fit(report: Report, segments: [Segment], tolerance: Length) -> Bool {
  require report.fates.size == segments.size
  claim if result { rules.errors_fit(report, segments, tolerance.units) }

  var groups = List.filled(report.errors.size, List<Size>())
  for at, fate in report.fates {
    invariant every done in 0..at {
      if report.fates[done] is :faulty(error) { error < groups.size and groups[error].has(done) }
    }

    invariant every error, group in groups { rules.all_have_error(group, error, report.fates) }

    :faulty(error) = fate else continue
    if error >= groups.size { return false }
    groups[error].push(at)
  }

  slack: Reach = tolerance * 2 + error_slack
  every error, group in groups {
    group.is_empty() or is_about(report.errors[error], group, segments, slack)
  }
}

fn is_about(error: Fault, group: [Size], segments: [Segment], slack: Reach) -> Bool {
  claim if result { rules.is_about(error, group, segments, slack.units) }

  if not group.all(at => at < segments.size) { return false }
  error.segments.first() is some(named)
    and group.has(named)
    and group.all(at => segments[at].kind == segments[named].kind)
    and group.any(at => segments[at].line().is_near(error.at, slack))
    and hang_together(group.map(at => segments[at].line()), slack)
}

// The index only suggests links, and each is tested, so a slip in it can't get a report through.
fn hang_together(lines: [Line], slack: Reach) -> Bool {
  require lines.size > 0
  claim if result { rules.hang_together(lines, slack.units) }

  index = Nearby(lines.map(line => line.bounds()))
  var trail: List<Line> = [lines[0]], is_reached = List.filled(lines.size, false), done = 0
  is_reached[0] = true
  while done < trail.size < lines.size {
    line = trail[done]
    for at in index.overlapping(line.bounds().grown(slack)) {
      invariant is_under_way(trail, lines, is_reached, slack.units)
        and done < trail.size
        and trail[done] == line

      if is_reached[at] or line.is_clear_of(lines[at], slack) { continue }
      trail.push(lines[at])
      is_reached[at] = true
    }

    done += 1
  }

  is_reached.all(it => it)
}

spec fn is_under_way(trail: [Line], lines: [Line], is_reached: [Bool], slack: Int) -> Bool {
  rules.is_trail(trail, slack)
    and is_reached.size == lines.size
    and (every line in trail { lines.has(line) })
    and every at, line in lines { not is_reached[at] or trail.has(line) }
}
