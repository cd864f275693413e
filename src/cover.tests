import ./sketch { Peg, between }

// The pegs are 1 mm apart.
type Radius = Reach where 0.002 <= it <= 1.5

test "a step is near the line that it names, and one that names none is near none" (
  ends: (Peg, Peg),
  pegs: List<(Peg, Peg)>,
  reach: Radius,
) {
  if ends.0 == ends.1 { return }
  (line, others) = (between(ends.0, ends.1), pegs.map(((from, to)) => between(from, to)))
  var from = line.from
  for step in steps_along(line, others, List<Size>.filled_by(others.size, at => at), reach) {
    if step.by is some(at) {
      expect others[at].is_near(from, reach + 0.001) and others[at].is_near(step.to, reach + 0.001)
    } else {
      expect others.all(other => other.is_clear_of(Line { from, to: step.to }, reach - 0.001))
    }

    from = step.to
  }

  expect from == line.to
}
