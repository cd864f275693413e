import ./drawing { Segment }
import ./sketch { cut, edges_of }

fn closes_to(before: [Segment], after: [Segment]) -> Bool {
  close_gaps(edges_of(before), 0.1) == edges_of(after)
}

fn stays(segments: [Segment]) -> Bool { closes_to(segments, segments) }

test "the line that fell short or ran over is the one that's changed" {
  (base, side) = (cut(0, 0, 10, 0), cut(10, 0, 10, 5))
  expect closes_to([cut(0, 0, 9.9, 0), side], [base, side])
  expect closes_to([side, cut(0, 0, 10.05, 0)], [side, base])
}

test "a gap that's wider than the tolerance stays open" {
  expect stays([cut(0, 0, 9.899, 0), cut(10, 0, 10, 5)])
  expect stays([cut(0, 0, 9.92, 0), cut(10, 0.08, 10, 5)])
}

test "ends that already meet stay put, however near others are" {
  expect stays([cut(0, 0, 10, 0), cut(10, 0, 10.02, 0.02), cut(10.02, 0.02, 10.02, 5)])
}

test "a speck isn't closed onto itself" { expect stays([cut(0, 0, 0.05, 0)]) }

test "of three loose ends in a row, the nearest two are joined and the third is left" {
  (left, right) = (cut(-5, 0, 0, 0), cut(0.15, 0, 5, 0))
  expect closes_to(
    [left, cut(0.08, 0, 0.08, 5), right],
    [left, cut(0.08, 0, 0.08, 5), cut(0.08, 0, 5, 0)],
  )
}
