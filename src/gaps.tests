import ./drawing { Segment }
import ./geometry { Mm }
import ./sketch { Peg, at, cut, edges_of }

fn closes_to(before: [Segment], after: [Segment]) -> Bool {
  close_gaps(edges_of(before), 0.1) == edges_of(after)
}

fn stays(segments: [Segment]) -> Bool { closes_to(segments, segments) }

test "the line that fell short or ran over is the one that's changed" {
  (base, side) = (cut(0, 0, 10, 0), cut(10, 0, 10, 5))
  expect closes_to([cut(0, 0, 9.9, 0), side], [base, side])
  expect closes_to([side, cut(0, 0, 10.05, 0)], [side, base])
}

test "a gap that's wider than the tolerance stays open" {
  expect stays([cut(0, 0, 9.899, 0), cut(10, 0, 10, 5)])
  expect stays([cut(0, 0, 9.92, 0), cut(10, 0.08, 10, 5)])
}

test "ends that already meet stay put, however near others are" {
  expect stays([cut(0, 0, 10, 0), cut(10, 0, 10.02, 0.02), cut(10.02, 0.02, 10.02, 5)])
}

test "a speck isn't closed onto itself" { expect stays([cut(0, 0, 0.05, 0)]) }

test "of three loose ends in a row, the nearest two are joined and the third is left" {
  (left, right) = (cut(-5, 0, 0, 0), cut(0.15, 0, 5, 0))
  expect closes_to(
    [left, cut(0.08, 0, 0.08, 5), right],
    [left, cut(0.08, 0, 0.08, 5), cut(0.08, 0, 5, 0)],
  )
}

// The pegs are 0.03 and 0.04 apart, so some ends meet, many tie and some are out of reach.
fn crowded(peg: Peg) -> Point { at(Mm.units(30 * peg.x), Mm.units(40 * peg.y)) }

test "the ends that are joined are those of a list of every gap, nearest first" (
  pegs: [(Peg, Peg); 6],
) {
  segments = pegs
    .filter(((from, to)) => from != to)
    .map(((from, to)) => Segment { kind: :cut, from: crowded(from), to: crowded(to) })
  before = segments.flat_map(it => [it.from, it.to])
  after = close_gaps(edges_of(segments), 0.1).flat_map(it => [it.from, it.to])

  var gaps = List<(Int, Int, Int)>()
  for a, point in before {
    for b in a + 1..before.size {
      if a / 2 != b / 2 and point.is_near(before[b], 0.1) {
        gaps.push((point.squared_distance(before[b]), a, b))
      }
    }
  }

  var is_loose = before.map(point => before.count(it => it == point) == 1), joined = 0
  for (_, a, b) in gaps.sorted() {
    if not is_loose[a] or not is_loose[b] { continue }
    expect after[a] == after[b] and [before[a], before[b]].has(after[a])
    is_loose[a] = false
    is_loose[b] = false
    joined += 1
  }

  expect List.filled_by(before.size, end => before[end] != after[end]).count(it => it) == joined
}
