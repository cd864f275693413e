import ./drawing { Segment }
import ./fault { Code }
import ./sketch { at, cut, edges_of, polygon, rectangle }

fn faults_in(segments: [Segment]) -> List<(Code, Point)> {
  join_cuts(edges_of(segments)).broken
    .flat_map(scrap => scrap.faults.map(fault => (fault.code, fault.at)))
}

test "cuts in any order and direction make a loop" {
  jumble = [cut(0, 0, 10, 0), cut(0, 5, 10, 5), cut(0, 0, 0, 5), cut(10, 5, 10, 0)]
  joined = join_cuts(edges_of(jumble))
  expect joined.broken.is_empty() and joined.loops.size == 1
  expect joined.loops[0].map(edge => edge.from) == [at(0, 0), at(10, 0), at(10, 5), at(0, 5)]
  expect joined.loops[0].map(edge => Int(edge.segment)) == [0, 3, 1, 2]
}

test "an open outline is reported at both ends, and doesn't spoil a loop elsewhere" {
  segments = rectangle(20, 0, 30, 5) + [cut(0, 0, 10, 0), cut(10, 0, 10, 5)]
  expect faults_in(segments) == [(Code.open_end, at(0, 0)), (Code.open_end, at(10, 5))]
  expect join_cuts(edges_of(segments)).loops.size == 1
}

test "a bow tie crosses itself" {
  expect faults_in(polygon([(0, 0), (10, 10), (10, 0), (0, 10)])) == [(Code.crossing, at(5, 5))]
}

test "loops that share a corner, or where a corner rests on an edge, are broken" {
  expect faults_in(rectangle(0, 0, 5, 5) + rectangle(5, 5, 9, 9)) == [(Code.branch, at(5, 5))]
  resting = rectangle(0, 0, 10, 10) + polygon([(5, 0), (6, 2), (4, 2)])
  expect faults_in(resting).has((Code.crossing, at(5, 0)))
  expect join_cuts(edges_of(resting)).loops.is_empty()
}

test "a loop with no area is broken" {
  expect join_cuts(edges_of(polygon([(0, 0), (5, 0)]))).loops.is_empty()
  expect join_cuts(edges_of(polygon([(0, 0), (5, 0), (10, 0)]))).loops.is_empty()
}

test "a run is only closed if it has no gap and no branch" {
  square = rectangle(0, 0, 5, 5)
  expect closed_runs(edges_of(square + rectangle(20, 0, 30, 5)[..3])) == [edges_of(square)]
  for corner in square {
    expect closed_runs(edges_of(square + [Segment { ..corner, to: at(-1, 9) }])).is_empty()
  }
}
