import ./drawing { Segment }
import ./geometry { Mm }
import ./loops { join_cuts }
import ./sketch { at, edges_of, polygon, rectangle }

// For each outline, its first segment and how many holes and islands it has.
fn nests_in(cuts: [Segment]) -> List<(Int, Int, Int)> {
  nest(join_cuts(edges_of(cuts)).loops)
    .map(it => (it.shape.outline[0].segment, it.shape.holes.size, it.islands.size))
}

test "each hole goes with the outline around it, whichever is drawn first" {
  cuts = rectangle(2, 2, 4, 4) + rectangle(20, 0, 30, 10) + rectangle(0, 0, 10, 10)
  expect nests_in(cuts) == [(8, 1, 0), (4, 0, 0)]
}

test "a loop in the crook of an outline isn't its hole" {
  crook = polygon([(0, 0), (10, 0), (10, 2), (2, 2), (2, 10), (0, 10)])
  expect nests_in(crook + rectangle(5, 5, 7, 7)) == [(0, 0, 0), (6, 0, 0)]
}

test "whatever is inside a hole is an island" {
  cuts =
    rectangle(3, 3, 7, 7) + rectangle(2, 2, 8, 8) + rectangle(1, 1, 9, 9) + rectangle(0, 0, 10, 10)
  expect nests_in(cuts) == [(12, 1, 2)]
}

test "a point that's level with a corner is on the right side of a loop" {
  diamond = edges_of(polygon([(5, 0), (10, 5), (5, 10), (0, 5)]))
  expect encloses(diamond, at(5, 5))
  for y in [0, 5, 10] { expect not encloses(diamond, at(-1, Mm(y))) }
}
