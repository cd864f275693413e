import ./drawing { Segment }
import ./fault { Code }
import ./sketch { at, bend, edges_of, line, plate, rectangle, shape_of }

fn spans(pieces: [Segment]) -> List<Line> {
  straight_runs(edges_of(pieces), 0.1).map(run => span_of(run))
}

test "pieces in any order and direction make one bend" {
  expect spans([bend(4, 0, 6, 0), bend(10, 0, 6, 0), bend(4, 0, 0, 0)]) == [line(0, 0, 10, 0)]
}

test "pieces are joined only if the joint is within the tolerance of straight" {
  expect spans([bend(0, 0, 5, 0.1), bend(5, 0.1, 10, 0)]).size == 1
  expect spans([bend(0, 0, 5, 0.101), bend(5, 0.101, 10, 0)]).size == 2
  expect spans([bend(0, 0, 5, 0), bend(5, 0, 5, 5)]).size == 2
}

test "joints may be off to both sides" {
  zigzag = [bend(0, 0, 20, 0.06), bend(20, 0.06, 25, -0.06), bend(25, -0.06, 50, 0)]
  expect spans(zigzag) == [line(0, 0, 50, 0)]
}

// Why the bend doesn't fit a plate with a window in the middle.
fn misfit(piece: Segment) -> (Code, Point)? {
  shape = shape_of(plate + rectangle(40, 20, 60, 30))
  placed = place_bends([edges_of([piece])], [shape], 0.1)
  expect placed.bends[0].size + placed.strays.size == 1
  placed.strays.first().map(scrap => (scrap.faults[0].code, scrap.faults[0].at))
}

test "a bend runs from edge to edge, give or take the tolerance" {
  for piece in [bend(20, 0, 20, 50), bend(20, -0.1, 20, 49.9), bend(50, 0, 50, 20)] {
    expect misfit(piece) is none
  }

  expect misfit(bend(20, 0, 20, 49.899)) == (Code.bend_end_off_edge, at(20, 49.899))
  expect misfit(bend(20, -0.101, 20, 50)) == (Code.bend_end_off_edge, at(20, -0.101))
}

test "a bend has to stay on the metal" {
  expect misfit(bend(50, 0, 50, 50))?.0 == Code.bend_crosses_cut
  expect misfit(bend(50, 20, 50, 30)) == (Code.bend_off_metal, at(50, 25))
  expect misfit(bend(200, 0, 200, 50)) == (Code.bend_off_metal, at(200, 25))
  expect misfit(bend(20, 0, 20, 0.1)) == (Code.bend_off_metal, at(20, 0.05))
}
