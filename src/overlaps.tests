import ./geometry { Mm }
import ./inspection { inspect }
import ./report { Fate, Move, Report }
import ./sketch { at, bend, circle, cut, polygon, rectangle, trim, trimming, usual_limits }

// The plate, with these in place of its bottom side.
fn with_bottom(cuts: [Segment]) -> List<Segment> { cuts + rectangle(0, 0, 100, 50)[1..] }

// The report, which has to have one good part with this cut length.
fn good_report(segments: [Segment], cut_length: Mm = 300) -> Report {
  report = inspect(segments, trimming)
  expect report.errors == [] and report.parts.map(part => part.is_good()) == [true]
  expect (report.parts[0].cut_length() - cut_length).abs() <= 0.002
  report
}

test "the shorter of two overlapping pieces is trimmed back" {
  overlapping = with_bottom([cut(0, 0, 70, 0), cut(40, 0, 100, 0)])
  report = good_report(overlapping)
  expect report.parts[0].cut_length() == 300 and report.fates.all(fate => fate == Fate.used(0))
  expect report.moves == [] and report.trims == [trim(1, 40, 0, 70, 0)]
  expect inspect(overlapping, usual_limits).parts.is_empty()
}

test "of equals the first is kept, and a trim runs the way that its line was drawn" {
  expect good_report(with_bottom([cut(40, 0, 100, 0), cut(0, 0, 60, 0)])).trims
    == [trim(1, 40, 0, 60, 0)]
  expect good_report(with_bottom([cut(100, 0, 40, 0), cut(0, 0, 70, 0)])).trims
    == [trim(0, 70, 0, 40, 0)]
}

test "a new end is on the line as drawn, and a gap is closed from there" {
  report = good_report(with_bottom([cut(0, 0, 70, 0), cut(40, 0.05, 100, 0)]))
  expect report.trims == [trim(1, 40, 0.05, 70, 0.025)] and report.moves.size == 1

  stepped = good_report(with_bottom([cut(0, 0, 70, 0), cut(40, 0.1, 100, 0.1)]), 299.9)
  expect stepped.trims == [trim(1, 40, 0.1, 70, 0.1)]
  expect stepped.moves[0] == Move { segment: 0, from: at(70, 0), to: at(70, 0.1) }
}

test "lines don't overlap if an end is beyond the tolerance, or the ends are within it" {
  apart = inspect(with_bottom([cut(0, 0, 70, 0), cut(40, each(0.101, 0.3), 100, 0)]), trimming)
  expect apart.parts == [] and apart.trims == []
  expect good_report(with_bottom([cut(0, 0, 70, 0), cut(69.9, 0, 100, 0)])).trims == []
  expect good_report(with_bottom([cut(0, 0, 70, 0), cut(69.899, 0, 100, 0)])).trims.size == 1
}

test "cuts that cross at a corner and run well past it aren't trimmed" {
  report = inspect(
    [cut(0, 0, 105, 0), cut(100, -5, 100, 50)][..] + rectangle(0, 0, 100, 50)[2..],
    trimming,
  )
  expect report.parts == [] and report.trims == []
}

test "a line may be trimmed at both ends" {
  report = good_report(with_bottom([cut(0, 0, 45, 0), cut(55, 0, 100, 0), cut(30, 0, 70, 0)]))
  expect report.trims == [trim(2, 30, 0, 45, 0), trim(2, 55, 0, 70, 0)]
}

test "a line that several cover is a duplicate, even if they leave a gap or were trimmed" {
  second = each(cut(50, 0, 100, 0), cut(50.05, 0, 100, 0))
  report = good_report(with_bottom([cut(0, 0, 50, 0), second, cut(30, 0, 70, 0)]))
  expect report.duplicates == [2] and report.trims == []

  extra = each(cut(60, 0, 100.05, 0), cut(100.05, 0, 60, 0), cut(45, 0.02, 55, 0))
  trimmed = good_report(with_bottom([cut(0, 0, 70, 0), cut(40, 0, 100, 0), extra]))
  expect trimmed.duplicates == [2] and trimmed.trims == [trim(1, 40, 0, 70, 0)]
}

test "a hole that's drawn twice, and divided differently, is cut once" {
  holes = circle(at(50, 25), 5, 24) + circle(at(50, 25), 5, 32)
  report = good_report(rectangle(0, 0, 100, 50) + holes, 331.327)
  expect report.parts[0].shape.holes.size == 1 and report.duplicates.size == 32
}

test "a double of a trimmed stretch is kept if it's too far from what's left" {
  lines = [cut(0, 0, 70, 0), cut(40, 0.08, 100, 0.08), cut(45, 0.16, 60, 0.16)]
  expect trim_overlaps(lines, 0.1).originals == [none, none, none]
}

test "bends overlap bends, and not cuts" {
  plate = rectangle(0, 0, 100, 50)
  report = good_report(plate + [bend(20, 0, 20, 35), bend(20, 20, 20, 50)])
  expect report.parts[0].bends.size == 1 and report.trims == [trim(5, 20, 20, 20, 35)]

  mixed = [cut(0, 0, 70, 0), bend(40, 0, 100, 0)]
  expect trim_overlaps(mixed, 0.1).lines == mixed
}

test "the sides of a thin slit don't overlap, in a loop that's closed as it was drawn" {
  slit = polygon([(0, 0), (50, 0), (50, 20), (50.05, 25), (50.05, 5), (100, 0), (100, 50), (0, 50)])
  expect trim_overlaps(slit, 0.1).lines == slit
}
