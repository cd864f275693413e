import ./geometry { Mm }
import ./inspection { inspect, report_on }
import ./job { Job }
import ./report { Fate, Move, Report }
import ./shop { Limits }
import ./sketch { at, bend, circle, cut, plate, polygon, rectangle, trim, trimming, usual_limits }

// The plate, with these in place of its bottom side.
fn with_bottom(cuts: [Segment]) -> List<Segment> { cuts + plate[1..] }

// The report, which has to have one good part with this cut length.
fn good_report(segments: [Segment], cut_length: Mm = 300) -> Report {
  report = report_on(segments, trimming)
  expect report.errors == [] and report.parts.map(part => part.is_good()) == [true]
  expect (report.parts[0].cut_length() - cut_length).abs() <= 0.002
  report
}

test "the shorter of two overlapping pieces is trimmed back" {
  overlapping = with_bottom([cut(0, 0, 70, 0), cut(40, 0, 100, 0)])
  report = good_report(overlapping)
  expect report.parts[0].cut_length() == 300 and report.fates.all(fate => fate == Fate.used(0))
  expect report.moves == [] and report.trims == [trim(1, 40, 0, 70, 0)]
  expect report_on(overlapping, usual_limits).parts.is_empty()
}

test "of equals the first is kept, and a trim runs the way that its line was drawn" {
  expect good_report(with_bottom([cut(40, 0, 100, 0), cut(0, 0, 60, 0)])).trims
    == [trim(1, 40, 0, 60, 0)]
  expect good_report(with_bottom([cut(100, 0, 40, 0), cut(0, 0, 70, 0)])).trims
    == [trim(0, 70, 0, 40, 0)]
}

test "a new end is on the line as drawn, and a gap is closed from there" {
  report = good_report(with_bottom([cut(0, 0, 70, 0), cut(40, 0.05, 100, 0)]))
  expect report.trims == [trim(1, 40, 0.05, 70, 0.025)] and report.moves.size == 1

  stepped = good_report(with_bottom([cut(0, 0, 70, 0), cut(40, 0.1, 100, 0.1)]), 299.9)
  expect stepped.trims == [trim(1, 40, 0.1, 70, 0.1)]
  expect stepped.moves[0] == Move { segment: 0, from: at(70, 0), to: at(70, 0.1) }
}

test "a rounded drawing's gaps are closed within less, for cuts, bends and trimmed lines alike" {
  gap: Mm = each(0.099, 0.1)
  segments = each(
    with_bottom([cut(0, 0, 100 - gap, 0)]),
    with_bottom([cut(0, 0, 70, 0), cut(40, gap, 90, gap), cut(90, gap, 100, 0)]),
    plate + [bend(20, 0, 20, 25 - gap), bend(20, 25, 20, 50)],
  )
  report = inspect(Job { segments, limits: trimming, is_rounded: true })
  expect report.parts.any(part => part.is_good()) == (gap == 0.099)
}

test "lines don't overlap if an end is beyond the tolerance, or the ends are within it" {
  apart = report_on(with_bottom([cut(0, 0, 70, 0), cut(40, each(0.101, 0.3), 100, 0)]), trimming)
  expect apart.parts == [] and apart.trims == []
  expect good_report(with_bottom([cut(0, 0, 70, 0), cut(69.9, 0, 100, 0)])).trims == []
  expect good_report(with_bottom([cut(0, 0, 70, 0), cut(69.899, 0, 100, 0)])).trims.size == 1
}

test "cuts that cross at a corner and run well past it aren't trimmed" {
  report = report_on([cut(0, 0, 105, 0), cut(100, -5, 100, 50)][..] + plate[2..], trimming)
  expect report.parts == [] and report.trims == []
}

test "cuts that cross at a corner overlap if each ends within the tolerance of the other" {
  left: Mm = each(-1, 0, 1)
  crossed = [
    cut(0, left, 100.09, 0),
    cut(100, -0.09, 100, 50),
    cut(100, 50, 0, 50),
    cut(0, 50, 0, left),
  ]
  report = report_on(crossed, trimming)
  expect report.parts.map(part => part.is_good()) == [true]
    and report.trims == [trim(1, 100, -0.09, 100, 0)]
}

test "a line may be trimmed at both ends" {
  report = good_report(with_bottom([cut(0, 0, 45, 0), cut(55, 0, 100, 0), cut(30, 0, 70, 0)]))
  expect report.trims == [trim(2, 30, 0, 45, 0), trim(2, 55, 0, 70, 0)]
}

test "a line that several cover is a duplicate, even if they leave a gap or were trimmed" {
  second = each(cut(50, 0, 100, 0), cut(50.05, 0, 100, 0))
  report = good_report(with_bottom([cut(0, 0, 50, 0), second, cut(30, 0, 70, 0)]))
  expect report.duplicates == [2] and report.trims == []

  extra = each(cut(60, 0, 100.05, 0), cut(100.05, 0, 60, 0), cut(45, 0.02, 55, 0))
  trimmed = good_report(with_bottom([cut(0, 0, 70, 0), cut(40, 0, 100, 0), extra]))
  expect trimmed.duplicates == [2] and trimmed.trims == [trim(1, 40, 0, 70, 0)]
}

// It overlaps the first by less than the tolerance, and is just too far from what's left of the
// second.
test "a double of a trimmed line is a duplicate, though it barely reaches the next" {
  extra = each(cut(69.92, 0, 99, 0), cut(99, 0, 69.92, 0), cut(69.92, 0, 100.01, 0))
  report = report_on(with_bottom([cut(0, 0, 70, 0), cut(40, 0.08, 100, 0.08), extra]), trimming)
  expect report.duplicates == [2] and report.parts.map(part => part.is_good()) == [true]
}

test "a hole that's drawn twice, and divided differently, is cut once" {
  holes = circle(at(50, 25), 5, 24) + circle(at(50, 25), 5, 32)
  report = good_report(plate + holes, 331.327)
  expect report.parts[0].shape.holes.size == 1 and report.duplicates.size == 32
}

test "a double of a trimmed stretch is kept if it's too far from what's left" {
  lines = [cut(0, 0, 70, 0), cut(40, 0.08, 100, 0.08), cut(45, 0.16, 60, 0.16)]
  expect trim_overlaps(lines, Set(), 0.1).originals == [none, none, none]
}

test "bends overlap bends, and not cuts" {
  report = good_report(plate + [bend(20, 0, 20, 35), bend(20, 20, 20, 50)])
  expect report.parts[0].bends.size == 1 and report.trims == [trim(5, 20, 20, 20, 35)]

  mixed = [cut(0, 0, 70, 0), bend(40, 0, 100, 0)]
  expect trim_overlaps(mixed, Set(), 0.1).lines == mixed
}

test "the sides of a thin slit don't overlap, in a loop that's closed as it was drawn" {
  slit = polygon([(0, 0), (50, 0), (50, 20), (50.05, 25), (50.05, 5), (100, 0), (100, 50), (0, 50)])
  expect trim_overlaps(slit, Set(), 0.1).lines == slit
}

test "two parts that nearly touch stay as they are, good or not" {
  pair = plate + rectangle(100.05, 20, 200.05, 70)
  report = report_on(pair, trimming)
  expect report.parts.map(part => part.is_good()) == [true, true] and report.trims == []
  expect report == report_on(pair, usual_limits)
  expect report_on(pair, Limits { ..trimming, sheet: none }).parts.size == 2
}

test "good parts with gaps are left alone, while another is trimmed" {
  pair = with_bottom([cut(0, 0, 99.95, 0)]) + rectangle(100.05, 20, 200.05, 70)
  third = [cut(0, 200, 70, 200), cut(40, 200, 100, 200)][..] + rectangle(0, 200, 100, 250)[1..]
  report = report_on(pair + third, trimming)
  expect report.parts.map(part => part.is_good()) == [true, true, true]
  expect report.parts[..2] == report_on(pair + third, usual_limits).parts
  expect report.trims == [trim(9, 40, 200, 70, 200)]
}

test "an outline that's drawn twice without touching itself is cut once" {
  twice = circle(at(0, 0), 5, 48) + circle(at(0, 0), 5.05, 64)
  expect report_on(twice, usual_limits).parts.all(part => not part.is_good())
  expect good_report(twice, 31.394).parts[0].shape.holes == []
}

// The left part is rejected for its two holes, which overlap and would be broken by trimming. The
// stray cut on the right would then put the middle part among broken cuts.
test "nothing is trimmed if that would spoil a part that's good without it" {
  holes =
    [cut(20, 10, 39.95, 10)][..] + rectangle(20, 10, 40, 30)[1..] + rectangle(40.05, 20, 60, 40)
  crowded = plate + holes
  expect report_on(crowded, trimming).trims.size == 1

  row = crowded + rectangle(200, 0, 300, 50) + [cut(400, 0, 400, 50)]
  expect report_on(row, trimming) == report_on(row, usual_limits)
  expect report_on(row, trimming).parts.map(part => part.is_good()) == [false, true]
}
