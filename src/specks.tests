// With trimming on, a tiny loose cut is taken away.
import ./drawing { Segment }
import ./fault { Code }
import ./inspection { report_on }
import ./report { Fate }
import ./sketch { bend, cut, plate, polygon, rectangle, trim, trimming, usual_limits }

// Whether the drawing is one good part, and its errors.
fn verdict(segments: [Segment]) -> (Bool, List<Code>) {
  report = report_on(segments, trimming)
  (report.parts.map(part => part.is_good()) == [true], report.errors.map(error => error.code))
}

test "specks at a corner and on the metal are faulty and listed, but reject nothing" {
  specked = plate + [cut(100, 0, 100.03, -0.01), cut(50, 25, 50.1, 25)]
  report = report_on(specked, trimming)
  expect verdict(specked) == (true, [Code.speck, Code.speck])
  expect report.parts[0].cut_length() == 300 and report.has_repairs()
  expect report.fates[4..] == [Fate.faulty(0), Fate.faulty(1)]
  expect report.trims == [trim(4, 100, 0, 100.03, -0.01), trim(5, 50, 25, 50.1, 25)]
  expect report_on(specked, usual_limits).parts.is_empty()
}

test "a longer cut, a bend and a cut with no length aren't specks" {
  expect verdict(plate + [cut(100, 0, 100.03, -0.01), cut(50, 25, 50.101, 25)])
    == (false, [Code.open_end, Code.open_end, Code.speck])
  expect verdict(plate + [bend(50, 25, 50.1, 25)]) == (false, [Code.bend_end_off_edge])
  expect verdict(plate + [cut(50, 25, 50, 25)]) == (true, [Code.no_length])
}

test "a tiny cut that closing gaps joins into a loop is used" {
  bridged = plate[1..] + [cut(0, 0, 99.85, 0), cut(99.9, 0, 99.95, 0)]
  expect verdict(bridged) == (true, []) and report_on(bridged, trimming).trims == []
}

test "a gap is closed although a speck touches one of its ends, or is nearer to it" {
  speck = each(cut(99.92, 0, 99.87, -0.05), cut(99.92, -0.01, 99.87, -0.09))
  segments = plate[1..] + [cut(0, 0, 99.92, 0), speck]
  expect verdict(segments) == (true, [Code.speck])
  expect report_on(segments, trimming).moves.map(move => move.segment) == [3]
}

test "a speck at a corner doesn't make a sharp corner's sides doubles" {
  dart = polygon([(0, 0), (10, 0), (10, 5), (0.5, 0.05)])
  expect verdict(dart + [cut(10, 0, 10.03, -0.01)]) == (true, [Code.speck])
}

test "a cut that only becomes loose by losing a speck isn't one" {
  row = [cut(50, 25, 50.08, 25), cut(50.08, 25, 50.16, 25), cut(50.16, 25, 50.24, 25)]
  expect verdict(plate + row) == (false, [Code.open_end, Code.open_end, Code.speck, Code.speck])
}

test "a speck's double is a duplicate of it" {
  doubled = plate + [cut(50, 25, 50.1, 25), cut(50, 25.01, 50.1, 25.01)]
  expect verdict(doubled) == (true, [Code.speck])
  expect report_on(doubled, trimming).fates[5] == Fate.duplicate(4)
}
