import ./bends { span_of }
import ./fault { Code }
import ./geometry { Coordinate, Mm }
import ./inspection { report_on }
import ./report { Fate, Move, Report }
import ./sketch {
  at, bend, cut, line, plate, polygon, radians, rectangle, trim, trimming, turned, usual_limits,
}

const holed = plate + rectangle(15, 20, 25, 30)

// The report, which has to have one good part with this many bends.
fn good_report(segments: [Segment], bends: Int) -> Report {
  report = report_on(segments, trimming)
  expect report.errors == [] and report.parts.size == 1
  expect report.parts[0].errors == [] and report.parts[0].bends.size == bends
  report
}

// The drawing's errors, once it's known that trimming changes nothing.
fn untrimmed_errors(segments: [Segment]) -> List<Code> {
  report = report_on(segments, trimming)
  expect report == report_on(segments, usual_limits)
    and report.parts.all(part => not part.is_good())
  report.errors.map(error => error.code)
}

test "a bend loses what's beyond the outline" {
  report = good_report(plate + [bend(20, -5, 20, 55)], 1)
  expect span_of(report.parts[0].bends[0]) == line(20, 0, 20, 50)
  expect report.trims == [trim(4, 20, -5, 20, 0), trim(4, 20, 50, 20, 55)] and report.moves == []
  expect good_report(plate + [bend(20, 0.1, 20, 55)], 1).trims == [trim(4, 20, 50, 20, 55)]
}

test "what's left of a bend is held to the shop's limits" {
  report = report_on(plate + [bend(5, -5, 5, 55)], trimming)
  [error] = report.parts[0].errors else panic("there should be one error")
  expect report.trims.size == 2 and error.code == :flange_too_narrow and error.measured == 5
}

test "a sound bend that runs a little over the edge is left alone, whatever else is trimmed" {
  folded = plate + [bend(20, -0.1, 20, 50.05)]
  expect not good_report(folded, 1).has_repairs()
  expect good_report(folded + [bend(40, -0.101, 40, 50.05)], 2).trims
    == [trim(5, 40, -0.101, 40, 0), trim(5, 40, 50, 40, 50.05)]
}

test "a bend across a hole becomes two, which both name its segment" {
  report = good_report(holed + [bend(20, 0, 20, 50)], 2)
  expect report.parts[0].cut_length() == 340 and report.fates[8] == Fate.used(0)
  expect report.parts[0].bends.map(run => run.map(edge => edge.segment)) == [[8], [8]]
  expect report.trims == [trim(8, 20, 20, 20, 30)]
}

test "a bend isn't trimmed if it stops short, crosses a tip, or has a segment that's all off the metal" {
  expect untrimmed_errors(plate + [bend(20, -5, 20, 45)]) == [Code.bend_end_off_edge]
  expect untrimmed_errors(holed + [bend(20, 0, 20, 45)]) == [Code.bend_end_off_edge]
  expect untrimmed_errors(holed + [bend(20, 20, 20, 30)]) == [Code.bend_off_metal]
  expect untrimmed_errors(
    plate + polygon([(20, 25), (30, 20), (30, 30)]) + [bend(20, -5, 20, 50)]
  ).size == 1

  joint: Coordinate = each(-2, 0)
  expect untrimmed_errors(plate + [bend(20, -5, 20, joint), bend(20, joint, 20, 55)]).size > 0
}

test "a bend stays faulty if an overlap's trim leaves one of its segments all off the metal" {
  report = report_on(plate + [bend(20, -10, 20, 55), bend(20, -5, 20, 58)], trimming)
  expect report.trims == [trim(5, 20, -5, 20, 55)]
  expect report.fates[4] is :faulty(_) and report.fates[5] is :faulty(_)
  expect report.parts.map(part => part.is_good()) == [false]
}

test "a bend isn't trimmed if it reaches the metal of two parts" {
  pair = plate + rectangle(104, 0, 204, 50)
  expect untrimmed_errors(pair + [bend(-5, 25, each(209, 110), 25)]).size == 1

  report = report_on(pair + [bend(-5, 25, 104, 25)], trimming)
  expect report.parts.map(part => (part.is_good(), part.bends.size)) == [(true, 1), (true, 0)]
}

// Its sides are `inset` farther out than its bends.
fn tray(inset: Mm = 0) -> List<Segment> {
  (low, right, top) = (20 - inset, 120 + inset, 80 + inset)
  polygon([
    (low, 0),
    (right, 0),
    (right, low),
    (140, low),
    (140, top),
    (right, top),
    (right, 100),
    (low, 100),
    (low, top),
    (0, top),
    (0, low),
    (low, low),
  ]) + [bend(0, 20, 140, 20), bend(0, 80, 140, 80), bend(20, 0, 20, 100), bend(120, 0, 120, 100)]
}

test "a tray's bends lose what runs along its cuts" {
  report = good_report(tray(), 4)
  expect report.parts[0].cut_length() == 480 and report.trims.size == 8
  expect report.trims.all(it => it.from.squared_distance(it.to) == 20_000.pow(2))
  expect good_report(tray(each(-0.05, 0.05, 0.07)), 4).trims.size == 8
}

test "a tray is good at any angle" {
  expect good_report(turned(tray(), radians(each(0..90))), 4).trims.size == 8
}

test "a bend's pieces are trimmed on their own lines, and keep the joints that are left" {
  report = good_report(holed + [bend(20, -5, 20, 10), bend(20.05, 55, 20.05, 10)], 2)
  expect report.parts[0].bends.map(run => run.size) == [2, 1] and report.moves.size == 1
  expect report.trims
    == [trim(8, 20, -5, 20, 0), trim(9, 20.05, 55, 20.05, 50), trim(9, 20.05, 30, 20.05, 20)]
}

test "a gap in a hole isn't closed, and an overlap there is part of the same trim" {
  report = good_report(holed + [bend(20, 0, 20, 24.95), bend(20, 25, 20, 50)], 2)
  expect report.moves == []
    and report.trims == [trim(8, 20, 20, 20, 24.95), trim(9, 20, 25, 20, 30)]
  expect good_report(holed + [bend(20, -5, 20, 28), bend(20, 22, 20, 50)], 2).trims
    == [trim(8, 20, -5, 20, 0), trim(8, 20, 20, 20, 28), trim(9, 20, 22, 20, 30)]
}

test "pieces may meet untidily at the edge of a hole that one of them crosses" {
  (end, start): (Coordinate, Coordinate) = (each(19.96, 20, 20.04), each(19.96, 20, 20.04))
  pieces = [bend(20, 0, 20, end), bend(20, start, 20, 50)]
  _ = good_report(holed + if each(false, true) { pieces.reversed() } else { copy pieces[..] }, 2)
}

test "trimmed bends may not cross in a hole, and each crossing is reported once" {
  segments = rectangle(0, 0, 200, 200) + rectangle(80, 80, 120, 120) + rectangle(90, 30, 110, 40)
  report = report_on(segments + [bend(0, 100, 200, 100), bend(100, 0, 100, 200)], trimming)
  expect report.parts[0].errors.map(error => error.code) == [Code.bends_cross]
}

test "no bend is trimmed if that would leave more bends than segments" {
  slotted = rectangle(0, 0, 200, 50) + rectangle(10, 20, 190, 30)
  bends = List.filled_by(9, i => bend(Mm(20 + 15 * i), 0, Mm(20 + 15 * i), 50))
  _ = good_report(slotted + bends[..8], 16)
  expect untrimmed_errors(slotted + bends).size == 9
}

test "a doubled bend goes with its trimmed original, unless that would lose a fold" {
  expect good_report(holed + [bend(20, -5, 20, 55), bend(20.1, -4, 20.1, 54)], 2).duplicates == [9]

  // The first bend runs along the hole's side, but its double is too far from that.
  beside = plate + rectangle(10, 20, 19.92, 30) + [bend(20, -5, 20, 55), bend(20.08, 0, 20.08, 50)]
  expect untrimmed_errors(beside) == [Code.bend_end_off_edge]
}
