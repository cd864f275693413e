import codec
import random
import sha256 { Sha256 }
import ./drawing { Kind, Segment }
import ./fault { Code, Fault }
import ./geometry { Coordinate, Length, Mm, Point }
import ./report { Fate, Move }
import ./shop { Limits, Sheet }
import ./sketch {
  Peg, at, bend, cut, plate, point_near, polygon, rectangle, shaken, trimming, usual_limits,
}

// The report on a drawing that needed no rounding.
pub fn report_on(segments: [Segment], limits: Limits) -> Report {
  inspect(Job { segments, limits, is_rounded: false })
}

fn codes(faults: [Fault]) -> List<Code> { faults.map(fault => fault.code) }

fn good_parts(segments: [Segment]) -> List<Bool> {
  report_on(segments, usual_limits).parts.map(part => part.is_good())
}

test "a messy bracket is repaired into one good part" {
  outline = [cut(0, 0, 99.95, 0), cut(100, 50, 100, 0), cut(0, 50, 100, 50), cut(0, 0, 0, 50)]
  extras = [cut(100, 50, 0, 50), cut(7, 7, 7, 7), bend(20, 0, 20, 25), bend(20, 25.05, 20, 50)]
  report = report_on(outline[..] + extras + rectangle(40, 20, 50, 30), usual_limits)

  [part] = report.parts else panic("there should be one part")
  expect part.is_good() and part.shape.holes.size == 1 and part.bends.size == 1
  expect part.cut_length() == 340
  expect report.fates[3..7] == [Fate.used(0), Fate.duplicate(2), Fate.faulty(0), Fate.used(0)]
  expect codes(report.errors) == [Code.no_length]
  expect report.moves == [
    Move { segment: 0, from: at(99.95, 0), to: at(100, 0) },
    Move { segment: 6, from: at(20, 25), to: at(20, 25.05) },
  ]
}

test "a clean drawing has no repairs" {
  expect not report_on(plate + [bend(20, 0, 20, 50)], usual_limits).has_repairs()
  expect report_on(plate + plate, usual_limits).has_repairs()
}

test "two flanges in a row may meet at the tip of a notch" {
  notched = polygon([(0, 0), (40, 0), (50, 10), (60, 0), (100, 0), (100, 50), (0, 50)])
  expect good_parts(notched + [bend(0, 10, 50, 10), bend(50, 10, 100, 10)]) == [true]
}

test "a tiny rounded corner with three gaps is closed" {
  corner = [
    cut(100, 0, 99.95, 49.9),
    cut(100, 49.86, 99.96, 49.95),
    cut(99.99, 49.97, 99.93, 49.97),
    cut(99.88, 50.05, 0, 50),
  ]
  expect good_parts(corner[..] + [plate[0], plate[3]]) == [true]
}

test "a cut length is rounded once" {
  diamond = polygon([(10, 0), (20, 10), (10, 20), (0, 10)])
  expect report_on(diamond, usual_limits).parts[0].cut_length() == 56.569
}

test "the holes of an open outline don't become parts" {
  two_sides = [plate[0], plate[2]]
  report = report_on(two_sides + rectangle(40, 20, 50, 30), usual_limits)
  expect report.parts.is_empty() and report.fates.all(fate => fate is :faulty(_))
  expect codes(report.errors).last() == Code.among_broken_cuts
}

test "a part isn't good without a hole or a bend that's faulty" {
  for faulty in [
    copy rectangle(40, 20, 50, 30)[..3],
    rectangle(95, 20, 105, 30),
    [bend(20, 0, 20, 40)],
    [bend(20, -9, 20, 59)],
  ] {
    expect not good_parts(plate + faulty).has(true)
  }

  report = report_on(plate + [bend(20, 0, 20, 40)], usual_limits)
  expect report.parts[0].errors == [Fault { code: :faulty_segments, at: at(20, 40), segments: [4] }]
}

test "a faulty line spoils a part that it's within the tolerance of" {
  expect good_parts(plate + [bend(100.1, 0, 120, 50)]) == [false]
  expect good_parts(plate + [bend(100.101, 0, 120, 50)]) == [true]
}

test "a part isn't good if it's partly among broken cuts, though it touches none" {
  expect good_parts(plate + [cut(50, -9, 150, -9), cut(50, 59, 150, 59)]) == [false]
}

test "a hole that's as thin as the tolerance is good if it was drawn closed" {
  expect good_parts(plate + rectangle(50, 20, 51, 20.11)) == [true]
}

test "a loop inside a hole spoils the part" {
  report = report_on(plate + rectangle(30, 10, 60, 40) + rectangle(40, 20, 50, 30), usual_limits)
  expect codes(report.errors) == [Code.inside_hole] and not report.parts[0].is_good()
}

test "a bad part doesn't spoil another in the same drawing" {
  other = rectangle(200, 0, 300, 50)
  expect good_parts(plate + other[..3]) == [true]
  expect good_parts(plate + other + rectangle(201, 20, 210, 30)) == [true, false]
  expect good_parts(plate + other + [bend(3, 0, 3, 50)]) == [false, true]
}

// A part that has room for another in its crook, as when parts are nested to save metal.
const elbow = polygon([(0, 0), (120, 0), (120, 30), (30, 30), (30, 120), (0, 120)])

test "a short bend in a nested part is reported at the end that falls short" {
  report = report_on(rectangle(55, 55, 85, 85) + elbow + [bend(70, 55, 70, 80)], usual_limits)
  expect report.errors == [Fault { code: :bend_end_off_edge, at: at(70, 80), segments: [10] }]
}

// The pegs are on, inside and around a square with a window.
test "a bend's error is true, and doesn't depend on a part that it doesn't touch" (
  from: Peg,
  to: Peg,
) {
  [start, end] =
    [from, to].map(peg => at(Mm(40 + 15 * peg.x), Mm(40 + 15 * peg.y))) else panic("there are two")
  (fold, square) = (Segment { kind: :bend, from: start, to: end }, rectangle(55, 55, 85, 85))
  cuts = square + rectangle(66, 66, 74, 74)
  reasons = [cuts, cuts + elbow, elbow + cuts].map(
    drawn => report_on(drawn + [fold], usual_limits).errors.map(error => (error.code, error.at))
  )
  expect reasons[1] == reasons[0] and reasons[2] == reasons[0]

  for (code, place) in reasons[0] {
    is_on_edge = cuts.any(it => it.line().is_near(place, 0.1))
    if code == :bend_end_off_edge { expect not is_on_edge }
    if code == :bend_crosses_cut { expect is_on_edge }
    if code == :bend_off_metal {
      samples = List.filled_by(20, i => fold.line().point_at(i, 19))
      expect not samples.any(it => 55 < it.x < 85 and 55 < it.y < 85)
    }
  }
}

test "no part is good at a thickness that the shop doesn't list" {
  report = report_on(plate, Limits { tolerance: 0.1, sheet: none })
  expect codes(report.parts[0].errors) == [Code.unknown_thickness]
}

type Tolerance = Length where it <= 1.5
type Nudge = Mm where -0.035 <= it <= 0.035
data Scribble { kind: Kind, from: Peg, to: Peg, nudge: Nudge }

// `inspect` panics unless its report passes the audit.
test "any scribble gets a report that keeps the rules" (
  scribbles: List<Scribble>,
  tolerance: Tolerance,
  is_framed: Bool,
  trim: Bool,
) {
  var segments = if is_framed { rectangle(0, 0, 4, 4) } else { [] }
  for each in scribbles {
    to = each.to.point()
    segments.push(Segment {
      kind: each.kind,
      from: each.from.point(),
      to: at(to.x + each.nudge, to.y),
    })
  }

  sheet = Sheet { thickness: 1, min_hole_spacing: 1, min_flange_width: 1 }
  expect report_on(segments, Limits { tolerance, sheet, trim }).fates.size == segments.size
}

// A triangle, or a bend along its first side, on a grid that spans the whole range of coordinates.
data Figure { kind: Kind, a: Peg, b: Peg, c: Peg }

test "any closed figures get a report that keeps the rules" (
  figures: List<Figure>,
  tolerance: Length,
  spacing: Length,
  flange: Length,
  trim: Bool,
) {
  var segments = rectangle(-100_000, -100_000, 100_000, 100_000)
  for figure in figures.first_items(4) {
    corners = [figure.a, figure.b, figure.c].map(
      peg => at(Mm(peg.x * 50_000 - 100_000), Mm(peg.y * 50_000 - 100_000))
    )
    for i in 0..if figure.kind == :cut { 3 } else { 1 } {
      segments.push(Segment { kind: figure.kind, from: corners[i], to: corners[(i + 1) % 3] })
    }
  }

  sheet = Sheet { thickness: 1, min_hole_spacing: spacing, min_flange_width: flange }
  expect report_on(segments, Limits { tolerance, sheet, trim }).fates.size == segments.size
}

// A polygon with its corners at random on a circle.
fn round_polygon(center: Point, radius: F64, sides: Int, edit rng: random.Rng) -> List<Segment> {
  polygon(List.filled_by(sides, i => {
    angle = 6.28 * (F64(i) + 0.8 * rng.float()) / F64(sides)
    corner = roughly_turned(at(Mm.units(radius.to_int_clamped(0, 100_000)), 0), angle, edit rng)
    (center.x + corner.x, center.y + corner.y)
  }))
}

// The audit and the steps measure in different ways. If they disagreed by a hair, an order would
// be refused with a panic. So this lowers the limits to what was measured, until the part passes.
test "a part is good at the very limits that it's measured to meet" (seed: u64) {
  var rng = random.new(seed)
  outline = round_polygon(at(0, 0), 20_000.0, 8, edit rng)
  var segments = outline + round_polygon(at(1, 0), 500.0, 3, edit rng)
  for (from, to) in [(0, 2), (4, 5)] {
    segments.push(Segment {
      kind: :bend,
      from: outline[from].line().point_at(200 + rng.below(600), 1000),
      to: outline[to].line().point_at(200 + rng.below(600), 1000),
    })
  }

  var sheet = Sheet { thickness: 1, min_hole_spacing: 30, min_flange_width: 30 }
  loop {
    report = report_on(segments, Limits { tolerance: 0.01, sheet })
    expect report.errors == [] and report.parts.size == 1 and report.parts[0].bends.size == 2
    error = report.parts[0].errors.first() else return
    measured = error.measured else panic("only a limit should be broken")
    expect error.limit is some(limit) and measured < limit
    if error.code == :hole_too_close {
      sheet.min_hole_spacing = measured
    } else {
      sheet.min_flange_width = measured
    }
  }
}

// Turns a point about the origin, and then shifts it by up to 0.03 each way.
fn roughly_turned(point: Point, angle: F64, edit rng: random.Rng) -> Point {
  shaken(point_near((F64(point.x), F64(point.y)), angle), 30, edit rng)
}

// A service that refused everything would pass the audit, but not this.
test "a good part is found however it's turned, shuffled, doubled and left gaping" (seed: u64) {
  outline = polygon([(10, 0), (90, 0), (100, 10), (100, 60), (0, 60), (0, 10)])
  holes = rectangle(40, 35, 60, 45) + polygon([(10, 20), (22, 20), (10, 25)])
  bends = [bend(0, 10, 100, 10), bend(0, 40, 20, 40), bend(20, 40, 40, 40), bend(60, 40, 100, 40)]

  var rng = random.new(seed), segments = List<Segment>(), doubled = 0
  angle = rng.float() * 6.3
  for drawn in outline + holes + bends {
    rough = Segment {
      kind: drawn.kind,
      from: roughly_turned(drawn.from, angle, edit rng),
      to: roughly_turned(drawn.to, angle, edit rng),
    }

    copies = 1 + rng.below(3)
    doubled += copies - 1
    for _ in 0..copies {
      segments.push(
        if rng.below(2) == 0 { rough } else { Segment { ..rough, from: rough.to, to: rough.from } }
      )
    }
  }

  rng.shuffle(edit segments)
  report = report_on(segments, usual_limits)
  [part] = report.parts else panic("there should be one part")
  expect part.errors == [] and report.errors == []
  expect part.shape.outline.size == 6 and part.shape.holes.size == 2 and part.bends.size == 3
  expect report.fates.count(fate => fate is :duplicate(_)) == doubled

  // Each of 13 corners may be 0.044 off, and each is on two edges.
  expect (part.cut_length() - 398.284).abs() <= 1.144
}

// A plate with a notch, a hole and two bends, all near their limits, and maybe a flaw or two.
fn sample_drawing(edit rng: random.Rng) -> List<Segment> {
  [notch, depth, left, right, top, slant] =
    List.filled_by(6, _ => Mm.units(50 * rng.below(200))) else panic("there are six")
  outline: List<(Coordinate, Coordinate)> = [
    (0, 0),
    (notch, 0),
    (notch + 1, depth),
    (notch + 2, 0),
    (100, 0),
    (100, 60),
    (0, 60),
  ]
  var segments = polygon(outline)
    + rectangle(left + 20, 20, right + 70, top + 28)
    + [bend(0, 10, 100, 10), bend(0, 40, 100, slant + 44)]
  for _ in 0..rng.below(3) {
    which = rng.below(segments.size)
    if rng.below(2) == 0 { segments.push(segments[which]) }
    segments[which].to.y += Mm.units(25 * rng.below(7))
  }

  segments
}

// If this fails, drawings are judged differently, so raise `rules_version` as well as putting the
// new digest here. It's only a reminder, and a change that it misses needs a new version too.
test "the rules' version goes up when reports change" {
  var rng = random.new(1), hash = Sha256()
  for _ in 0..300 {
    // Reports had no `trims` when this digest was taken.
    hash.add("{report_on(sample_drawing(edit rng), usual_limits)}".replace(", trims: []", ""))
  }

  expect (rules_version, codec.hex(hash.digest()[..8])) == (3, "eace1c52da73912f")
}

// The same reminder for trimming. Each drawing has an overlap, a bend that runs over and a speck.
test "the rules' version goes up when trimmed reports change" {
  var rng = random.new(1), hash = Sha256()
  for _ in 0..300 {
    [x, off, size] =
      List.filled_by(3, _ => Mm.units(25 * rng.below(7))) else panic("there are three")
    spares = [
      cut(0, 60, 50 + x * 4, 60 + off),
      bend(50 + x * 200, -off, 50, 70),
      cut(0, 0, -size, 0),
    ]
    var segments = sample_drawing(edit rng) + spares
    segments[5].to.x = 50
    hash.add("{report_on(segments, trimming)}")
  }

  expect (rules_version, codec.hex(hash.digest()[..8])) == (3, "66a927e623ba88b2")
}
