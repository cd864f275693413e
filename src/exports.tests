// With trimming on, a service that trimmed nothing would pass the audit, but not these. They make a
// mess of good parts as CAD exports do, and look at every report point by point.
import math { tau }
import random
import ./drawing { Segment }
import ./geometry { Length, Line, Mm, Point }
import ./inspection { report_on }
import ./report { Report }
import ./shop { Limits, Sheet }
import ./sketch {
  Peg, at, bend, circle, jumbled, polygon, rectangle, shaken, trimming, turned, usual_limits,
}

// Every point of every segment is near a line of its kind that's kept, unless it's in a speck or a
// speck's double, or is bend off the metal. A line's gaps may have been closed since, so this looks
// at what trims leave.
fn expect_nothing_lost(segments: [Segment], report: Report, tolerance: Length) {
  kept = kept_lines(segments, report)
  cuts = report.parts.flat_map(part => part.shape.loops().flat_map(chain => copy chain))
  for position, drawn in segments {
    original = if report.fates[position] is :duplicate(of) { of } else { position }
    if report.fates[original] is :faulty(error)
        and report.errors[error].code is :speck | :no_length {
      expect drawn.from.is_near(drawn.to, tolerance)
      continue
    }

    for point in List.filled_by(40, i => drawn.line().point_at(i, 39)) {
      // Both this point and the ends of trims are rounded.
      reach = tolerance + 0.004
      if kept.any(it => it.kind == drawn.kind and it.line().is_near(point, reach)) { continue }
      expect drawn.kind == :bend
      expect cuts.any(cut => cut.line().is_near(point, reach))
        or not report.parts.any(part => part.shape.has_metal_at(point))
    }
  }
}

fn kept_lines(segments: [Segment], report: Report) -> List<Segment> {
  var kept = List<Segment>()
  for position, drawn in segments {
    if report.duplicates.has(position) { continue }
    var rest = drawn
    for trim in report.trims.filter(it => it.segment == position) {
      kept.push(Segment { ..rest, to: trim.from })
      rest.from = trim.to
    }

    kept.push(rest)
  }

  kept.filter(it => it.from != it.to)
}

// A line in pieces that overlap by 0.2 mm or more, with others laid along it. Each piece may be a
// little to one side. The line is 20 mm or longer.
fn in_pieces(line: Segment, slop: Int, edit rng: random.Rng) -> List<Segment> {
  var spans = List<(Int, Int)>(), from = 0
  while from < 1000 {
    to = from + 200 + rng.below(1000)
    spans.push((max(from - 10 - rng.below(150), 0), if to > 950 { 1000 } else { to }))
    from = spans[spans.size - 1].1
  }

  for _ in 0..rng.below(3) {
    start = rng.below(2) * (20 + rng.below(480))
    spans.push((start, if rng.below(4) == 0 { 1000 } else { start + 20 + rng.below(460) }))
  }

  spans.map(((start, end)) => {
    (dx, dy) = (Mm.units(rng.below(2 * slop + 1) - slop), Mm.units(rng.below(2 * slop + 1) - slop))
    (a, b) = (line.line().point_at(start, 1000), line.line().point_at(end, 1000))
    Segment { kind: line.kind, from: at(a.x + dx, a.y + dy), to: at(b.x + dx, b.y + dy) }
  })
}

// In micrometers.
type Slop = Int where 0 <= it <= 30

fn expect_tidied(slop: Slop, seed: u64) {
  var rng = random.new(seed)
  outline = polygon([(0, 0), (60, 0), (60, 30), (80, 30), (80, 0), (200, 0), (200, 100), (0, 100)])
  var segments =
    (outline + rectangle(140, 50, 160, 70)).flat_map(side => in_pieces(side, slop, edit rng))

  // A round hole is drawn twice. One bend crosses the notch, and the other the square hole.
  segments.append(
    circle(at(30, 85), 5, 24 + rng.below(20)) + circle(at(30, 85), 5, 44 + rng.below(20))
  )
  for y in [Mm(15), 60] {
    (left, right) = (-Mm.units(rng.below(9_000)), 200 + Mm.units(rng.below(9_000)))
    segments.append(
      if rng.below(2) == 0 {
        [bend(left, y, right, y)]
      } else {
        [bend(left, y, Mm(101 + rng.below(90)), y), bend(Mm(10 + rng.below(90)), y, right, y)]
      }
    )
  }

  for i in 0..3 {
    corner = at(Mm(100 + 5 * i), Mm.units(rng.below(2) * 40_000))
    segments.push(Segment { kind: :cut, from: corner, to: at(corner.x + 0.01, corner.y - 0.08) })
  }

  angle = rng.float() * tau
  drawn = jumbled(turned(segments, angle), edit rng)
  report = report_on(drawn, trimming)
  expect report.errors.all(error => error.code == :speck)
  [part] = report.parts else panic("there should be one part")
  expect part.errors == [] and part.shape.holes.size == 2 and part.bends.size == 4

  // The round hole is 31.327 to 31.416 long, and each of 12 corners may be off by twice the slop.
  expect (part.cut_length() - 771.372).abs() <= 0.06 + Mm.units(24 * slop)
  expect_nothing_lost(drawn, report, 0.1)
}

test "a good part is found despite overlaps, overruns and specks" (slop: Slop, seed: u64) {
  expect_tidied(slop, seed)
}

test "a double of a trimmed piece doesn't spoil an export" { expect_tidied(27, 3136831594189) }

// A line between two pegs that are 10 mm apart, moved sideways in steps of about half the
// tolerance.
type Shift = Int where -3 <= it <= 3
data Stroke { is_bend: Bool, from: Peg, to: Peg, is_level: Bool, shift: Shift }

fn Stroke.segment(self) -> Segment {
  side = Mm.units(45 * @shift)
  Segment {
    kind: if @is_bend { :bend } else { :cut },
    from: at(Mm(10 * @from.x), Mm(10 * @from.y) + side),
    to: at(Mm(10 * @to.x), Mm(10 * if @is_level { @from.y } else { @to.y }) + side),
  }
}

test "trimming any strokes loses nothing that's needed, and leaves good parts as they were" (
  strokes: List<Stroke>,
  boxes: [(Peg, Shift); 2],
) {
  var segments = polygon([(10, 0), (30, 0), (30, 10), (35, 10), (35, 30), (10, 30)])
  for (peg, shift) in boxes {
    (x, y) = (Mm(20 * peg.x - 5) + Mm.units(45 * shift), Mm(20 * peg.y))
    segments.append(rectangle(x, y, x + 10, y + 15))
  }

  segments.append(strokes.first_items(5).map(stroke => stroke.segment()))
  sheet = Sheet { thickness: 2, min_hole_spacing: 0, min_flange_width: 0 }
  report = report_on(segments, Limits { ..trimming, sheet })
  expect_nothing_lost(segments, report, 0.1)
  for part in report_on(segments, Limits { ..usual_limits, sheet }).parts
      .filter(it => it.is_good()) {
    expect report.parts.has(part)
    expect report.trims.all(trim => not part.edges().any(edge => edge.segment == trim.segment))
  }
}

// A few figures and many lines that nearly follow their sides, or each other, at a scale where the
// tolerance is anything from nothing to a good part of a side.
fn tangle(scale: Int, slop: Int, edit rng: random.Rng) -> List<Segment> {
  unit = Mm.units(scale)
  var segments = polygon([
    (0, 0),
    (unit * 4, 0),
    (unit * 4, unit * 2),
    (unit * 6, unit * 2),
    (unit * 6, unit * 6),
    (0, unit * 6),
  ]) + rectangle(unit, unit * 2, unit * 3, unit * 4)
  for _ in 0..rng.below(4) {
    y = unit * rng.below(7)
    segments.push(bend(unit * -rng.below(2), y, unit * (4 + rng.below(4)), y))
  }

  for _ in 0..rng.below(5) {
    which = if rng.below(2) == 0 { rng.below(segments.size) } else { segments.size - 1 }
    (kind, line) = (segments[which].kind, segments[which].line())
    [a, b, c] = List.filled_by(3, _ => shaken(line.point_at(rng.below(13), 12), slop, edit rng))
      else panic("there are three")
    if rng.below(2) == 0 {
      segments[which].to = a
      segments.push(Segment {
        kind,
        from: if rng.below(2) == 0 { b } else { shaken(a, slop, edit rng) },
        to: line.to,
      })
    } else {
      segments.push(Segment {
        kind,
        from: b,
        to: if rng.below(4) == 0 { shaken(b, slop, edit rng) } else { c },
      })
    }
  }

  angle = F64(rng.below(2)) * rng.float() * tau
  jumbled(turned(segments, angle), edit rng)
}

test "trimming lines that nearly follow each other loses nothing that's needed" (seed: u64) {
  var rng = random.new(seed)
  tolerance: Length = [Mm(0), 0.002, 0.1, 0.1][rng.below(4)]
  segments = tangle([60, 300, 12_000][rng.below(3)], rng.below(tolerance.units + 2), edit rng)
  sheet = Sheet { thickness: 2, min_hole_spacing: 0, min_flange_width: 0 }
  expect_nothing_lost(
    segments,
    report_on(segments, Limits { tolerance, sheet, trim: true }),
    tolerance,
  )
}
