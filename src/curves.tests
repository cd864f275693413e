// A service that refused everything would pass the audit, but not these. They draw good parts as
// CAD programs do, with arcs of many short segments, and then make a mess of them.
import math { pi }
import random
import ./drawing { Segment }
import ./fault { Code }
import ./geometry { Mm, Point }
import ./inspection { report_on }
import ./report { Report }
import ./shape { encloses }
import ./sketch { Place, at, jumbled, point_near, radians, rectangle, shaken, usual_limits }

// The corners of an arc, about `step` apart, from one angle to another.
fn arc(center: Place, radius: F64, from: F64, to: F64, step: F64) -> List<Place> {
  count = max(((to - from).abs() * radius / step).round().to_int_clamped(0, 10_000), 2)
  List.filled_by(count + 1, i => {
    angle = from + (to - from) * F64(i) / F64(count)
    (center.0 + radius * angle.cos(), center.1 + radius * angle.sin())
  })
}

// A plate of 60 by 40 with rounded corners, a round hole, a slot, and a hole whose arc meets its
// straight side at this angle.
fn loops(step: F64, tip: F64) -> List<List<Place>> {
  outline = arc((58.0, 2.0), 2.0, -pi / 2.0, 0.0, step)
    + arc((58.0, 38.0), 2.0, 0.0, pi / 2.0, step)
    + arc((2.0, 38.0), 2.0, pi / 2.0, pi, step)
    + arc((2.0, 2.0), 2.0, pi, 1.5 * pi, step)
  var round = arc((8.0, 20.0), 1.5, 0.0, 2.0 * pi, step)
  _ = round.pop()
  slot = arc((40.0, 10.0), 1.0, -pi / 2.0, pi / 2.0, step)
    + arc((30.0, 10.0), 1.0, pi / 2.0, 1.5 * pi, step)
  radius = 4.0 / tip.sin()
  [
    outline,
    round,
    slot,
    arc((40.0, 25.0 - radius * tip.cos()), radius, pi / 2.0 - tip, pi / 2.0 + tip, step),
  ]
}

// The plate's lines and a bend, turned about the origin. `step` is in micrometers, and `tip` is in
// degrees.
fn curved_plate(step: Int, tip: Int, angle: F64) -> List<Segment> {
  var segments: List<Segment> = [
    Segment {
      kind: :bend,
      from: point_near((20.0, 0.0), angle),
      to: point_near((20.0, 40.0), angle),
    },
  ]
  for places in loops(F64(step) / 1000.0, radians(tip)) {
    corners = places.map(place => point_near(place, angle))
    for i, from in corners {
      segments.push(Segment { kind: :cut, from, to: corners[(i + 1) % corners.size] })
    }
  }

  segments
}

fn length_of_cuts(segments: [Segment]) -> F64 {
  var length = 0.0
  for it in segments {
    if it.kind == :cut {
      length += F64(it.to.x - it.from.x).hypot(F64(it.to.y - it.from.y))
    }
  }

  length
}

// The report has the plate as its one good part, with an edge for each line that was meant.
fn expect_plate(report: Report, meant: [Segment], length_error: F64 = 0.001) {
  expect report.errors.map(error => error.code) == []
  [part] = report.parts else panic("there should be one part")
  expect part.errors == [] and part.shape.holes.size == 3 and part.bends.size == 1
  expect part.edges().size == meant.size
  expect (F64(part.cut_length()) - length_of_cuts(meant)).abs() <= length_error
}

// From well under the tolerance of 100 micrometers to well over it.
type Step = Int where 30 <= it <= 600
type Tip = Int where 10 <= it <= 90

test "a flawless drawing needs no repairs, however fine its arcs and sharp its corners" (
  step: Step,
  tip: Tip,
  seed: u64,
) {
  var rng = random.new(seed)
  meant = curved_plate(step, tip, rng.float() * 2.0 * pi)
  report = report_on(jumbled(meant, edit rng), usual_limits)
  expect_plate(report, meant)
  expect not report.has_repairs()
}

test "an arc that leaves a straight side gently isn't taken for a double of it" {
  meant = curved_plate(each(110, 160, 250), each(10, 20, 45), 0.0)
  expect_plate(report_on(meant, usual_limits), meant)
  expect_plate(report_on(meant + meant, usual_limits), meant)
}

// Each end is shifted by up to `slop` micrometers each way.
fn roughly(segment: Segment, slop: Int, edit rng: random.Rng) -> Segment {
  Segment {
    ..segment,
    from: shaken(segment.from, slop, edit rng),
    to: shaken(segment.to, slop, edit rng),
  }
}

table Mess | has_gaps: Bool | has_doubles: Bool {
  gaps     | true           | false
  doubles  | false          | true
  both     | true           | true
}

// An end is off by much less than its segment is long, or there'd be no telling what was meant.
fn expect_repaired(step: Int, tip: Int, mess: Mess, seed: u64) {
  var rng = random.new(seed), segments = List<Segment>()
  (meant, slop) = (curved_plate(step, tip, rng.float() * 2.0 * pi), step / 20)
  for segment in meant {
    segments.push(if mess.has_gaps { roughly(segment, slop, edit rng) } else { segment })
    for _ in 0..if mess.has_doubles { rng.below(3) } else { 0 } {
      segments.push(roughly(segment, slop, edit rng))
    }
  }

  report = report_on(jumbled(segments, edit rng), usual_limits)

  // The shifts mostly cancel out, and only lengthen the arcs a little.
  expect_plate(report, meant, 0.5)
  expect report.duplicates.size == segments.size - meant.size
}

// Where a loop has flaws, a sharper corner may be read as a doubled line (NOTES.md).
type BluntTip = Tip where it >= 45

test "a good part with fine arcs is found despite gaps, and doubles that are a little off" (
  step: Step,
  tip: BluntTip,
  mess: Mess,
  seed: u64,
) {
  expect_repaired(step, tip, mess, seed)
}

test "a segment that's about as long as the tolerance isn't taken for a double of the next" {
  expect_repaired(each(40, 80, 100, 105, 110), each(60, 90), each(Mess.all), 1)
}

// A circle about the origin whose ends fall short of each other by `gap`.
fn open_circle(radius: F64, gap: F64, step: F64) -> List<Segment> {
  corners =
    arc((0.0, 0.0), radius, gap / radius, 2.0 * pi, step).map(place => point_near(place, 0.0))
  List.filled_by(corners.size - 1, i => Segment {
    kind: :cut,
    from: corners[i],
    to: corners[i + 1],
  })
}

test "a fine circle with a gap isn't joined to its double to make a thin C" {
  twice = open_circle(2.0, 0.09, 0.06) + open_circle(2.05, 0.09, 0.06)
  report = report_on(rectangle(-20, -20, 20, 20) + twice, usual_limits)
  expect report.parts.map(part => part.is_good()) == [false]
  expect report.errors.map(error => error.code) == [Code.sliver]
}

// In micrometers, up to the tolerance.
type Flaw = Int where 1 <= it <= 100

// It may be too much of a mess to repair, but it mustn't be repaired into something else.
test "a circle that's gaping and doubled is cut once or not at all" (
  step: Step,
  gap: Flaw,
  offset: Flaw,
  seed: u64,
) {
  var rng = random.new(seed)
  (size, opening) = (F64(each(step, step / 5 + 24)) / 1000.0, F64(gap) / 1000.0)
  apart = F64(offset) / 1000.0
  twice = open_circle(6.0, opening, size) + open_circle(6.0 + apart, opening, size)

  // It's a hole in the first square, and the outline around the second.
  half: Mm = each(20, 1)
  report = report_on(jumbled(rectangle(-half, -half, half, half) + twice, edit rng), usual_limits)
  for part in report.parts.filter(it => it.is_good()) {
    expect part.shape.holes.size == 1
    expect part.shape.loops().all(chain => encloses(chain, at(0, 0)))

    // The cut may weave between the two circles, and cross over once in each step at the most.
    // Rounding their corners to micrometers may put them a little farther apart.
    longest = 2.0 * pi * (6.0 + apart) * size.hypot(apart + 0.002) / size
    expect 37.6 <= F64(part.cut_length() - half * 8) <= min(longest + 0.1, 1.5 * 37.7)
  }
}
