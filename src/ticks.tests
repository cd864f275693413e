// A short line across another is within the tolerance of it from end to end, but doesn't double it.
import random
import ./drawing { Kind, Segment }
import ./fault { Code }
import ./geometry { Mm }
import ./inspection { report_on }
import ./report { Fate }
import ./shop { Limits }
import ./sketch { at, cut, plate, radians, rectangle, trimming, turned, usual_limits }

test "a short cut across a side crosses it" {
  report = report_on(plate + [cut(50, -0.1, 50, 0.1)], each(usual_limits, trimming))
  expect report.fates[4] is :faulty(_) and report.parts == []
  expect report.errors.any(error => error.code == :crossing and error.at == at(50, 0))
}

test "a cut that crosses a side gently is its duplicate, and a tiny one is a speck" {
  gentle = report_on(plate + [cut(10, -0.05, 90, 0.05)], each(usual_limits, trimming))
  expect gentle.fates[4] == Fate.duplicate(0) and gentle.parts.map(part => part.is_good()) == [true]

  tiny = report_on(plate + [cut(50, -0.05, 50, 0.05)], trimming)
  expect tiny.errors.map(error => error.code) == [Code.speck]
  expect tiny.parts.map(part => part.is_good()) == [true]
}

// How far a tick goes on one side of the line. Both sides together are longer than the tolerance.
type Arm = Mm where 0.052 <= it <= 0.12

// The angle between them. Rounding the tick's ends may change it by a degree or two.
type Degrees = Int where 0 <= it <= 27 or 33 <= it <= 90

// The line may be in two pieces, which meet this far from the tick.
type Joint = Mm where -0.12 <= it <= 0.12

// The line is the plate's bottom side if it's a cut, and runs across the plate if it's a bend.
fn ticked(kind: Kind, joint: Joint?, arms: (Arm, Arm), degrees: Degrees) -> List<Segment> {
  sides = rectangle(-50, if kind == :cut { 0 } else { -20 }, 50, 50)
  var segments = copy sides[if kind == :cut { 1 } else { 0 }..]
  stops: List<Mm> = if joint is some(x) { [-50, x, 50] } else { [-50, 50] }
  for i in 1..stops.size {
    segments.push(Segment { kind, from: at(stops[i - 1], 0), to: at(stops[i], 0) })
  }

  segments + turned([Segment { kind, from: at(-arms.0, 0), to: at(arms.1, 0) }], radians(degrees))
}

test "a tick that crosses a line at 30 degrees or more is faulty, and a gentler one is a double" (
  kind: Kind,
  joint: Joint?,
  arms: (Arm, Arm),
  degrees: Degrees,
  trim: Bool,
  seed: u64,
) {
  var rng = random.new(seed)
  angle = F64(rng.below(2)) * rng.float() * 6.3
  segments = turned(ticked(kind, joint, arms, degrees), angle)
  report = report_on(segments, Limits { ..usual_limits, trim })
  is_good = report.parts.any(part => part.is_good())
  if degrees > 30 {
    expect report.fates.last() is some(:faulty(_)) and not is_good
  } else if joint is none {
    expect report.fates.last() is some(:duplicate(_)) and is_good
  }
}

test "a tick is no duplicate of either piece of a side, though it's near where they meet" {
  joint: Joint = each(0, 0.01, 0.04, 0.08)
  arm: Arm = each(0.06, 0.09, 0.1)
  report = report_on(ticked(:cut, joint, (arm, arm), each(45, 90)), each(usual_limits, trimming))
  expect report.fates.last() is some(:faulty(_)) and not report.parts.any(part => part.is_good())
}

test "a tick that's trimmed to nothing at a corner is a duplicate of the side that it runs along" {
  tick = each(cut(99.97, 0.1, 99.97, -0.1), cut(99.97, -0.1, 99.97, 0.1))
  report = report_on(plate + [tick], trimming)
  expect report.fates[4] == Fate.duplicate(1) and report.parts.map(part => part.is_good()) == [true]
}
