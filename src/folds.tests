// Whether a part can be folded doesn't depend on how its bends are broken up. The generated tests
// start from whole fold lines, whose answer is plain, and then draw them as a customer might.
import random
import ./drawing { Segment }
import ./fault { Code }
import ./flanges { codes, faults_in }
import ./geometry { Coordinate }
import ./inspection { report_on }
import ./shop { Limits, Sheet }
import ./sketch {
  Step, at, bend, jumbled, line, plate, polygon, rectangle, tab_slot, trimming, turned,
  turned_point, usual_limits,
}

test "bends may not cross" {
  expect codes(plate, [bend(50, 0, 50, 50), bend(0, 25, 100, 25)]).has(:bends_cross)
}

test "bends may not cross in a hole either" {
  upright = [bend(50, 0, 50, 23), bend(50, 27, 50, 50)]
  level = [bend(0, 25, 48, 25), bend(52, 25, 100, 25)]
  faults = faults_in(plate + rectangle(48, 23, 52, 27), upright[..] + level)
  expect not faults.is_empty()
  expect faults.all(fault => fault.code == :bends_cross and fault.at == at(50, 25))
}

// The tab stays flat as the plate is folded, and can then be folded itself.
test "a fold may pass over a tab, by the slot around it" {
  fold: List<Segment> = [bend(40, 0, 40, 10), bend(40, 40, 40, 50)]
  expect codes(plate + tab_slot, fold + [bend(40, 15, 40, 35)]).is_empty()
  expect codes(plate + tab_slot, fold + [bend(38, 15, 42, 35)]).is_empty()

  pierced = plate + tab_slot + rectangle(39, 24, 41, 26)
  expect codes(pierced, fold + [bend(38, 15, 39.8, 24), bend(40.2, 26, 42, 35)]).is_empty()
}

test "a bend may not end in the middle of another, whichever is drawn first" {
  corner = polygon([(0, 0), (100, 0), (100, 100), (50, 100), (50, 50), (0, 50)])
  (long, short) = (bend(0, 49.95, 100, 49.95), bend(50, 0, 50, 50))
  expect codes(corner, [long, short]).has(:bends_cross)
    and codes(corner, [short, long]).has(:bends_cross)
}

test "a bend that reaches a hole has to carry straight on" {
  (slotted, lower) = (plate + rectangle(40, 20, 60, 30), bend(45, 0, 45, 20))
  expect codes(slotted, [lower, bend(45, 30, 45, 50)]).is_empty()
  expect codes(slotted, [lower]) == [Code.bend_incomplete]
  expect codes(slotted, [lower, bend(55, 30, 55, 50)])
    == [Code.bend_incomplete, Code.bend_incomplete]
}

test "a bend that reaches a hole at a slant isn't carried on by one that only points at its start" {
  slotted = plate + rectangle(30, 20, 70, 30)
  expect codes(slotted, [bend(45, 0, 55, 20), bend(45, 30, 45, 50)])
    == [Code.bend_incomplete, Code.bend_incomplete]
}

// With no least width or spacing, a part is only rejected if it can't be folded.
const any_width = Limits {
  tolerance: 0.1,
  sheet: Sheet { thickness: 2, min_hole_spacing: 0, min_flange_width: 0 },
}

// A fold across a plate that's 100 high, from one of five places on the bottom to one on the top.
data Crease { bottom: Step, top: Step }

fn Crease.line(self) -> Line { line(Mm(20 + 40 * @bottom), 0, Mm(20 + 40 * @top), 100) }

fn Crease.piece(self, from: Int, to: Int) -> Segment {
  Segment { kind: :bend, from: @line().point_at(from, 100), to: @line().point_at(to, 100) }
}

// Two folds may cross on the metal, in a slot or at a slot's very edge.
test "folds are good unless two of them cross, whatever slots they pass through" (
  folds: [Crease; 3],
  has_slot: [Bool; 3],
  seed: u64,
) {
  var rng = random.new(seed), segments = rectangle(0, 0, 200, 100), from = 0
  for i, (bottom, top) in [(15, 30), (40, 60), (70, 85)] {
    if not has_slot[i] { continue }
    segments.append(rectangle(10, Mm(bottom), 190, Mm(top)))
    for fold in folds { segments.push(fold.piece(from, bottom)) }
    from = top
  }

  for fold in folds { segments.push(fold.piece(from, 100)) }

  [part] = report_on(jumbled(segments, edit rng), any_width).parts else panic("it's one part")
  do_cross = folds.any(a => folds.any(b => a.bottom < b.bottom and a.top > b.top))
  expect part.is_good() != do_cross
  expect part.errors.any(error => error.code == :bends_cross) == do_cross
}

// Both ranges run from nothing to past the tolerance.
type Offset = Mm where -0.15 <= it <= 0.15
type Opening = Mm where 0 <= it <= 0.15

// Where a notch meets the fold: how far off the straight that is, and how wide the notch is there.
data Notch { offset: Offset, opening: Opening }

test "a row of mitered flanges is good, however narrow the notches between them" (
  notches: [Notch; 3],
  is_in_window: Bool,
  seed: u64,
) {
  var rng = random.new(seed), teeth: List<(Coordinate, Coordinate)> = [(0, 10)]
  var bends = List<Segment>()
  for i, notch in notches {
    (start, x, y) = (teeth[teeth.size - 1], Mm(50 * i + 50), notch.offset + 10)
    bends.push(bend(start.0, start.1, x, y))
    teeth.extend([(start.0 + 10, -2), (x - 10, -2), (x, y), (x + notch.opening, y)])
  }

  teeth.dedup()
  cuts = if is_in_window {
    rectangle(-20, -40, 180, 60) + polygon(teeth + [(160, -20), (0, -20)])
  } else {
    polygon(teeth + [(160, 60), (0, 60)])
  }

  [part] =
    report_on(jumbled(cuts + bends, edit rng), usual_limits).parts else panic("it's one part")
  expect part.errors == [] and part.bends.size == 3
}

// Where two of a bend's pieces meet: how far on from the last joint, and how far off the straight.
type Stride = Int where 1 <= it <= 10
data Joint { stride: Stride, offset: Offset }

test "a bend in any pieces is good just if every joint is within the tolerance of straight" (
  joints: List<Joint>,
  seed: u64,
) {
  var rng = random.new(seed), segments = rectangle(0, -50, 100, 50), x = 0, y: Offset = 0
  for joint in joints.first_items(9) {
    segments.push(bend(Mm(x), y, Mm(x + joint.stride), joint.offset))
    x += joint.stride
    y = joint.offset
  }

  segments.push(bend(Mm(x), y, 100, 0))

  [part] = report_on(jumbled(segments, edit rng), usual_limits).parts else panic("it's one part")
  expect part.is_good() == joints.first_items(9).all(joint => joint.offset.abs() <= 0.1)
}

const two_slots =
  rectangle(0, 0, 400, 100) + rectangle(4, 40, 198, 65) + rectangle(202, 40, 396, 65)

// The drawing has one part, whose only error is that a fold isn't complete.
fn expect_incomplete(segments: [Segment], limits: Limits) {
  [part] = report_on(segments, limits).parts else panic("it's one part")
  expect part.errors.map(error => error.code) == [Code.bend_incomplete]
  expect segments.any(it => it.kind == :bend and [it.from, it.to].has(part.errors[0].at))
}

test "a fold through two slots has to be straight from end to end" {
  y: Coordinate = each(54, 50.101, 50.1, 50)
  limits = each(usual_limits, trimming)
  segments = two_slots + [bend(0, 50, 4, 50), bend(198, y, 202, y), bend(396, 50, 400, 50)]
  if y > 50.1 { return expect_incomplete(segments, limits) }

  [part] = report_on(segments, limits).parts else panic("it's one part")
  expect part.is_good() and part.bends.size == 3 and part.cut_length() == 1876
}

test "one bend across two slots is trimmed to a straight fold" {
  [part] = report_on(two_slots + [bend(0, 50, 400, 50)], trimming).parts else panic("it's one part")
  expect part.is_good() and part.bends.size == 3 and part.cut_length() == 1876
}

test "a fold can't be a ring" {
  var segments = rectangle(-400, -400, 400, 400)
  for i in 0..288 {
    (angle, next) = ((1.25 * F64(i)).to_radians(), (1.25 * F64(i + 1)).to_radians())
    segments.append(turned(rectangle(-1, 299, 1, 301), angle))
    segments.push(Segment {
      kind: :bend,
      from: turned_point(at(-1, 300), angle),
      to: turned_point(at(1, 300), next),
    })
  }

  expect_incomplete(segments, each(usual_limits, trimming))
}

// The same lines, turned about the origin by a 3-4-5 angle. That's exact for multiples of 0.005.
fn slanted(segments: [Segment]) -> List<Segment> { turned(segments, 3.0.atan2(4.0)) }

// A short bend between two slots: how far its start is off the straight, and how much farther its
// end is, both in steps of a quarter of the tolerance.
type Drift = Int where -6 <= it <= 6
type Tilt = Int where -1 <= it <= 1
type Bridges = List<(Drift, Tilt)> where it.size <= 5

// The slots are so much longer than the bends between them that any two neighbors are in line.
test "a fold through any slots is good just if every end is within the tolerance of straight" (
  bridges: Bridges,
  is_slanted: Bool,
  trim: Bool,
  seed: u64,
) {
  var rng = random.new(seed)
  drifts: List<(Drift, Tilt)> = [(0, 0)] + bridges + [(0, 0)]
  var segments = rectangle(0, -50, Mm(100 * drifts.size - 96), 50)
  for i, (drift, tilt) in drifts {
    x = Mm(100 * i)
    if i > 0 { segments.append(rectangle(x - 96, -10, x, 10)) }
    segments.push(bend(x, Mm.units(25 * drift), x + 4, Mm.units(25 * (drift + tilt))))
  }

  is_straight = segments.all(it => it.kind == :cut or max(it.from.y.abs(), it.to.y.abs()) <= 0.1)
  drawn = jumbled(if is_slanted { slanted(segments) } else { segments }, edit rng)
  [part] = report_on(drawn, Limits { ..usual_limits, trim }).parts else panic("it's one part")
  expect part.errors.map(error => error.code)
    == if is_straight { [] } else { [Code.bend_incomplete] }
}

// Two slots that are so long that each short bend is in line with all of those beyond them.
const long_slots =
  rectangle(0, 0, 2000, 100) + rectangle(4, 20, 998, 80) + rectangle(1002, 20, 1996, 80)

fn across_long_slots(left: Coordinate, middle: Coordinate, right: Coordinate) -> List<Segment> {
  [bend(0, left, 4, left), bend(998, middle, 1002, middle), bend(1996, right, 2000, right)]
}

test "straight folds side by side are told apart" (seed: u64) {
  var rng = random.new(seed)
  folds = [Mm(42), 50, 58].flat_map(y => across_long_slots(y, y, y))
  [part] =
    report_on(jumbled(long_slots + folds, edit rng), usual_limits).parts else panic("it's one part")
  expect part.errors == []
}

test "a fold can't fork at a hole" (seed: u64) {
  var rng = random.new(seed)
  fork = across_long_slots(50, 50, 50) + [bend(0, 42, 4, 42), bend(0, 58, 4, 58)]
  [part] =
    report_on(jumbled(long_slots + fork, edit rng), usual_limits).parts else panic("it's one part")
  expect not part.is_good() and part.errors.all(error => error.code == :bend_incomplete)
}

// The tab's two bends start and finish on the slot around it, so they lead round from hole to hole.
test "a fold across a pierced tab is no ring, with or without another that passes over it" (
  seed: u64,
) {
  var rng = random.new(seed)
  tab = tab_slot + rectangle(39, 24, 41, 26) + [bend(40, 15, 40, 24), bend(40, 26, 40, 35)]
  over: List<Segment> = each([], [bend(40, 0, 40, 10), bend(40, 40, 40, 50)])
  drawn = jumbled(plate + tab + over, edit rng)
  expect report_on(drawn, usual_limits).parts.map(part => part.errors) == [[]]
}

test "a fold may not cross another where that stops just short of a hole" {
  upright = [bend(50, 0, 50, 19.9), bend(50, 30, 50, 50)]
  segments = plate + rectangle(40, 20, 60, 30) + upright
  [part] =
    report_on(segments + [bend(0, 19.95, 100, 19.95)], any_width).parts else panic("it's one")
  expect part.errors.map(error => (error.code, error.at)) == [(Code.bends_cross, at(50, 19.95))]
}

test "a crooked fold is crossed where it really runs" {
  crooked = [bend(0, 50, 4, 50), bend(198, 54, 202, 54), bend(396, 50, 400, 50)]
  across = [bend(101, 0, 101, 40), bend(101, 65, 101, 100)]
  [part] = report_on(two_slots + crooked + across, usual_limits).parts else panic("it's one part")
  expect part.errors.map(error => error.code) == [Code.bend_incomplete, Code.bends_cross]
  expect part.errors[1].at == at(101, 52)
}

// The straightest pair at the slot are the first bend and the third, so the fold doubles back.
test "a crooked fold doesn't cross itself" {
  pierced = plate + tab_slot + rectangle(39, 24, 41, 26)
  first_and_third = [bend(40, 0, 40, 10), bend(40, 26, 40, 35)]
  second_and_fourth = [bend(39.87, 15, 39.96, 24), bend(40.12, 40, 40.2, 50)]
  segments = pierced + first_and_third + second_and_fourth
  expect_incomplete(segments, usual_limits)
}

// The rule as it's written: every pair that's in line, taken in order.
fn pairs_by_sorting(lines: [Line], tolerance: Length) -> List<(Size, Size)> {
  var ranked = List<(Int, Int, Size, Size)>()
  for j, b in lines {
    for i, a in lines[..j] {
      span = Line { from: a.from, to: b.from }
      micrometers = List
          .filled_by(tolerance.units + 1, it => it)
          .first_where(it => span.is_near(a.to, Mm.units(it)) and span.is_near(b.to, Mm.units(it)))
        else continue
      ranked.push((micrometers, a.to.squared_distance(b.to), i, j))
    }
  }

  var pairs = List<(Size, Size)>(), taken = Set<Size>()
  for (_, _, i, j) in ranked.sorted() {
    if taken.has(i) or taken.has(j) { continue }
    taken.extend([i, j])
    pairs.push((i, j))
  }

  pairs
}

// A short bend that leads into a window from the left or the right, at any height and a little
// askew.
type Skew = Int where -60 <= it <= 60
data Stub { is_left: Bool, level: Step, skew: Skew }

test "the straightest pair carry on from each other, then the nearest, and so on" (
  stubs: List<Stub>,
) {
  // No two on one side are at the same level, so only those on opposite sides can be in line.
  var lines = List<Line>()
  for stub in stubs {
    (y, skew) = (Mm(10 * stub.level), Mm.units(stub.skew))
    drawn = if stub.is_left { line(0, y, 10, y + skew) } else { line(2000, y, 1990, y + skew) }
    if not lines.any(other => other.from == drawn.from) { lines.push(drawn) }
  }

  expect straightest_pairs(lines, 0.1).sorted() == pairs_by_sorting(lines, 0.1).sorted()
}

// One wrong pair is nearer than both right ones, and less than a micrometer from straight.
test "dead straight folds are told apart across a very long window" {
  left: List<(Coordinate, Coordinate)> = [(4, 160), (4, 81), (8, 79), (8, 40)]
  window = polygon(left + [(79_996, 40), (79_996, 79), (79_992, 81), (79_992, 160)])
  lower = [bend(0, 78, 8, 78), bend(79_996, 78, 80_000, 78)]
  upper = [bend(0, 82, 4, 82), bend(79_992, 82, 80_000, 82)]
  segments = rectangle(0, 0, 80_000, 200) + window + lower + upper
  expect report_on(segments, any_width).parts.map(part => part.errors) == [[]]
}

test "the order of the segments doesn't decide which of two equal bends is left over" (seed: u64) {
  var rng = random.new(seed)
  frame = rectangle(0, 0, 2000, 100) + rectangle(4, 20, 1996, 80)
  fork = [bend(0, 42, 4, 42), bend(0, 58, 4, 58), bend(1996, 50, 2000, 50)]
  [part] =
    report_on(jumbled(frame + fork, edit rng), usual_limits).parts else panic("it's one part")
  expect part.errors.map(error => error.at) == [at(4, 58)]
}
