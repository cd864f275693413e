import random
import ./bends { place_bends, straight_runs }
import ./drawing { Segment }
import ./fault { Code }
import ./geometry { Coordinate }
import ./sketch {
  Peg, at, bend, between, edges_of, line, nearest_mm, plate, polygon, rectangle, shape_of,
  usual_sheet,
}
import ./strip { Strip }

pub fn faults_in(cuts: [Segment], pieces: [Segment]) -> List<Fault> {
  shape = shape_of(cuts)
  placed = place_bends(straight_runs(edges_of(pieces), 0.1), [shape], 0.1)
  expect placed.strays.is_empty()
  bend_faults(shape, placed.bends[0], usual_sheet, 0.1)
}

pub fn codes(cuts: [Segment], pieces: [Segment]) -> List<Code> {
  faults_in(cuts, pieces).map(fault => fault.code)
}

fn widths(cuts: [Segment], pieces: [Segment]) -> List<Mm> {
  faults_in(cuts, pieces).map(fault => fault.measured else panic("only a limit should be broken"))
}

test "a flange on either side may be exactly the limit" {
  expect widths(plate, [bend(8, 0, 8, 50), bend(92, 0, 92, 50)]).is_empty()
  expect widths(plate, [bend(7.999, 0, 7.999, 50), bend(95, 0, 95, 50)]) == [7.999, 5]
}

test "a flange ends at the next bend" {
  expect widths(plate, [bend(40, 0, 40, 50), bend(48, 0, 48, 50)]).is_empty()
  expect widths(plate, [bend(40, 0, 40, 50), bend(46, 0, 46, 50)]) == [6, 6]
}

test "a notch narrows a flange, and the error is at its tip" {
  notched = polygon([(0, 0), (45, 0), (50, 7), (55, 0), (100, 0), (100, 50), (0, 50)])
  [fault] = faults_in(notched, [bend(0, 10, 100, 10)]) else panic("there should be one")
  expect fault.code == :flange_too_narrow and fault.at == at(50, 7) and fault.measured == 3
}

test "a mitered flange passes, and a long taper doesn't" {
  mitered = polygon([(8, 0), (92, 0), (100, 8), (100, 50), (0, 50), (0, 8)])
  expect widths(mitered, [bend(0, 8, 100, 8)]).is_empty()
  tapered = polygon([(16, 0), (100, 0), (100, 50), (0, 50), (0, 8)])
  expect widths(tapered, [bend(0, 8, 100, 8)]).is_empty()
  longer = polygon([(20, 0), (100, 0), (100, 50), (0, 50), (0, 8)])
  expect widths(longer, [bend(0, 8, 100, 8)]) == [6.52]
}

const lip = [bend(0, 10, 100, 10)]

// Where each flange is too narrow, and its width there.
fn narrows(cuts: [Segment], pieces: [Segment]) -> List<(Point, Mm)> {
  faults_in(cuts, pieces).map(fault => {
    expect fault.code == :flange_too_narrow and fault.limit == 8
    (fault.at, fault.measured else panic("a limit was broken"))
  })
}

test "a notch near the end of a bend narrows its flange" {
  notched = polygon([(0, 0), (4, 0), (5, 9.9), (6, 0), (100, 0), (100, 50), (0, 50)])
  expect narrows(notched, lip) == [(at(5, 9.9), 0.1)]
}

// The flange is 1 wide as far as this x.
fn stepped(x: Coordinate) -> List<Segment> {
  polygon([(0, 9), (x, 9), (x, 0), (100, 0), (100, 50), (0, 50)])
}

test "near the end of a bend, a flange may be exactly as wide as is asked there" {
  expect narrows(stepped(8), lip) == [(at(8, 9), 1)]
  expect narrows(stepped(2.3), lip).is_empty()
  expect narrows(stepped(2.301), lip) == [(at(2.301, 9), 1)]
  expect narrows(stepped(2.31), lip) == [(at(2.31, 9), 1)]
}

test "a corner flap may meet the edge at 31 degrees, but not at 22" {
  large = rectangle(0, 0, 200, 100)
  expect narrows(large, [bend(0, 60, 100, 0)]).is_empty()
  [(_, width)] = narrows(large, [bend(0, 40, 100, 0)]) else panic("there should be one")
  expect (width - 6.52).abs() <= 0.003
}

test "a flange's corners may be mitered or rounded" {
  expect narrows(polygon([(10, 0), (90, 0), (100, 10), (100, 50), (0, 50), (0, 10)]), lip) == []

  arc = List.filled_by(17, i => {
    angle = (90.0 * F64(i) / 16.0).to_radians()
    (nearest_mm(10.0 - 10.0 * angle.cos()), nearest_mm(10.0 - 10.0 * angle.sin()))
  })

  var corners: List<(Coordinate, Coordinate)> = [(100, 50), (0, 50)]
  for (x, y) in arc { corners.push((x, y)) }
  for (x, y) in arc.reversed() { corners.push((100 - x, y)) }
  expect narrows(polygon(corners), lip) == []
}

test "a narrow tab is measured too" {
  tab = polygon([(0, 0), (50, 0), (50, 20), (53, 20), (53, 24), (50, 24), (50, 50), (0, 50)])
  expect widths(tab, [bend(50, 20, 50, 24)]) == [3]
}

fn worst_place(demand: Demand, border: Line) -> (Mm, Point)? {
  demand.measure(border, try demand.shortfall_over(0, border))
}

// Three quarters of the way along the bend, these tabs are 6.5729999 and 9.7170005 wide.
test "a width is never rounded up" {
  demand = Demand(line(0, 0, 4.001, 0), 10, 0.1)
  expect worst_place(demand, line(2.004, 13.123, 4.001, 0))?.0 == 6.572
  expect worst_place(demand, line(2.004, 19.4, 4.001, 0))?.0 == 9.717
}

test "a slanted flange is measured at right angles" {
  slanted = polygon([(0, 0), (80, 60), (50, 100), (-30, 40)])
  expect widths(slanted, [bend(-4.8, 6.4, 75.2, 66.4)]).is_empty()
  expect widths(slanted, [bend(-3, 4, 77, 64)]) == [5]
}

test "a tray's four bends may meet at its corners" {
  corners: List<(Coordinate, Coordinate)> = [
    (10, 0),
    (90, 0),
    (90, 10),
    (100, 10),
    (100, 40),
    (90, 40),
    (90, 50),
    (10, 50),
    (10, 40),
    (0, 40),
    (0, 10),
    (10, 10),
  ]
  expect codes(polygon(corners), rectangle(10, 10, 90, 40)).is_empty()
}

test "a hole keeps its spacing from a bend" {
  expect codes(plate + rectangle(24, 20, 30, 30), [bend(20, 0, 20, 50)]).is_empty()
  expect codes(plate + rectangle(23.999, 20, 30, 30), [bend(20, 0, 20, 50)])
    == [Code.hole_too_close]
}

test "a joint in a bend doesn't let a hole come up to it, or cut its end off" {
  pieces = [bend(20, 0, 20, 0.05), bend(20, 0.05, 20, 25), bend(20, 25, 20, 50)]
  expect codes(plate, pieces).is_empty()
  expect codes(plate + polygon([(20.05, 25), (30, 20), (30, 30)]), pieces) == [Code.hole_too_close]
}

test "a tab inside a window ends at the window" {
  window = polygon([(30, 10), (60, 10), (60, 40), (30, 40), (30, 35), (50, 35), (50, 15), (30, 15)])
  expect widths(plate + window, [bend(42, 15, 42, 35)]).is_empty()
  expect widths(plate + window, [bend(45, 15, 45, 35)]) == [5]
}

const deep = [bend(0, 20, 100, 20)]

test "a window that takes most of a flange is its edge" {
  [(point, width)] =
    narrows(plate + rectangle(5, 5, 95, 16), deep) else panic("there should be one")
  expect point.y == 16 and width == 4
  expect narrows(plate + rectangle(5, 5, 95, 12), deep).is_empty()
}

test "a window may lie alongside exactly half of a bend" {
  expect codes(plate + rectangle(25, 5, 75, 16), deep).is_empty()
  expect widths(plate + rectangle(25, 5, 75.001, 16), deep) == [4]
}

test "each window is judged alone, and still keeps its spacing" {
  expect codes(plate + rectangle(5, 5, 48, 16) + rectangle(52, 5, 95, 16), deep).is_empty()
  expect codes(plate + rectangle(5, 5, 95, 16.001), deep)
    == [Code.flange_too_narrow, Code.hole_too_close]
}

test "a width is that of the nearest of many points along the border" (
  a: Peg,
  b: Peg,
  c: Peg,
  d: Peg,
) {
  (fold, border) = (between(a, b), between(c, d))
  if a == b { return }
  (low, high) = (fold.squared_length() / 4, fold.squared_length() * 3 / 4)
  samples = List.filled_by(1001, i => border.point_at(i, 1000))
  nearest = samples
    .filter(point => low <= fold.along(point) <= high)
    .map(point => fold.distance(point))
    .min()

  // With these limits only the middle half is measured, and any border there is too near.
  found = worst_place(Demand(fold, 8, 1), border)
  expect (found is none) == (nearest is none)
  if found is some((width, point)) and nearest is some(expected) {
    expect (width - expected).abs() <= 0.01 and (fold.distance(point) - width).abs() <= 0.002
  }
}

// The point that's this far along the bend and to its left, to the nearest micrometer.
fn beside(fold: Line, along: F64, across: F64) -> Point {
  (dx, dy) = (F64(fold.to.x - fold.from.x), F64(fold.to.y - fold.from.y))
  length = (dx * dx + dy * dy).sqrt()
  at(
    fold.from.x + nearest_mm((along * dx - across * dy) / length),
    fold.from.y + nearest_mm((along * dy + across * dx) / length),
  )
}

// Each point is within a few micrometers of what's asked, on a bend from 1 mm to 10 m long.
test "at any slant, only an end quarter is rounded, by up to 0.002 and never in a flange's favor" (
  seed: u64,
) {
  var rng = random.new(seed)
  angle = 6.3 * rng.float()
  about = 10.0.pow(4.0 * rng.float())
  fold = line(0, 0, nearest_mm(about * angle.cos()), nearest_mm(about * angle.sin()))
  length = F64(fold.squared_length()).sqrt() / 1000.0
  demand = Demand(fold, 8, 0.1)
  strip = Strip.along(fold, 8, 0.3) else panic("the bend has a length")

  var previous = fold.from
  for _ in 0..100 {
    step = rng.float() * min(length / 2.0, 20.0)
    along = if rng.below(2) == 0 { step } else { length - step }
    width = asked_at(along, length) + 0.006 * (rng.float() - 0.5)
    point = beside(fold, along, if rng.below(8) == 0 { -width } else { width })

    spare = F64(fold.across(point).abs()) / length / 1e6
      - asked_at(F64(fold.along(point)) / length / 1e6, length)
    is_wide = demand.shortfall_over(0, Line { from: point, to: point }) is none
    is_in_middle =
      (2 * fold.along(point) - fold.squared_length()).abs() * 2 <= fold.squared_length()
    if spare < -1e-9 { expect not is_wide }
    if spare > if is_in_middle { 1e-9 } else { 0.002 } { expect is_wide }

    // If the audit were stricter by a hair, an order would be refused with a panic.
    border = Line { from: previous, to: point }
    expect (demand.shortfall_over(0, border) is none) == strip.is_free_of(border)
    previous = point
  }
}

fn asked_at(along: F64, length: F64) -> F64 {
  from_end = min(along, length - along)
  if from_end >= length / 4.0 { 8.0 } else { ((from_end - 0.3) / 2.0).clamp(0.0, 8.0) }
}
