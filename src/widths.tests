// Compares the verdict on drawn flanges with a plain model, which walks along the bend and measures
// at every step. Lengths are in micrometers, with x along the bend and y out from it.
import random
import ./drawing { Segment }
import ./fault { Fault }
import ./geometry { Mm, Point }
import ./inspection { report_on }
import ./shop { Limits, Sheet }
import ./sketch { at, jumbled, polygon }

// Every corner is at a whole step, and so is every place where the rule changes.
const step = 50

// Holes may come as close as they like, so any error is about a flange.
const limits = Limits {
  tolerance: 0.1,
  sheet: Sheet { thickness: 2, min_hole_spacing: 0, min_flange_width: 8 },
}

data Corner { x: Int, y: Int }

fn asked(x: Int, length: Int) -> Int {
  from_end = min(x, length - x)
  if 4 * from_end >= length { 8_000 } else { ((from_end - 300) / 2).clamp(0, 8_000) }
}

data Reading { x: Int, width: F64, shortfall: F64 }

// Wherever the flange is narrower than is asked. The border runs from left to right.
fn shortfalls(border: [Corner], length: Int) -> List<Reading> {
  var readings = List<Reading>()
  for i in 1..border.size {
    (a, b) = (border[i - 1], border[i])
    for x in max(a.x, 0)..=min(b.x, length) by step {
      width = F64(a.y) + F64((b.y - a.y) * (x - a.x)) / F64(b.x - a.x)
      shortfall = F64(asked(x, length)) - width
      if shortfall > 0.0 { readings.push(Reading { x, width, shortfall }) }
    }
  }

  readings
}

// From 1 to 120 mm, so the width that's asked may or may not reach the limit in an end quarter.
fn any_length(edit rng: random.Rng) -> Int { 4 * step * (5 + rng.below(596)) }

// A border that stays close to what's asked, and now and then comes well inside it.
fn any_border(from: Int, to: Int, length: Int, edit rng: random.Rng) -> List<Corner> {
  var places: List<Int> = [from, to]
  for _ in 0..rng.below(6) { places.push(from + step * rng.below((to - from) / step)) }
  for x in [length / 4, length * 3 / 4, 16_300, length - 16_300] {
    if from < x < to and rng.below(4) > 0 { places.push(x) }
  }

  places.sort()
  places.dedup()
  var border = List<Corner>()
  for x in places {
    spare = [0, 0, 0, 5, 1_000, 8_000, 8_000, -5, -5 * rng.below(1_600)][rng.below(9)]
    border.push(Corner { x, y: max(asked(x, length) + spare, 150) })
  }

  border
}

// Turns or mirrors a drawing with no rounding, since its lengths are multiples of 5.
data Turn { cos: Int, sin: Int, side: Int }

fn any_turn(edit rng: random.Rng) -> Turn {
  (cos, sin) = [(5, 0), (0, 5), (3, 4), (-4, 3)][rng.below(4)]
  Turn { cos, sin, side: 2 * rng.below(2) - 1 }
}

fn Turn.of(self, x: Int, y: Int) -> Point {
  at(Mm.units((x * @cos - y * @side * @sin) / 5), Mm.units((x * @sin + y * @side * @cos) / 5))
}

fn Turn.cuts(self, corners: [Corner]) -> List<Segment> {
  polygon(corners.map(corner => @of(corner.x, corner.y)).map(point => (point.x, point.y)))
}

fn errors_of(cuts: [Segment], length: Int, turn: Turn, edit rng: random.Rng) -> List<Fault> {
  fold = Segment { kind: :bend, from: turn.of(0, 0), to: turn.of(length, 0) }
  [part] = report_on(jumbled(cuts + [fold], edit rng), limits).parts else panic("it's one part")
  part.errors
}

fn expect_verdict(errors: [Fault], readings: [Reading], turn: Turn) {
  expect errors.size == min(readings.size, 1)
  worst = readings.max_by(reading => reading.shortfall) else return
  error = errors[0]
  expect error.code == :flange_too_narrow and error.limit == 8
  expect readings.any(reading => {
    width = reading.width.to_int_clamped(0, 8_000)
    reading.shortfall > worst.shortfall - 0.001
      and error.at.is_near(turn.of(reading.x, width), 0.003)
      and error.measured == Mm.units(width)
  })
}

test "a flange is good just if it's as wide as is asked all along its bend" (seed: u64) {
  var rng = random.new(seed)
  for _ in 0..10 {
    (length, turn) = (any_length(edit rng), any_turn(edit rng))
    border = any_border(0, length, length, edit rng)
    cuts = turn.cuts(border + [Corner { x: length, y: -20_000 }, Corner { x: 0, y: -20_000 }])
    expect_verdict(errors_of(cuts, length, turn, edit rng), shortfalls(border, length), turn)
  }
}

// The flange is longer than its bend, so the window may run past either end.
test "a window is a flange's edge just if it lies alongside more than half of the bend" (
  seed: u64,
) {
  var rng = random.new(seed)
  for _ in 0..10 {
    (length, turn) = (any_length(edit rng), any_turn(edit rng))
    from = step * rng.below(length / step) - length / 2
    extra = [-step, 0, step, step * rng.below(length / step)][rng.below(4)]
    to = max(from, 0) + length / 2 + extra
    border = any_border(from, to, length, edit rng)
    window = border + [Corner { x: to, y: 20_000 }, Corner { x: from, y: 20_000 }]
    outline = [
      (0, -20_000),
      (0, 0),
      (-length, 0),
      (-length, 30_000),
      (2 * length, 30_000),
      (2 * length, 0),
      (length, 0),
      (length, -20_000),
    ].map(((x, y)) => Corner { x, y })

    steps_beside = List.filled_by(length / step, i => i * step).count(x => from <= x < to)
    readings = if steps_beside * step > length / 2 { shortfalls(border, length) } else { [] }
    cuts = turn.cuts(outline) + turn.cuts(window)
    expect_verdict(errors_of(cuts, length, turn, edit rng), readings, turn)
  }
}
