// These follow each point from the digits that the customer wrote to its place in a part.
import json { Json }
import random
import ./order { Checked }
import ./shop { Shop }
import ./sketch { nearest_int, turned_place }

data Sent is Json { drawing: NewDrawing }

// In nanometers.
type Written = (Int, Int)

fn drawing_of(cuts: [(Written, Written)]) -> Drawing {
  segments =
    cuts.map(((from, to)) => "\{\"kind\":\"cut\",\"from\":{spelled(from)},\"to\":{spelled(to)}}")
  sent = `{"drawing":{"name":"a","thickness":2,"segments":[S]}}`.replace("S", segments.join(","))
  json.decode<Sent>(sent).drawing.to_drawing()
}

fn spelled(point: Written) -> Text { "\{\"x\":{point.0}e-6,\"y\":{point.1}e-6}" }

// In nanometers, from a part's corner to the nearest point of a line as it was written.
fn distance(corner: Point, from: Written, to: Written) -> F64 {
  (x, y) = (F64(1000 * corner.x.units - from.0), F64(1000 * corner.y.units - from.1))
  (dx, dy) = (F64(to.0 - from.0), F64(to.1 - from.1))
  share = if from == to { 0.0 } else { ((x * dx + y * dy) / (dx * dx + dy * dy)).clamp(0.0, 1.0) }
  (x - share * dx).hypot(y - share * dy)
}

// The point that's this far along and to the left of a line from the origin at this angle.
fn written_at(along: Int, across: Int, angle: F64) -> Written {
  (x, y) = turned_place((F64(along), F64(across)), angle)
  (nearest_int(x), nearest_int(y))
}

// A triangle's first side has a gap at its end, or is in two pieces that overlap side by side.
// Either flaw is within four micrometers of the tolerance.
fn expect_repaired_within(tolerance: Int, overlaps: Bool, edit rng: random.Rng) {
  (angle, flaw, mm) = (6.3 * rng.float(), 1000 * tolerance - 4000 + rng.below(5000), 1_000_000)
  (start, end, tip) =
    (written_at(0, 0, angle), written_at(90 * mm, 0, angle), written_at(mm, 50 * mm, angle))
  beside = written_at(90 * mm, flaw, angle)
  cuts: List<(Written, Written)> = if overlaps {
    [
      (start, written_at(70 * mm, 0, angle)),
      (written_at(40 * mm, flaw, angle), beside),
      (beside, tip),
      (tip, start),
    ]
  } else {
    [(start, written_at(90 * mm - flaw, 0, angle)), (end, tip), (tip, start)]
  }

  shop = Shop {
    tolerance: geometry.Mm.units(tolerance),
    sheets: [],
    trim: overlaps or rng.below(2) == 0,
  }

  report = Checked(drawing_of(cuts), shop).report

  // Rounding may widen a gap by 1.4 micrometers, and a trim's new end by 0.7 more.
  if flaw <= 1000 * tolerance - if overlaps { 3200 } else { 2500 } { expect report.parts.size == 1 }
  for edge in report.parts.flat_map(part => part.edges()) {
    (from, to) = cuts[edge.segment]
    is_trimmed = report.trims.any(trim => trim.segment == edge.segment)
    for corner in [edge.from, edge.to] {
      moved = if is_trimmed {
        distance(corner, from, to)
      } else {
        min(distance(corner, from, from), distance(corner, to, to))
      }

      expect moved <= F64(1000 * tolerance)
    }
  }
}

// In micrometers.
type Tolerance = Int where 5 <= it <= 500

test "no corner of a part is beyond the tolerance of where it was written" (
  tolerance: Tolerance,
  overlaps: Bool,
  seed: u64,
) {
  var rng = random.new(seed)
  for _ in 0..50 { expect_repaired_within(tolerance, overlaps, edit rng) }
}
