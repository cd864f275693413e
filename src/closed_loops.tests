// Loops that are drawn closed may come within the tolerance of each other.
import random
import ./drawing { Segment }
import ./fault { Code }
import ./geometry { Mm }
import ./inspection { report_on }
import ./report { Fate, Report }
import ./shop { Limits }
import ./sketch { at, circle, jumbled, plate, polygon, rectangle, trimming, turned, usual_limits }

test "a plate and a copy just beside it are two good parts" {
  report = report_on(plate + rectangle(100.05, 0, 200.05, 50), each(usual_limits, trimming))
  expect report.errors == [] and not report.has_repairs() and report.parts.size == 2
  expect report.parts.all(part => part.is_good() and part.cut_length() == 300)
}

test "a plate that's drawn twice is one good part, whether or not the two touch" {
  again = each(rectangle(0.03, 0.04, 100.03, 50.04), rectangle(0.05, 0.05, 99.95, 49.95))
  report = report_on(plate + again, each(usual_limits, trimming))
  expect report.parts.map(part => part.is_good()) == [true] and report.duplicates.size == 4
}

test "a hole just inside the edge is whole, and too close" {
  report = report_on(plate + rectangle(20, 0.05, 40, 20), each(usual_limits, trimming))
  [part] = report.parts else panic("there should be one part")
  expect report.fates == List.filled(8, Fate.used(0)) and part.shape.holes.size == 1
  expect part.errors.map(error => (error.code, error.measured))
    == [(Code.hole_too_close, some(0.05))]
}

test "a loop that fills the plate's rectangle is a hole, if it doesn't follow all its sides" {
  inner = polygon([(0.05, 0.05), (99.95, 0.05), (99.95, 39.95), (89.95, 49.95), (0.05, 49.95)])
  report = report_on(plate + inner, each(usual_limits, trimming))
  [part] = report.parts else panic("there should be one part")
  expect report.duplicates == [] and report.trims == [] and report.errors == []
  expect part.shape.holes.size == 1 and part.cut_length() == 593.742
  expect part.errors.map(error => (error.code, error.measured))
    == [(Code.hole_too_close, some(0.05))]
}

test "a loop that crosses the plate loses a whole side to it, but nothing is trimmed" {
  report = report_on(plate + rectangle(99.95, 10, 120, 30), each(usual_limits, trimming))
  expect report.parts == [] and report.trims == []
  expect report.duplicates == [7] and report.fates[7] == Fate.duplicate(1)
  expect report.errors.map(error => (error.code, error.at)) == [
    (Code.open_end, at(99.95, 10)),
    (Code.open_end, at(99.95, 30)),
    (Code.crossing, at(100, 10)),
    (Code.crossing, at(100, 30)),
  ]
}

test "a loop that crosses the plate loses no stretch where their sides overlap" {
  report = report_on(plate + rectangle(99.95, 30, 120, 70), trimming)
  expect report.parts == [] and not report.has_repairs()
}

// The report on the drawing once it's been turned and shuffled.
fn turned_report(segments: [Segment], trim: Bool, seed: u64) -> Report {
  var rng = random.new(seed)
  angle = F64(rng.below(2)) * rng.float() * 6.3
  report_on(jumbled(turned(segments, angle), edit rng), Limits { ..usual_limits, trim })
}

// It's wide enough that rounding can't make two loops touch, and narrow enough to stay within the
// tolerance.
type Gap = Mm where 0.003 <= it <= 0.097
type Width = Mm where 0.15 <= it <= 60

// Two different loops, with sides that are a gap apart. The last five fill much the same rectangle.
type Pair =
  | beside
  | finely_beside
  | hole
  | tiny_hole
  | slot
  | halves
  | chamfered
  | slanted
  | notched
  | inscribed

fn Pair.loops(self, gap: Gap, width: Width) -> List<Segment> {
  (right, top) = (100 - gap, 50 - gap)
  match self {
    :beside => plate + rectangle(100 + gap, 0, 200, width)
    :finely_beside => circle(at(0, 0), 5, 200) + circle(at(10 + gap, 0), 5, 200)
    :hole => plate + rectangle(20, gap, 20 + width, 20)
    :tiny_hole => plate + rectangle(20, gap, 20.15, gap + 0.15)
    :slot => plate + rectangle(20, gap, 20 + width, top)
    :halves =>
      polygon([(0, 0), (100, 0), (0, 50)]) + polygon([(100, gap), (100, 50 + gap), (0, 50 + gap)])
    :chamfered => plate + polygon([(gap, gap), (right, gap), (right, top), (1, top), (gap, 49)])
    :slanted => plate + polygon([(gap, gap), (right, gap), (right, top), (gap, 49.85)])
    :notched =>
      plate + polygon([(gap, gap), (right, gap), (right, top), (50, gap + 0.01), (gap, top)])
    :inscribed => rectangle(-5 - gap, -5 - gap, 5 + gap, 5 + gap) + circle(at(0, 0), 5, 200)
  }
}

test "two closed loops that don't touch both stay whole" (
  pair: Pair,
  gap: Gap,
  width: Width,
  trim: Bool,
  seed: u64,
) {
  report = turned_report(pair.loops(gap, width), trim, seed)
  expect report.fates.all(fate => fate is :used(_)) and not report.has_repairs()
  expect report.parts.sum(part => 1 + part.shape.holes.size) == 2
  for part in report.parts {
    expect part.errors.map(error => error.code) == part.shape.holes.map(_ => Code.hole_too_close)
  }
}

// One loop, and a copy whose sides are each a gap inside its own. Their corners are farther apart.
type Twins = oblong | pointed | round

fn Twins.loops(self, gap: Gap) -> List<Segment> {
  match self {
    :oblong => plate + rectangle(gap, gap, 100 - gap, 50 - gap)
    :pointed => polygon([(0, 0), (120, 0), (0, 50)])
      + polygon([(gap, gap), (120 - gap * 5, gap), (gap, 50 - Mm.units(gap.units * 3 / 2))])
    :round => circle(at(0, 0), 20, 24) + circle(at(0, 0), 20 - gap, 24)
  }
}

test "a loop that's drawn again just inside itself is cut once" (
  twins: Twins,
  gap: Gap,
  trim: Bool,
  seed: u64,
) {
  report = turned_report(twins.loops(gap), trim, seed)
  expect report.parts.map(part => (part.is_good(), part.shape.holes.size)) == [(true, 0)]
  expect report.duplicates.size * 2 == report.fates.size
}

test "a sliver that lies all along a side is a doubled line" {
  sliver = polygon([(20, 0.02), (40, 0.02), (30, 0.05)])
  expect report_on(plate + sliver, each(usual_limits, trimming)).duplicates == [4, 5, 6]
}
