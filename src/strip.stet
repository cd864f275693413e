// The strip along both sides of a bend that has to be free of edges. Only the audit uses this, and
// it works another way than flanges.stet, so that one slip can't fool both.
part proofs/strip

import ./geometry { Bounds, Length, Line, Point, Reach }
import ./plane { Spots, blend, square, squared_gap, x_at, y_at }

// In the units of `Line.along` and `Line.across`, it runs from `skip` after the bend's start to
// `skip` before its end, and up to `reach` on each side, which isn't included.
pub type Strip {
  pub readonly bend: Line,
  pub readonly width: Length,
  pub readonly margin: Reach,
  skip: Int,
  reach: Int,
}
  claim @bend.squared_length() > 0
  claim 0 <= 4 * @skip <= @bend.squared_length()
  claim square(@skip) <= square(@margin.units) * @bend.squared_length()
  claim @reach >= 0 and square(@reach) >= square(@width.units) * @bend.squared_length()

// There's none for a bend with no length.
pub fn Strip.along(bend: Line, width: Length, margin: Reach) -> Strip? {
  claim if result is some(strip) {
    strip.bend == bend and strip.width == width and strip.margin == margin
  }

  whole = bend.squared_length()
  if whole <= 0 { return none }
  skip = min(root(i128(margin.units * margin.units) * whole), whole / 4)
  least = i128(width.units * width.units) * whole
  reach = if least <= 0 { 0 } else { root(least - 1) + 1 }
  Strip { bend, width, margin, skip, reach }
}

// The square root, rounded down.
fn root(value: i128) -> Int {
  require 0 <= value < 1 << 120
  claim result >= 0 and square(result) <= value < square(result + 1)

  var low = 0, high = 1 << 60
  while high - low > 1 {
    middle = (low + high) / 2
    if i128(middle) * middle <= value { low = middle } else { high = middle }
  }

  low
}

pub fn Strip.is_free_of(self, border: Line) -> Bool {
  claim if result {
    plane.leaves_width(@bend, border, @width.units, @margin.units)
  }

  proof missing_the_strip_leaves_the_width(self, border)
  if not @bend.bounds().grown(@width).overlaps(border.bounds()) { return true }
  @is_missed_by(@offset(border.from), @offset(border.to))
}

// Tests all the lines but one. There may be thousands for each bend, so the caller works out their
// rectangles once.
pub fn Strip.is_free_of_others(self, lines: [Line], areas: [Bounds], skipped: Size) -> Bool {
  proved require areas.size == lines.size and every at, line in lines { areas[at] == line.bounds() }
  claim if result {
    every at, line in lines {
      at == skipped or plane.leaves_width(@bend, line, @width.units, @margin.units)
    }
  }

  around = @bend.bounds().grown(@width)
  for at, area in areas {
    proof missing_the_strip_leaves_the_width(self, lines[at])
    if around.overlaps(area) and at != skipped and not @is_free_of(lines[at]) { return false }
  }

  true
}

data Offset { along: Int, across: Int }

fn Strip.offset(self, point: Point) -> Offset {
  Offset { along: @bend.along(point), across: @bend.across(point) }
}

// A line misses a rectangle if it's wholly beyond one side, or the rectangle is wholly to one side
// of it.
fn Strip.is_missed_by(self, a: Offset, b: Offset) -> Bool {
  (low, high) = (@skip, @bend.squared_length() - @skip)
  (start, end) = if a.along <= b.along { (a, b) } else { (b, a) }
  if @reach == 0 or end.along < low or start.along > high { return true }
  if min(a.across, b.across) >= @reach or max(a.across, b.across) <= -@reach { return true }

  // How far across the line would be at each end of the strip, times `run`.
  (run, rise) = (i128(end.along) - start.along, i128(end.across) - start.across)
  at_low = run * start.across + rise * (low - start.along)
  at_high = run * start.across + rise * (high - start.along)
  run > 0 and (min(at_low, at_high) >= run * @reach or max(at_low, at_high) <= -run * @reach)
}
