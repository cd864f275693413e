// The strip along both sides of a bend that has to be free of edges. Only the audit uses this, and
// it works another way than flanges.stet, so that one slip can't fool both.
part proofs/strip

import ./geometry { Bounds, Length, Line, Point, Reach, root }
import ./plane { Gauge, Spots, blend, square, squared_gap, x_at, y_at }

// In the units of `Line.along` and `Line.across`, it goes up to `reach` on each side, which isn't
// included. It's two shapes that overlap: a rectangle over the bend's middle half, and a hexagon
// whose tips are `skip` from the bend's ends.
pub type Strip {
  pub readonly bend: Line,
  pub readonly width: Length,
  pub readonly margin: Reach,
  skip: Int,
  reach: Int,
}
  claim @bend.squared_length() > 0
  claim @skip >= 0 and square(@skip) <= square(@margin.units) * @bend.squared_length()
  claim @reach >= 0 and square(@reach) >= square(@width.units) * @bend.squared_length()

// There's none for a bend with no length.
pub fn Strip.along(bend: Line, width: Length, margin: Reach) -> Strip? {
  claim if result is some(strip) {
    strip.bend == bend and strip.width == width and strip.margin == margin
  }

  whole = bend.squared_length()
  if whole <= 0 { return none }
  skip = root(i128(margin.units * margin.units) * whole)
  least = i128(width.units * width.units) * whole
  reach = if least <= 0 { 0 } else { root(least - 1) + 1 }
  Strip { bend, width, margin, skip, reach }
}

pub fn Strip.is_free_of(self, border: Line) -> Bool {
  claim if result {
    plane.leaves_width(@bend, border, @width.units, @margin.units)
  }

  proof missing_the_strip_leaves_the_width(self, border)
  if not @bend.bounds().grown(@width).overlaps(border.bounds()) { return true }
  @is_missed_by(@offset(border.from), @offset(border.to))
}

// Tests all the lines but one. There may be thousands for each bend, so the caller works out their
// rectangles once.
pub fn Strip.is_free_of_others(self, lines: [Line], areas: [Bounds], skipped: Size) -> Bool {
  proved require areas.size == lines.size and every at, line in lines { areas[at] == line.bounds() }
  claim if result {
    every at, line in lines {
      at == skipped or plane.leaves_width(@bend, line, @width.units, @margin.units)
    }
  }

  around = @bend.bounds().grown(@width)
  for at, area in areas {
    proof missing_the_strip_leaves_the_width(self, lines[at])
    if around.overlaps(area) and at != skipped and not @is_free_of(lines[at]) { return false }
  }

  true
}

// `along` is four times `Line.along`, so that the ends of the middle half are whole numbers.
data Offset { along: Int, across: Int }

fn Strip.offset(self, point: Point) -> Offset {
  Offset { along: 4 * @bend.along(point), across: @bend.across(point) }
}

fn Strip.is_missed_by(self, a: Offset, b: Offset) -> Bool {
  @reach == 0
    or min(a.across, b.across) >= @reach
    or max(a.across, b.across) <= -@reach
    or (@rectangle_is_missed_by(a, b) and @hexagon_is_missed_by(a, b))
}

// A line misses the rectangle if it's wholly beyond one end, or the rectangle is wholly to one side
// of it.
fn Strip.rectangle_is_missed_by(self, a: Offset, b: Offset) -> Bool {
  (low, high) = (@bend.squared_length(), 3 * @bend.squared_length())
  (start, end) = if a.along <= b.along { (a, b) } else { (b, a) }
  if end.along < low or start.along > high { return true }

  // How far across the line would be at each end of the rectangle, times `run`.
  (run, rise) = (i128(end.along) - start.along, i128(end.across) - start.across)
  at_low = run * start.across + rise * (low - start.along)
  at_high = run * start.across + rise * (high - start.along)
  run > 0 and (min(at_low, at_high) >= run * @reach or max(at_low, at_high) <= -run * @reach)
}

// A line misses the hexagon if it's out past one side by the time that it's in past another.
fn Strip.hexagon_is_missed_by(self, a: Offset, b: Offset) -> Bool {
  (from, to) = (@depths(a), @depths(b))
  any i in 0..6 {
    any j in 0..6 { leaves_before_entering(from[i], to[i], from[j], to[j]) }
  }
}

// How far a point is inside each side of the hexagon. The tapers widen by 1 for every 2 along.
fn Strip.depths(self, at: Offset) -> [Int; 6] {
  (after_tip, before_tip) =
    (at.along - 4 * @skip, 4 * @bend.squared_length() - 4 * @skip - at.along)
  [
    @reach - at.across,
    @reach + at.across,
    after_tip - 8 * at.across,
    after_tip + 8 * at.across,
    before_tip - 8 * at.across,
    before_tip + 8 * at.across,
  ]
}

// Takes the depths of a line's two ends inside one side, and then inside another.
fn leaves_before_entering(from: Int, to: Int, other_from: Int, other_to: Int) -> Bool {
  to <= 0 and other_from <= 0 and i128(from) * other_to <= i128(to) * other_from
}
