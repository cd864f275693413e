// Points and straight lines. Lengths are millimeters with three places, so every test here is exact
// arithmetic on whole micrometers. The claims say what each test means, in the words of plane.stet.
part proofs/clearance, proofs/nearest, proofs/rays, proofs/touching

import json { Json }
import ./plane { Spot, Spots, blend, square, squared_gap, squared_reach, x_at, y_at }

pub type Mm = Decimal(3)
pub type Coordinate = Mm where -100_000 <= it <= 100_000
pub type Length = Mm where 0 <= it <= 100_000

// A distance to test for, which may be made of several lengths.
pub type Reach = Mm where 0 <= it <= 300_000

// The square root, rounded down.
pub fn root(value: i128) -> Int {
  require 0 <= value < 1 << 120
  claim result >= 0 and square(result) <= value < square(result + 1)

  var low = 0, high = 1 << 60
  while high - low > 1 {
    middle = (low + high) / 2
    if i128(middle) * middle <= value { low = middle } else { high = middle }
  }

  low
}

pub data Point { x: Coordinate, y: Coordinate }
pub Point is Json

// In square micrometers.
pub fn Point.squared_distance(self, other: Point) -> Int {
  (dx, dy) = (other.x.units - @x.units, other.y.units - @y.units)
  dx * dx + dy * dy
}

pub fn Point.is_near(self, other: Point, reach: Length) -> Bool {
  claim result
    == ((other.x.units - @x.units).power(2) + (other.y.units - @y.units).power(2)
      <= reach.units.power(2))

  @squared_distance(other) <= reach.units * reach.units
}

// A rectangle that includes its border, in micrometers.
pub data Bounds { left: Int, bottom: Int, right: Int, top: Int }

pub fn Point.bounds(self) -> Bounds {
  Bounds { left: @x.units, bottom: @y.units, right: @x.units, top: @y.units }
}

pub fn Bounds.joined(self, other: Bounds) -> Bounds {
  Bounds {
    left: min(@left, other.left),
    bottom: min(@bottom, other.bottom),
    right: max(@right, other.right),
    top: max(@top, other.top),
  }
}

pub fn Bounds.grown(self, margin: Reach) -> Bounds {
  step = margin.units
  Bounds { left: @left - step, bottom: @bottom - step, right: @right + step, top: @top + step }
}

pub fn Bounds.overlaps(self, other: Bounds) -> Bool {
  @left <= other.right and other.left <= @right and @bottom <= other.top and other.bottom <= @top
}

// There's more than `gap` between the rectangles, along one axis or the other.
pub spec fn Bounds.is_beyond(self, other: Bounds, gap: Int) -> Bool {
  max(other.left - @right, @left - other.right) > gap
    or max(other.bottom - @top, @bottom - other.top) > gap
}

pub fn Bounds.contains(self, other: Bounds) -> Bool {
  @left <= other.left and other.right <= @right and @bottom <= other.bottom and other.top <= @top
}

pub data Line { from: Point, to: Point }

pub fn Line.bounds(self) -> Bounds { @from.bounds().joined(@to.bounds()) }

pub fn Line.reversed(self) -> Line { Line { from: @to, to: @from } }

pub fn Line.squared_length(self) -> Int { @from.squared_distance(@to) }

// How far the point is to the left of the line, times the line's length.
pub fn Line.across(self, point: Point) -> Int {
  (dx, dy) = (@to.x.units - @from.x.units, @to.y.units - @from.y.units)
  dx * (point.y.units - @from.y.units) - dy * (point.x.units - @from.x.units)
}

// The most that `across` gives for a point that's no farther than this to one side.
pub fn Line.across_for(self, distance: Length) -> Int {
  root(i128(distance.units * distance.units) * @squared_length())
}

// How far the point is along the line from its start, times the line's length.
pub fn Line.along(self, point: Point) -> Int {
  (dx, dy) = (@to.x.units - @from.x.units, @to.y.units - @from.y.units)
  dx * (point.x.units - @from.x.units) + dy * (point.y.units - @from.y.units)
}

fn Line.has_on_one_side(self, other: Line) -> Bool {
  (first, second) = (@across(other.from), @across(other.to))
  (first > 0 and second > 0) or (first < 0 and second < 0)
}

// Whether the two lines have any point in common.
pub fn Line.touches(self, other: Line) -> Bool {
  claim result != plane.never_meet(self, other)

  proof no_crossing_is_made_up(self, other)
  proof no_crossing_is_missed(self, other)
  @bounds().overlaps(other.bounds())
    and not @has_on_one_side(other)
    and not other.has_on_one_side(self)
}

// Whether the next line starts where this one ends, and doesn't run back over it.
pub fn Line.leads_into(self, next: Line) -> Bool {
  claim if result { plane.join_end_to_start(self, next) }

  proof no_overlap_is_missed(self, next)
  @to == next.from and (@across(next.to) != 0 or next.along(@from) < 0)
}

// Whether a ray that goes right from the point crosses the line. A line's top end doesn't count, so
// a ray that goes through a corner crosses one of its two lines.
pub fn Line.is_right_of(self, point: Point) -> Bool {
  claim result == plane.ray_meets(point, self)

  proof side_decides_the_ray(self, point)
  (@from.y <= point.y < @to.y and @across(point) > 0)
    or (@to.y <= point.y < @from.y and @across(point) < 0)
}

// The square of the distance to the point, as a numerator and a denominator.
fn Line.squared_distance(self, point: Point) -> (i128, Int) {
  along = @along(point)
  if along <= 0 { return (@from.squared_distance(point), 1) }
  if along >= @squared_length() { return (@to.squared_distance(point), 1) }
  across = i128(@across(point))
  (across * across, @squared_length())
}

pub fn Line.is_near(self, point: Point, reach: Reach) -> Bool {
  claim result == plane.passes_within(self, point, reach.units)

  proof distance_decides(self, point, reach.units)
  (numerator, denominator) = @squared_distance(point)
  numerator <= i128(reach.units * reach.units) * denominator
}

pub fn Line.keeps_from(self, point: Point, gap: Reach) -> Bool {
  claim result == plane.stays_from(self, point, gap.units)

  proof distance_decides(self, point, gap.units)
  (numerator, denominator) = @squared_distance(point)
  numerator >= i128(gap.units * gap.units) * denominator
}

// Whether the lines are at least `gap` apart. Lines that don't touch are nearest at an end of one.
pub fn Line.is_clear_of(self, other: Line, gap: Reach) -> Bool {
  claim result == (plane.never_meet(self, other) and plane.stay_apart(self, other, gap.units))

  proof distant_bounds_are_apart(self, other, @bounds(), other.bounds(), gap)
  proof ends_decide_the_gap(self, other, gap)
  not @bounds().grown(gap).overlaps(other.bounds())
    or (not @touches(other)
      and @keeps_from(other.from, gap)
      and @keeps_from(other.to, gap)
      and other.keeps_from(@from, gap)
      and other.keeps_from(@to, gap))
}

// This is rounded down, so it's less than a limit exactly when the true distance is.
pub fn Line.distance(self, point: Point) -> Mm {
  (numerator, denominator) = @squared_distance(point)
  Mm.units(Int(numerator / denominator).isqrt())
}

// The point that's `part / whole` of the way along the line, to within a micrometer.
pub fn Line.point_at(self, part: Int, whole: Int) -> Point {
  require 0 <= part <= whole and whole > 0

  dx = i128(@to.x.units - @from.x.units) * part / whole
  dy = i128(@to.y.units - @from.y.units) * part / whole
  Point { x: @from.x + Mm.units(Int(dx)), y: @from.y + Mm.units(Int(dy)) }
}

// The point of the line for which `Line.along` gives this, to the nearest micrometer.
pub fn Line.point_along(self, along: Int) -> Point {
  require 0 <= along <= @squared_length() and @from != @to

  share = F64(along) / F64(@squared_length())
  Point {
    x: @from.x + share_of(@to.x - @from.x, share),
    y: @from.y + share_of(@to.y - @from.y, share),
  }
}

fn share_of(length: Mm, share: F64) -> Mm {
  Mm.units((F64(length.units) * share).round().to_int() else panic("a share is from 0 to 1"))
}

pub fn Line.middle(self) -> Point { @point_at(1, 2) }

// A point that two touching lines have in common, to within a micrometer.
pub fn Line.meeting_point(self, other: Line) -> Point {
  require @touches(other)

  (before, after) = (other.across(@from).abs(), other.across(@to).abs())
  if before + after > 0 { return @point_at(before, before + after) }

  // They lie along each other.
  if @is_near(other.from, 0) {
    other.from
  } else if @is_near(other.to, 0) {
    other.to
  } else {
    @from
  }
}

// The distance between two lines, and the point of one of them where they're that close.
pub fn Line.closest_approach(self, other: Line) -> (Mm, Point) {
  if @touches(other) { return (0, @meeting_point(other)) }
  ends = [
    (other.distance(@from), @from),
    (other.distance(@to), @to),
    (@distance(other.from), other.from),
    (@distance(other.to), other.to),
  ]
  ends.min_by(((distance, _)) => distance) else panic("there are four ends")
}
