// What the words in the shop's rules mean, in terms of the points that lines are made of. Nothing
// here runs, and none of it calls the geometry that it's used to judge. Lengths are in micrometers.
import ./drawing { Edge }
import ./geometry { Line, Point }

// The point that's `s / n` of the way along a line.
pub spec data Spot { s: Int, n: Int }

// Two points: `s / n` of the way along one line, and `t / n` of the way along another.
pub spec data Spots { s: Int, t: Int, n: Int }

pub spec fn Spot.is_on_line(self) -> Bool { @n > 0 and 0 <= @s <= @n }

pub spec fn Spots.are_on_lines(self) -> Bool { @n > 0 and 0 <= @s <= @n and 0 <= @t <= @n }

// The value that's `part / whole` of the way from one to another, times `whole`.
pub spec fn blend(from: Int, to: Int, part: Int, whole: Int) -> Int {
  (whole - part) * from + part * to
}

// The coordinates of the point that's `s / n` of the way along the line, times `n`.
pub spec fn x_at(line: Line, s: Int, n: Int) -> Int {
  blend(line.from.x.units, line.to.x.units, s, n)
}

pub spec fn y_at(line: Line, s: Int, n: Int) -> Int {
  blend(line.from.y.units, line.to.y.units, s, n)
}

pub spec fn square(value: Int) -> Int { value * value }

// The square of the distance from a point of the line to another point, times the square of `n`.
pub spec fn squared_reach(line: Line, at: Spot, point: Point) -> Int {
  square(x_at(line, at.s, at.n) - point.x.units * at.n)
    + square(y_at(line, at.s, at.n) - point.y.units * at.n)
}

// Some point of the line is no farther than `reach` from this one.
pub spec fn passes_within(line: Line, point: Point, reach: Int) -> Bool {
  any at: Spot {
    at.is_on_line() and squared_reach(line, at, point) <= square(reach * at.n)
  }
}

// Some point of the line was written no farther than `reach` from this one. If the line was
// rounded, that may have been up to half a micrometer farther off on each axis, so lengths here are
// doubled.
pub spec fn was_written_within(line: Line, point: Point, reach: Int, is_rounded: Bool) -> Bool {
  any at: Spot {
    at.is_on_line() and is_written_within(line, at, point, reach, is_rounded)
  }
}

pub spec fn is_written_within(
  line: Line,
  at: Spot,
  point: Point,
  reach: Int,
  is_rounded: Bool,
) -> Bool {
  half = if is_rounded { at.n } else { 0 }
  square(2 * (x_at(line, at.s, at.n) - point.x.units * at.n).abs() + half)
      + square(2 * (y_at(line, at.s, at.n) - point.y.units * at.n).abs() + half)
    <= square(2 * reach * at.n)
}

// No point of the line is nearer than `gap` to this one.
pub spec fn stays_from(line: Line, point: Point, gap: Int) -> Bool {
  every at: Spot {
    if at.is_on_line() { squared_reach(line, at, point) >= square(gap * at.n) }
  }
}

pub spec fn meet_at(a: Line, b: Line, at: Spots) -> Bool {
  at.are_on_lines()
    and x_at(a, at.s, at.n) == x_at(b, at.t, at.n)
    and y_at(a, at.s, at.n) == y_at(b, at.t, at.n)
}

pub spec fn never_meet(a: Line, b: Line) -> Bool {
  every at: Spots { not meet_at(a, b, at) }
}

// The second line starts where the first ends, and they have no other point in common.
pub spec fn join_end_to_start(a: Line, b: Line) -> Bool {
  a.to == b.from and every at: Spots {
    if meet_at(a, b, at) { at.s == at.n and at.t == 0 }
  }
}

// The square of the distance between a point of each line, times the square of `n`.
pub spec fn squared_gap(a: Line, b: Line, at: Spots) -> Int {
  square(x_at(a, at.s, at.n) - x_at(b, at.t, at.n))
    + square(y_at(a, at.s, at.n) - y_at(b, at.t, at.n))
}

// No point of one line is nearer than `gap` to any point of the other.
pub spec fn stay_apart(a: Line, b: Line, gap: Int) -> Bool {
  every at: Spots {
    if at.are_on_lines() { squared_gap(a, b, at) >= square(gap * at.n) }
  }
}

// A ray that goes right from the point meets the line, other than at the line's top.
pub spec fn ray_meets(point: Point, line: Line) -> Bool {
  point.y < max(line.from.y, line.to.y) and any at: Spot {
    at.is_on_line()
      and y_at(line, at.s, at.n) == point.y.units * at.n
      and x_at(line, at.s, at.n) > point.x.units * at.n
  }
}

// Each edge starts where the one before it ends, and the first starts where the last ends.
pub spec fn is_closed(edges: [Edge]) -> Bool {
  edges.size > 0
    and edges[edges.size - 1].to == edges[0].from
    and every i in 1..edges.size { edges[i - 1].to == edges[i].from }
}

// A ray from the point crosses the loop an odd number of times. proofs/inside.stet shows that this
// is false far from a closed loop, and can only change on a path that meets the loop.
pub spec fn is_inside(point: Point, edges: [Edge]) -> Bool {
  edges.count(edge => ray_meets(point, edge.line())) % 2 == 1
}

pub spec fn squared_length(line: Line) -> Int {
  square(line.to.x.units - line.from.x.units) + square(line.to.y.units - line.from.y.units)
}

// How far the point is from the line's start, in the line's direction, times the line's length.
pub spec fn progress(line: Line, point: Point) -> Int {
  (point.x.units - line.from.x.units) * (line.to.x.units - line.from.x.units)
    + (point.y.units - line.from.y.units) * (line.to.y.units - line.from.y.units)
}

// More than half of the bend lies between the two points, in the bend's direction.
pub spec fn span_most_of(bend: Line, first: Point, last: Point) -> Bool {
  whole = squared_length(bend)
  2 * (min(progress(bend, last), whole) - max(progress(bend, first), 0)) > whole
}

// This is zero if the way from the bend's point to the border's is at right angles to the bend.
pub spec fn skew(bend: Line, border: Line, at: Spots) -> Int {
  (x_at(border, at.t, at.n) - x_at(bend, at.s, at.n)) * (bend.to.x.units - bend.from.x.units)
    + (y_at(border, at.t, at.n) - y_at(bend, at.s, at.n)) * (bend.to.y.units - bend.from.y.units)
}

// A width to try between a bend's point and a border's, times their `n`. As `n` may be as large as
// we like, no width is too fine to try.
pub spec data Gauge { at: Spots, width: Int }

// The middle half of a bend asks for the whole limit. Elsewhere a width is asked for once the point
// is twice that width, and the margin, from both ends.
pub spec fn is_asked(bend: Line, gauge: Gauge, limit: Int, margin: Int) -> Bool {
  Gauge { at, width } = gauge
  from_end = min(at.s, at.n - at.s)
  0 <= width <= limit * at.n
    and (4 * from_end >= at.n
      or square(from_end) * squared_length(bend) >= square(margin * at.n + 2 * width))
}

// At right angles to each point of the bend, the border is at least as far off as is asked there.
pub spec fn leaves_width(bend: Line, border: Line, limit: Int, margin: Int) -> Bool {
  every gauge: Gauge {
    if gauge.at.are_on_lines()
        and skew(bend, border, gauge.at) == 0
        and is_asked(bend, gauge, limit, margin) {
      squared_gap(bend, border, gauge.at) >= square(gauge.width)
    }
  }
}
