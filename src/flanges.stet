// Checks that each of a part's bends has room for its flanges. A flange is the metal on one side of
// a bend.
import ./bends { Bend }
import ./drawing { Chain, Edge }
import ./fault { Fault }
import ./folds { Folding }
import ./geometry { Length, Line, Mm, Point, root }
import ./nearby { Nearby }
import ./shape { Shape, bounds_of }
import ./shop { Sheet }
import ./spacing { Cuts }

// Each bend's errors are listed together, with those of its fold first.
pub fn bend_faults(shape: Shape, bends: [Bend], sheet: Sheet, tolerance: Length) -> List<Fault> {
  cuts = Cuts(shape)
  holes = Nearby(shape.holes.map(hole => bounds_of(hole)))
  edges = bends.map(bend => bend.as_edge())
  index = Nearby(edges.map(edge => edge.line().bounds()))
  folding = Folding(bends, tolerance)

  var faults = List<Fault>()
  for at, bend in bends {
    // A flange ends at the cuts around it, at a long window or at the next bend.
    reach = bend.line().bounds().grown(sheet.min_flange_width)
    neighbors = index.overlapping(reach).filter(other => other != at)
    windows = holes.overlapping(reach).filter(hole => is_alongside(shape.holes[hole], bend.line()))
    borders = cuts.index.overlapping(reach)
        .filter(cut => bend.is_bordered_by(cuts.loop_of[cut]))
        .map(cut => cuts.edges[cut])
      + windows.flat_map(hole => copy shape.holes[hole])
      + neighbors.map(other => edges[other])

    found = [
      folding.crossing(at, neighbors),
      folding.flaw(at),
      narrow_flange(bend, borders, sheet.min_flange_width, tolerance),
      cuts.crowding([edges[at]], sheet.min_hole_spacing, each => not bend.is_bordered_by(each)),
    ]
    faults.append(found.filter_map(fault => fault))
  }

  faults
}

// Whether the hole lies alongside more than half of the bend, and so leaves little else to grip.
fn is_alongside(hole: Chain, bend: Line) -> Bool {
  whole = bend.squared_length()
  var first = whole, last = 0
  for edge in hole {
    place = bend.along(edge.from).clamp(0, whole)
    first = min(first, place)
    last = max(last, place)
  }

  2 * (last - first) > whole
}

fn narrow_flange(bend: Bend, borders: [Edge], limit: Length, tolerance: Length) -> Fault? {
  demand = Demand(bend.line(), limit, tolerance)
  var worst: (Edge, Shortfall)? = none, most = 0
  for border in borders {
    found = demand.shortfall_over(most, border.line()) else continue
    most = found.amount
    worst = (border, found)
  }

  (border, shortfall) = try worst
  (width, at) = demand.measure(border.line(), shortfall)
  Fault {
    code: :flange_too_narrow,
    at,
    segments: [bend.run[0].segment, border.segment],
    measured: width,
    limit,
  }
}

// The width that a bend asks of its flanges. That's `limit` over its middle half. A mitered or
// rounded corner narrows to nothing, so in each end quarter it's nothing as far as `margin`, and
// then grows by 1 for every 2 along. Both are in the units of `Line.along` and `Line.across`.
data Demand { bend: Line, limit: Int, margin: Int }

fn Demand.new(bend: Line, limit: Length, tolerance: Length) -> Demand {
  // A slanted bend's length is seldom a whole number, so these are rounded to ask for more.
  whole = bend.squared_length()
  squared_limit = i128(limit.units.pow(2)) * whole
  Demand {
    bend,
    limit: if squared_limit == 0 { 0 } else { root(squared_limit - 1) + 1 },
    margin: root(i128((3 * tolerance.units).pow(2)) * whole),
  }
}

// Twice the width that's asked at a place along the bend. Both are multiplied by `scale`.
fn Demand.twice_asked(self, along: i128, scale: i128) -> i128 {
  whole = scale * @bend.squared_length()
  (from_end, most) = (min(along, whole - along), scale * 2 * @limit)
  if 4 * from_end >= whole { most } else { (from_end - scale * @margin).clamp(0, most) }
}

// `amount` is twice what's lacking, in the units of `Line.across`. The place is `part / parts` of
// the way along the border.
data Shortfall { amount: Int, part: Int, parts: Int }

// Where the border falls furthest short of what's asked, if that's by more than `amount`.
fn Demand.shortfall_over(self, amount: Int, border: Line) -> Shortfall? {
  whole = @bend.squared_length()
  (start, end) = (@bend.along(border.from), @bend.along(border.to))
  (first, last) = (@bend.across(border.from), @bend.across(border.to))

  // There may be thousands of borders for each bend, and most are too far off to matter.
  nearest = max(max(min(first, last), -max(first, last)), 0)
  if 2 * (@limit - nearest) <= amount or max(start, end) < 0 or min(start, end) > whole {
    return none
  }

  // It can only be at an end of the border, on the bend, or where the demand levels off or jumps.
  full = @margin + 2 * @limit
  places = [
    (0, 1),
    (1, 1),
    way_to(0, first, last),
    way_to(full, start, end),
    way_to(whole - full, start, end),
    way_to(whole, 4 * start, 4 * end),
    way_to(3 * whole, 4 * start, 4 * end),
  ]

  var worst: Shortfall? = none, most = amount
  for (part, parts) in places {
    if parts == 0 or not (0 <= part <= parts) { continue }

    // Divide last, so that the comparison is exact.
    scale = i128(parts)
    across = (scale * first + i128(last - first) * part).abs()
    lack = @twice_asked(scale * start + i128(end - start) * part, scale) - 2 * across
    if lack <= scale * most { continue }
    most = Int((lack + scale - 1) / scale)
    worst = Shortfall { amount: most, part, parts }
  }

  worst
}

// The flange's width there, rounded down, and the border's point.
fn Demand.measure(self, border: Line, shortfall: Shortfall) -> (Mm, Point) {
  Shortfall { part, parts, .. } = shortfall
  (first, last) = (i128(@bend.across(border.from)), i128(@bend.across(border.to)))
  across = (first * parts + (last - first) * part) / parts
  (Mm.units(Int(across * across / @bend.squared_length()).isqrt()), border.point_at(part, parts))
}

// How much of the way from one value to another the goal is, as a numerator and a denominator.
fn way_to(goal: Int, from: Int, to: Int) -> (Int, Int) {
  if from <= to { (goal - from, to - from) } else { (from - goal, from - to) }
}
