// Checks that a part's bends can be made. A flange is the metal on one side of a bend.
import ./bends { Bend, crosses }
import ./drawing { Edge }
import ./fault { Fault }
import ./geometry { Length, Line, Mm, Point }
import ./nearby { Nearby }
import ./shape { Shape }
import ./shop { Sheet }
import ./spacing { Cuts }

pub fn bend_faults(shape: Shape, bends: [Bend], sheet: Sheet, tolerance: Length) -> List<Fault> {
  cuts = Cuts(shape)
  edges = bends.map(bend => bend.as_edge())
  index = Nearby(edges.map(edge => edge.line().bounds()))
  hidden = crossings_in_holes(bends, tolerance)
  var faults = List<Fault>()
  for at, bend in bends {
    // A flange ends at a cut or at the next bend.
    reach = bend.line().bounds().grown(sheet.min_flange_width)
    neighbors = index.overlapping(reach).filter(other => other != at)
    borders = cuts.index.overlapping(reach)
        .filter(cut => bend.is_bordered_by(cuts.loop_of[cut]))
        .map(cut => cuts.edges[cut])
      + neighbors.map(other => edges[other])

    found = [
      crossing(
        edges[at],
        neighbors.filter(other => other < at).map(other => edges[other]),
        tolerance,
      ) else hidden.get(edges[at].segment),
      dead_end(bend, bends, tolerance),
      narrow_flange(bend, borders, sheet.min_flange_width, tolerance),
      cuts.crowding([edges[at]], sheet.min_hole_spacing, each => not bend.is_bordered_by(each)),
    ]
    faults.append(found.filter_map(fault => fault))
  }

  faults
}

fn crossing(bend: Edge, others: [Edge], tolerance: Length) -> Fault? {
  line = bend.line()
  other = try others.first_where(
    each => crosses(line, each.line(), tolerance) or crosses(each.line(), line, tolerance)
  )
  Fault {
    code: :bends_cross,
    at: line.meeting_point(other.line()),
    segments: [bend.segment, other.segment],
  }
}

// Folds that cross in a hole are no more possible than ones that cross on the metal. Each fault is
// listed under the bend that it names first.
fn crossings_in_holes(bends: [Bend], tolerance: Length) -> Map<Size, Fault> {
  // A bend with both ends on one hole is a tab, and doesn't pass through it.
  var arrivals = Map<Size, List<Edge>>()
  for bend in bends {
    if bend.anchors.0 == bend.anchors.1 { continue }
    edge = bend.as_edge()
    for (hole, arrival) in [(bend.anchors.0, edge.reversed()), (bend.anchors.1, edge)] {
      if hole != 0 { arrivals.get_or_insert(hole, []).push(arrival) }
    }
  }

  var faults = Map<Size, Fault>()
  for _, edges in arrivals {
    folds = folds_through(edges, tolerance)
    for at, fold in folds {
      if crossing(fold, folds[..at], tolerance) is some(fault) { faults[fold.segment] = fault }
    }
  }

  faults
}

// Takes the bends that lead into one hole, and joins each to the one that carries it on beyond.
fn folds_through(arrivals: [Edge], tolerance: Length) -> List<Edge> {
  arrivals.filter_map(edge => {
    line = edge.line()
    onward = try arrivals
      .filter(
        other => line.along(other.from) > line.squared_length()
          and are_in_line(line, other.line(), tolerance)
      )
      .min_by(other => line.along(other.to))

    // Each pair is found from both sides.
    if edge.segment < onward.segment { Edge { ..edge, to: onward.from } } else { none }
  })
}

// Metal only folds along a line that divides it. So the bends in one straight line have to leave
// each hole as often as they reach it.
fn dead_end(bend: Bend, bends: [Bend], tolerance: Length) -> Fault? {
  if bend.anchors.0 == bend.anchors.1 { return none }
  line = bend.line()
  anchors = bends.filter_map(other => if are_in_line(line, other.line(), tolerance) {
    other.anchors
  } else {
    none
  })

  for (hole, at) in [(bend.anchors.0, line.from), (bend.anchors.1, line.to)] {
    ends = anchors.count(each => each.0 == hole) + anchors.count(each => each.1 == hole)
    if hole != 0 and ends % 2 == 1 {
      return Fault { code: :bend_incomplete, at, segments: [bend.run[0].segment] }
    }
  }

  none
}

fn are_in_line(a: Line, b: Line, tolerance: Length) -> Bool {
  // Draw a line between the outermost ends, since carrying a short bend on would magnify its error.
  (first, last) = if a.along(b.from) <= a.along(b.to) { (b.from, b.to) } else { (b.to, b.from) }
  span = Line {
    from: if a.along(first) < 0 { first } else { a.from },
    to: if a.along(last) > a.squared_length() { last } else { a.to },
  }

  span.is_near(first, tolerance)
    and span.is_near(last, tolerance)
    and span.is_near(a.from, tolerance)
    and span.is_near(a.to, tolerance)
}

fn narrow_flange(bend: Bend, borders: [Edge], limit: Length, tolerance: Length) -> Fault? {
  line = bend.line()

  // A mitered or rounded corner narrows to nothing at the end of its bend, so each end is left out.
  // The margin lets a 45 degree miter pass, but the middle half is always measured.
  whole = line.squared_length()
  margin = min((limit + tolerance * 2).units * whole.isqrt(), whole / 4)

  var worst: Fault? = none, narrowest: Mm = limit
  for border in borders {
    (width, at) = width_to(line, border.line(), margin, whole - margin) else continue
    if width >= narrowest { continue }
    narrowest = width
    worst = Fault {
      code: :flange_too_narrow,
      at,
      segments: [bend.run[0].segment, border.segment],
      measured: width,
      limit,
    }
  }

  worst
}

// The least distance from the bend to the border, at right angles to the bend, and the border's
// point there. It covers the stretch from `low` to `high`, which are in the units of `Line.along`.
fn width_to(bend: Line, border: Line, low: Int, high: Int) -> (Mm, Point)? {
  side = if bend.along(border.from) <= bend.along(border.to) { border } else { border.reversed() }
  (start, end) = (bend.along(side.from), bend.along(side.to))
  if end < low or start > high { return none }

  // The stretch of the side that's measured, in parts of `whole`.
  (first, last, whole) = if start == end {
    (0, 1, 1)
  } else {
    (max(low, start) - start, min(high, end) - start, end - start)
  }

  // Divide last, so that these are rounded toward the bend and a flange never seems wider than it
  // is.
  (offset, rise) =
    (i128(bend.across(side.from)), i128(bend.across(side.to) - bend.across(side.from)))
  (at_first, at_last) =
    (Int((offset * whole + rise * first) / whole), Int((offset * whole + rise * last) / whole))
  if at_first.sign() * at_last.sign() < 0 {
    return (0, side.point_at(bend.across(side.from).abs(), Int(rise).abs()))
  }

  (across, part) = if at_first.abs() <= at_last.abs() { (at_first, first) } else { (at_last, last) }
  width = Int(i128(across) * across / bend.squared_length()).isqrt()
  (Mm.units(width), side.point_at(part, whole))
}
