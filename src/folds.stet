// Joins a part's bends into folds. A fold is all the bends that carry on from one another through
// holes. The audit takes these as suggestions, and tests each of them.
import ./bends { Bend }
import ./geometry { Length, Line, Mm, Point }
import ./report { Leg }

// `start` is which of `Shape.loops` the first leg starts on.
pub data Fold { start: Size, legs: List<Leg> } where legs.size > 0

// Each bend is in one fold, which may be crooked, stop at a hole or go round in a ring.
pub fn find_folds(bends: [Bend], tolerance: Length) -> List<Fold> {
  // There's a leg toward each end of each bend, so that `end ^ 1` is the way back.
  var legs = List<Leg>()
  for at, bend in bends {
    legs.push(Leg { bend: at, line: bend.line(), reaches: bend.anchors.1 })
    legs.push(Leg { bend: at, line: bend.line().reversed(), reaches: bend.anchors.0 })
  }

  partners = pair_up(legs, tolerance)

  // A fold is followed from an end that has no partner, if there is one.
  firsts = List.filled_by(legs.size, end => end).sorted_by(end => partners[end ^ 1] is not none)
  var folds = List<Fold>(), is_taken = List.filled(bends.size, false)
  for first in firsts {
    var row = List<Leg>(), end = first
    while not is_taken[legs[end].bend] {
      is_taken[legs[end].bend] = true
      row.push(legs[end])
      end = (partners[end] else break) ^ 1
    }

    if row.size > 0 {
      folds.push(Fold { start: legs[first ^ 1].reaches, legs: row })
    }
  }

  folds
}

// For each leg that leads into a hole, another that leads into it in line. Beyond a long slot that
// may be true of a neighboring fold's too, so the straightest is taken.
fn pair_up(legs: [Leg], tolerance: Length) -> List<Size?> {
  // A bend with both ends on one hole is a tab, and doesn't pass through it.
  var arrivals = Map<Size, List<Size>>()
  for end, leg in legs {
    if leg.reaches != 0 and leg.reaches != legs[end ^ 1].reaches {
      arrivals.get_or_insert(leg.reaches, []).push(end)
    }
  }

  var partners = List<Size?>.filled(legs.size, none)
  for _, ends in arrivals {
    for at, end in ends {
      if partners[end] is not none { continue }
      line = legs[end].line
      in_line = ends[at + 1..].filter(
        other => partners[other] is none and are_in_line(line, legs[other].line, tolerance)
      )
      partner = in_line.min_by(other => {
        onward = legs[other].line
        (kink(line, onward), line.to.squared_distance(onward.to))
      }) else continue

      partners[end] = partner
      partners[partner] = end
    }
  }

  partners
}

// The line between a fold's two outer ends, if it's anywhere near straight.
pub fn outer_line(legs: [Leg]) -> Line {
  require legs.size > 0

  from = end_farthest_from(legs[0].line.to, legs)
  Line { from, to: end_farthest_from(from, legs) }
}

fn end_farthest_from(point: Point, legs: [Leg]) -> Point {
  legs.flat_map(leg => [leg.line.from, leg.line.to]).max_by(end => end.squared_distance(point))
    else panic("a fold has a leg")
}

// Metal only folds along a straight line that divides it. If this fold isn't one, returns the end
// where it stops short or strays farthest, with the position of that end's bend.
pub fn Fold.flaw(self, tolerance: Length) -> (Size, Point)? {
  (first, last) = (@legs[0], @legs[@legs.size - 1])
  if last.reaches != @start {
    return if last.reaches != 0 { (last.bend, last.line.to) } else { (first.bend, first.line.from) }
  }

  span = outer_line(@legs)
  @legs
    .flat_map(leg => [(leg.bend, leg.line.from), (leg.bend, leg.line.to)])
    .filter(((_, end)) => not span.is_near(end, tolerance))
    .max_by(((_, end)) => span.distance(end))
}

pub fn are_in_line(a: Line, b: Line, tolerance: Length) -> Bool {
  // Most pairs are far from it. If a triangle fits in a strip, twice its area is at most the
  // strip's width times its longest side, and no side is longer than the way round by the other
  // two.
  way_round = grid_distance(a.from, a.to) + grid_distance(a.from, b.from)
  if a.across(b.from).abs() > 2 * tolerance.units * way_round { return false }

  span = span_across(a, b)
  [a.from, a.to, b.from, b.to].all(end => span.is_near(end, tolerance))
}

fn grid_distance(a: Point, b: Point) -> Int { ((b.x - a.x).abs() + (b.y - a.y).abs()).units }

// How far two bends are from being straight.
fn kink(a: Line, b: Line) -> Mm {
  span = span_across(a, b)
  max(
    max(span.distance(a.from), span.distance(a.to)),
    max(span.distance(b.from), span.distance(b.to)),
  )
}

// The line between the outermost ends, since carrying a short bend on would magnify its error.
fn span_across(a: Line, b: Line) -> Line {
  (first, last) = if a.along(b.from) <= a.along(b.to) { (b.from, b.to) } else { (b.to, b.from) }
  Line {
    from: if a.along(first) < 0 { first } else { a.from },
    to: if a.along(last) > a.squared_length() { last } else { a.to },
  }
}
