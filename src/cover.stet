// Finds which lines lie along each part of a dropped one. The audit takes these as suggestions, and
// tests each of them.
import ./geometry { Line, Point, Reach }

// The way to `to` from the step before is near the line at position `by`, or else is near none.
pub data Step { to: Point, by: Size? }

// The steps from one end of a line to the other. Only the `others` at the positions in `near`
// count.
pub fn steps_along(line: Line, others: [Line], near: [Size], reach: Reach) -> List<Step> {
  var spans = near.filter_map(at => {
    (first, last) = try span_near(line, others[at], reach)
    (first, last, at)
  })

  spans.sort_by_int(((first, _, _)) => first)

  var steps = List<Step>(), done = 0
  for (first, last, at) in spans {
    if last <= done { continue }
    if first > done { steps.push(Step { to: line.point_along(first), by: none }) }
    steps.push(Step { to: line.point_along(last), by: at })
    done = last
  }

  if done < line.squared_length() { steps.push(Step { to: line.to, by: none }) }
  steps
}

// A point's distances along a line and across it, in micrometers.
data Place { along: F64, across: F64 }

// The first and last places on the line that are within reach of the other, as `Line.along` gives.
fn span_near(line: Line, other: Line, reach: Reach) -> (Int, Int)? {
  whole = line.squared_length()
  (length, radius) = (F64(whole).sqrt(), F64(reach.units))
  (from, to) = (place_of(other.from, line, length), place_of(other.to, line, length))
  if min(from.across, to.across) > radius or max(from.across, to.across) < -radius { return none }

  (first, last) =
    (farthest(from, to, radius, -1.0) * length, farthest(from, to, radius, 1.0) * length)
  if last < 0.0 or first > F64(whole) { return none }
  (first.to_int_clamped(0, whole), last.to_int_clamped(0, whole))
}

fn place_of(point: Point, line: Line, length: F64) -> Place {
  Place { along: F64(line.along(point)) / length, across: F64(line.across(point)) / length }
}

// A disk slides from one place to the other, and meets the line on its way. Returns how far along
// the line it gets, forward if `way` is 1 and back if it's -1.
fn farthest(from: Place, to: Place, radius: F64, way: F64) -> F64 {
  (run, rise) = (to.along - from.along, to.across - from.across)

  // That's when the line leaves the disk at right angles to its path, or as near to then as it
  // gets.
  share = if rise == 0.0 {
    if run * way > 0.0 { 1.0 } else { 0.0 }
  } else {
    slope = (run * run + rise * rise).sqrt()
    (radius * way * run / (slope * rise.abs()) - from.across / rise).clamp(0.0, 1.0)
  }

  across = from.across + share * rise
  from.along + share * run + way * max(radius * radius - across * across, 0.0).sqrt()
}
