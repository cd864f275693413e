// Finds the segments that were drawn more than once.
import ./closed_loops { ClosedLoops }
import ./drawing { Segment }
import ./geometry { Length, Line }
import ./nearby { Nearby }

// Whether `extra` may be dropped as a double of `original`. Each is all or part of the segment at
// the position that comes before it.
pub fn is_double(
  edit loops: ClosedLoops,
  at: Size,
  extra: Segment,
  other: Size,
  original: Segment,
) -> Bool {
  claim loops.tolerance == old loops.tolerance
  claim if result { doubles(extra, original, loops.tolerance) }

  // Nearly every pair fails the first test, whatever loops it's in.
  doubles(extra, original, loops.tolerance)
    and loops.may_lose(:whole, at, other, reach => doubles(extra, original, reach))
}

// Whether `extra` lies along `original` from end to end, and so adds nothing to it.
pub fn doubles(extra: Segment, original: Segment, tolerance: Length) -> Bool {
  (line, squared_length) = (original.line(), extra.line().squared_length())
  if extra.kind != original.kind or extra.from == extra.to { return false }
  if not line.is_near(extra.from, tolerance) or not line.is_near(extra.to, tolerance) {
    return false
  }

  // A segment that's about as long as the tolerance is that near to each one that it joins, as in a
  // finely divided arc. But it leads away from those, and a double doesn't.
  if not extra.from.is_near(extra.to, tolerance) {
    rise = (line.distance(extra.to) - line.distance(extra.from)).units
    return 4 * rise * rise < squared_length and not cuts_across(extra.line(), line)
  }

  // One that's shorter still may be a whole side of some tiny feature. So it has to lie exactly on
  // the original, or match it end for end to within half its length.
  (line.is_near(extra.from, 0) and line.is_near(extra.to, 0))
    or [line, line.reversed()].any(
      it => 4 * max(it.from.squared_distance(extra.from), it.to.squared_distance(extra.to))
        < squared_length
    )
}

// Whether a line crosses another at 30 degrees or more. The other is carried on past its ends,
// since it may be one piece of a longer side.
pub fn cuts_across(line: Line, other: Line) -> Bool {
  other.across(line.from).sign() * other.across(line.to).sign() < 0 and is_steep(line, other)
}

// Whether the lines are at 30 degrees or more to each other.
pub fn is_steep(line: Line, other: Line) -> Bool {
  rise = i128(other.across(line.to) - other.across(line.from))
  4 * rise * rise >= i128(line.squared_length()) * other.squared_length()
}

// For each segment, the one that's kept in its place, or none if it's kept itself. The longest is
// kept, and of equals the first.
pub fn find_originals(segments: [Segment], tolerance: Length) -> List<Size?> {
  claim result.size == segments.size
  claim every at in 0..segments.size {
    if result[at] is some(original) {
      original < segments.size and doubles(segments[at], segments[original], tolerance)
    }
  }

  index = Nearby(segments.map(segment => segment.line().bounds()))
  var loops = ClosedLoops(segments, tolerance, ignores_specks: false)
  var originals = List<Size?>.filled(segments.size, none)
  var is_kept = List.filled(segments.size, false)
  for at in longest_first(segments) {
    var first: Size? = none
    for other in index.overlapping(segments[at].from.bounds().grown(tolerance)) {
      if not is_kept[other] or other > (first else other) { continue }
      if is_double(edit loops, at, segments[at], other, segments[other]) { first = other }
    }

    originals[at] = first
    is_kept[at] = first is none
  }

  originals
}

// The segments' positions. Equals stay in order.
pub fn longest_first(segments: [Segment]) -> List<Int> {
  var order = List.filled_by(segments.size, at => at)
  order.sort_by_int(at => -segments[at].line().squared_length())
  order
}
