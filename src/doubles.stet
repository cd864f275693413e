// Finds the segments that were drawn more than once.
import ./drawing { Chain, Edge, Segment }
import ./gaps { find_specks }
import ./geometry { Bounds, Length, Line, Point }
import ./loops { closed_runs, is_sliver }
import ./nearby { Nearby }
import ./neighbors { Neighbors }
import ./shape { bounds_of }

// Whether `extra` lies along `original` from end to end, and so adds nothing to it.
pub fn doubles(extra: Segment, original: Segment, tolerance: Length) -> Bool {
  (line, squared_length) = (original.line(), extra.line().squared_length())
  if extra.kind != original.kind or extra.from == extra.to { return false }
  if not line.is_near(extra.from, tolerance) or not line.is_near(extra.to, tolerance) {
    return false
  }

  // A segment that's about as long as the tolerance is that near to each one that it joins, as in a
  // finely divided arc. But it leads away from those, and a double doesn't.
  if not extra.from.is_near(extra.to, tolerance) {
    rise = (line.distance(extra.to) - line.distance(extra.from)).units
    return 4 * rise * rise < squared_length and not cuts_across(extra.line(), line)
  }

  // One that's shorter still may be a whole side of some tiny feature. So it has to lie exactly on
  // the original, or match it end for end to within half its length.
  (line.is_near(extra.from, 0) and line.is_near(extra.to, 0))
    or [line, line.reversed()].any(
      it => 4 * max(it.from.squared_distance(extra.from), it.to.squared_distance(extra.to))
        < squared_length
    )
}

// Whether a line crosses another at 30 degrees or more. The other is carried on past its ends,
// since it may be one piece of a longer side.
pub fn cuts_across(line: Line, other: Line) -> Bool {
  other.across(line.from).sign() * other.across(line.to).sign() < 0 and is_steep(line, other)
}

// Whether the lines are at 30 degrees or more to each other.
pub fn is_steep(line: Line, other: Line) -> Bool {
  rise = i128(other.across(line.to) - other.across(line.from))
  4 * rise * rise >= i128(line.squared_length()) * other.squared_length()
}

// For each segment, the one that's kept in its place, or none if it's kept itself. The longest is
// kept, and of equals the first.
pub fn find_originals(segments: [Segment], tolerance: Length) -> List<Size?> {
  claim result.size == segments.size
  claim every at in 0..segments.size {
    if result[at] is some(original) {
      original < segments.size and doubles(segments[at], segments[original], tolerance)
    }
  }

  index = Nearby(segments.map(segment => segment.line().bounds()))
  closed = closed_loops(segments, tolerance)
  loop_of = whole_loops(closed, segments.size, tolerance)
  var neighbors = Neighbors(closed, segments.size, tolerance)
  var originals = List<Size?>.filled(segments.size, none)
  var is_kept = List.filled(segments.size, false)
  for at in longest_first(segments) {
    candidates = index.overlapping(segments[at].from.bounds().grown(tolerance))
    doubled = candidates
      .filter(other => is_kept[other] and doubles(segments[at], segments[other], tolerance))
      .filter(
        other => loop_of[at] is none
          or loop_of[at] != loop_of[other]
          or doubles(segments[at], segments[other], 0)
      )
    for other in doubled.sorted() {
      if not neighbors.keeps_apart(at, other) {
        originals[at] = other
        break
      }
    }

    is_kept[at] = originals[at] is none
  }

  originals
}

// The segments' positions. Equals stay in order.
pub fn longest_first(segments: [Segment]) -> List<Int> {
  var order = List.filled_by(segments.size, at => at)
  order.sort_by_int(at => -segments[at].line().squared_length())
  order
}

// The loops of cuts that are closed as they were drawn, with no gap or branch.
pub fn closed_loops(
  segments: [Segment],
  tolerance: Length,
  ignores_specks: Bool = false,
) -> List<Chain> {
  var cuts = List<Edge>(), seen = Set<(Point, Point)>()
  for at, segment in segments {
    Segment { kind, from, to } = segment
    if kind != :cut or from == to or seen.has((from, to)) or seen.has((to, from)) { continue }
    seen.add((from, to))
    cuts.push(Edge { segment: at, from, to })
  }

  if ignores_specks {
    specks = find_specks(cuts, segments, tolerance)
    cuts.retain(cut => not specks.has(cut.segment))
  }

  closed_runs(cuts)
}

pub data WholeLoop { number: Size, area: Bounds }

// For each cut, the loop that it's in, if that's one of these and is more than a sliver. The sides
// of a sharp corner come within the tolerance of each other, and dropping one would break such a
// loop. So one of its cuts only doubles another by lying exactly on it.
pub fn whole_loops(closed: [Chain], segments: Size, tolerance: Length) -> List<WholeLoop?> {
  var loop_of = List<WholeLoop?>.filled(segments, none)
  for number, chain in closed {
    if is_sliver(chain, tolerance) { continue }
    whole = WholeLoop { number, area: bounds_of(chain) }
    for edge in chain { loop_of[edge.segment] = whole }
  }

  loop_of
}
