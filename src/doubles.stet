// Finds the segments that were drawn more than once.
import ./drawing { Segment }
import ./geometry { Length }
import ./nearby { Nearby }

// Whether `extra` lies along `original` from end to end, and so adds nothing to it.
pub fn doubles(extra: Segment, original: Segment, tolerance: Length) -> Bool {
  // A segment that's no longer than the tolerance is that near to each one that it joins, as in a
  // finely divided arc. So it has to lie exactly on the original.
  reach: Length = if extra.from.is_near(extra.to, tolerance) { 0 } else { tolerance }
  line = original.line()
  extra.kind == original.kind
    and extra.from != extra.to
    and line.is_near(extra.from, reach)
    and line.is_near(extra.to, reach)
}

// For each segment, the one that's kept in its place, or none if it's kept itself. The longest is
// kept, and of equals the first.
pub fn find_originals(segments: [Segment], tolerance: Length) -> List<Size?> {
  claim result.size == segments.size
  claim every at in 0..segments.size {
    if result[at] is some(original) {
      original < segments.size and doubles(segments[at], segments[original], tolerance)
    }
  }

  index = Nearby(segments.map(segment => segment.line().bounds()))
  var longest_first = List.filled_by(segments.size, at => at)
  longest_first.sort_by_int(at => -segments[at].line().squared_length())

  var originals = List<Size?>.filled(segments.size, none)
  var is_kept = List.filled(segments.size, false)
  for at in longest_first {
    candidates = index.overlapping(segments[at].from.bounds().grown(tolerance))
    originals[at] = candidates
      .filter(other => is_kept[other] and doubles(segments[at], segments[other], tolerance))
      .min()
    is_kept[at] = originals[at] is none
  }

  originals
}
