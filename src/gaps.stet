// Closes the tiny gaps between edges.
import ./drawing { Edge, Segment }
import ./geometry { Length, Line, Point }
import ./nearby { Nearby }

// Pairs up loose ends that are within the tolerance, nearest first, and moves one of each pair onto
// the other. An end moves at most once, so moves can't add up, and ends that already meet stay put.
pub fn close_gaps(edges: [Edge], tolerance: Length) -> List<Edge> {
  claim result.size == edges.size
  claim every at in 0..edges.size {
    result[at].segment == edges[at].segment
      and edges[at].from.is_near(result[at].from, tolerance)
      and edges[at].to.is_near(result[at].to, tolerance)
  }

  // Edge n has ends 2n and 2n + 1.
  ends = List.filled_by(2 * edges.size, end => if end % 2 == 0 {
    edges[end / 2].from
  } else {
    edges[end / 2].to
  })

  index = Nearby(ends.map(point => point.bounds()))
  var is_loose = find_loose(ends), moved = copy ends

  // Each end waits its turn with the square of a distance that its gap is known to be at least.
  var waiting = Heap.of(List.filled_by(ends.size, end => (0, end)), (a, b) => a < b)
  while waiting.pop((a, b) => a < b) is some((least, end)) {
    invariant every at in 0..ends.size { ends[at].is_near(moved[at], tolerance) }

    partner = find_partner(ends, index, is_loose, end, tolerance) else continue
    gap = ends[end].squared_distance(ends[partner])
    if gap > least {
      waiting.push((gap, end), (a, b) => a < b)
      continue
    }

    // A line that fell short or ran over is better stretched than its neighbor is tilted.
    if tilt(edges[end / 2].line(), ends[partner]) <= tilt(edges[partner / 2].line(), ends[end]) {
      moved[end] = ends[partner]
    } else {
      moved[partner] = ends[end]
    }

    is_loose[end] = false
    is_loose[partner] = false
  }

  List.filled_by(edges.size, at => Edge { ..edges[at], from: moved[2 * at], to: moved[2 * at + 1] })
}

// Does what `close_gaps` does, but undoes any move that ends beyond reach of the segment as it was
// drawn. That only happens to a trim's new end, which is rounded and so may be off its line
// already.
pub fn close_gaps_keeping_to_lines(
  edges: [Edge],
  segments: [Segment],
  reach: Length,
) -> List<Edge> {
  claim result.size == edges.size
  claim every at in 0..edges.size {
    result[at].segment == edges[at].segment
      and edges[at].from.is_near(result[at].from, reach)
      and edges[at].to.is_near(result[at].to, reach)
  }

  var closed = close_gaps(edges, reach)
  for at, edge in edges {
    drawn = segments[edge.segment].line()
    if not drawn.is_near(closed[at].from, reach) { closed[at].from = edge.from }
    if not drawn.is_near(closed[at].to, reach) { closed[at].to = edge.to }
  }

  closed
}

// The cuts that were drawn no longer than the tolerance, and have a loose end among these edges.
pub fn find_specks(cuts: [Edge], segments: [Segment], tolerance: Length) -> Set<Size> {
  is_loose = find_loose(cuts.flat_map(cut => [cut.from, cut.to]))
  var specks = Set<Size>()
  for at, cut in cuts {
    drawn = segments[cut.segment]
    if drawn.from.is_near(drawn.to, tolerance) and (is_loose[2 * at] or is_loose[2 * at + 1]) {
      specks.add(cut.segment)
    }
  }

  specks
}

fn find_loose(ends: [Point]) -> List<Bool> {
  var counts = Map<Point, Int>()
  for point in ends { counts.increment(point) }
  ends.map(point => counts.get(point) == 1)
}

// If this end is loose, the nearest loose end of another edge that's within the tolerance.
fn find_partner(
  ends: [Point],
  index: Nearby,
  is_loose: [Bool],
  end: Size,
  tolerance: Length,
) -> Size? {
  claim if result is some(other) {
    other < ends.size and ends[end].is_near(ends[other], tolerance)
  }

  if not is_loose[end] { return none }
  point = ends[end]

  // Start close by, since a drawing in the wrong units may have every end within the tolerance.
  var reach: Length = min(tolerance, 0.004)
  loop {
    invariant reach <= tolerance

    nearest = index.overlapping(point.bounds().grown(reach))
      .filter(
        other => is_loose[other] and other / 2 != end / 2 and point.is_near(ends[other], reach)
      )
      .min_by(other => (point.squared_distance(ends[other]), other))
    if nearest is not none or reach == tolerance { return nearest }
    reach = min(tolerance, reach * 4)
  }
}

// How far sideways an end of the line would have to go to reach the target.
fn tilt(line: Line, target: Point) -> F64 {
  F64(line.across(target).abs()) / F64(line.squared_length()).sqrt()
}
