// Decides what one segment may lose to another that's near it. A loop that was drawn closed, with
// no gap or branch, needs no repair and would be broken by one. So its cuts are given less leeway
// than the tolerance, or none.
import ./allowances { middle_error }
import ./drawing { Chain, Edge, Segment }
import ./gaps { find_specks }
import ./geometry { Bounds, Length, Line, Point, Reach }
import ./loops { closed_runs, is_sliver }
import ./nearby { Nearby }
import ./shape { bounds_of }

// Two loops are only compared when that matters, and `are_apart` keeps the answer.
pub type ClosedLoops {
  loops: List<Loop>,
  loop_of: List<Size?>,  // for each segment
  pub readonly tolerance: Length,
  are_apart: Map<(Size, Size), Bool> = Map(),
}

data Loop { edges: Chain, area: Bounds, index: Nearby, is_sliver: Bool }

// A speck at a corner is a branch, so its loop only counts as closed if specks will be trimmed
// away.
pub fn ClosedLoops.new(
  segments: [Segment],
  tolerance: Length,
  ignores_specks: Bool,
) -> ClosedLoops {
  claim result.tolerance == tolerance

  var cuts = distinct_cuts(segments)
  if ignores_specks {
    specks = find_specks(cuts, segments, tolerance)
    cuts.retain(cut => not specks.has(cut.segment))
  }

  var loops = List<Loop>(), loop_of = List<Size?>.filled(segments.size, none)
  for edges in closed_runs(cuts) {
    for edge in edges { loop_of[edge.segment] = loops.size }
    loops.push(Loop {
      edges,
      area: bounds_of(edges),
      index: Nearby(edges.map(edge => edge.line().bounds())),
      is_sliver: is_sliver(edges, tolerance),
    })
  }

  ClosedLoops { loops, loop_of, tolerance }
}

// The cuts that have some length, without exact copies.
fn distinct_cuts(segments: [Segment]) -> List<Edge> {
  var cuts = List<Edge>(), seen = Set<(Point, Point)>()
  for at, segment in segments {
    Segment { kind, from, to } = segment
    if kind != :cut or from == to or seen.has((from, to)) or seen.has((to, from)) { continue }
    seen.add((from, to))
    cuts.push(Edge { segment: at, from, to })
  }

  cuts
}

// A segment is either dropped whole, as the double of one other, or loses a stretch to each line
// that it overlaps.
pub type Loss = whole | stretch

// Whether one segment may lose this to another. `is_within` says whether what it would lose is
// within some distance of the other.
pub fn ClosedLoops.may_lose(
  edit self,
  loss: Loss,
  segment: Size,
  other: Size,
  is_within: fn(Length) -> Bool,
) -> Bool {
  claim @tolerance == old @tolerance

  // Comparing two loops looks at every edge, so it comes last.
  is_within(@reach(loss, segment, other)) and not @are_in_separate_loops(segment, other)
}

// How far a segment may be from another, and still lose this to it.
pub fn ClosedLoops.reach(self, loss: Loss, segment: Size, other: Size) -> Length {
  (some(a), some(b)) = (@loop_of[segment], @loop_of[other]) else return @tolerance

  // A sliver may be no more than a line and its double.
  if @loops[a].is_sliver or @loops[b].is_sliver { return @tolerance }

  // The sides of a sharp corner or a thin slit come within the tolerance of each other.
  if a == b { return 0 }

  // The two losses differ on purpose. A whole side that doubles another is a duplicate, even if its
  // loop only crosses the other one. But trimming is for one loop that's drawn twice and divided
  // differently, and would only break a loop that lies beside the other. `are_in_separate_loops`
  // can't rule that out when they touch, so their rectangles have to match as well.
  match loss {
    :whole => @tolerance
    :stretch => if @loops[a].fills_rectangle_of(@loops[b], @tolerance) { @tolerance } else { 0 }
  }
}

// Whether the segments are in two loops that don't touch, and aren't one loop drawn twice.
fn ClosedLoops.are_in_separate_loops(edit self, segment: Size, other: Size) -> Bool {
  (some(a), some(b)) = (@loop_of[segment], @loop_of[other]) else return false
  if a == b { return false }
  pair = (min(a, b), max(a, b))
  if @are_apart.get(pair) is some(verdict) { return verdict }

  // The work goes by the size of the first.
  (small, large) = if @loops[a].edges.size <= @loops[b].edges.size { (a, b) } else { (b, a) }
  verdict = not @loops[small].touches(@loops[large])
    and not @loops[small].is_twin_of(@loops[large], @tolerance)
  @are_apart[pair] = verdict
  verdict
}

// This doesn't make them twins, as a plate's two halves show. Nor do all twins pass it, since the
// tip of a sharp corner may be far from its double.
fn Loop.fills_rectangle_of(self, other: Loop, tolerance: Length) -> Bool {
  @area.grown(tolerance).contains(other.area) and other.area.grown(tolerance).contains(@area)
}

fn Loop.touches(self, other: Loop) -> Bool {
  @edges.any(edge => {
    line = edge.line()
    other.index.overlapping(line.bounds()).any(at => other.edges[at].line().touches(line))
  })
}

// Whether they're one loop drawn twice. A sliver is read as a doubled line, so it may double just a
// part of the other loop.
fn Loop.is_twin_of(self, other: Loop, tolerance: Length) -> Bool {
  if @follows(other, tolerance) {
    @is_sliver or other.follows(self, tolerance)
  } else {
    other.is_sliver and other.follows(self, tolerance)
  }
}

// Whether each of this loop's corners, and the middle of each side, is on the other.
fn Loop.follows(self, other: Loop, tolerance: Length) -> Bool {
  every at, edge in @edges {
    (side, next) = (edge.line(), @edges[(at + 1) % @edges.size].line())
    other.is_near(side.middle(), tolerance + middle_error)
      and (other.is_near(side.to, tolerance) or other.has_corner_by(side, next, tolerance))
  }
}

fn Loop.is_near(self, point: Point, reach: Reach) -> Bool {
  @index.overlapping(point.bounds().grown(reach)).any(at => @edges[at].line().is_near(point, reach))
}

// The tip of a corner is farther from its double than its sides are, by any amount if it's sharp.
fn Loop.has_corner_by(self, side: Line, next: Line, tolerance: Length) -> Bool {
  @index.overlapping(side.bounds().grown(tolerance)).any(at => {
    corner = @edges[at].to
    side.is_near(corner, tolerance) and next.is_near(corner, tolerance)
  })
}
