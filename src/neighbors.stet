// Tells two closed loops that are only close to each other from one that was drawn twice.
import ./drawing { Chain }
import ./geometry { Length, Line, Point, Reach }
import ./loops { is_sliver }
import ./nearby { Nearby }

// Two loops are only compared when that matters, and `verdicts` keeps the answer.
pub type Neighbors {
  loops: List<Loop>,
  loop_of: List<Size?>,  // for each segment
  tolerance: Length,
  verdicts: Map<(Size, Size), Bool> = Map(),
}

data Loop { edges: Chain, index: Nearby, is_sliver: Bool }

// Takes the loops that are closed as they were drawn, in a drawing with this many segments.
pub fn Neighbors.new(closed: [Chain], segments: Size, tolerance: Length) -> Neighbors {
  var loop_of = List<Size?>.filled(segments, none)
  for number, chain in closed {
    for edge in chain { loop_of[edge.segment] = number }
  }

  loops = closed.map(edges => Loop {
    edges,
    index: Nearby(edges.map(edge => edge.line().bounds())),
    is_sliver: is_sliver(edges, tolerance),
  })

  Neighbors { loops, loop_of, tolerance }
}

// Whether the segments are in two loops that don't touch, and aren't one loop drawn twice. Neither
// may then lose anything to the other.
pub fn Neighbors.keeps_apart(edit self, segment: Size, other: Size) -> Bool {
  (some(a), some(b)) = (@loop_of[segment], @loop_of[other]) else return false
  if a == b { return false }
  pair = (min(a, b), max(a, b))
  if @verdicts.get(pair) is some(verdict) { return verdict }

  // The work goes by the size of the first.
  (small, large) = if @loops[a].edges.size <= @loops[b].edges.size { (a, b) } else { (b, a) }
  verdict = not @loops[small].touches(@loops[large])
    and not @loops[small].is_twin_of(@loops[large], @tolerance)
  @verdicts[pair] = verdict
  verdict
}

fn Loop.touches(self, other: Loop) -> Bool {
  @edges.any(edge => {
    line = edge.line()
    other.index.overlapping(line.bounds()).any(at => other.edges[at].line().touches(line))
  })
}

// A sliver is read as a doubled line, so it may double just a part of the other loop.
fn Loop.is_twin_of(self, other: Loop, tolerance: Length) -> Bool {
  if @follows(other, tolerance) {
    @is_sliver or other.follows(self, tolerance)
  } else {
    other.is_sliver and other.follows(self, tolerance)
  }
}

// Whether each of this loop's corners, and the middle of each side, is on the other.
fn Loop.follows(self, other: Loop, tolerance: Length) -> Bool {
  every at, edge in @edges {
    (side, next) = (edge.line(), @edges[(at + 1) % @edges.size].line())

    // The middle is rounded.
    other.is_near(side.middle(), tolerance + 0.002)
      and (other.is_near(side.to, tolerance) or other.has_corner_by(side, next, tolerance))
  }
}

fn Loop.is_near(self, point: Point, reach: Reach) -> Bool {
  @index.overlapping(point.bounds().grown(reach)).any(at => @edges[at].line().is_near(point, reach))
}

// The tip of a corner is farther from its double than its sides are, by any amount if it's sharp.
fn Loop.has_corner_by(self, side: Line, next: Line, tolerance: Length) -> Bool {
  @index.overlapping(side.bounds().grown(tolerance)).any(at => {
    corner = @edges[at].to
    side.is_near(corner, tolerance) and next.is_near(corner, tolerance)
  })
}
