// Trims back the lines that overlap others, and finds those that have nothing of their own left.
import ./cover { steps_along }
import ./doubles {
  WholeLoop, closed_loops, cuts_across, doubles, is_steep, longest_first, whole_loops,
}
import ./drawing { Segment }
import ./geometry { Length, Line, Point }
import ./nearby { Nearby }
import ./neighbors { Neighbors }

// For each segment, the kept one that it's a duplicate of, if any, and the line that's left of it.
pub data Sifted { originals: List<Size?>, lines: List<Segment> }

// Each line is compared with what's kept of the longer ones, and not with what was drawn, so that
// distances can't add up. The segments in `settled` overlap nothing.
pub fn trim_overlaps(segments: [Segment], settled: Set<Size>, tolerance: Length) -> Sifted {
  closed = closed_loops(segments, tolerance, ignores_specks: true)
  var sieve = Sieve {
    segments,
    settled,
    tolerance,
    index: Nearby(segments.map(segment => segment.line().bounds())),
    loop_of: whole_loops(closed, segments.size, tolerance),
    neighbors: Neighbors(closed, segments.size, tolerance),
    kept: List<Segment?>.filled(segments.size, none),
  }

  var originals = List<Size?>.filled(segments.size, none)
  for at in longest_first(segments) {
    match sieve.sift(at) {
      :kept(line) => sieve.kept[at] = line
      :covered(by) => originals[at] = by
    }
  }

  Sifted { originals, lines: List.filled_by(segments.size, at => sieve.kept[at] else segments[at]) }
}

data Sieve {
  segments: [Segment],
  settled: Set<Size>,
  tolerance: Length,
  index: Nearby,
  loop_of: List<WholeLoop?>,
  neighbors: Neighbors,
  kept: List<Segment?>,
}

type Outcome = kept(Segment) | covered(by: Size)

fn Sieve.sift(edit self, at: Size) -> Outcome {
  drawn = @segments[at]
  if drawn.from == drawn.to { return :kept(drawn) }
  near = @kept_near(drawn)
  outcome = @sift_among(at, near)
  :covered(by) = outcome else return outcome
  line = drawn.line()
  if line.from.is_near(line.to, @tolerance) or not cuts_across(line, @segments[by].line()) {
    return outcome
  }

  // Near another line's end, one that crosses it may be trimmed to nothing. But it's only a
  // duplicate of a line that it runs along.
  along = near.first_where(
    kept => not is_steep(line, @segments[kept.segment].line())
      and not line.is_clear_of(kept.line, @tolerance + 0.001)
  )
  if along is some(kept) { :covered(kept.segment) } else { :kept(drawn) }
}

fn Sieve.sift_among(edit self, at: Size, near: [Kept]) -> Outcome {
  drawn = @segments[at]
  if @original_of(at, drawn, near) is some(original) { return :covered(original) }
  if @settled.has(at) { return :kept(drawn) }
  if @heir_of_original(at, near) is some(heir) { return :covered(heir) }

  // Work in from the start, and then from the end.
  var left = drawn
  for _ in 0..2 {
    match @with_start_trimmed(at, left, near) {
      :kept(line) => left = Segment { ..line, from: line.to, to: line.from }
      :covered(by) => return :covered(by)
    }
  }

  if left != drawn and @original_of(at, left, near) is some(original) {
    :covered(original)
  } else {
    :kept(left)
  }
}

// What's kept of another segment.
data Kept { segment: Size, line: Line }

// The kept lines of this one's kind, without most of those that don't come within the tolerance.
fn Sieve.kept_near(self, drawn: Segment) -> List<Kept> {
  line = drawn.line()
  band = line.across_for(@tolerance)
  @index.overlapping(line.bounds().grown(@tolerance)).filter_map(segment => {
    kept = try @kept[segment]
    (a, b) = (line.across(kept.from), line.across(kept.to))
    if kept.kind != drawn.kind or min(a, b) > band or max(a, b) < -band { return none }
    Kept { segment, line: kept.line() }
  })
}

// Takes what's left of a segment, either way round. Each trim may bring its start to another line.
fn Sieve.with_start_trimmed(edit self, at: Size, start: Segment, near: [Kept]) -> Outcome {
  if not near.any(kept => @runs_beside(at, start.from, kept)) { return :kept(start) }
  (drawn, way) = (@segments[at].line(), start.line())

  // Each kept line's end that's alongside this one, or the farther if both are.
  var ends = List<(Int, Size, Point)>()
  for i, kept in near {
    Line { from, to } = kept.line
    farther_first = if way.along(from) > way.along(to) { [from, to] } else { [to, from] }
    end = farther_first.first_where(
      it => is_alongside(it, drawn) and drawn.is_near(it, @reach(at, kept.segment))
    ) else continue
    if end.is_near(start.from, @tolerance) { continue }
    nearest = drawn.point_along(drawn.along(end))
    ends.push((way.along(nearest), i, nearest))
  }

  ends.sort_by_int(((place, _, _)) => place)

  var left = start, done = 0
  for (place, i, nearest) in ends {
    if place <= done or not @runs_beside(at, left.from, near[i]) { continue }
    if place >= way.squared_length() or @is_double_of(at, left, near[i]) {
      return :covered(near[i].segment)
    }

    left.from = nearest
    done = place
  }

  :kept(left)
}

// Whether this end of a segment is alongside another, and within reach of what's kept of that.
fn Sieve.runs_beside(edit self, at: Size, end: Point, kept: Kept) -> Bool {
  kept.line.is_near(end, @reach(at, kept.segment))
    and is_alongside(end, @segments[kept.segment].line())
    and not @settled.has(kept.segment)
    and not @neighbors.keeps_apart(at, kept.segment)
}

fn is_alongside(point: Point, line: Line) -> Bool {
  0 <= line.along(point) <= line.squared_length()
}

// A loop that's closed as it was drawn would be broken by losing a stretch to itself, or to a loop
// beside it. So two cuts in such loops only overlap exactly, unless the loops fill the same
// rectangle, and so may be one that's drawn twice.
fn Sieve.reach(self, at: Size, other: Size) -> Length {
  (some(a), some(b)) = (@loop_of[at], @loop_of[other]) else return @tolerance
  are_alike = a != b
    and a.area.grown(@tolerance).contains(b.area)
    and b.area.grown(@tolerance).contains(a.area)
  if are_alike { @tolerance } else { 0 }
}

// The first kept line that this one doubles. It's all or part of a segment.
fn Sieve.original_of(edit self, at: Size, line: Segment, near: [Kept]) -> Size? {
  near.filter_map(kept => if @is_double_of(at, line, kept) { kept.segment } else { none }).min()
}

// A double of a line that has since been trimmed is still a duplicate, so long as kept lines cover
// it. Returns one of those.
fn Sieve.heir_of_original(edit self, at: Size, near: [Kept]) -> Size? {
  drawn = @segments[at]
  is_double = near.any(
    kept => kept.line != @segments[kept.segment].line()
      and doubles(drawn, @segments[kept.segment], @reach(at, kept.segment))
      and not @neighbors.keeps_apart(at, kept.segment)
  )
  if not is_double { return none }
  steps = steps_along(
    drawn.line(),
    near.map(kept => kept.line),
    List<Size>.filled_by(near.size, i => i),
    @tolerance,
  )
  if steps.any(step => step.by is none) { none } else { near[try steps[0].by].segment }
}

fn Sieve.is_double_of(edit self, at: Size, line: Segment, kept: Kept) -> Bool {
  original = Segment { kind: line.kind, from: kept.line.from, to: kept.line.to }
  kept.line.is_near(line.to, @tolerance)
    and doubles(line, original, @tolerance)
    and (@loop_of[at] is none
      or @loop_of[at] != @loop_of[kept.segment]
      or doubles(line, original, 0))
    and not @neighbors.keeps_apart(at, kept.segment)
}
