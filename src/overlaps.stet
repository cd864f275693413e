// Trims back the lines that overlap others, and finds those that have nothing of their own left.
import ./allowances { trimmed_end_error }
import ./closed_loops { ClosedLoops }
import ./cover { steps_along }
import ./doubles { cuts_across, doubles, is_double, is_steep, longest_first }
import ./drawing { Segment }
import ./geometry { Length, Line, Point }
import ./nearby { Nearby }

// For each segment, the kept one that it's a duplicate of, if any, and the line that's left of it.
pub data Sifted { originals: List<Size?>, lines: List<Segment> }

// Each line is compared with what's kept of the longer ones, and not with what was drawn, so that
// distances can't add up. The segments in `settled` overlap nothing.
pub fn trim_overlaps(segments: [Segment], settled: Set<Size>, tolerance: Length) -> Sifted {
  var sieve = Sieve {
    segments,
    settled,
    tolerance,
    index: Nearby(segments.map(segment => segment.line().bounds())),
    loops: ClosedLoops(segments, tolerance, ignores_specks: true),
    kept: List<Segment?>.filled(segments.size, none),
  }

  var originals = List<Size?>.filled(segments.size, none)
  for at in longest_first(segments) {
    match sieve.sift(at) {
      :kept(line) => sieve.kept[at] = line
      :covered(by) => originals[at] = by
    }
  }

  Sifted { originals, lines: List.filled_by(segments.size, at => sieve.kept[at] else segments[at]) }
}

data Sieve {
  segments: [Segment],
  settled: Set<Size>,
  tolerance: Length,
  index: Nearby,
  loops: ClosedLoops,
  kept: List<Segment?>,
}

type Outcome = kept(Segment) | covered(by: Size)

fn Sieve.sift(edit self, at: Size) -> Outcome {
  drawn = @segments[at]
  if drawn.from == drawn.to { return :kept(drawn) }
  near = @kept_near(drawn)
  match @without_overlaps(at, near) {
    :covered(by) if @is_tick_across(drawn.line(), by) => @outcome_of_tick(drawn, near)
    outcome => outcome
  }
}

// A tick is a line that's longer than the tolerance, and crosses another steeply.
fn Sieve.is_tick_across(self, line: Line, other: Size) -> Bool {
  not line.from.is_near(line.to, @tolerance) and cuts_across(line, @segments[other].line())
}

// Near the end of the line that it crosses, a tick may be trimmed to nothing. But it's only a
// duplicate of a line that it runs along, and is otherwise kept whole.
fn Sieve.outcome_of_tick(self, tick: Segment, near: [Kept]) -> Outcome {
  line = tick.line()
  along = near.first_where(
    kept => not is_steep(line, @segments[kept.segment].line())
      and not line.is_clear_of(kept.line, @tolerance + trimmed_end_error)
  )
  if along is some(kept) { :covered(kept.segment) } else { :kept(tick) }
}

// What's left of a segment that the lines near it double or overlap.
fn Sieve.without_overlaps(edit self, at: Size, near: [Kept]) -> Outcome {
  drawn = @segments[at]
  if @original_of(at, drawn, near) is some(original) { return :covered(original) }
  if @settled.has(at) { return :kept(drawn) }
  if @heir_of_original(at, near) is some(heir) { return :covered(heir) }

  // Work in from the start, and then from the end.
  var left = drawn
  for _ in 0..2 {
    match @with_start_trimmed(at, left, near) {
      :kept(line) => left = Segment { ..line, from: line.to, to: line.from }
      :covered(by) => return :covered(by)
    }
  }

  if left != drawn and @original_of(at, left, near) is some(original) {
    :covered(original)
  } else {
    :kept(left)
  }
}

// What's kept of another segment.
data Kept { segment: Size, line: Line }

// The kept lines of this one's kind, without most of those that don't come within the tolerance.
fn Sieve.kept_near(self, drawn: Segment) -> List<Kept> {
  line = drawn.line()
  band = line.across_for(@tolerance)
  @index.overlapping(line.bounds().grown(@tolerance)).filter_map(segment => {
    kept = try @kept[segment]
    (a, b) = (line.across(kept.from), line.across(kept.to))
    if kept.kind != drawn.kind or min(a, b) > band or max(a, b) < -band { return none }
    Kept { segment, line: kept.line() }
  })
}

// Takes what's left of a segment, either way round. Each trim may bring its start to another line.
fn Sieve.with_start_trimmed(edit self, at: Size, start: Segment, near: [Kept]) -> Outcome {
  if not near.any(kept => @runs_beside(at, start.from, kept)) { return :kept(start) }
  (drawn, way) = (@segments[at].line(), start.line())

  // Each kept line's end that's alongside this one, or the farther if both are.
  var ends = List<(Int, Size, Point)>()
  for i, kept in near {
    Line { from, to } = kept.line
    farther_first = if way.along(from) > way.along(to) { [from, to] } else { [to, from] }
    end = farther_first.first_where(
      it => is_alongside(it, drawn) and drawn.is_near(it, @loops.reach(:stretch, at, kept.segment))
    ) else continue
    if end.is_near(start.from, @tolerance) { continue }
    nearest = drawn.point_along(drawn.along(end))
    ends.push((way.along(nearest), i, nearest))
  }

  ends.sort_by_int(((place, _, _)) => place)

  var left = start, done = 0
  for (place, i, nearest) in ends {
    if place <= done or not @runs_beside(at, left.from, near[i]) { continue }
    if place >= way.squared_length() or @is_double_of(at, left, near[i]) {
      return :covered(near[i].segment)
    }

    left.from = nearest
    done = place
  }

  :kept(left)
}

// Whether this end of a segment is alongside another, and within reach of what's kept of that.
fn Sieve.runs_beside(edit self, at: Size, end: Point, kept: Kept) -> Bool {
  @loops.may_lose(:stretch, at, kept.segment, reach => {
    kept.line.is_near(end, reach)
      and is_alongside(end, @segments[kept.segment].line())
      and not @settled.has(kept.segment)
  })
}

fn is_alongside(point: Point, line: Line) -> Bool {
  0 <= line.along(point) <= line.squared_length()
}

// The first kept line that this one doubles. It's all or part of a segment.
fn Sieve.original_of(edit self, at: Size, line: Segment, near: [Kept]) -> Size? {
  near.filter_map(kept => if @is_double_of(at, line, kept) { kept.segment } else { none }).min()
}

// A double of a line that has since been trimmed is still a duplicate, so long as kept lines cover
// it. Returns one of those. It loses a stretch to each, and so is held to the rule for that.
fn Sieve.heir_of_original(edit self, at: Size, near: [Kept]) -> Size? {
  drawn = @segments[at]
  has_original = near.any(kept => {
    original = @segments[kept.segment]
    kept.line != original.line()
      and @loops.may_lose(:stretch, at, kept.segment, reach => doubles(drawn, original, reach))
  })

  if not has_original { return none }
  steps = steps_along(
    drawn.line(),
    near.map(kept => kept.line),
    List<Size>.filled_by(near.size, i => i),
    @tolerance,
  )
  if steps.any(step => step.by is none) { none } else { near[try steps[0].by].segment }
}

fn Sieve.is_double_of(edit self, at: Size, line: Segment, kept: Kept) -> Bool {
  original = Segment { kind: line.kind, from: kept.line.from, to: kept.line.to }
  is_double(edit @loops, at, line, kept.segment, original)
}
