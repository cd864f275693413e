// Trims back the lines that overlap others, and finds those that have nothing of their own left.
import ./doubles { WholeLoop, doubles, longest_first, whole_loops }
import ./drawing { Segment }
import ./geometry { Length, Line, Point }
import ./nearby { Nearby }

// For each segment, the kept one that it's a duplicate of, if any, and the line that's left of it.
pub data Sifted { originals: List<Size?>, lines: List<Segment> }

// Each line is compared with what's kept of the longer ones, and not with what was drawn, so that
// distances can't add up. The segments in `settled` overlap nothing.
pub fn trim_overlaps(segments: [Segment], settled: Set<Size>, tolerance: Length) -> Sifted {
  var sieve = Sieve {
    segments,
    settled,
    tolerance,
    index: Nearby(segments.map(segment => segment.line().bounds())),
    loop_of: whole_loops(segments, tolerance),
    kept: List<Segment?>.filled(segments.size, none),
  }

  var originals = List<Size?>.filled(segments.size, none)
  for at in longest_first(segments) {
    match sieve.sift(at) {
      :kept(line) => sieve.kept[at] = line
      :covered(by) => originals[at] = by
    }
  }

  Sifted { originals, lines: List.filled_by(segments.size, at => sieve.kept[at] else segments[at]) }
}

data Sieve {
  segments: [Segment],
  settled: Set<Size>,
  tolerance: Length,
  index: Nearby,
  loop_of: List<WholeLoop?>,
  kept: List<Segment?>,
}

type Outcome = kept(Segment) | covered(by: Size)

fn Sieve.sift(self, at: Size) -> Outcome {
  drawn = @segments[at]
  if drawn.from == drawn.to { return :kept(drawn) }
  if @original_of(at, drawn) is some(original) { return :covered(original) }
  if @settled.has(at) { return :kept(drawn) }

  // Work in from the start, and then from the end.
  ends = @ends_alongside(at)
  var left = drawn
  for is_forward in [true, false] {
    for i in 0..ends.size {
      end = ends[if is_forward { i } else { ends.size - 1 - i }]
      (tip, drawn_tip) = if is_forward { (left.from, drawn.from) } else { (left.to, drawn.to) }
      place = drawn.line().along(tip)
      is_ahead = if is_forward { end.place > place } else { end.place < place }
      if not is_ahead
          or end.point.is_near(drawn_tip, @tolerance)
          or not @runs_beside(at, tip, end.of) {
        continue
      }

      if @is_double_of(at, left, end.of) { return :covered(end.of) }
      nearest = drawn.line().point_along(end.place)
      if is_forward { left.from = nearest } else { left.to = nearest }
      if drawn.line().along(left.from) >= drawn.line().along(left.to) { return :covered(end.of) }
    }
  }

  if left != drawn and @original_of(at, left) is some(original) {
    :covered(original)
  } else {
    :kept(left)
  }
}

// An end of the line that's kept of another segment. `place` is in the units of `Line.along`.
data End { of: Size, point: Point, place: Int }

// The ends that are alongside a segment and within reach of it, in order along it.
fn Sieve.ends_alongside(self, at: Size) -> List<End> {
  (kind, line) = (@segments[at].kind, @segments[at].line())
  var ends = List<End>()
  for other in @index.overlapping(line.bounds().grown(@tolerance)) {
    kept = @kept[other] else continue
    if kept.kind != kind { continue }
    for point in [kept.from, kept.to] {
      if is_alongside(point, line)
          and line.is_near(point, @reach(at, other))
          and not @settled.has(other) {
        ends.push(End { of: other, point, place: line.along(point) })
      }
    }
  }

  ends.sort_by_int(end => end.place)
  ends
}

// Whether this end of a segment is alongside another, and within reach of what's kept of that.
fn Sieve.runs_beside(self, at: Size, tip: Point, other: Size) -> Bool {
  @kept[other] is some(kept)
    and kept.line().is_near(tip, @reach(at, other))
    and is_alongside(tip, @segments[other].line())
}

fn is_alongside(point: Point, line: Line) -> Bool {
  0 <= line.along(point) <= line.squared_length()
}

// A loop that's closed as it was drawn would be broken by losing a stretch to itself, or to a loop
// beside it. So two cuts in such loops only overlap exactly, unless it's one loop drawn twice.
fn Sieve.reach(self, at: Size, other: Size) -> Length {
  (some(a), some(b)) = (@loop_of[at], @loop_of[other]) else return @tolerance
  is_drawn_twice = a != b
    and a.area.grown(@tolerance).contains(b.area)
    and b.area.grown(@tolerance).contains(a.area)
  if is_drawn_twice { @tolerance } else { 0 }
}

// The first kept line that this one doubles. It's all or part of a segment.
fn Sieve.original_of(self, at: Size, line: Segment) -> Size? {
  @index.overlapping(line.from.bounds().grown(@tolerance))
    .filter(other => @is_double_of(at, line, other))
    .min()
}

fn Sieve.is_double_of(self, at: Size, line: Segment, other: Size) -> Bool {
  @kept[other] is some(kept)
    and doubles(line, kept, @tolerance)
    and (@loop_of[at] is none or @loop_of[at] != @loop_of[other] or doubles(line, kept, 0))
}
