// Joins a part's bends into folds, and finds those that aren't straight or that cross. A fold is
// all the bends that carry on from one another through holes. The audit takes these folds as
// suggestions, and tests each of them.
import ./bends { Bend, crosses }
import ./drawing { Edge }
import ./fault { Fault }
import ./geometry { Length, Line, Mm, Point }
import ./nearby { Nearby }
import ./shape { LoopId }

// One of a part's bends, by its position, on the way along a fold. Its line may run either way, and
// ends on the loop that it `reaches`.
pub data Leg { bend: Size, line: Line, reaches: LoopId }

// `start` is the loop that the first leg starts on. A fold is closed if its last leg leads through
// a hole back to its first, as on a tab.
pub data Fold { start: LoopId, legs: List<Leg>, is_closed: Bool } where legs.size > 0

// What's wrong with a part's folds, by the positions of the bends that are blamed.
pub type Folding {
  bends: List<Edge>,
  tolerance: Length,
  crossed: Map<Size, Fault>,
  flawed: Map<Size, Fault>,
}

pub fn Folding.new(bends: [Bend], tolerance: Length) -> Folding {
  (folds, edges) = (find_folds(bends, tolerance), bends.map(bend => bend.as_edge()))
  (crossed, flawed) =
    (crossed_folds(folds, edges, tolerance), flawed_folds(folds, edges, tolerance))
  Folding { bends: edges, tolerance, crossed, flawed }
}

// Where a bend crosses an earlier one, or else where its fold crosses another. `near` has to
// include every bend that it touches.
pub fn Folding.crossing(self, at: Size, near: [Size]) -> Fault? {
  line = @bends[at].line()
  other = near.first_where(each => each < at and do_cross(line, @bends[each].line(), @tolerance))
    else return @crossed.get(at)
  Fault {
    code: :bends_cross,
    at: line.meeting_point(@bends[other].line()),
    segments: [@bends[at].segment, @bends[other].segment],
  }
}

// Where a bend's fold stops short or strays.
pub fn Folding.flaw(self, at: Size) -> Fault? { @flawed.get(at) }

// Each bend is in one fold, which may be crooked, stop at a hole or go round in a ring.
pub fn find_folds(bends: [Bend], tolerance: Length) -> List<Fold> {
  // There's a leg toward each end of each bend, so that `end ^ 1` is the way back.
  var legs = List<Leg>()
  for at, bend in bends {
    legs.push(Leg { bend: at, line: bend.line(), reaches: bend.anchors.1 })
    legs.push(Leg { bend: at, line: bend.line().reversed(), reaches: bend.anchors.0 })
  }

  partners = pair_up(legs, tolerance)

  // A fold is followed from an end that has no partner, if there is one.
  firsts = List.filled_by(legs.size, end => end).sorted_by(end => partners[end ^ 1] is not none)
  var folds = List<Fold>(), is_taken = List.filled(bends.size, false)
  for first in firsts {
    var row = List<Leg>(), end = first
    while not is_taken[legs[end].bend] {
      is_taken[legs[end].bend] = true
      row.push(legs[end])
      end = (partners[end] else break) ^ 1
    }

    if row.size > 0 {
      is_closed = partners[first ^ 1] is not none
      folds.push(Fold { start: legs[first ^ 1].reaches, legs: row, is_closed })
    }
  }

  folds
}

// For each leg that leads into a hole, the one that carries it on, which leads into that hole too.
fn pair_up(legs: [Leg], tolerance: Length) -> List<Size?> {
  var partners = List<Size?>.filled(legs.size, none), arrivals = Map<LoopId, List<Size>>()
  for end, leg in legs {
    if leg.reaches is :outline { continue }
    if leg.reaches == legs[end ^ 1].reaches {
      // A bend with both ends on one hole is a tab's, and a whole fold by itself.
      partners[end] = end ^ 1
    } else {
      arrivals.get_or_insert(leg.reaches, []).push(end)
    }
  }

  for _, unsorted in arrivals {
    // This settles any ties, so that the order of the segments doesn't.
    ends = unsorted.sorted_by(end => {
      Line { from, to } = legs[end].line
      (to.x, to.y, from.x, from.y)
    })

    for (a, b) in straightest_pairs(ends.map(end => legs[end].line), tolerance) {
      partners[ends[a]] = ends[b]
      partners[ends[b]] = ends[a]
    }
  }

  partners
}

// Takes the bends that lead into one hole. Of those that are in line, it joins the straightest
// pair, then the straightest of the rest, and so on. There may be millions of pairs to sort, so
// instead it goes from each bend to its best match, until it finds two that are each other's.
fn straightest_pairs(lines: [Line], tolerance: Length) -> List<(Size, Size)> {
  var pairs = List<(Size, Size)>(), trail = List<Size>()
  var free = List<Size>.filled_by(lines.size, at => at)
  loop {
    at = (trail.pop() else free.last()) else return pairs
    match best_match(at, free, lines, tolerance) {
      none => free.retain(each => each != at)
      some(best) if trail.last() == best => {
        _ = trail.pop()
        free.retain(each => each != at and each != best)
        pairs.push((min(at, best), max(at, best)))
      }
      some(best) => trail.extend([at, best])
    }
  }
}

// The straightest, then the nearest, and then the first. A pair is measured the same way from both
// of its bends, so a trail of best matches can't go round in a circle.
fn best_match(at: Size, free: [Size], lines: [Line], tolerance: Length) -> Size? {
  var best: (Mm, Int, Size)? = none
  for other in free {
    (a, b) = (lines[min(at, other)], lines[max(at, other)])
    if other == at or not are_in_line(a, b, tolerance) { continue }
    rank = (kink(a, b), a.to.squared_distance(b.to), other)
    best = min(rank, best else rank)
  }

  best?.2
}

// The line between a fold's two outer ends, if it's anywhere near straight.
pub fn outer_line(legs: [Leg]) -> Line {
  require legs.size > 0

  from = end_farthest_from(legs[0].line.to, legs)
  Line { from, to: end_farthest_from(from, legs) }
}

fn end_farthest_from(point: Point, legs: [Leg]) -> Point {
  legs.flat_map(leg => [leg.line.from, leg.line.to]).max_by(end => end.squared_distance(point))
    else panic("a fold has a leg")
}

// Each fault is listed under the position of the bend that it names.
fn flawed_folds(folds: [Fold], bends: [Edge], tolerance: Length) -> Map<Size, Fault> {
  var faults = Map<Size, Fault>()
  for (bend, at) in folds.flat_map(fold => fold.flaws(tolerance)) {
    if faults.has(bend) { continue }
    faults[bend] = Fault { code: :bend_incomplete, at, segments: [bends[bend].segment] }
  }

  faults
}

// Metal only folds along a straight line that divides it. If this fold isn't one, returns the ends
// where it stops short, or else the one that strays farthest, each with the position of its bend.
fn Fold.flaws(self, tolerance: Length) -> List<(Size, Point)> {
  (first, last) = (@legs[0], @legs[@legs.size - 1])
  var flaws = List<(Size, Point)>()
  if not @is_closed and @start is :hole(_) { flaws.push((first.bend, first.line.from)) }
  if not @is_closed and last.reaches is :hole(_) { flaws.push((last.bend, last.line.to)) }
  if flaws.is_empty() and @farthest_stray(tolerance) is some(stray) { flaws.push(stray) }
  flaws
}

fn Fold.farthest_stray(self, tolerance: Length) -> (Size, Point)? {
  span = outer_line(@legs)
  @legs
    .flat_map(leg => [(leg.bend, leg.line.from), (leg.bend, leg.line.to)])
    .filter(((_, end)) => not span.is_near(end, tolerance))
    .max_by(((_, end)) => span.distance(end))
}

fn do_cross(a: Line, b: Line, tolerance: Length) -> Bool {
  crosses(a, b, tolerance) or crosses(b, a, tolerance)
}

// Folds that cross in a hole are no more possible than bends that cross on the metal. Only those
// that share a loop are compared, since a tab stays flat while a fold that passes over it is made.
// Each fault is listed under the position of the bend that it names first.
fn crossed_folds(folds: [Fold], bends: [Edge], tolerance: Length) -> Map<Size, Fault> {
  courses = courses_of(folds, tolerance)
  var by_loop = Map<LoopId, List<Size>>()
  for at, course in courses {
    for id in course.loops_passed() { by_loop.get_or_insert(id, []).push(at) }
  }

  var faults = Map<Size, Fault>()
  for _, passing in by_loop {
    index = Nearby(passing.map(each => courses[each].line.bounds()))
    for later in passing {
      course = courses[later]
      near = index.overlapping(course.line.bounds()).map(each => passing[each])
      first = near.filter(each => crosses_earlier(course, courses[each], tolerance)).min()
      other = courses[first else continue]

      at = course.line.meeting_point(other.line)
      (a, b) = (course.bend_nearest(at), other.bend_nearest(at))
      segments: List<Size> = [bends[max(a, b)].segment, bends[min(a, b)].segment]
      faults[max(a, b)] = Fault { code: :bends_cross, at, segments }
    }
  }

  faults
}

fn crosses_earlier(course: Course, other: Course, tolerance: Length) -> Bool {
  other.fold < course.fold
    and do_cross(course.line, other.line, tolerance)
    and not are_in_line(course.line, other.line, tolerance)
}

// Legs of the fold at this position, and the line that they lie along. `start` is as in a Fold.
data Course { fold: Size, start: LoopId, legs: List<Leg>, line: Line }

// A straight fold is one course. A crooked one has no line, so each pair of its bends is one.
fn courses_of(folds: [Fold], tolerance: Length) -> List<Course> {
  var courses = List<Course>()
  for at, fold in folds {
    if fold.farthest_stray(tolerance) is none {
      courses.push(Course {
        fold: at,
        start: fold.start,
        legs: fold.legs,
        line: outer_line(fold.legs),
      })

      continue
    }

    legs = if fold.is_closed { fold.legs + [fold.legs[0]] } else { fold.legs }
    for i in 1..legs.size {
      (start, pair) = (legs.get(i - 2)?.reaches else fold.start, legs[i - 1..i + 1])
      courses.push(Course { fold: at, start, legs: pair, line: outer_line(pair) })
    }
  }

  courses
}

// The holes that it passes through, and the outline if it reaches that. A tab's fold doesn't pass
// through the slot around it, which only its outer ends are on.
fn Course.loops_passed(self) -> Set<LoopId> {
  var loops = Set<LoopId>(), start = @start
  for leg in @legs {
    for (end, id) in [(leg.line.from, start), (leg.line.to, leg.reaches)] {
      if id is :outline or (end != @line.from and end != @line.to) { loops.add(id) }
    }

    start = leg.reaches
  }

  loops
}

fn Course.bend_nearest(self, point: Point) -> Size {
  @legs.min_by(leg => leg.line.distance(point))?.bend else panic("a course has a leg")
}

fn are_in_line(a: Line, b: Line, tolerance: Length) -> Bool {
  // Most pairs are far from it. If a triangle fits in a strip, twice its area is at most the
  // strip's width times its longest side, and no side is longer than the way round by the other
  // two.
  way_round = grid_distance(a.from, a.to) + grid_distance(a.from, b.from)
  if a.across(b.from).abs() > 2 * tolerance.units * way_round { return false }

  span = span_across(a, b)
  [a.from, a.to, b.from, b.to].all(end => span.is_near(end, tolerance))
}

fn grid_distance(a: Point, b: Point) -> Int { ((b.x - a.x).abs() + (b.y - a.y).abs()).units }

// How far two bends are from being straight. It's rounded up, so that only a dead straight pair has
// none, and the traces that rounded coordinates leave mostly count as equal.
fn kink(a: Line, b: Line) -> Mm {
  span = span_across(a, b)
  var most: Mm = 0
  for end in [a.from, a.to, b.from, b.to] {
    if span.is_near(end, most) { continue }
    most = span.distance(end)
    if not span.is_near(end, most) { most += 0.001 }
  }

  most
}

// The line between the outermost ends, since carrying a short bend on would magnify its error.
pub fn span_across(a: Line, b: Line) -> Line {
  (first, last) = if a.along(b.from) <= a.along(b.to) { (b.from, b.to) } else { (b.to, b.from) }
  Line {
    from: if a.along(first) < 0 { first } else { a.from },
    to: if a.along(last) > a.squared_length() { last } else { a.to },
  }
}
