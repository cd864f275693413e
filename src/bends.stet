// Joins the pieces of each bend, and finds the part that it belongs to.
import ./drawing { Chain, Edge }
import ./fault { Fault, Scrap }
import ./geometry { Length, Line, Point, Reach }
import ./loops { edges_by_corner }
import ./nearby { Nearby }
import ./shape { LoopId, Shape, bounds_of, encloses }
import ./spacing { Cuts }

// The line from the start of a run of edges to its end.
pub fn span_of(run: Chain) -> Line { Line { from: run[0].from, to: run[run.size - 1].to } }

// Joins pieces that carry straight on from each other. Bends that meet at an angle stay apart.
pub fn straight_runs(pieces: [Edge], tolerance: Length) -> List<Chain> {
  runs = runs_within(pieces, tolerance)

  // Those grow a piece at a time, and part of a straight bend may stray twice as far from the line
  // between its own ends. So try joining them too, with each as one edge that has its position.
  spans = List.filled_by(runs.size, at => {
    Line { from, to } = span_of(runs[at])
    Edge { segment: at, from, to }
  })

  runs_within(spans, tolerance * 2).flat_map(row => {
    stretches = row.map(span => {
      run = runs[span.segment]
      if run[0].from == span.from { run } else { reversed(run) }
    })

    whole: Chain = stretches.flat_map(run => copy run)
    if stays_near(whole, span_of(whole), tolerance) { [whole] } else { stretches }
  })
}

fn runs_within(pieces: [Edge], reach: Reach) -> List<Chain> {
  corners = edges_by_corner(pieces)
  var runs = List<Chain>(), taken = Set<Size>()
  for piece in pieces {
    if taken.has(piece.segment) { continue }
    taken.add(piece.segment)
    backward = extended([piece.reversed()], corners, edit taken, reach)
    runs.push(extended(reversed(backward), corners, edit taken, reach))
  }

  runs
}

fn reversed(run: Chain) -> Chain { run.reversed().map(edge => edge.reversed()) }

fn extended(
  take run: Chain,
  corners: Map<Point, List<Edge>>,
  edit taken: Set<Size>,
  reach: Reach,
) -> Chain {
  loop {
    choices = corners.get(span_of(run).to) else panic("each end of a piece is a corner")
    next = choices.first_where(edge => not taken.has(edge.segment) and carries_on(run, edge, reach))
      else return run
    taken.add(next.segment)
    run.push(next)
  }
}

fn carries_on(run: Chain, next: Edge, reach: Reach) -> Bool {
  span = Line { from: run[0].from, to: next.to }
  span.squared_length() > span_of(run).squared_length() and stays_near(run, span, reach)
}

fn stays_near(run: Chain, span: Line, reach: Reach) -> Bool {
  run.all(edge => span.is_near(edge.to, reach))
}

// A bend that runs across a shape's metal. `anchors` says which loop each end is on.
pub data Bend { run: Chain, anchors: (LoopId, LoopId) }

pub fn Bend.line(self) -> Line { span_of(@run) }

// A bend's flanges end at the outline, and at a hole that it ends on. Any other hole is a hole in a
// flange, and has to keep its spacing from the bend.
pub fn Bend.is_bordered_by(self, id: LoopId) -> Bool {
  id is :outline or id == @anchors.0 or id == @anchors.1
}

// An error names a bend by its first piece.
pub fn Bend.as_edge(self) -> Edge {
  Edge { segment: @run[0].segment, from: @line().from, to: @line().to }
}

// `bends` has a list for each shape.
pub data Placed { bends: List<List<Bend>>, strays: List<Scrap> = [] }

pub fn place_bends(runs: [Chain], shapes: [Shape], tolerance: Length) -> Placed {
  site = Site(shapes, tolerance)
  var placed = site.with_no_bends()
  for run in runs { site.place(run, edit placed) }
  placed
}

// The shapes that bends may be on, with the cuts of each. `index` finds the shapes.
pub data Site { shapes: [Shape], cuts: List<Cuts>, index: Nearby, tolerance: Length }

pub fn Site.new(shapes: [Shape], tolerance: Length) -> Site {
  index = Nearby(shapes.map(shape => bounds_of(shape.outline)))
  Site { shapes, cuts: shapes.map(shape => Cuts(shape)), index, tolerance }
}

pub fn Site.with_no_bends(self) -> Placed {
  Placed { bends: List.filled(@shapes.size, List<Bend>()) }
}

pub fn Site.place(self, whole: Chain, edit placed: Placed) {
  for run in split_at_notches(whole, @cuts, @index, @tolerance) {
    (at, bend) = {
      home = home_of(span_of(run), @shapes, @cuts, @index, @tolerance) else fail off_metal(run)
      found = fit(run, @cuts[home], @tolerance)
      if not found.is_on(@shapes[home]) { fail off_metal(run) }
      (home, found)
    } catch fault {
      placed.strays.push(Scrap { edges: run, faults: [fault] })
      continue
    }

    placed.bends[at].push(bend)
  }
}

// Whether an end of the run is on this shape's metal, and not at an edge.
pub fn Site.stops_short(self, run: Chain, shape: Size) -> Bool {
  [span_of(run).from, span_of(run).to].any(
    end => loop_at(end, @cuts[shape], @tolerance) is none and @shapes[shape].has_metal_at(end)
  )
}

// The bends that these runs make on one shape, unless any would be faulty.
pub fn Site.fit_all(self, wholes: [Chain], home: Size) -> List<Bend>? {
  var bends = List<Bend>()
  for whole in wholes {
    for run in split_at_notches(whole, @cuts, @index, @tolerance) {
      bends.push(fit(run, @cuts[home], @tolerance) catch _ { return none })
    }
  }

  // This looks at every edge, so it comes last.
  if bends.all(bend => bend.is_on(@shapes[home])) { bends } else { none }
}

// A bend that crosses no cut is wholly on the metal or off it.
fn Bend.is_on(self, shape: Shape) -> Bool { shape.has_metal_at(@line().middle()) }

// The shape that a bend was meant for: the one that it ends on, or else lies in, or else crosses.
fn home_of(bend: Line, shapes: [Shape], cuts: [Cuts], index: Nearby, tolerance: Length) -> Size? {
  signs = index.overlapping(bend.bounds().grown(tolerance)).map(at => {
    ends = [bend.from, bend.to].count(end => loop_at(end, cuts[at], tolerance) is not none)
    (ends, encloses(shapes[at].outline, bend.middle()), at)
  })

  signs
    .filter(
      ((ends, is_inside, at)) => ends > 0
        or is_inside
        or cuts[at].edges.any(cut => bend.touches(cut.line()))
    )
    .max()
    .map(((_, _, at)) => at)
}

fn off_metal(run: Chain) -> Fault {
  Fault { code: :bend_off_metal, at: span_of(run).middle(), segments: [run[0].segment] }
}

// Two flanges in a row may meet at the tip of a notch, and each then has a bend of its own. `index`
// finds the shapes that `cuts` are of.
fn split_at_notches(run: Chain, cuts: [Cuts], index: Nearby, tolerance: Length) -> List<Chain> {
  whole = span_of(run)
  var runs = List<Chain>(), start = 0
  for at in 1..run.size {
    joint = run[at].from
    if is_too_short(run[start].from, joint, tolerance) or is_too_short(joint, whole.to, tolerance) {
      continue
    }

    shapes = index.overlapping(joint.bounds().grown(tolerance))
    if shapes.any(shape => is_at_notch(joint, whole, cuts[shape], tolerance)) {
      // Part of a straight run needn't be straight to within the same tolerance.
      runs.append(straight_runs(run[start..at], tolerance))
      start = at
    }
  }

  if start == 0 { [run] } else { runs + straight_runs(run[start..], tolerance) }
}

// A notch is in the outline, or in a hole that the bend ends on. Any other hole has to keep away.
fn is_at_notch(joint: Point, bend: Line, cuts: Cuts, tolerance: Length) -> Bool {
  id = loop_at(joint, cuts, tolerance) else return false
  id is :outline or [bend.from, bend.to].any(end => loop_at(end, cuts, tolerance) == id)
}

// A bend has to be over twice the tolerance long, or both its ends could be near one point of an
// edge.
fn is_too_short(from: Point, to: Point, tolerance: Length) -> Bool {
  from.squared_distance(to) <= (2 * tolerance.units).pow(2)
}

// A bend has to run from one edge to another, and cross none. Its ends aren't moved onto those
// edges, and may miss them by the tolerance.
fn fit(run: Chain, cuts: Cuts, tolerance: Length) -> Bend {
  (bend, line) = (anchored(run, cuts, tolerance), span_of(run))
  for at in cuts.index.overlapping(line.bounds()) {
    cut = cuts.edges[at]
    if crosses(line, cut.line(), tolerance) {
      fail Fault {
        code: :bend_crosses_cut,
        at: line.meeting_point(cut.line()),
        segments: [run[0].segment, cut.segment],
      }
    }
  }

  if is_too_short(line.from, line.to, tolerance) { fail off_metal(run) }
  bend
}

// Fails unless both of the run's ends are on loops.
pub fn anchored(run: Chain, cuts: Cuts, tolerance: Length) -> Bend {
  (first, last) = (run[0], run[run.size - 1].reversed())
  Bend { run, anchors: (anchor(first, cuts, tolerance), anchor(last, cuts, tolerance)) }
}

// The loop that the piece starts on.
fn anchor(piece: Edge, cuts: Cuts, tolerance: Length) -> LoopId {
  loop_at(piece.from, cuts, tolerance)
    else fail Fault { code: :bend_end_off_edge, at: piece.from, segments: [piece.segment] }
}

// The nearest loop, if one is within the tolerance.
fn loop_at(point: Point, cuts: Cuts, tolerance: Length) -> LoopId? {
  nearest = try cuts.index.overlapping(point.bounds().grown(tolerance))
    .filter(at => cuts.edges[at].line().is_near(point, tolerance))
    .min_by(at => cuts.edges[at].line().distance(point))
  cuts.loop_of[nearest]
}

// Whether a bend touches a line that it doesn't end on.
pub fn crosses(bend: Line, other: Line, tolerance: Length) -> Bool {
  bend.touches(other)
    and not other.is_near(bend.from, tolerance)
    and not other.is_near(bend.to, tolerance)
}
