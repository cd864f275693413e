// Trims the stretches of bends that are off the metal.
import ./bends { Bend, Placed, Site, place_bends, span_of, straight_runs }
import ./drawing { Chain, Edge, Segment }
import ./geometry { Length, Line }
import ./job { Job }
import ./mending { Mended }
import ./metal { stretches_on_metal }
import ./shape { Shape, bounds_of }

// `left` has the stretches of each segment in a trimmed bend, before their gaps were closed.
pub data Trimmed { placed: Placed, left: Map<Size, List<Line>> }

// Joins the mended bends, and places each on a shape, trimmed if it can be. No segment in `settled`
// is trimmed, and none at all if that would make more bends than the drawing has segments.
pub fn trim_overruns(mended: Mended, shapes: [Shape], settled: Set<Size>, job: Job) -> Trimmed {
  tolerance = job.limits.tolerance
  runs = straight_runs(mended.bends, tolerance)
  unsettled = mended.bends.filter(edge => not settled.has(edge.segment))
  pieces = pieces_of(unsettled, job.segments, mended.sifted.lines)
  place_trimmed(runs, pieces, shapes, tolerance, most: job.segments.size)
    else Trimmed { placed: place_bends(runs, shapes, tolerance), left: Map() }
}

// A bend's segment as it was drawn, once overlaps were trimmed, and once its gaps were closed.
data Piece { drawn: Line, kept: Line, closed: Edge }

fn pieces_of(closed: [Edge], drawn: [Segment], kept: [Segment]) -> Map<Size, Piece> {
  Map.of(
    closed,
    edge => (
      edge.segment,
      Piece { drawn: drawn[edge.segment].line(), kept: kept[edge.segment].line(), closed: edge },
    ),
  )
}

// `pieces` has only the segments that may be trimmed. Returns none if there'd be more bends than
// `most`.
fn place_trimmed(
  runs: [Chain],
  pieces: Map<Size, Piece>,
  shapes: [Shape],
  tolerance: Length,
  most: Size,
) -> Trimmed? {
  site = Site(shapes, tolerance)
  var result = Trimmed { placed: site.with_no_bends(), left: Map() }
  for run in runs {
    if trimmed(run, pieces, site) is some(fitted) {
      result.placed.bends[fitted.home].extend(fitted.bends)
      for segment, stretches in fitted.left { result.left[segment] = stretches }
    } else {
      site.place(run, edit result.placed)
    }

    if result.placed.bends.sum(bends => bends.size) + result.placed.strays.size > most {
      return none
    }
  }

  result
}

data Fitted { home: Size, bends: List<Bend>, left: Map<Size, List<Line>> }

// What's left of a bend, if it loses anything and may be trimmed.
fn trimmed(run: Chain, pieces: Map<Size, Piece>, site: Site) -> Fitted? {
  if not run.all(edge => pieces.has(edge.segment)) { return none }
  shapes = site.index.overlapping(bounds_of(run).grown(site.tolerance))

  // That would come out below too, but only after the work of cutting the bend up.
  if shapes.any(shape => site.stops_short(run, shape)) { return none }

  var found: (Size, List<List<Stretch>>)? = none
  for shape in shapes {
    rows = rows_on(shape, run, pieces, site)
    if rows.is_empty() { continue }
    if found is not none { return none }
    found = (shape, rows)
  }

  (home, rows) = try found
  if is_nearly_whole(rows, run, site.tolerance) and site.fit_all([run], home) is not none {
    return none
  }

  var left = Map<Size, List<Line>>()
  for row in rows {
    for stretch in row {
      left.get_or_insert(stretch.edge.segment, []).push(stretch.line)
    }
  }

  if left.size < run.size or left.all((segment, lines) => lines == [pieces[segment].kept]) {
    return none
  }

  for edge in run {
    if edge != pieces[edge.segment].closed { left[edge.segment].reverse() }
  }

  // Part of a straight run needn't be straight to within the same tolerance.
  runs = rows.flat_map(row => straight_runs(row.map(stretch => stretch.edge), site.tolerance))
  Fitted { home, bends: try site.fit_all(runs, home), left }
}

// A sound bend may end within the tolerance of an edge, and so run twice that far past a slanted
// one.
fn is_nearly_whole(rows: [List<Stretch>], run: Chain, tolerance: Length) -> Bool {
  [row] = rows else return false
  Line { from, to } = span_of(run)
  max(from.squared_distance(row[0].edge.from), to.squared_distance(row[row.size - 1].edge.to))
    <= (2 * tolerance.units).pow(2)
}

// `line` runs as it was drawn. `edge` runs the way of its bend, and has its gaps closed.
data Stretch { line: Line, edge: Edge }

// The stretches of a bend that are on one shape's metal, in rows that join up.
fn rows_on(shape: Size, run: Chain, pieces: Map<Size, Piece>, site: Site) -> List<List<Stretch>> {
  var rows = List<List<Stretch>>()
  for edge in run {
    piece = pieces[edge.segment]
    var stretches = stretches_on_metal(
      piece.kept,
      piece.drawn,
      site.cuts[shape].edges,
      site.tolerance,
    ).filter_map(line => piece.stretch(line))
    if edge != piece.closed {
      stretches = stretches.reversed().map(it => Stretch { ..it, edge: it.edge.reversed() })
    }

    for stretch in stretches {
      if edit rows.last() is some(row) and row.last()?.edge.to == stretch.edge.from {
        row.push(stretch)
      } else {
        rows.push([stretch])
      }
    }
  }

  rows.filter(row => not hugs_a_cut(row, shape, site))
}

// An end that isn't new stays where closing its gap put it, which may leave nothing of the stretch.
fn Piece.stretch(self, line: Line) -> Stretch? {
  edge = Edge {
    segment: @closed.segment,
    from: if line.from == @kept.from { @closed.from } else { line.from },
    to: if line.to == @kept.to { @closed.to } else { line.to },
  }

  if line != @kept and line.along(edge.to) <= line.along(edge.from) { return none }
  Stretch { line, edge }
}

// Whether the row is within the tolerance of one cut from end to end, as a crumb at a corner is. A
// cut that's near more than four tolerances of a line runs along it, and has been allowed for.
fn hugs_a_cut(row: [Stretch], shape: Size, site: Site) -> Bool {
  (cuts, start) = (site.cuts[shape], row[0].edge.from)
  if start.squared_distance(row[row.size - 1].edge.to) > (4 * site.tolerance.units).pow(2) {
    return false
  }

  cuts.index.overlapping(start.bounds().grown(site.tolerance)).any(at => {
    cut = cuts.edges[at].line()
    cut.is_near(start, site.tolerance)
      and row.all(stretch => cut.is_near(stretch.edge.to, site.tolerance))
  })
}
