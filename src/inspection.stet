// Takes a drawing's segments through every step, from a jumble to checked parts.
import ./audit
import ./bends { Bend, place_bends, straight_runs }
import ./doubles { find_originals }
import ./drawing { Edge, Kind, Segment }
import ./fault { Code, Fault, Scrap }
import ./flanges { bend_faults }
import ./gaps { close_gaps_near, find_specks }
import ./geometry { Bounds, Length, Line }
import ./job { Job }
import ./loops { Joined, is_sliver, join_cuts }
import ./overlaps { Sifted, trim_overlaps }
import ./overruns { Trimmed, pieces_of, place_trimmed }
import ./report { Fate, Move, Part, Report, Trim }
import ./rules
import ./shape { Shape, bounds_of, nest }
import ./shop { Limits }
import ./spacing { spacing_faults }

// Raise this in any release that changes the report on any drawing under the same limits, whichever
// step does so. No part is accepted on a report that has another version.
pub const rules_version = 3

pub fn inspect(job: Job) -> Report {
  claim audit.passes(result, job)
  claim rules.hold(result, job)
  claim if not job.limits.trim { result == untrimmed(job.with_trim(false)) }
  claim keeps_good_parts(result, untrimmed(job.with_trim(false)))

  plain = untrimmed(job.with_trim(false))
  if job.limits.trim and with_trims(job, plain) is some(report) { return report }
  if not audit.passes(plain, job) { panic("a report failed its audit") }
  plain
}

pub proof fn trimming_keeps_good_parts(job: Job) {
  claim if inspect(job.with_trim(false)) returns off {
    if inspect(job.with_trim(true)) returns on {
      every part in off.parts { part.errors.size > 0 or on.parts.has(part) }
    }
  }
}

fn untrimmed(job: Job) -> Report { assemble(job, Set()) }

// The lines of a part that's good as it is are left alone. Returns none in two rare cases, where
// trimming would do harm: if it spoils such a part by widening a fault's shadow, or if it takes
// away the only line that covers another which was dropped.
fn with_trims(job: Job, plain: Report) -> Report? {
  claim if result is some(report) {
    audit.passes(report, job) and keeps_good_parts(report, plain)
  }

  settled = plain.parts.filter(part => part.is_good()).flat_map(part => part.edges())
  report = assemble(job, Set.of(settled.map(edge => edge.segment)))
  if not keeps_good_parts(report, plain) { return none }
  if audit.passes(report, job) { return report }
  if audit.drops_only_spare(report, job.segments, job.limits) { panic("a report failed its audit") }
  none
}

fn keeps_good_parts(report: Report, plain: Report) -> Bool {
  plain.parts.all(part => not part.is_good() or report.parts.has(part))
}

// No segment in `settled` is trimmed.
fn assemble(job: Job, settled: Set<Size>) -> Report {
  Job { segments, limits, .. } = job
  tolerance = limits.tolerance
  Sifted { originals, lines } = if limits.trim {
    trim_overlaps(segments, settled, tolerance)
  } else {
    Sifted { originals: find_originals(segments, tolerance), lines: segments }
  }

  widest_gap = job.widest_gap()
  (cuts, specks) = close_cuts(kept_edges(lines, originals, :cut), segments, limits, widest_gap)
  pieces = close_gaps_near(kept_edges(lines, originals, :bend), segments, widest_gap)

  var pile = ScrapPile {}
  joined = without_made_slivers(join_cuts(cuts), segments, tolerance)
  shapes = find_shapes(joined, edit pile)
  runs = straight_runs(pieces, tolerance)
  trimmed: Trimmed? = if limits.trim {
    unsettled = pieces.filter(edge => not settled.has(edge.segment))
    place_trimmed(runs, pieces_of(unsettled, segments, lines), shapes, tolerance, segments.size)
  } else {
    none
  }

  placed = trimmed?.placed else place_bends(runs, shapes, tolerance)
  for stray in placed.strays { pile.add(stray) }
  parts =
    List.filled_by(shapes.size, at => checked_part(shapes[at], placed.bends[at], pile, limits))

  (fates, errors) = account(segments, originals, specks, parts, pile.scraps)
  used = (cuts + pieces).filter(edge => fates[edge.segment] is :used(_))
  duplicates = List<Size>.filled_by(segments.size, at => at).filter(at => originals[at] is not none)
  var left: List<List<Line>> = lines.map(each => [each.line()])
  for speck in specks { left[speck].clear() }
  if trimmed is some(bends) {
    for segment, stretches in bends.left { left[segment] = stretches }
  }

  // An end may have been moved, and then trimmed away.
  moves = moves_in(used, lines)
    .filter(move => left[move.segment].any(line => move.from == line.from or move.from == line.to))
  Report { parts, errors, fates, moves, duplicates, trims: trims_in(segments, left) }
}

// Returns the cuts with their gaps closed, and the specks that were trimmed away.
fn close_cuts(
  cuts: [Edge],
  segments: [Segment],
  limits: Limits,
  widest_gap: Length,
) -> (List<Edge>, Set<Size>) {
  closed = close_gaps_near(cuts, segments, widest_gap)
  specks = if limits.trim { find_specks(closed, segments, limits.tolerance) } else { Set<Size>() }
  if specks.is_empty() { return (closed, specks) }

  // Start afresh, since a speck may have taken an end that a loop needs.
  (close_gaps_near(cuts.filter(cut => not specks.has(cut.segment)), segments, widest_gap), specks)
}

fn kept_edges(segments: [Segment], originals: [Size?], kind: Kind) -> List<Edge> {
  var edges = List<Edge>()
  for at, segment in segments {
    if segment.kind == kind and originals[at] is none and segment.from != segment.to {
      edges.push(Edge { segment: at, from: segment.from, to: segment.to })
    }
  }

  edges
}

// A faulty line may have been meant for any part that it's near, and that part would be made
// without it. So each one casts a shadow, in which no part is good.
data Shadow { area: Bounds, cause: Fault }
data ScrapPile { scraps: List<Scrap> = [], shadows: List<Shadow> = [] }

fn ScrapPile.add(edit self, scrap: Scrap) {
  @shadows.push(Shadow { area: bounds_of(scrap.edges), cause: scrap.faults[0] })
  @scraps.push(scrap)
}

// A line and a double of it that wasn't recognized have their ends within the tolerance, so closing
// gaps joins them into a loop that nobody drew.
fn without_made_slivers(take joined: Joined, segments: [Segment], tolerance: Length) -> Joined {
  var kept = Joined { broken: take joined.broken }
  for chain in take joined.loops {
    if is_sliver(chain, tolerance) and chain.any(edge => was_moved(edge, segments)) {
      kept.broken.push(scrapped(chain, :sliver))
    } else {
      kept.loops.push(chain)
    }
  }

  kept
}

fn was_moved(edge: Edge, segments: [Segment]) -> Bool {
  drawn = segments[edge.segment].line()
  edge.line() != drawn and edge.line() != drawn.reversed()
}

fn find_shapes(joined: Joined, edit pile: ScrapPile) -> List<Shape> {
  for scrap in joined.broken { pile.add(scrap) }

  // The broken cuts may all be pieces of one outline, whose holes would then look like parts.
  broken_area = joined.broken.first().map(first => Shadow {
    area: bounds_of(joined.broken.flat_map(scrap => copy scrap.edges)),
    cause: first.faults[0],
  })

  if broken_area is some(shadow) { pile.shadows.push(shadow) }

  var shapes = List<Shape>()
  for found in nest(joined.loops) {
    for island in found.islands { pile.add(scrapped(island, :inside_hole)) }
    if broken_area is some(shadow) and shadow.area.contains(bounds_of(found.shape.outline)) {
      for chain in found.shape.loops() { pile.add(scrapped(chain, :among_broken_cuts)) }
    } else {
      shapes.push(found.shape)
    }
  }

  shapes
}

fn scrapped(edges: [Edge], code: Code) -> Scrap {
  Scrap { edges, faults: [Fault { code, at: edges[0].from, segments: [edges[0].segment] }] }
}

fn checked_part(shape: Shape, bends: [Bend], pile: ScrapPile, limits: Limits) -> Part {
  var errors = List<Fault>()
  area = bounds_of(shape.outline).grown(limits.tolerance)
  if pile.shadows.first_where(each => each.area.overlaps(area)) is some(shadow) {
    errors.push(Fault {
      code: :faulty_segments,
      at: shadow.cause.at,
      segments: shadow.cause.segments.first_items(1),
    })
  }

  if limits.sheet is some(sheet) {
    errors.append(spacing_faults(shape, sheet.min_hole_spacing))
    errors.append(bend_faults(shape, bends, sheet, limits.tolerance))
  } else {
    errors.push(Fault { code: :unknown_thickness, at: shape.outline[0].from, segments: [] })
  }

  Part { shape, bends: bends.map(bend => bend.run), errors }
}

// Returns each segment's fate, and the errors that the faulty ones refer to.
fn account(
  segments: [Segment],
  originals: [Size?],
  specks: Set<Size>,
  parts: [Part],
  scraps: [Scrap],
) -> (List<Fate>, List<Fault>) {
  var fates = List<Fate?>.filled(segments.size, none), errors = List<Fault>()
  for at, part in parts {
    for edge in part.edges() { fates[edge.segment] = :used(at) }
  }

  for scrap in scraps {
    for edge in scrap.edges { fates[edge.segment] = :faulty(errors.size) }
    errors.extend(scrap.faults)
  }

  for at, segment in segments {
    if originals[at] is some(original) { fates[at] = :duplicate(original) }
    if segment.from == segment.to or specks.has(at) {
      code: Code = if specks.has(at) { :speck } else { :no_length }
      fates[at] = :faulty(errors.size)
      errors.push(Fault { code, at: segment.from, segments: [at] })
    }
  }

  (fates.map(fate => fate else panic("no step loses a segment")), errors)
}

// The edges have to run the same way as the lines that they were before their gaps were closed.
fn moves_in(edges: [Edge], lines: [Segment]) -> List<Move> {
  var moves = List<Move>()
  for edge in edges.sorted_by(each => each.segment) {
    before = lines[edge.segment]
    for (from, to) in [(before.from, edge.from), (before.to, edge.to)] {
      if from != to { moves.push(Move { segment: edge.segment, from, to }) }
    }
  }

  moves
}

// Takes the stretches that are left of each segment, in order, and returns what lay between them.
fn trims_in(segments: [Segment], left: [List<Line>]) -> List<Trim> {
  var trims = List<Trim>()
  for segment, drawn in segments {
    var from = drawn.from
    for stretch in left[segment] {
      if from != stretch.from { trims.push(Trim { segment, from, to: stretch.from }) }
      from = stretch.to
    }

    if from != drawn.to { trims.push(Trim { segment, from, to: drawn.to }) }
  }

  trims
}
