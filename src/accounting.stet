// Writes the report, with what became of each segment and a list of the repairs.
import ./drawing { Segment }
import ./fault { Code, Fault }
import ./geometry { Line }
import ./layout { Judged }
import ./mending { Mended }
import ./report { Fate, Move, Report, Trim }

// `bends_left` has the stretches that are left of each segment in a bend that ran off the metal.
pub fn account_for(
  segments: [Segment],
  mended: Mended,
  take judged: Judged,
  bends_left: Map<Size, List<Line>>,
) -> Report {
  (fates, errors) = fates_of(segments, mended, judged)
  left = stretches_left(mended, bends_left)
  moves = moves_in(mended, fates, left)
  duplicates = List<Size>
    .filled_by(segments.size, at => at)
    .filter(at => mended.sifted.originals[at] is not none)
  trims = trims_in(segments, left)
  Report { parts: take judged.parts, errors, fates, moves, duplicates, trims }
}

// Returns each segment's fate, and the errors that the faulty ones refer to.
fn fates_of(segments: [Segment], mended: Mended, judged: Judged) -> (List<Fate>, List<Fault>) {
  var fates = List<Fate?>.filled(segments.size, none), errors = List<Fault>()
  for at, part in judged.parts {
    for edge in part.edges() { fates[edge.segment] = :used(at) }
  }

  for scrap in judged.scraps {
    for edge in scrap.edges { fates[edge.segment] = :faulty(errors.size) }
    errors.extend(scrap.faults)
  }

  for at, segment in segments {
    if mended.sifted.originals[at] is some(original) { fates[at] = :duplicate(original) }
    if segment.from == segment.to or mended.specks.has(at) {
      code: Code = if mended.specks.has(at) { :speck } else { :no_length }
      fates[at] = :faulty(errors.size)
      errors.push(Fault { code, at: segment.from, segments: [at] })
    }
  }

  (fates.map(fate => fate else panic("no step loses a segment")), errors)
}

// For each segment, what's left of it after every trim, with its gaps still open.
fn stretches_left(mended: Mended, bends_left: Map<Size, List<Line>>) -> List<List<Line>> {
  var left: List<List<Line>> = mended.sifted.lines.map(each => [each.line()])
  for speck in mended.specks { left[speck].clear() }
  for segment, stretches in bends_left { left[segment] = stretches }
  left
}

// The ends of used segments that were moved, without any that were then trimmed away. A mended edge
// runs the same way as the line that it was before its gaps were closed.
fn moves_in(mended: Mended, fates: [Fate], left: [List<Line>]) -> List<Move> {
  used = (mended.cuts + mended.bends).filter(edge => fates[edge.segment] is :used(_))
  var moves = List<Move>()
  for edge in used.sorted_by(each => each.segment) {
    before = mended.sifted.lines[edge.segment]
    for (from, to) in [(before.from, edge.from), (before.to, edge.to)] {
      if from != to and left[edge.segment].any(line => from == line.from or from == line.to) {
        moves.push(Move { segment: edge.segment, from, to })
      }
    }
  }

  moves
}

// Takes the stretches that are left of each segment, in order, and returns what lay between them.
fn trims_in(segments: [Segment], left: [List<Line>]) -> List<Trim> {
  var trims = List<Trim>()
  for segment, drawn in segments {
    var from = drawn.from
    for stretch in left[segment] {
      if from != stretch.from { trims.push(Trim { segment, from, to: stretch.from }) }
      from = stretch.to
    }

    if from != drawn.to { trims.push(Trim { segment, from, to: drawn.to }) }
  }

  trims
}
