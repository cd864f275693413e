// The repairs that need no shapes: dropping doubles and closing gaps, and perhaps trimming overlaps
// and specks.
import ./doubles { find_originals }
import ./drawing { Edge, Kind }
import ./gaps { close_gaps_keeping_to_lines, find_specks }
import ./job { Job }
import ./overlaps { Sifted, trim_overlaps }

// `cuts` and `bends` are the lines that were kept, with their gaps closed. A bend may still be in
// pieces, and may run off the metal.
pub data Mended { sifted: Sifted, cuts: List<Edge>, bends: List<Edge>, specks: Set<Size> = Set() }

pub fn mend(job: Job) -> Mended {
  originals = find_originals(job.segments, job.limits.tolerance)
  with_gaps_closed(Sifted { originals, lines: job.segments }, job)
}

// The segments in `settled` overlap nothing.
pub fn mend_with_trims(job: Job, settled: Set<Size>) -> Mended {
  tolerance = job.limits.tolerance
  var mended = with_gaps_closed(trim_overlaps(job.segments, settled, tolerance), job)
  mended.specks = find_specks(mended.cuts, job.segments, tolerance)
  if mended.specks.is_empty() { return mended }

  // Start afresh, since a speck may have taken an end that a loop needs.
  cuts = kept_edges(mended.sifted, :cut).filter(cut => not mended.specks.has(cut.segment))
  mended.cuts = closed(cuts, job)
  mended
}

fn with_gaps_closed(take sifted: Sifted, job: Job) -> Mended {
  (cuts, bends) = (closed(kept_edges(sifted, :cut), job), closed(kept_edges(sifted, :bend), job))
  Mended { sifted, cuts, bends }
}

fn closed(edges: [Edge], job: Job) -> List<Edge> {
  close_gaps_keeping_to_lines(edges, job.segments, job.widest_gap())
}

fn kept_edges(sifted: Sifted, kind: Kind) -> List<Edge> {
  var edges = List<Edge>()
  for at, segment in sifted.lines {
    if segment.kind == kind and sifted.originals[at] is none and segment.from != segment.to {
      edges.push(Edge { segment: at, from: segment.from, to: segment.to })
    }
  }

  edges
}
