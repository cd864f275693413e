// Takes a drawing's segments through every step, from a jumble to checked parts.
import ./accounting { account_for }
import ./audit
import ./bends { place_bends, straight_runs }
import ./job { Job }
import ./layout { judge, lay_out }
import ./mending { mend, mend_with_trims }
import ./overruns { trim_overruns }
import ./report { Report }
import ./rules

// Raise this in any release that changes the report on any drawing under the same limits, whichever
// step does so. No part is accepted on a report that has another version.
pub const rules_version = 3

pub fn inspect(job: Job) -> Report {
  claim audit.passes(result, job)
  claim rules.hold(result, job)
  claim if not job.limits.trim { result == untrimmed(job.with_trim(false)) }
  claim keeps_good_parts(result, untrimmed(job.with_trim(false)))

  // `untrimmed` doesn't read `trim`. Clearing it shows the prover that both settings start alike.
  plain = untrimmed(job.with_trim(false))
  if job.limits.trim and safely_trimmed(job, plain) is some(report) { return report }
  if not audit.passes(plain, job) { panic("a report failed its audit") }
  plain
}

pub proof fn trimming_keeps_good_parts(job: Job) {
  claim if inspect(job.with_trim(false)) returns off {
    if inspect(job.with_trim(true)) returns on {
      every part in off.parts { part.errors.size > 0 or on.parts.has(part) }
    }
  }
}

fn untrimmed(job: Job) -> Report {
  tolerance = job.limits.tolerance
  mended = mend(job)
  layout = lay_out(mended.cuts, job)
  placed = place_bends(straight_runs(mended.bends, tolerance), layout.shapes, tolerance)
  judged = judge(layout, placed, job.limits)
  account_for(job.segments, mended, judged, bends_left: Map())
}

// The same steps, with trimming. No segment in `settled` is trimmed.
fn trimmed(job: Job, settled: Set<Size>) -> Report {
  mended = mend_with_trims(job, settled)
  layout = lay_out(mended.cuts, job)
  bends = trim_overruns(mended, layout.shapes, settled, job)
  judged = judge(layout, bends.placed, job.limits)
  account_for(job.segments, mended, judged, bends.left)
}

// The lines of a part that's good as it is are left alone. Returns none in two rare cases, where
// trimming would do harm: if it spoils such a part by widening a fault's shadow, or if it takes
// away the only line that covers another which was dropped.
fn safely_trimmed(job: Job, plain: Report) -> Report? {
  claim if result is some(report) {
    audit.passes(report, job) and keeps_good_parts(report, plain)
  }

  settled = plain.parts.filter(part => part.is_good()).flat_map(part => part.edges())
  report = trimmed(job, Set.of(settled.map(edge => edge.segment)))
  if not keeps_good_parts(report, plain) { return none }
  if audit.passes(report, job) { return report }
  if audit.drops_only_spare(report, job.segments, job.limits) { panic("a report failed its audit") }
  none
}

fn keeps_good_parts(report: Report, plain: Report) -> Bool {
  plain.parts.all(part => not part.is_good() or report.parts.has(part))
}
