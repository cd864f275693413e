// Everything that a report depends on.
import ./allowances { written_point_error }
import ./drawing { Drawing, Segment }
import ./geometry { Length }
import ./shop { Limits }

// `is_rounded` says whether rounding changed any of the coordinates that the customer wrote. It has
// no default, since a drawing that's taken for exact gets a weaker check.
pub data Job { segments: [Segment], limits: Limits, is_rounded: Bool }

pub fn Job.new(drawing: Drawing, limits: Limits) -> Job {
  claim result.segments == drawing.segments and result.limits == limits
  claim result.is_rounded == (drawing.rounded > 0)

  Job { segments: drawing.segments, limits, is_rounded: drawing.is_rounded() }
}

pub fn Job.with_trim(self, trim: Bool) -> Job {
  // The proof that trimming keeps good parts is stated with this, and says nothing if it's wrong.
  claim result.limits.trim == trim
  claim result.limits.tolerance == @limits.tolerance and result.limits.sheet == @limits.sheet
  claim result.segments == @segments and result.is_rounded == @is_rounded

  Job { ..self, limits: Limits { ..@limits, trim } }
}

// The widest gap that may be closed. Rounding counts toward the tolerance, and only the rounded
// drawing is kept, so any of its points may have been moved already.
pub fn Job.widest_gap(self) -> Length {
  tolerance = @limits.tolerance
  if @is_rounded and tolerance > 0 { tolerance - written_point_error } else { tolerance }
}
