// The errors that are found in a drawing.
import ./drawing { Edge }
import ./geometry { Mm, Point }

pub table Code      | message: Str {
  no_length         | "The segment has no length, and was left out."
  open_end          | "The cut stops here, and no other loose end is within the tolerance."
  branch            | "More than two cuts meet here."
  crossing          | "Cuts cross, touch or overlap here."
  among_broken_cuts | "This loop lies among broken cuts, so it may be a hole or an outline."
  inside_hole       | "This loop is inside a hole."
  bend_end_off_edge | "This end of the bend isn't on an edge of its part."
  bend_crosses_cut  | "The bend crosses a cut here. Draw it only where there's metal."
  bend_off_metal    | "The bend doesn't run across any part's metal."
  faulty_segments   | "Faulty segments may belong to this part."
  unknown_thickness | "The shop has no limits for this thickness."
  hole_too_close    | "This hole is too close to another hole, the outline or a bend."
  bends_cross       | "Two bends cross or overlap here."
  bend_incomplete   | "The bend stops at a hole, and doesn't carry on beyond it."
  flange_too_narrow | "The bent edge is too narrow here."
  sliver            | "Closing a gap makes a loop that's thinner than the tolerance. Is it doubled?"
  speck             | "The cut is no longer than the tolerance and has a loose end, so it was trimmed."
}

// `segments` are the ones that meet at the place, by their positions in the drawing. If a limit
// was broken, `measured` is what fell short of it.
pub data Fault {
  code: Code,
  at: Point,
  segments: List<Size>,
  measured: Mm? = none,
  limit: Mm? = none,
}

// Edges that can't go into any part, and the reasons.
pub data Scrap { edges: List<Edge>, faults: List<Fault> } where faults.size > 0
