// What the steps allow for rounding. Each is the most that a point can be off, taken up to a whole
// micrometer. Changing one changes reports, and so calls for a new `rules_version`. The audit has
// its own, in audit/slack.stet, which have to leave room for these.
import ./geometry { Length }

// A coordinate that the customer wrote goes to the nearest micrometer, which moves its point by up
// to 0.0007. proofs/rounding.stet shows that this is enough, and an Order's claim that a rounded
// drawing has at least this tolerance has to change with it.
pub const written_point_error: Length = 0.001

// An end and the edge that it was drawn on are both rounded, and may go opposite ways.
pub const end_on_edge_error: Length = written_point_error * 2

// `Line.point_along` puts a trim's new end on the nearest micrometer, up to 0.0007 off its line.
pub const trimmed_end_error: Length = 0.001

// `Line.middle` drops the fraction on each axis, and so may be 0.0014 off its line.
pub const middle_error: Length = 0.002
