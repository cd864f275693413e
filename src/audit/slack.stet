// What the audit allows for rounding. rules.stet gives its own numbers, in micrometers, so raising
// a number here fails a proof until that rule is loosened too. Lowering one may refuse sound
// reports, since the steps round by as much as allowances.stet says.
part of audit

// How far a point from `Line.point_along` may be off its line. That's a trim's end or a step's end,
// and the 1 in `rules.trims_are_in_place` and `rules.is_spare`.
const on_line_slack: Length = 0.001

// How far beyond the tolerance a dropped line may be from those that cover it, since the ends of
// both are rounded, and so are the steps along it. It's the 3 in `rules.drops_only_spare`.
const spare_slack: Length = 0.003

// The search for those steps leaves room for rounding their ends.
const search_slack: Length = spare_slack - on_line_slack

// How far an error may be off its line, since `Line.point_at` drops the fraction on each axis. It's
// the 2 that `rules.errors_fit` adds.
const error_slack: Length = 0.002
