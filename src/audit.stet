// The rules that every report has to meet, stated as plainly as they can be. Every report is tested
// against them before it's saved. They use neither the steps that built the report nor their
// index, so that a slip in those can't get past.
import ./drawing { Chain, Edge, Kind, Segment }
import ./geometry { Length, Point }
import ./report { Move, Part, Report }
import ./shape { Shape, bounds_of, encloses }
import ./shop { Limits }

pub fn passes(report: Report, segments: [Segment], limits: Limits) -> Bool {
  accounts_for(report, segments, limits.tolerance)
    and report.parts.all(part => is_sound(part.shape))
    and report.parts.all(part => not part.is_good() or meets_hole_spacing(part.shape, limits))
    and report.parts.all(part => is_true_to(part, segments, report.moves, limits.tolerance))
}

// One closed outline that doesn't cross itself, with all the holes inside it and apart.
pub fn is_sound(shape: Shape) -> Bool {
  is_simple_loop(shape.outline)
    and shape.holes.all(hole => is_simple_loop(hole) and is_inside(hole, shape.outline))
    and all_close_pairs(shape.holes, 0, (a, b) => is_outside(a, b) and is_outside(b, a))
}

// Tests each pair of loops, unless the rectangles around them are more than `gap` apart.
fn all_close_pairs(loops: [Chain], gap: Length, holds: fn(Chain, Chain) -> Bool) -> Bool {
  areas = loops.map(chain => bounds_of(chain))
  for i, area in areas {
    reach = area.grown(gap)
    for j in 0..i {
      if reach.overlaps(areas[j]) and not holds(loops[i], loops[j]) { return false }
    }
  }

  true
}

// Each edge leads into the next, the last leads into the first, and no others touch.
fn is_simple_loop(chain: Chain) -> Bool {
  last = chain.size - 1
  chain.size >= 3 and every i in 0..chain.size {
    chain[i].line().leads_into(chain[if i == last { 0 } else { i + 1 }].line())
      and every j in i + 2..chain.size {
        (i == 0 and j == last) or not chain[i].line().touches(chain[j].line())
      }
  }
}

// Loops that don't touch are wholly inside or outside each other, so one corner decides.
fn is_inside(chain: Chain, other: Chain) -> Bool {
  are_apart(chain, other) and encloses(other, chain[0].from)
}

fn is_outside(chain: Chain, other: Chain) -> Bool {
  are_apart(chain, other) and not encloses(other, chain[0].from)
}

fn are_apart(chain: Chain, other: Chain) -> Bool {
  chain.all(a => other.all(b => not a.line().touches(b.line())))
}

pub fn meets_hole_spacing(shape: Shape, limits: Limits) -> Bool {
  gap = limits.sheet?.min_hole_spacing else return false
  shape.holes.all(hole => are_spaced(hole, shape.outline, gap))
    and all_close_pairs(shape.holes, gap, (a, b) => are_spaced(a, b, gap))
}

fn are_spaced(chain: Chain, other: Chain, gap: Length) -> Bool {
  chain.all(a => other.all(b => a.line().is_clear_of(b.line(), gap)))
}

// Each of the part's edges is a segment of the right kind, as it was drawn or as it was repaired.
pub fn is_true_to(part: Part, segments: [Segment], moves: [Move], tolerance: Length) -> Bool {
  follows(part.shape.outline, :cut, segments, moves, tolerance)
    and part.shape.holes.all(hole => follows(hole, :cut, segments, moves, tolerance))
    and part.bends.all(run => follows(run, :bend, segments, moves, tolerance))
}

fn follows(
  chain: Chain,
  kind: Kind,
  segments: [Segment],
  moves: [Move],
  tolerance: Length,
) -> Bool {
  chain.all(edge => {
    segments.get(edge.segment) is some(drawn)
      and drawn.kind == kind
      and (runs_as(edge, drawn, moves, tolerance)
        or runs_as(edge.reversed(), drawn, moves, tolerance))
  })
}

fn runs_as(edge: Edge, drawn: Segment, moves: [Move], tolerance: Length) -> Bool {
  is_allowed(Move { segment: edge.segment, from: drawn.from, to: edge.from }, moves, tolerance)
    and is_allowed(Move { segment: edge.segment, from: drawn.to, to: edge.to }, moves, tolerance)
}

// A point stays where it was drawn, or moves within the tolerance and is shown to the estimator.
fn is_allowed(move: Move, shown: [Move], tolerance: Length) -> Bool {
  move.from == move.to or (move.from.is_near(move.to, tolerance) and shown.has(move))
}

// Each segment has one fate, and that fate is true.
pub fn accounts_for(report: Report, segments: [Segment], tolerance: Length) -> Bool {
  if report.fates.size != segments.size { return false }

  // Each use of a segment, with its part: as the parts have it, and as the fates do.
  var uses = List<(Size, Size)>(), listed = List<(Size, Size)>()
  for at, part in report.parts {
    for edge in part.edges() { uses.push((edge.segment, at)) }
  }

  var duplicates = List<Size>()
  for at, fate in report.fates {
    match fate {
      :used(part) => listed.push((at, part))
      :duplicate(original) => {
        duplicates.push(at)
        is_kept = report.fates.get(original) is some(:used(_) | :faulty(_))
        if not is_kept or not lies_along(segments[at], segments[original], tolerance) {
          return false
        }
      }
      :faulty(error) => if error >= report.errors.size { return false }
    }
  }

  uses.sorted() == listed and duplicates == report.duplicates
}

fn lies_along(extra: Segment, original: Segment, tolerance: Length) -> Bool {
  extra.kind == original.kind
    and original.line().is_near(extra.from, tolerance)
    and original.line().is_near(extra.to, tolerance)
}
