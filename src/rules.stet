// The rules that every report meets, in the words of plane.stet. Nothing here runs. audit.stet is
// proved to pass only the reports that meet them.
import ./drawing { Edge }
import ./plane
import ./report { Report }
import ./shape { Shape }
import ./shop { Limits }

pub spec fn hold(report: Report, limits: Limits) -> Bool {
  every part in report.parts {
    is_sound(part.shape)
      and (part.errors.size > 0
        or (limits.sheet is some(sheet)
          and holes_are_spaced(part.shape, sheet.min_hole_spacing.units)))
  }
}

// One closed outline that doesn't cross itself, with all the holes inside it, and none in another.
pub spec fn is_sound(shape: Shape) -> Bool {
  is_simple_loop(shape.outline)
    and (every hole in shape.holes { is_simple_loop(hole) and lies_inside(hole, shape.outline) })
    and every i in 0..shape.holes.size {
      every j in 0..i { lie_side_by_side(shape.holes[i], shape.holes[j]) }
    }
}

// Each edge has just a corner in common with the next, and nothing with any that isn't next to it.
pub spec fn is_simple_loop(edges: [Edge]) -> Bool {
  last = edges.size - 1
  edges.size >= 3 and every i in 0..edges.size {
    plane.join_end_to_start(edges[i].line(), edges[if i == last { 0 } else { i + 1 }].line())
      and every j in i + 2..edges.size {
        (i == 0 and j == last) or plane.never_meet(edges[i].line(), edges[j].line())
      }
  }
}

pub spec fn lies_inside(inner: [Edge], outer: [Edge]) -> Bool {
  never_meet(inner, outer) and every edge in inner { plane.is_inside(edge.from, outer) }
}

pub spec fn lies_outside(edges: [Edge], other: [Edge]) -> Bool {
  never_meet(edges, other) and every edge in edges { not plane.is_inside(edge.from, other) }
}

pub spec fn lie_side_by_side(a: [Edge], b: [Edge]) -> Bool {
  lies_outside(a, b) and lies_outside(b, a)
}

pub spec fn never_meet(edges: [Edge], others: [Edge]) -> Bool {
  every a in edges {
    every b in others { plane.never_meet(b.line(), a.line()) }
  }
}

pub spec fn holes_are_spaced(shape: Shape, gap: Int) -> Bool {
  (every hole in shape.holes { stay_apart(hole, shape.outline, gap) })
    and every i in 0..shape.holes.size {
      every j in 0..i { stay_apart(shape.holes[i], shape.holes[j], gap) }
    }
}

pub spec fn stay_apart(edges: [Edge], others: [Edge], gap: Int) -> Bool {
  every a in edges {
    every b in others { plane.stay_apart(a.line(), b.line(), gap) }
  }
}
