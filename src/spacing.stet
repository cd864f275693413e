// Checks that holes keep their distance from each other and from the outline.
import ./drawing { Edge }
import ./fault { Fault }
import ./geometry { Length }
import ./nearby { Nearby }
import ./shape { Shape }

// A shape's edges, and which of `Shape.loops` each is in.
pub data Cuts { edges: List<Edge>, loop_of: List<Size>, index: Nearby }

pub fn Cuts.new(shape: Shape) -> Cuts {
  var edges = List<Edge>(), loop_of = List<Size>()
  for at, chain in shape.loops() {
    edges.extend(chain)
    loop_of.grow_by(chain.size, at)
  }

  Cuts { edges, loop_of, index: Nearby(edges.map(edge => edge.line().bounds())) }
}

// Where the edges come closest to the loops that count, if that's closer than the limit.
pub fn Cuts.crowding(self, edges: [Edge], limit: Length, counts: fn(Size) -> Bool) -> Fault? {
  var worst: Fault? = none, gap = limit
  for edge in edges {
    line = edge.line()
    for other in @index.overlapping(line.bounds().grown(gap)) {
      if not counts(@loop_of[other]) or line.is_clear_of(@edges[other].line(), gap) { continue }
      (distance, at) = line.closest_approach(@edges[other].line())
      gap = distance
      worst = Fault {
        code: :hole_too_close,
        at,
        segments: [edge.segment, @edges[other].segment],
        measured: distance,
        limit,
      }
    }
  }

  worst
}

// Each hole is measured against the loops before it, so that a pair is reported once.
pub fn spacing_faults(shape: Shape, limit: Length) -> List<Fault> {
  cuts = Cuts(shape)
  var faults = List<Fault>()
  for at, hole in shape.holes {
    if cuts.crowding(hole, limit, other => other <= at) is some(fault) { faults.push(fault) }
  }

  faults
}
