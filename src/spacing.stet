// Checks that holes keep their distance from each other and from the outline.
import ./drawing { Edge }
import ./fault { Fault }
import ./geometry { Length }
import ./nearby { Nearby }
import ./shape { LoopId, Shape }

// A shape's edges, and the loop that each is in.
pub data Cuts { edges: List<Edge>, loop_of: List<LoopId>, index: Nearby }

pub fn Cuts.new(shape: Shape) -> Cuts {
  var edges: List<Edge> = copy shape.outline, loop_of = List.filled(edges.size, LoopId.outline)
  for at, hole in shape.holes {
    edges.extend(hole)
    loop_of.grow_by(hole.size, :hole(at))
  }

  Cuts { edges, loop_of, index: Nearby(edges.map(edge => edge.line().bounds())) }
}

// Where the edges come closest to the loops that count, if that's closer than the limit.
pub fn Cuts.crowding(self, edges: [Edge], limit: Length, counts: fn(LoopId) -> Bool) -> Fault? {
  var worst: Fault? = none, gap = limit
  for edge in edges {
    line = edge.line()
    for other in @index.overlapping(line.bounds().grown(gap)) {
      if not counts(@loop_of[other]) or line.is_clear_of(@edges[other].line(), gap) { continue }
      (distance, at) = line.closest_approach(@edges[other].line())
      gap = distance
      worst = Fault {
        code: :hole_too_close,
        at,
        segments: [edge.segment, @edges[other].segment],
        measured: distance,
        limit,
      }
    }
  }

  worst
}

// Each hole is measured against the loops before it, so that a pair is reported once.
pub fn spacing_faults(shape: Shape, limit: Length) -> List<Fault> {
  cuts = Cuts(shape)
  var faults = List<Fault>()
  for at, hole in shape.holes {
    if cuts.crowding(hole, limit, other => comes_before(other, at)) is some(fault) {
      faults.push(fault)
    }
  }

  faults
}

fn comes_before(id: LoopId, hole: Size) -> Bool {
  match id {
    :outline => true
    :hole(at) => at < hole
  }
}
