// Sorts loops into outlines and the holes inside them.
part proofs/inside

import ./drawing { Chain, Edge }
import ./geometry { Bounds, Line, Point, is_swept }
import ./nearby { Nearby }
import ./plane

pub data Shape { outline: Chain, holes: List<Chain> = [] }

// One of a shape's loops. A hole is given by its position in `holes`.
pub type LoopId = outline | hole(Size)

// The outline comes first.
pub fn Shape.loops(self) -> List<Chain> { [@outline] + @holes }

pub fn Shape.has_metal_at(self, point: Point) -> Bool {
  encloses(@outline, point) and not @holes.any(hole => encloses(hole, point))
}

// A point is inside a loop if a ray from it crosses the loop an odd number of times.
pub fn encloses(edges: [Edge], point: Point) -> Bool {
  claim result == plane.is_inside(point, edges)

  edges.count(edge => edge.line().is_right_of(point)) % 2 == 1
}

pub fn bounds_of(edges: [Edge]) -> Bounds {
  require edges.size > 0
  claim every edge in edges { result.contains(edge.line().bounds()) }

  var bounds = edges[0].from.bounds()
  for edge in edges { bounds = bounds.joined(edge.line().bounds()) }
  bounds
}

// `islands` are the loops that lie inside one of the shape's holes.
pub data Nest { shape: Shape, islands: List<Chain> = [] }

// No loop may touch another, so one corner tells which loops it's inside.
pub fn nest(loops: [Chain]) -> List<Nest> {
  bounds = loops.map(each => bounds_of(each))
  index = Nearby(bounds)
  var nests = Map<Size, Nest>()
  for at, chain in loops {
    corner = chain[0].from
    around = index.overlapping(corner.bounds())
      .filter(other => other != at and encloses(loops[other], corner))
    outermost = around.min_by(other => bounds[other].left) else at
    edit found =
      nests.get_or_insert_by(outermost, () => Nest { shape: Shape { outline: loops[outermost] } })
    if around.size == 1 { found.shape.holes.push(chain) }
    if around.size > 1 { found.islands.push(chain) }
  }

  nests.values()
}
