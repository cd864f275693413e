// Why counting a ray's crossings tells inside from outside.
part of shape

// No path gets into or out of a closed loop without meeting it.
pub proof fn sides_are_sealed(edges: [Edge], path: Line) {
  require plane.is_closed(edges), every edge in edges { plane.never_meet(edge.line(), path) }
  claim plane.is_inside(path.from, edges) == plane.is_inside(path.to, edges)

  changes_cancel(edges, path, edges.size)
}

// Each corner but the first and the last is an end of two edges.
proof fn changes_cancel(edges: [Edge], path: Line, count: Int) {
  require plane.is_closed(edges), every edge in edges { plane.never_meet(edge.line(), path) }
  require 1 <= count <= edges.size
  claim (plane.is_inside(path.from, edges[..count]) != plane.is_inside(path.to, edges[..count]))
    == (is_swept(edges[0].from, path) != is_swept(edges[count - 1].to, path))

  if count > 1 { changes_cancel(edges, path, count - 1) }
  geometry.ray_changes_at_corners(edges[count - 1].line(), path)
}

// Nothing is inside a closed loop that's outside the rectangle around it.
pub proof fn distant_points_are_outside(edges: [Edge], around: Bounds, point: Point) {
  require plane.is_closed(edges), every edge in edges { around.contains(edge.line().bounds()) }
  require around.is_beyond(point.bounds(), 0)
  claim not plane.is_inside(point, edges)

  // Go straight up or down, away from the loop. No ray meets anything at the top of the plane.
  top = Point { x: point.x, y: 100_000 }
  if point.y.units < around.bottom {
    prove every edge in edges { not plane.ray_meets(point, edge.line()) } by {
      prove not edge.line().is_right_of(point)
    }
  } else {
    path = Line { from: point, to: top }
    prove every edge in edges { plane.never_meet(edge.line(), path) } by {
      geometry.distant_bounds_are_apart(edge.line(), path, around, path.bounds(), 0)
    }

    sides_are_sealed(edges, path)
    prove every edge in edges { not plane.ray_meets(top, edge.line()) }
  }
}
