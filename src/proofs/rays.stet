// Why `Line.is_right_of` finds the lines that a ray meets, and how that changes as the ray moves.
part of geometry

proof fn side_decides_the_ray(line: Line, point: Point) {
  (y, start, end) = (point.y.units, line.from.y.units, line.to.y.units)
  is_hit =
    (start <= y < end and line.across(point) > 0) or (end <= y < start and line.across(point) < 0)
  claim is_hit == plane.ray_meets(point, line)

  level = Spot { s: (y - start).abs(), n: (end - start).abs() }
  if is_hit {
    prove y_at(line, level.s, level.n) == y * level.n
    prove x_at(line, level.s, level.n) - point.x.units * level.n == line.across(point).abs()
    prove level.is_on_line()
  }

  prove every at: Spot {
    if y < max(start, end)
        and at.is_on_line()
        and y_at(line, at.s, at.n) == y * at.n
        and x_at(line, at.s, at.n) > point.x.units * at.n {
      is_hit
    }
  } by {
    blend_is_between(start, end, at.s, at.n)
    prove min(start, end) <= y
    prove line.across(point) * at.n
      == (end - start) * (x_at(line, at.s, at.n) - point.x.units * at.n)
  }
}

// The ray passes over this corner as its start moves along the path.
pub spec fn is_swept(corner: Point, path: Line) -> Bool {
  (path.from.y < corner.y <= path.to.y and path.across(corner) < 0)
    or (path.to.y < corner.y <= path.from.y and path.across(corner) > 0)
}

// Unless the path meets a line, the ray only gains or loses that line by passing over one end.
pub proof fn ray_changes_at_corners(line: Line, path: Line) {
  require plane.never_meet(line, path)
  claim (plane.ray_meets(path.from, line) != plane.ray_meets(path.to, line))
    == (is_swept(line.from, path) != is_swept(line.to, path))

  side_decides_the_ray(line, path.from)
  gap_vanishes(line, path)
  signs_agree(
    line.across(path.from),
    line.across(path.to),
    path.across(line.from),
    path.across(line.to),
    path.from.y.units,
    path.to.y.units,
    line.from.y.units,
    line.to.y.units,
  )
}

// The path goes from height `p` to `q`, and its ends are `a` and `b` to the left of the line. The
// line goes from height `u` to `v`, and its ends are `c` and `d` to the left of the path.
proof fn signs_agree(a: Int, b: Int, c: Int, d: Int, p: Int, q: Int, u: Int, v: Int) {
  require a - b == d - c, a * q - b * p == d * u - c * v
  require min(a, b) > 0
    or max(a, b) < 0
    or min(c, d) > 0
    or max(c, d) < 0
    or (a == 0 and b == 0 and c == 0)
  claim (((u <= p < v and a > 0) or (v <= p < u and a < 0))
      != ((u <= q < v and b > 0) or (v <= q < u and b < 0)))
    == (((p < u <= q and c < 0) or (q < u <= p and c > 0))
      != ((p < v <= q and d < 0) or (q < v <= p and d > 0)))

  // The second `require`, measured from each of the four heights. The rest is a matter of signs.
  prove a * (q - p) == d * (u - p) - c * (v - p)
  prove b * (q - p) == d * (u - q) - c * (v - q)
  prove a * (q - u) - b * (p - u) == c * (u - v)
  prove a * (q - v) - b * (p - v) == d * (u - v)

  sign_of_product(a, q - p)
  sign_of_product(d, u - p)
  sign_of_product(c, v - p)
  sign_of_product(b, q - p)
  sign_of_product(d, u - q)
  sign_of_product(c, v - q)
  sign_of_product(a, q - u)
  sign_of_product(b, p - u)
  sign_of_product(c, u - v)
  sign_of_product(a, q - v)
  sign_of_product(b, p - v)
  sign_of_product(d, u - v)
}

proof fn sign_of_product(a: Int, b: Int) {
  claim (a * b > 0) == ((a > 0 and b > 0) or (a < 0 and b < 0))
  claim (a * b == 0) == (a == 0 or b == 0)
}
