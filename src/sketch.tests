// Short ways to write geometry in tests.
import math { tau }
import random
import ./drawing { Edge, Segment }
import ./geometry { Coordinate, Line, Mm, Point }
import ./loops { join_cuts }
import ./report { Trim }
import ./shape { Shape, nest }
import ./shop { Limits, Sheet }

pub fn at(x: Coordinate, y: Coordinate) -> Point { Point { x, y } }

pub fn line(x1: Coordinate, y1: Coordinate, x2: Coordinate, y2: Coordinate) -> Line {
  Line { from: at(x1, y1), to: at(x2, y2) }
}

// Points on a small grid, so that generated lines often meet, overlap or have no length.
pub type Step = Int where 0 <= it <= 4
pub data Peg { x: Step, y: Step }

pub fn Peg.point(self) -> Point { at(Mm(@x), Mm(@y)) }

pub fn between(from: Peg, to: Peg) -> Line { Line { from: from.point(), to: to.point() } }

pub fn cut(x1: Coordinate, y1: Coordinate, x2: Coordinate, y2: Coordinate) -> Segment {
  Segment { kind: :cut, from: at(x1, y1), to: at(x2, y2) }
}

pub fn bend(x1: Coordinate, y1: Coordinate, x2: Coordinate, y2: Coordinate) -> Segment {
  Segment { kind: :bend, from: at(x1, y1), to: at(x2, y2) }
}

pub fn edges_of(segments: [Segment]) -> List<Edge> {
  List.filled_by(segments.size, i => Edge {
    segment: i,
    from: segments[i].from,
    to: segments[i].to,
  })
}

pub fn polygon(corners: [(Coordinate, Coordinate)]) -> List<Segment> {
  List.filled_by(corners.size, i => {
    (from, to) = (corners[i], corners[(i + 1) % corners.size])
    cut(from.0, from.1, to.0, to.1)
  })
}

pub fn rectangle(
  left: Coordinate,
  bottom: Coordinate,
  right: Coordinate,
  top: Coordinate,
) -> List<Segment> {
  polygon([(left, bottom), (right, bottom), (right, top), (left, top)])
}

pub const plate = rectangle(0, 0, 100, 50)

// A slot that fits in the plate, around a tab whose root is on the left.
pub const tab_slot =
  polygon([(30, 10), (70, 10), (70, 40), (30, 40), (30, 35), (65, 35), (65, 15), (30, 15)])

pub fn nearest_int(value: F64) -> Int { value.round().to_int() else panic("it's small") }

// Takes millimeters, and rounds them to three places.
pub fn nearest_mm(value: F64) -> Mm { Mm.units(nearest_int(value * 1000.0)) }

// An x and a y that haven't been rounded.
pub type Place = (F64, F64)

// Turns a place about the origin, in any unit. Angles are in radians.
pub fn turned_place(place: Place, angle: F64) -> Place {
  (x, y) = place
  (x * angle.cos() - y * angle.sin(), x * angle.sin() + y * angle.cos())
}

// The point nearest to a place that's in millimeters, once that's been turned.
pub fn point_near(place: Place, angle: F64) -> Point {
  (x, y) = turned_place(place, angle)
  at(nearest_mm(x), nearest_mm(y))
}

// Turns a point about the origin, to the nearest micrometer.
pub fn turned_point(point: Point, angle: F64) -> Point {
  (x, y) = turned_place((F64(point.x.units), F64(point.y.units)), angle)
  at(Mm.units(nearest_int(x)), Mm.units(nearest_int(y)))
}

// The same lines, turned about the origin and written to three places.
pub fn turned(segments: [Segment], angle: F64) -> List<Segment> {
  segments.map(it => Segment {
    ..it,
    from: turned_point(it.from, angle),
    to: turned_point(it.to, angle),
  })
}

pub fn radians(degrees: Int) -> F64 { F64(degrees).to_radians() }

// Shifts a point by up to `slop` micrometers each way.
pub fn shaken(point: Point, slop: Int, edit rng: random.Rng) -> Point {
  at(
    point.x + Mm.units(rng.below(2 * slop + 1) - slop),
    point.y + Mm.units(rng.below(2 * slop + 1) - slop),
  )
}

// Its first corner is to the right of its center.
pub fn circle(center: Point, radius: Coordinate, sides: Int) -> List<Segment> {
  polygon(List.filled_by(sides, i => {
    corner = turned_point(at(radius, 0), tau * F64(i) / F64(sides))
    (center.x + corner.x, center.y + corner.y)
  }))
}

// The same lines, in any order and direction.
pub fn jumbled(segments: [Segment], edit rng: random.Rng) -> List<Segment> {
  var jumble = segments.map(it => if rng.below(2) == 0 {
    it
  } else {
    Segment { ..it, from: it.to, to: it.from }
  })

  rng.shuffle(edit jumble)
  jumble
}

// The one shape that these cuts make.
pub fn shape_of(cuts: [Segment]) -> Shape {
  [found] = nest(join_cuts(edges_of(cuts)).loops) else panic("the cuts should make one shape")
  found.shape
}

pub const usual_sheet = Sheet { thickness: 2, min_hole_spacing: 4, min_flange_width: 8 }
pub const usual_limits = Limits { tolerance: 0.1, sheet: usual_sheet }
pub const trimming = Limits { ..usual_limits, trim: true }

pub fn trim(segment: Size, x1: Coordinate, y1: Coordinate, x2: Coordinate, y2: Coordinate) -> Trim {
  Trim { segment, from: at(x1, y1), to: at(x2, y2) }
}
