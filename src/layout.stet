// Joins the mended cuts into shapes, and judges the part that each makes with its bends.
import ./bends { Bend, Placed }
import ./drawing { Edge, Segment }
import ./fault { Code, Fault, Scrap }
import ./flanges { bend_faults }
import ./geometry { Bounds, Length }
import ./job { Job }
import ./loops { Joined, is_sliver, join_cuts }
import ./report { Part }
import ./shape { Shape, bounds_of, nest }
import ./shop { Limits }
import ./spacing { spacing_faults }

// The shapes that the cuts make, and the cuts that are in none.
pub type Layout { pub readonly shapes: List<Shape>, pile: ScrapPile }

pub fn lay_out(cuts: [Edge], job: Job) -> Layout {
  var pile = ScrapPile {}
  joined = without_made_slivers(join_cuts(cuts), job.segments, job.limits.tolerance)
  shapes = find_shapes(joined, edit pile)
  Layout { shapes, pile }
}

// The parts, each with its errors, and the cuts and bends that are in none.
pub data Judged { parts: List<Part>, scraps: List<Scrap> }

pub fn judge(take layout: Layout, placed: Placed, limits: Limits) -> Judged {
  for stray in placed.strays { layout.pile.add(stray) }
  parts = List.filled_by(
    layout.shapes.size,
    at => checked_part(layout.shapes[at], placed.bends[at], layout.pile, limits),
  )
  Judged { parts, scraps: take layout.pile.scraps }
}

// A faulty line may have been meant for any part that it's near, and that part would be made
// without it. So each one casts a shadow, in which no part is good.
data Shadow { area: Bounds, cause: Fault }
data ScrapPile { scraps: List<Scrap> = [], shadows: List<Shadow> = [] }

fn ScrapPile.add(edit self, scrap: Scrap) {
  @shadows.push(Shadow { area: bounds_of(scrap.edges), cause: scrap.faults[0] })
  @scraps.push(scrap)
}

// A line and a double of it that wasn't recognized have their ends within the tolerance, so closing
// gaps joins them into a loop that nobody drew.
fn without_made_slivers(take joined: Joined, segments: [Segment], tolerance: Length) -> Joined {
  var kept = Joined { broken: take joined.broken }
  for chain in take joined.loops {
    if is_sliver(chain, tolerance) and chain.any(edge => was_moved(edge, segments)) {
      kept.broken.push(scrapped(chain, :sliver))
    } else {
      kept.loops.push(chain)
    }
  }

  kept
}

fn was_moved(edge: Edge, segments: [Segment]) -> Bool {
  drawn = segments[edge.segment].line()
  edge.line() != drawn and edge.line() != drawn.reversed()
}

fn find_shapes(joined: Joined, edit pile: ScrapPile) -> List<Shape> {
  for scrap in joined.broken { pile.add(scrap) }

  // The broken cuts may all be pieces of one outline, whose holes would then look like parts.
  broken_area = joined.broken.first().map(first => Shadow {
    area: bounds_of(joined.broken.flat_map(scrap => copy scrap.edges)),
    cause: first.faults[0],
  })

  if broken_area is some(shadow) { pile.shadows.push(shadow) }

  var shapes = List<Shape>()
  for found in nest(joined.loops) {
    for island in found.islands { pile.add(scrapped(island, :inside_hole)) }
    if broken_area is some(shadow) and shadow.area.contains(bounds_of(found.shape.outline)) {
      for chain in found.shape.loops() { pile.add(scrapped(chain, :among_broken_cuts)) }
    } else {
      shapes.push(found.shape)
    }
  }

  shapes
}

fn scrapped(edges: [Edge], code: Code) -> Scrap {
  Scrap { edges, faults: [Fault { code, at: edges[0].from, segments: [edges[0].segment] }] }
}

fn checked_part(shape: Shape, bends: [Bend], pile: ScrapPile, limits: Limits) -> Part {
  var errors = List<Fault>()
  area = bounds_of(shape.outline).grown(limits.tolerance)
  if pile.shadows.first_where(each => each.area.overlaps(area)) is some(shadow) {
    errors.push(Fault {
      code: :faulty_segments,
      at: shadow.cause.at,
      segments: shadow.cause.segments.first_items(1),
    })
  }

  if limits.sheet is some(sheet) {
    errors.append(spacing_faults(shape, sheet.min_hole_spacing))
    errors.append(bend_faults(shape, bends, sheet, limits.tolerance))
  } else {
    errors.push(Fault { code: :unknown_thickness, at: shape.outline[0].from, segments: [] })
  }

  Part { shape, bends: bends.map(bend => bend.run), errors }
}
