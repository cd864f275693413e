// Whether a part's bends are on it, and leave the room that the shop needs.
part of audit

fn bends_are_on(part: Part, tolerance: Length) -> Bool {
  claim if result { rules.bends_are_on(part, tolerance.units) }

  areas = part.shape.holes.map(hole => bounds_of(hole))
  part.bends.all(run => {
    bend = span(run)
    (every i in 1..run.size {
      run[i - 1].to == run[i].from and bend.is_near(run[i].from, tolerance)
    })
      and [bend.from, bend.to].all(
        end => is_on(end, part.shape.outline, tolerance)
          or any_near(end, part.shape.holes, areas, tolerance, hole => is_on(end, hole, tolerance))
      )
  })
}

// Tests the holes whose rectangles come within the tolerance of the point.
fn any_near(
  point: Point,
  holes: [Chain],
  areas: [Bounds],
  tolerance: Length,
  holds: fn(Chain) -> Bool,
) -> Bool {
  require areas.size == holes.size
  claim if result {
    any hole in holes { holds(hole) }
  }

  around = point.bounds().grown(tolerance)
  any at, area in areas { around.overlaps(area) and holds(holes[at]) }
}

fn span(run: Chain) -> Line { Line { from: run[0].from, to: run[run.size - 1].to } }

fn is_on(point: Point, chain: Chain, tolerance: Length) -> Bool {
  claim if result { rules.is_on(point, chain, tolerance.units) }

  around = point.bounds().grown(tolerance)
  chain.any(edge => around.overlaps(edge.line().bounds()) and edge.line().is_near(point, tolerance))
}

fn bends_have_room(part: Part, sheet: Sheet, tolerance: Length) -> Bool {
  claim if result { rules.bends_have_room(part, sheet, tolerance.units) }

  bends = part.bends.map(run => span(run))
  areas = bends.map(bend => bend.bounds())
  hole_areas = part.shape.holes.map(hole => bounds_of(hole))
  margin: Reach = tolerance * 3
  every at, bend in bends {
    Strip.along(bend, sheet.min_flange_width, margin) is some(strip)
      and has_room_in(part.shape, hole_areas, strip, sheet.min_hole_spacing, tolerance)
      and strip.is_free_of_others(bends, areas, at)
  }
}

// There may be thousands of holes for each bend, so the caller works out their rectangles once.
fn has_room_in(
  shape: Shape,
  areas: [Bounds],
  strip: Strip,
  spacing: Length,
  tolerance: Length,
) -> Bool {
  proved require areas.size == shape.holes.size
    and every at, hole in shape.holes { fits_in(hole, areas[at]) }
  claim if result {
    rules.has_room_in(
      shape, strip.bend, strip.width.units, strip.margin.units, spacing.units, tolerance.units,
    )
  }

  bend = strip.bend
  around = bend.bounds().grown(max(spacing, strip.width))
  for at, area in areas {
    invariant every hole in shape.holes[..at] {
      leaves_room(hole, strip, spacing.units, tolerance.units)
    }

    proof distant_holes_leave_room(shape.holes[at], area, strip, spacing, tolerance)
    if around.overlaps(area) and not keeps_away(shape.holes[at], strip, spacing, tolerance) {
      return false
    }
  }

  is_free_of(strip, shape.outline)
    and [bend.from, bend.to].all(
      end => is_on(end, shape.outline, tolerance)
        or any_near(
          end,
          shape.holes,
          areas,
          tolerance,
          hole => borders(hole, end, strip, tolerance),
        )
    )
}

fn keeps_away(hole: Chain, strip: Strip, spacing: Length, tolerance: Length) -> Bool {
  claim if result { leaves_room(hole, strip, spacing.units, tolerance.units) }

  bend = strip.bend
  (hole.all(edge => bend.is_clear_of(edge.line(), spacing))
      or borders(hole, bend.from, strip, tolerance)
      or borders(hole, bend.to, strip, tolerance))
    and (not lies_alongside(bend, hole) or is_free_of(strip, hole))
}

fn lies_alongside(bend: Line, hole: Chain) -> Bool {
  claim if rules.lies_alongside(bend, hole) { result }

  whole = bend.squared_length()
  var first = whole, last = 0
  for at, edge in hole {
    invariant every done in hole[..at] { first <= plane.progress(bend, done.from) <= last }

    along = bend.along(edge.from)
    first = min(first, along)
    last = max(last, along)
  }

  2 * (min(last, whole) - max(first, 0)) > whole
}

fn borders(hole: Chain, end: Point, strip: Strip, tolerance: Length) -> Bool {
  is_on(end, hole, tolerance) and is_free_of(strip, hole)
}

fn is_free_of(strip: Strip, chain: Chain) -> Bool {
  claim if result {
    rules.leaves_width(strip.bend, chain, strip.width.units, strip.margin.units)
  }

  chain.all(edge => strip.is_free_of(edge.line()))
}
