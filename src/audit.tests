// The audit only sees right answers in other tests, so these give it wrong ones.
import ./geometry { Coordinate }
import ./inspection { report_on }
import ./sketch {
  at, bend, cut, edges_of, plate, polygon, rectangle, tab_slot, trim, trimming, usual_limits,
}

// Whether the report passes, for a drawing that needed no rounding.
fn passes_for(report: Report, segments: [Segment], limits: Limits) -> Bool {
  passes(report, Job { segments, limits, is_rounded: false })
}

fn shape(outline: [Segment], holes: [List<Segment>] = []) -> Shape {
  Shape { outline: edges_of(outline), holes: holes.map(hole => edges_of(hole)) }
}

test "an outline that's open, crossed, pinched or flat isn't sound" {
  expect is_sound(shape(plate))
  expect not is_sound(shape(plate[..3]))
  expect not is_sound(shape(plate + rectangle(200, 0, 300, 50)))
  expect not is_sound(shape(polygon([(0, 0), (10, 10), (10, 0), (0, 10)])))
  expect not is_sound(shape(polygon([(0, 0), (10, 0), (10, 10), (5, 0), (0, 10)])))
  expect not is_sound(shape(polygon([(0, 0), (5, 0), (10, 0)])))
}

test "a hole that's outside, on the edge, open, crossed or in another hole isn't sound" {
  window = rectangle(10, 10, 40, 40)
  expect is_sound(shape(plate, [window, rectangle(50, 10, 60, 20)]))
  for hole in [
    rectangle(200, 10, 210, 20),
    rectangle(90, 10, 100, 20),
    copy rectangle(50, 10, 60, 20)[..3],
    rectangle(5, 20, 60, 30),
    rectangle(20, 20, 30, 30),
    rectangle(5, 5, 45, 45),
  ] {
    expect not is_sound(shape(plate, [window, hole]))
  }
}

test "a part can't be called good with a crowded hole, or with no limits" {
  for hole in [rectangle(3.999, 20, 10, 30), rectangle(53.999, 20, 60, 30)] {
    segments = plate + rectangle(40, 20, 50, 30) + hole
    var report = report_on(segments, usual_limits)
    report.parts[0].errors.clear()
    expect not passes_for(report, segments, usual_limits)
  }

  expect not passes_for(report_on(plate, usual_limits), plate, Limits {
    tolerance: 0.1,
    sheet: none,
  })
}

// Whether the drawing's one part has just these errors, and passes once they're cleared.
fn passes_as_good(segments: [Segment], codes: [Code]) -> Bool {
  var report = report_on(segments, usual_limits)
  expect report.parts.size == 1 and report.parts[0].errors.map(error => error.code) == codes
  report.parts[0].errors.clear()
  passes_for(report, segments, usual_limits)
}

test "a part can't be called good with a flange that's narrow up to an edge, a bend or a window" {
  window = polygon([(30, 10), (60, 10), (60, 40), (30, 40), (30, 35), (50, 35), (50, 15), (30, 15)])
  narrow = Code.flange_too_narrow
  expect passes_as_good(plate + [bend(8, 0, 8, 50), bend(16, 0, 16, 50), bend(92, 0, 92, 50)], [])
  expect not passes_as_good(plate + [bend(7.999, 0, 7.999, 50)], [narrow])
  expect not passes_as_good(plate + [bend(92.001, 0, 92.001, 50)], [narrow])
  expect not passes_as_good(plate + [bend(8, 0, 8, 50), bend(15.999, 0, 15.999, 50)], [
    narrow,
    narrow,
  ])
  expect passes_as_good(plate + window + [bend(42, 15, 42, 35)], [])
  expect not passes_as_good(plate + window + [bend(42.001, 15, 42.001, 35)], [narrow])
}

test "a part can't be called good with a notch near the end of a bend" {
  notched = polygon([(0, 0), (4, 0), (5, 9.9), (6, 0), (100, 0), (100, 50), (0, 50)])
  expect not passes_as_good(notched + [bend(0, 10, 100, 10)], [Code.flange_too_narrow])
}

test "a part can't be called good with a window that takes most of a flange" {
  (folded, narrow) = (plate + [bend(0, 20, 100, 20)], Code.flange_too_narrow)
  expect passes_as_good(folded + rectangle(25, 5, 75, 16), [])
  expect not passes_as_good(folded + rectangle(25, 5, 75.001, 16), [narrow])
  expect passes_as_good(folded + rectangle(5, 28, 95, 45), [])
  expect not passes_as_good(folded + rectangle(5, 27.999, 95, 45), [narrow])
}

test "a part can't be called good with a hole that crowds a bend" {
  folded = plate + [bend(20, 0, 20, 50)]
  expect passes_as_good(folded + rectangle(24, 20, 30, 30), [])
  expect not passes_as_good(folded + rectangle(23.999, 20, 30, 30), [Code.hole_too_close])
}

test "a part can't be called good with a fold that's crooked, or that stops at a hole" {
  (left, right) = (bend(0, 25, 4, 25), bend(96, 25, 100, 25))
  incomplete = Code.bend_incomplete
  slotted = plate + rectangle(4, 10, 48, 40) + rectangle(52, 10, 96, 40)
  expect passes_as_good(slotted + [left, bend(48, 25.1, 52, 25.1), right], [])
  expect not passes_as_good(slotted + [left, bend(48, 25.101, 52, 25.101), right], [incomplete])
  expect not passes_as_good(slotted + [left, right], [incomplete, incomplete])
}

// With no least width, nothing but the crossing is wrong.
fn passes_with_a_crossing(segments: [Segment]) -> Bool {
  limits = Limits {
    tolerance: 0.1,
    sheet: Sheet { thickness: 2, min_hole_spacing: 4, min_flange_width: 0 },
  }

  var report = report_on(segments, limits)
  expect report.parts[0].errors.map(error => error.code) == [Code.bends_cross]
  report.parts[0].errors.clear()
  passes_for(report, segments, limits)
}

test "a part can't be called good with folds that cross on the metal, in a hole or on a tab" {
  expect not passes_with_a_crossing(plate + [bend(50, 0, 50, 50), bend(0, 25, 100, 25)])

  upright = [bend(40, 0, 40, 10), bend(40, 40, 40, 50)]
  level = [bend(0, 25, 30, 25), bend(70, 25, 100, 25)]
  expect not passes_with_a_crossing(plate + rectangle(30, 10, 70, 40) + upright + level)

  pierced = plate + tab_slot + rectangle(50, 24, 52, 26)
  along_it = [bend(0, 25, 50, 25), bend(52, 25, 65, 25), bend(70, 25, 100, 25)]
  expect not passes_with_a_crossing(pierced + upright + along_it)

  // A tab's own folds may cross one that passes over the tab, but not each other.
  (rising, falling) = (bend(38, 15, 42, 35), bend(42, 15, 38, 35))
  expect passes_as_good(plate + tab_slot + upright + [rising], [])
  expect not passes_with_a_crossing(plate + tab_slot + [rising, falling])
}

test "a bend can't be given to another part, or be joined to another bend" {
  segments = plate + rectangle(200, 0, 300, 50) + [bend(20, 0, 20, 50), bend(40, 0, 40, 50)]
  var moved = report_on(segments, usual_limits), joined = report_on(segments, usual_limits)
  moved.parts[1].bends.push(moved.parts[0].bends.remove(1))
  moved.fates[9] = :used(1)
  expect not passes_for(moved, segments, usual_limits)

  joined.parts[0].bends = [joined.parts[0].bends[0] + joined.parts[0].bends[1]]
  expect not passes_for(joined, segments, usual_limits)
}

// It has a gap of 0.1, a bend, a double of segment 1 and a faulty segment.
const messy =
  [cut(0, 0, 99.9, 0)][..] + plate[1..] + [bend(20, 0, 20, 50), plate[1], cut(7, 7, 7, 7)]

fn passes_after(spoil: fn(edit Report)) -> Bool {
  var report = report_on(messy, usual_limits)
  spoil(edit report)
  passes_for(report, messy, usual_limits)
}

test "a repair that's too long or isn't shown fails" {
  expect passes_after(_ => {})
  expect not passes_for(report_on(messy, usual_limits), messy, Limits {
    ..usual_limits,
    tolerance: 0.099,
  })

  expect not passes_after(report => report.moves.clear())
  expect not passes_after(report => report.duplicates.clear())
  expect not passes_after(report => { report.parts[0].bends[0][0].to = at(21, 50) })
}

test "a move has to leave room for rounding" {
  report = report_on(messy, usual_limits)
  rounded = Job { segments: messy, limits: usual_limits, is_rounded: true }
  expect not passes(report, rounded)
  expect passes(report, Job { ..rounded, limits: Limits { ..usual_limits, tolerance: 0.101 } })
}

test "a fate that's missing or false fails" {
  expect not passes_after(report => report.fates.truncate(6))
  expect not passes_after(report => report.errors.clear())
  expect not passes_after(report => report.parts[0].bends.clear())
  expect not passes_after(report => report.parts[0].bends.push(copy report.parts[0].bends[0]))
  expect not passes_after(report => report.parts.push(copy report.parts[0]))
  expect not passes_after(report => { report.fates[0] = :faulty(0) })
  expect not passes_after(report => { report.fates[5] = :used(0) })
  expect not passes_after(report => { report.fates[5] = :duplicate(each(2, 5, 7)) })
}

// Two open runs of cuts, a stray bend that crosses the first, and a segment with no length.
const strays = [
  cut(0, 0, 10, 0),
  cut(10, 0, 10, 10),
  cut(1, 1, 9, 9),
  bend(5, -5, 5, 0),
  cut(50, 50, 50, 50),
]

fn strays_pass_after(spoil: fn(edit Report)) -> Bool {
  var report = report_on(strays, usual_limits)
  spoil(edit report)
  passes_for(report, strays, usual_limits)
}

test "a faulty segment can't be given the error of other lines" {
  expect strays_pass_after(_ => {})
  (segment, other) = (each(0..5), each(0..5))
  is_same_run = segment == other or max(segment, other) == 1
  expect strays_pass_after(report => { report.fates[segment] = report.fates[other] }) == is_same_run
}

test "an error has to name one of its segments, and be located on one" {
  expect not strays_pass_after(report => report.errors[0].segments.clear())
  expect not strays_pass_after(report => { report.errors[0].segments = [2] })
  expect not strays_pass_after(report => { report.errors[0].at = at(-0.203, 0) })
}

// The report on two sets of segments, as if the steps had seen each without the other.
fn inspected_apart(first: [Segment], second: [Segment]) -> Report {
  var report = report_on(first, usual_limits)
  other = report_on(second, usual_limits)
  (parts, errors) = (report.parts.size, report.errors.size)
  for part in other.parts {
    report.parts.push(Part {
      shape: Shape {
        outline: renumbered(part.shape.outline, first.size),
        holes: part.shape.holes.map(hole => renumbered(hole, first.size)),
      },
      bends: part.bends.map(run => renumbered(run, first.size)),
      errors: part.errors,
    })
  }

  for error in other.errors {
    report.errors.push(Fault { ..error, segments: error.segments.map(at => at + first.size) })
  }

  for fate in other.fates {
    report.fates.push(match fate {
      :used(part) => :used(part + parts)
      :faulty(error) => :faulty(error + errors)
      :duplicate(_) => panic("these tests have no repairs")
    })
  }

  report
}

fn renumbered(chain: Chain, offset: Size) -> Chain {
  chain.map(edge => Edge { ..edge, segment: edge.segment + offset })
}

fn passes_apart(first: [Segment], second: [Segment]) -> Bool {
  passes_for(inspected_apart(first, second), first + second, usual_limits)
}

test "a hole can't be reported as a second part, and parts can't overlap" {
  expect passes_apart(plate, rectangle(100.001, 0, 200, 50))
  crook = polygon([(0, 0), (100, 0), (100, 10), (10, 10), (10, 50), (0, 50)])
  expect passes_apart(crook, rectangle(40, 20, 50, 30))
  for other in [rectangle(40, 20, 50, 30), rectangle(-9, -9, 109, 59), rectangle(100, 0, 200, 50)] {
    expect not passes_apart(plate, other)
  }
}

test "a part can't be called good with its hole or its bend set aside as faulty" {
  expect passes_apart(plate, [bend(120, 0, 120, 50), cut(200, 0, 200, 50), cut(7, 7, 7, 7)])
  expect not passes_apart(plate, rectangle(40, 20, 50, 30)[..3])
  expect not passes_apart(plate, [bend(20, 0, 20, 50)])
  expect not passes_apart(plate, [bend(20, -9, 20, 59)])
}

test "a hole in a broken outline can't be called a good part" {
  expect not passes_apart(rectangle(40, 20, 50, 30), [plate[0], plate[2]])
}

test "a part may be good between two that have a loop inside a hole" {
  left = plate + rectangle(30, 10, 60, 40) + rectangle(40, 20, 50, 30)
  right = rectangle(400, 0, 500, 50) + rectangle(430, 10, 460, 40) + rectangle(440, 20, 450, 30)
  report = report_on(left + rectangle(200, 0, 300, 50) + right, usual_limits)
  expect report.parts.map(part => part.is_good()) == [false, true, false]
}

test "a speck has to be tiny and listed, and trimming has to be on" {
  specked = plate + [cut(50, 25, 50.1, 25)]
  var report = report_on(specked, trimming)
  expect passes_for(report, specked, trimming) and not passes_for(report, specked, usual_limits)
  expect not passes_for(report, specked, Limits { ..trimming, tolerance: 0.099 })
  expect not passes_for(report, plate + [bend(50, 25, 50.1, 25)], trimming)

  report.trims = each([], [trim(4, 50, 25, 50.05, 25)], [trim(4, 50.1, 25, 50, 25)])
  expect not passes_for(report, specked, trimming)
}

// Whether the plate passes if its bottom side, which stops at x = 70, is carried on by a cut that
// claims to have been trimmed back to there.
fn passes_trimmed(extra: Segment, trims: [Trim]) -> Bool {
  sides = [cut(0, 0, 70, 0)][..] + plate[1..]
  var report = report_on(sides + [cut(70, 0, 100, 0)], trimming)
  report.trims = trims
  passes_for(report, sides + [extra], trimming)
}

test "a cut's trim has to be listed, lie on it, and be covered by what's kept" {
  expect passes_trimmed(cut(40, 0, 100, 0), [trim(4, 40, 0, 70, 0)])
  expect passes_trimmed(cut(-0.1, 0, 100, 0), [trim(4, -0.1, 0, 70, 0)])
  expect not passes_trimmed(cut(40, 0, 100, 0), [])
  expect not passes_trimmed(cut(40, 0, 100, 0), [trim(4, 40, 0, 69, 0)])
  expect not passes_trimmed(cut(40, 0.05, 100, 0), [trim(4, 40, 0.05, 70, 0)])
  expect not passes_trimmed(cut(-0.104, 0, 100, 0), [trim(4, -0.104, 0, 70, 0)])
  expect not passes_trimmed(cut(40, 0, 100, 0), [trim(4, 50, 0, 70, 0), trim(4, 40, 0, 50, 0)])
}

// Whether the last segment may be called a duplicate of another, on a plate with a notch.
fn passes_as_duplicate(extra: Segment, of: Size, limits: Limits = trimming) -> Bool {
  notched = polygon([(0, 0), (30, 0), (50, 0), (55, 5), (60, 0), (100, 0), (100, 50), (0, 50)])
  var report = report_on(notched, limits)
  report.fates.push(:duplicate(of))
  report.duplicates.push(notched.size)
  passes_for(report, notched + [extra], limits)
}

test "several lines may cover a duplicate if trimming is on, but they have to cover all of it" {
  across = cut(20, 0.1, 40, -0.1)
  expect passes_as_duplicate(across, each(0, 1)) and not passes_as_duplicate(across, 2)
  expect not passes_as_duplicate(across, 0, usual_limits)
  expect not passes_as_duplicate(cut(20, 0, 40, 0.104), 0)
  expect not passes_as_duplicate(cut(40, 0, 70, 0), 1)
  expect not passes_as_duplicate(bend(20, 0, 40, 0), 0)
}

test "a duplicate can't lean on a stretch that was itself trimmed" {
  sides = [cut(0, 0, 70, 0), cut(40, 0.08, 100, 0.08)][..] + plate[1..]
  var report = report_on([sides[0], cut(70, 0.08, 100, 0.08)][..] + plate[1..], trimming)
  report.trims.push(trim(1, 40, 0.08, 70, 0.08))
  report.fates.push(:duplicate(1))
  report.duplicates.push(5)
  expect passes_for(report, sides + [cut(75, 0.16, 90, 0.16)], trimming)
  expect not passes_for(report, sides + [cut(45, 0.16, 60, 0.16)], trimming)
}

// The report on some cuts and bends, as if the bends were what's left of one line up x = 20.
fn as_stretches(cuts: [Segment], bends: [Segment], trims: [(Coordinate, Coordinate)]) -> Report {
  var report = report_on(cuts + bends, trimming)
  report.fates.truncate(cuts.size + 1)
  for edit run in report.parts[0].bends { run[0].segment = cuts.size }
  report.trims = trims.map(((from, to)) => trim(cuts.size, 20, from, 20, to))
  report
}

const below = bend(20, 0, 20, 20)
const above = bend(20, 30, 20, 50)

test "a bend's trim has to be off the metal of every part" {
  holed = plate + rectangle(15, 20, 25, 30)
  beyond = as_stretches(holed, [below, above], [(-5, 0), (20, 30), (50, 70)])
  expect passes_for(beyond, holed + [bend(20, -5, 20, 70)], trimming)

  pair = holed + rectangle(0, 60, 100, 65)
  over = as_stretches(pair, [below, above], [(-5, 0), (20, 30), (50, 70)])
  expect not passes_for(over, pair + [bend(20, -5, 20, 70)], trimming)

  halved = as_stretches(holed, [below], [(20, 50)])
  expect not passes_for(halved, holed + [bend(20, 0, 20, 50)], trimming)
}

test "a bend's trim may run along a cut, but no farther in than the tolerance" {
  x: Coordinate = each(20, 20.1, 20.104)
  stepped = polygon([(0, 0), (100, 0), (100, 50), (x, 50), (x, 80), (0, 80)])
  var report = report_on(stepped, trimming)
  report.parts[0].bends = [[Edge { segment: 6, from: at(20, 0), to: at(20, 50) }]]
  report.fates.push(:used(0))
  report.trims.push(trim(6, 20, 50, 20, 80))
  expect drops_only_spare(report, stepped + [bend(20, 0, 20, 80)], trimming) == (x <= 20.1)
}

test "each stretch of a bend has to be in its part, once" {
  holed = plate + rectangle(15, 20, 25, 30)
  var report = as_stretches(holed, [below, above], [(20, 30)])
  expect passes_for(report, holed + [bend(20, 0, 20, 50)], trimming)

  // With an error, the part isn't held to the shop's limits.
  report.parts[0].errors.push(Fault { code: :bends_cross, at: at(20, 0), segments: [8] })
  first = copy report.parts[0].bends[0]
  report.parts[0].bends = each([first], [first, first])
  expect not passes_for(report, holed + [bend(20, 0, 20, 50)], trimming)
}
