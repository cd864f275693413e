import ./sketch { at, bend, cut, polygon, rectangle, usual_limits }

const plate = rectangle(0, 0, 100, 50)

fn codes(faults: [Fault]) -> List<Code> { faults.map(fault => fault.code) }

fn good_parts(segments: [Segment]) -> List<Bool> {
  inspect(segments, usual_limits).parts.map(part => part.is_good())
}

test "a messy bracket is repaired into one good part" {
  outline = [cut(0, 0, 99.95, 0), cut(100, 50, 100, 0), cut(0, 50, 100, 50), cut(0, 0, 0, 50)]
  extras = [cut(100, 50, 0, 50), cut(7, 7, 7, 7), bend(20, 0, 20, 25), bend(20, 25.05, 20, 50)]
  report = inspect(outline[..] + extras + rectangle(40, 20, 50, 30), usual_limits)

  [part] = report.parts else panic("there should be one part")
  expect part.is_good() and part.shape.holes.size == 1 and part.bends.size == 1
  expect part.cut_length() == 340
  expect report.fates[3..7] == [Fate.used(0), Fate.duplicate(2), Fate.faulty(0), Fate.used(0)]
  expect codes(report.errors) == [Code.no_length]
  expect report.moves == [
    Move { segment: 0, from: at(99.95, 0), to: at(100, 0) },
    Move { segment: 6, from: at(20, 25), to: at(20, 25.05) },
  ]
}

test "a clean drawing has no repairs" {
  expect not inspect(plate + [bend(20, 0, 20, 50)], usual_limits).has_repairs()
  expect inspect(plate + plate, usual_limits).has_repairs()
}

test "a cut length is rounded once" {
  diamond = polygon([(10, 0), (20, 10), (10, 20), (0, 10)])
  expect inspect(diamond, usual_limits).parts[0].cut_length() == 56.569
}

test "the holes of an open outline don't become parts" {
  two_sides = [plate[0], plate[2]]
  report = inspect(two_sides + rectangle(40, 20, 50, 30), usual_limits)
  expect report.parts.is_empty() and report.fates.all(fate => fate is :faulty(_))
  expect codes(report.errors).last() == Code.among_broken_cuts
}

test "a part isn't good without a hole or a bend that's faulty" {
  for faulty in [
    copy rectangle(40, 20, 50, 30)[..3],
    rectangle(95, 20, 105, 30),
    [bend(20, 0, 20, 40)],
    [bend(20, -9, 20, 59)],
  ] {
    expect not good_parts(plate + faulty).has(true)
  }

  report = inspect(plate + [bend(20, 0, 20, 40)], usual_limits)
  expect report.parts[0].errors == [Fault { code: :faulty_segments, at: at(20, 40), segments: [4] }]
}

test "a loop inside a hole spoils the part" {
  report = inspect(plate + rectangle(30, 10, 60, 40) + rectangle(40, 20, 50, 30), usual_limits)
  expect codes(report.errors) == [Code.inside_hole] and not report.parts[0].is_good()
}

test "a bad part doesn't spoil another in the same drawing" {
  other = rectangle(200, 0, 300, 50)
  expect good_parts(plate + other[..3]) == [true]
  expect good_parts(plate + other + rectangle(201, 20, 210, 30)) == [true, false]
  expect good_parts(plate + other + [bend(3, 0, 3, 50)]) == [false, true]
}

test "no part is good at a thickness that the shop doesn't list" {
  report = inspect(plate, Limits { tolerance: 0.1, sheet: none })
  expect codes(report.parts[0].errors) == [Code.unknown_thickness]
}
