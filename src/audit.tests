// The audit only sees right answers in other tests, so these give it wrong ones.
import ./inspection { inspect }
import ./sketch { at, bend, cut, edges_of, polygon, rectangle, usual_limits }

const plate = rectangle(0, 0, 100, 50)

fn shape(outline: [Segment], holes: [List<Segment>] = []) -> Shape {
  Shape { outline: edges_of(outline), holes: holes.map(hole => edges_of(hole)) }
}

test "an outline that's open, crossed, pinched or flat isn't sound" {
  expect is_sound(shape(plate))
  expect not is_sound(shape(plate[..3]))
  expect not is_sound(shape(plate + rectangle(200, 0, 300, 50)))
  expect not is_sound(shape(polygon([(0, 0), (10, 10), (10, 0), (0, 10)])))
  expect not is_sound(shape(polygon([(0, 0), (10, 0), (10, 10), (5, 0), (0, 10)])))
  expect not is_sound(shape(polygon([(0, 0), (5, 0), (10, 0)])))
}

test "a hole that's outside, on the edge, open, crossed or in another hole isn't sound" {
  window = rectangle(10, 10, 40, 40)
  expect is_sound(shape(plate, [window, rectangle(50, 10, 60, 20)]))
  for hole in [
    rectangle(200, 10, 210, 20),
    rectangle(90, 10, 100, 20),
    copy rectangle(50, 10, 60, 20)[..3],
    rectangle(5, 20, 60, 30),
    rectangle(20, 20, 30, 30),
    rectangle(5, 5, 45, 45),
  ] {
    expect not is_sound(shape(plate, [window, hole]))
  }
}

test "a part can't be called good with a crowded hole, or with no limits" {
  for hole in [rectangle(3.999, 20, 10, 30), rectangle(53.999, 20, 60, 30)] {
    segments = plate + rectangle(40, 20, 50, 30) + hole
    var report = inspect(segments, usual_limits)
    report.parts[0].errors.clear()
    expect not passes(report, segments, usual_limits)
  }

  expect not passes(inspect(plate, usual_limits), plate, Limits { tolerance: 0.1, sheet: none })
}

// It has a gap of 0.1, a bend, a double of segment 1 and a faulty segment.
const messy =
  [cut(0, 0, 99.9, 0)][..] + plate[1..] + [bend(20, 0, 20, 50), plate[1], cut(7, 7, 7, 7)]

fn passes_after(spoil: fn(edit Report)) -> Bool {
  var report = inspect(messy, usual_limits)
  spoil(edit report)
  passes(report, messy, usual_limits)
}

test "a repair that's too long or isn't shown fails" {
  expect passes_after(_ => {})
  expect not passes(inspect(messy, usual_limits), messy, Limits {
    ..usual_limits,
    tolerance: 0.099,
  })

  expect not passes_after(report => report.moves.clear())
  expect not passes_after(report => report.duplicates.clear())
  expect not passes_after(report => { report.parts[0].bends[0][0].to = at(21, 50) })
}

test "a fate that's missing or false fails" {
  expect not passes_after(report => report.fates.truncate(6))
  expect not passes_after(report => report.errors.clear())
  expect not passes_after(report => report.parts[0].bends.clear())
  expect not passes_after(report => report.parts[0].bends.push(copy report.parts[0].bends[0]))
  expect not passes_after(report => report.parts.push(copy report.parts[0]))
  expect not passes_after(report => { report.fates[0] = :faulty(0) })
  expect not passes_after(report => { report.fates[5] = :used(0) })
  expect not passes_after(report => { report.fates[5] = :duplicate(each(2, 5, 7)) })
}
