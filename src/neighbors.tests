// Loops that are drawn closed may come within the tolerance of each other.
import ./drawing { Segment }
import ./fault { Code }
import ./inspection { inspect }
import ./report { Fate }
import ./sketch { rectangle, trimming, usual_limits }

const plate = rectangle(0, 0, 100, 50)

test "a plate and a copy just beside it are two good parts" {
  report = inspect(plate + rectangle(100.05, 0, 200.05, 50), each(usual_limits, trimming))
  expect report.errors == [] and not report.has_repairs() and report.parts.size == 2
  expect report.parts.all(part => part.is_good() and part.cut_length() == 300)
}

test "a plate that's drawn twice is one good part, whether or not the two touch" {
  again = each(rectangle(0.03, 0.04, 100.03, 50.04), rectangle(0.05, 0.05, 99.95, 49.95))
  report = inspect(plate + again, each(usual_limits, trimming))
  expect report.parts.map(part => part.is_good()) == [true] and report.duplicates.size == 4
}

test "a hole just inside the edge is whole, and too close" {
  report = inspect(plate + rectangle(20, 0.05, 40, 20), each(usual_limits, trimming))
  [part] = report.parts else panic("there should be one part")
  expect report.fates == List.filled(8, Fate.used(0)) and part.shape.holes.size == 1
  expect part.errors.map(error => (error.code, error.measured))
    == [(Code.hole_too_close, some(0.05))]
}
