// A short line across another is within the tolerance of it from end to end, but doesn't double it.
import ./fault { Code }
import ./inspection { inspect }
import ./report { Fate }
import ./sketch { at, cut, rectangle, trimming, usual_limits }

const plate = rectangle(0, 0, 100, 50)

test "a short cut across a side crosses it" {
  report = inspect(plate + [cut(50, -0.1, 50, 0.1)], each(usual_limits, trimming))
  expect report.fates[4] is :faulty(_) and report.parts == []
  expect report.errors.any(error => error.code == :crossing and error.at == at(50, 0))
}

test "a cut that crosses a side gently is its duplicate, and a tiny one is a speck" {
  gentle = inspect(plate + [cut(10, -0.05, 90, 0.05)], each(usual_limits, trimming))
  expect gentle.fates[4] == Fate.duplicate(0) and gentle.parts.map(part => part.is_good()) == [true]

  tiny = inspect(plate + [cut(50, -0.05, 50, 0.05)], trimming)
  expect tiny.errors.map(error => error.code) == [Code.speck]
  expect tiny.parts.map(part => part.is_good()) == [true]
}
