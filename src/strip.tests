import ./sketch { line }

fn is_free(border: Line) -> Bool {
  Strip.along(line(0, 0, 100, 0), 8, 0.3)?.is_free_of(border) == true
}

test "a border may be exactly the width away, on either side" {
  expect is_free(line(0, 8, 100, 8)) and is_free(line(50, -8, 50, -20))
  expect not is_free(line(0, 7.999, 100, 8)) and not is_free(line(50, -7.999, 50, -20))
  expect not is_free(line(50, -20, 50, 20)) and not is_free(line(20, -20, 80, 20))
}

test "a border may come right up to the bend in the margins" {
  expect is_free(line(0.3, -20, 0.3, 20)) and not is_free(line(0.301, -20, 0.301, 20))
  expect is_free(line(99.7, 0, 99.7, 20)) and not is_free(line(99.699, 0, 99.699, 20))
}

test "a border may follow a taper, or touch its corner" {
  expect is_free(line(0.3, 0, 40.3, 20)) and not is_free(line(0.3, 0, 40.301, 20))
  expect is_free(line(59.7, -20, 99.7, 0)) and not is_free(line(59.699, -20, 99.7, 0))
  expect is_free(line(12.3, 7, 20.3, 9)) and not is_free(line(12.3, 6.999, 20.3, 9))
}

test "the middle half of a short bend has the whole width, right up to its limits" {
  strip = Strip.along(line(0, 0, 4.001, 0), 8, 0.3) else panic("the bend has a length")
  expect strip.is_free_of(line(1, 1, 1, 20)) and not strip.is_free_of(line(1.001, 7, 1.001, 20))
  expect strip.is_free_of(line(1, 7, 1.001, 11)) and not strip.is_free_of(line(1, 7, 1.001, 10.999))
  expect strip.is_free_of(line(3, 11, 3.001, 7)) and not strip.is_free_of(line(3, 10.999, 3.001, 7))
}
