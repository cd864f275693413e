import ./sketch { line }

fn is_free(border: Line) -> Bool {
  Strip.along(line(0, 0, 100, 0), 8, 10)?.is_free_of(border) == true
}

test "a border may be exactly the width away, on either side" {
  expect is_free(line(0, 8, 100, 8)) and is_free(line(50, -8, 50, -20))
  expect not is_free(line(0, 7.999, 100, 8)) and not is_free(line(50, -7.999, 50, -20))
  expect not is_free(line(50, -20, 50, 20)) and not is_free(line(20, -20, 80, 20))
}

test "a border may come closer in the margins" {
  expect is_free(line(9.999, 0, 9.999, 20)) and not is_free(line(10, 0, 10, 20))
  expect is_free(line(2, 0, 20, 18)) and not is_free(line(2.001, 0, 20, 18))
  expect is_free(line(80, -18, 98, 0)) and not is_free(line(80, -18, 97.999, 0))
}
