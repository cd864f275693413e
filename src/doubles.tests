import ./sketch { bend, cut, polygon, rectangle }

fn is_dropped(extra: Segment) -> Bool {
  find_originals([cut(0, 0, 10, 0), extra], 0.1) == [none, some(0)]
}

test "a double may be exact, reversed, a little off or only a piece" {
  expect is_dropped(cut(0, 0, 10, 0)) and is_dropped(cut(10, 0, 0, 0))
  expect is_dropped(cut(0, 0.1, 10, 0.1)) and is_dropped(cut(2, 0, 6, 0))
  expect is_dropped(cut(2, 0, 2.01, 0))
}

test "a segment that adds something isn't a double" {
  expect not is_dropped(cut(0, 0.101, 10, 0.101)) and not is_dropped(cut(5, 0, 10.101, 0))
  expect not is_dropped(bend(0, 0, 10, 0))
}

test "a tiny segment isn't a double of the one that it joins" {
  expect not is_dropped(cut(10, 0, 10.02, 0.01))
}

test "a short segment isn't a double of one that it carries on from or turns away from" {
  expect not is_dropped(cut(9.99, 0, 10.1, 0)) and not is_dropped(cut(10, 0, 9.92, 0.08))
  expect is_dropped(cut(5, 0.09, 5.11, 0.1))
}

test "a tiny segment is a double of one that it nearly matches" {
  tiny = cut(0, 0, 0.06, 0)
  expect find_originals([tiny, cut(0.06, 0.029, 0, 0.029)], 0.1) == [none, some(0)]
  expect find_originals([tiny, cut(0.06, 0.03, 0, 0.03)], 0.1) == [none, none]
}

test "the longest is kept, wherever it comes" {
  expect find_originals([cut(0, 0, 4, 0), cut(4, 0, 10, 0), cut(0, 0, 10, 0)], 0.1)
    == [some(2), some(2), none]
}

test "a double of a double is kept if it's too far from the original" {
  lines = [cut(0, 0, 10, 0), cut(0, 0.08, 10, 0.08), cut(0, 0.16, 10, 0.16)]
  expect find_originals(lines, 0.1) == [none, some(0), none]
}

test "the sides of a closed loop don't double each other, unless it's a sliver" {
  dart = polygon([(0, 0), (10, 0), (10, 5), (0.5, 0.05)])
  expect find_originals(dart, 0.1) == [none, none, none, none]
  expect find_originals(dart + [bend(10, 0, 0.5, 0.05)], 0.1).all(original => original is none)
  expect find_originals(rectangle(0, 0, 10, 0.1), 0.1) == [none, none, some(0), none]
}

test "a closed loop may still double another, or run back exactly over itself" {
  twice = rectangle(0, 0, 10, 5) + rectangle(0.05, 0.05, 10.05, 5.05)
  expect find_originals(twice, 0.1)[4..] == [some(0), some(1), some(2), some(3)]
  overrun = polygon([(0, 0), (10.05, 0), (10, 0), (10, 5)])
  expect find_originals(overrun, 0.1) == [none, some(0), none, none]
}
