import ./sketch { Peg, between }

test "it finds what looking at every item would" (corners: List<(Peg, Peg)>, from: Peg, to: Peg) {
  (items, area) = (corners.map(((a, b)) => between(a, b).bounds()), between(from, to).bounds())
  expected = List.filled_by(items.size, item => item).filter(item => items[item].overlaps(area))
  expect Nearby(items).overlapping(area).sorted().map(item => Int(item)) == expected
}
