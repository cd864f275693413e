// Finds the stretches of a straight line that are on a shape's metal.
import ./allowances { end_on_edge_error }
import ./drawing { Edge }
import ./geometry { Length, Line }

// Part of a line, in the units of `Line.along`.
data Span { first: Int, last: Int }

// `line` is what's left of `drawn`, on which any new end lies. `cuts` are all of one shape's edges.
// The stretches are in order, and leave out those that run along a cut.
pub fn stretches_on_metal(line: Line, drawn: Line, cuts: [Edge], tolerance: Length) -> List<Line> {
  whole = Span { first: drawn.along(line.from), last: drawn.along(line.to) }

  // An end that's only off the metal because coordinates are rounded is left where it is.
  rounding: Length = min(tolerance, end_on_edge_error)
  var stretches = List<Line>()
  for span in whole.without(spans_off_metal(line, drawn, cuts, tolerance)) {
    var from = drawn.point_along(span.first), to = drawn.point_along(span.last)
    if span.first == whole.first or from.is_near(line.from, rounding) { from = line.from }
    if span.last == whole.last or to.is_near(line.to, rounding) { to = line.to }
    if edit stretches.last() is some(last) and drawn.along(from) <= drawn.along(last.to) {
      last.to = to
    } else if drawn.along(from) < drawn.along(to) {
      stretches.push(Line { from, to })
    }
  }

  stretches
}

fn Span.without(self, take gaps: List<Span>) -> List<Span> {
  gaps.sort_by_int(gap => gap.first)
  var spans = List<Span>(), first = @first
  for gap in gaps {
    if gap.first >= @last { break }
    if gap.first > first { spans.push(Span { first, last: gap.first }) }
    first = max(first, gap.last)
  }

  if first < @last { spans.push(Span { first, last: @last }) }
  spans
}

// The drawn line is carried on for ever both ways, so it starts and ends off the metal.
fn spans_off_metal(line: Line, drawn: Line, cuts: [Edge], tolerance: Length) -> List<Span> {
  reach = drawn.across_for(tolerance)
  var spans = List<Span>(), crossings: List<Int> = [Int.min_value(), Int.max_value()]
  for cut in cuts {
    (before, after) = (drawn.across(cut.from), drawn.across(cut.to))
    if min(before, after) > reach or max(before, after) < -reach { continue }
    (start, end) = (drawn.along(cut.from), drawn.along(cut.to))

    // A corner that's on the line counts as being to its right, so each loop crosses it in pairs.
    crossing: Int? = if (before > 0) == (after > 0) {
      none
    } else {
      start + Int(i128(end - start) * before / (before - after))
    }

    if crossing is some(place) { crossings.push(place) }

    // As with doubles, a cut that leads away by half its length or more doesn't run along the line.
    if 3 * i128(after - before) * (after - before) >= i128(end - start) * (end - start) { continue }
    contacts = [
      crossing,
      if before.abs() <= reach { start } else { none },
      if after.abs() <= reach { end } else { none },
      if cut.line().is_near(line.from, tolerance) { drawn.along(line.from) } else { none },
      if cut.line().is_near(line.to, tolerance) { drawn.along(line.to) } else { none },
    ].filter_map(place => place)
    if (contacts.min(), contacts.max()) is (some(first), some(last)) {
      spans.push(Span { first, last })
    }
  }

  crossings.sort()
  for pair in crossings.chunks(2) { spans.push(Span { first: pair[0], last: pair[1] }) }
  spans
}
