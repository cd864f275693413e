// Beyond a long window, a short bend is in line with the bends of other folds too.
import random
import ./bends { span_of }
import ./drawing { Segment }
import ./fault { Code }
import ./geometry { Coordinate, Line, Mm }
import ./inspection { report_on }
import ./report { Part }
import ./shop { Limits, Sheet }
import ./sketch {
  at, bend, jumbled, line, plate, polygon, radians, rectangle, tab_slot, trimming, turned,
  usual_limits,
}

const frame = rectangle(0, 0, 2000, 200) + rectangle(10, 40, 1990, 160)

fn frame_with_folds(levels: [Coordinate]) -> List<Segment> {
  frame + levels.flat_map(y => [bend(0, y, 10, y), bend(1990, y, 2000, y)])
}

fn only_part(segments: [Segment], limits: Limits) -> Part {
  [part] = report_on(segments, limits).parts else panic("it's one part")
  part
}

// The drawing's one part. At every angle, with its lines in any order, each of its errors has this
// code, and it has some just if there's a code.
fn judged(segments: [Segment], code: Code?, limits: Limits = usual_limits) -> Part {
  var rng = random.new(1)
  for degrees in 0..360 {
    errors = only_part(jumbled(turned(segments, radians(degrees)), edit rng), limits).errors
    expect errors.first()?.code == code and errors.all(error => error.code == code)
  }

  only_part(segments, limits)
}

test "a long bezel with a step in it is good" {
  (segments, limits) = (frame_with_folds([90, 105]), each(usual_limits, trimming))
  part = judged(segments, none, limits)
  expect part.bends.size == 4 and part.cut_length() == 8600
  expect not report_on(segments, limits).has_repairs()
}

test "two bends across a long window are trimmed to two folds" {
  segments = frame + [bend(0, 90, 2000, 90), bend(0, 105, 2000, 105)]
  expect judged(segments, none, trimming).bends.size == 4
  expect report_on(segments, trimming).trims.size == 2
}

test "three or four folds side by side are good" {
  levels: List<Coordinate> = each([85, 100, 115], [80, 90, 100, 110], [90, 100, 110])
  part = judged(frame_with_folds(levels), none, each(usual_limits, trimming))
  expect part.bends.size == 2 * levels.size
}

test "folds may fan out" {
  lower = [bend(0, 90, 10, 89.975), bend(1990, 85.025, 2000, 85)]
  upper = [bend(0, 100, 10, 100.025), bend(1990, 104.975, 2000, 105)]
  _ = judged(frame + lower + upper, none, each(usual_limits, trimming))
}

test "only the bend that stops at the window is blamed" {
  segments = frame_with_folds([90]) + [bend(0, 105, 10, 105)]
  part = judged(segments, :bend_incomplete, each(usual_limits, trimming))
  expect part.errors.map(error => error.at) == [at(10, 105)]
}

test "folds that are too close are only blamed for that" {
  part = judged(frame_with_folds([90, 97]), :flange_too_narrow, each(usual_limits, trimming))
  expect part.errors.all(error => error.measured == 7)
}

// README.md gives this limit.
type Wobble = Mm where -0.017 <= it <= 0.017

test "bends that are askew by less than the limit are paired as they were meant" (
  wobbles: [(Wobble, Wobble); 4],
) {
  var segments = frame_with_folds([90, 105])
  for i, (from, to) in wobbles {
    segments[frame.size + i].from.y += from
    segments[frame.size + i].to.y += to
  }

  expect only_part(segments, usual_limits).errors == []
}

test "bends that point at each other are paired, even if they were meant to lie side by side" {
  lower = [bend(0, 90, 10, 90.04), bend(1990, 90.04, 2000, 90)]
  upper = [bend(0, 105, 10, 104.96), bend(1990, 104.96, 2000, 105)]
  _ = judged(frame + lower + upper, :bends_cross)
}

test "three folds may not cross in the window" {
  rising = [bend(0, 91, 10, 91.09), bend(1990, 108.91, 2000, 109)]
  falling = [bend(0, 109, 10, 108.91), bend(1990, 91.09, 2000, 91)]
  segments = frame_with_folds([100]) + rising + falling
  part = judged(segments, :bends_cross, each(usual_limits, trimming))
  expect part.errors.all(error => error.at == at(1000, 100))
}

test "two folds that cross in the window aren't called incomplete" {
  rising = [bend(0, 90, 10, 90.075), bend(1990, 104.925, 2000, 105)]
  falling = [bend(0, 105, 10, 104.925), bend(1990, 90.075, 2000, 90)]
  part = judged(frame + rising + falling, :bends_cross, each(usual_limits, trimming))
  expect part.errors.all(error => error.at == at(1000, 97.5))
}

const tabbed = plate + tab_slot
const over_the_tab = [bend(40, 0, 40, 10), bend(40, 40, 40, 50)]

test "folds along one line don't cross" {
  on_the_tab = rectangle(39, 24, 41, 26) + [bend(40, 15, 40, 24), bend(40, 26, 40, 35)]
  part = judged(tabbed + on_the_tab + over_the_tab, none, each(usual_limits, trimming))
  expect part.cut_length() == 518
}

test "a fold that passes over a tab may not cross one that runs out through its root" {
  along_it = [bend(0, 25, 50, 25), bend(52, 25, 65, 25), bend(70, 25, 100, 25)]
  segments = tabbed + rectangle(50, 24, 52, 26) + along_it + over_the_tab
  part = judged(segments, :bends_cross, each(usual_limits, trimming))
  expect part.errors.map(error => error.at) == [at(40, 25)]
}

type Span = Int where 300 <= it <= 2500
type Windows = Int where 1 <= it <= 3
type Degrees = Int where 0 <= it < 360

// A plate that's 300 high, with a row of windows that leave 10 of metal at each end and between.
data Bezel { length: Span, windows: Windows, degrees: Degrees, is_coarse: Bool, trim: Bool }

// Where one of the strips of metal starts, from the left.
fn Bezel.strip(self, number: Int) -> Int { (@length - 10) * number / @windows }

fn Bezel.fold(self, left: Int, right: Int) -> Line { line(0, Mm(left), Mm(@length), Mm(right)) }

fn Bezel.bends_along(self, fold: Line) -> List<Segment> {
  List.filled_by(@windows + 1, number => Segment {
    kind: :bend,
    from: fold.point_at(@strip(number), @length),
    to: fold.point_at(@strip(number) + 10, @length),
  })
}

// With no least width or spacing, the part is only rejected if it can't be folded.
fn Bezel.part_with(self, bends: [Segment], seed: u64) -> Part {
  var rng = random.new(seed), segments = rectangle(0, 0, Mm(@length), 300) + bends
  for i in 0..@windows {
    segments.append(rectangle(Mm(@strip(i) + 10), 10, Mm(@strip(i + 1)), 290))
  }

  only_part(jumbled(turned(segments, radians(@degrees)), edit rng), Limits {
    tolerance: if @is_coarse { 0.5 } else { 0.1 },
    sheet: Sheet { thickness: 2, min_hole_spacing: 0, min_flange_width: 0 },
    trim: @trim,
  })
}

// How far each fold is above the last, at the left and at the right.
type Rise = Int where 2 <= it <= 30
type Rises = List<(Rise, Rise)> where 1 <= it.size <= 8

fn heights(rises: Rises) -> List<(Int, Int)> {
  List.filled_by(rises.size, i => {
    below = rises[..i + 1]
    (20 + below.sum(rise => rise.0), 20 + below.sum(rise => rise.1))
  })
}

fn Bezel.folds_apart(self, rises: Rises) -> List<List<Segment>> {
  heights(rises).map(((left, right)) => @bends_along(@fold(left, right)))
}

test "straight folds that don't cross are good, however many pass through a window" (
  bezel: Bezel,
  rises: Rises,
  seed: u64,
) {
  expect bezel.part_with(bezel.folds_apart(rises).join([]), seed).errors == []
}

test "if one of many folds lacks a bend, the errors are just at the ends that it leaves loose" (
  bezel: Bezel,
  rises: Rises,
  seed: u64,
) {
  var rng = random.new(seed), folds = bezel.folds_apart(rises)
  (which, lost) = (rng.below(folds.size), rng.below(bezel.windows + 1))
  whole = turned(folds[which], radians(bezel.degrees))
  loose = [whole.get(lost - 1)?.to, whole.get(lost + 1)?.from].filter_map(end => end)
  _ = folds[which].remove(lost)

  errors = bezel.part_with(folds.join([]), seed).errors
  expect errors.size == loose.size and errors.all(error => error.code == :bend_incomplete)
  expect loose.all(end => errors.any(error => error.at == end))
}

test "folds through windows are rejected just if two of them cross, however gently" (
  bezel: Bezel,
  rises: Rises,
  seed: u64,
) {
  var rng = random.new(seed), ends = heights(rises)
  for _ in 0..2 {
    (i, j) = (rng.below(ends.size), rng.below(ends.size))
    (first, second) = (ends[i].1, ends[j].1)
    ends[i].1 = second
    ends[j].1 = first
  }

  bends = ends.flat_map(((left, right)) => bezel.bends_along(bezel.fold(left, right)))
  part = bezel.part_with(bends, seed)
  expect part.is_good() == ends.map(((_, right)) => right).is_sorted()

  // Where folds cross gently near the metal, a repair may drop a bend as a double or move its end.
  kept = part.bends.flat_map(run => [span_of(run), span_of(run).reversed()])
  if turned(bends, radians(bezel.degrees)).all(drawn => kept.has(drawn.line())) {
    expect part.errors.all(error => error.code == :bends_cross)
  }
}

test "folds still cross when closing a gap between them has made one crooked" {
  bezel = Bezel { length: 310, windows: 2, degrees: 0, is_coarse: true, trim: false }
  ends = [(22, 22), (24, 36), (28, 24), (30, 31), (33, 26)]
  bends = ends.flat_map(((left, right)) => bezel.bends_along(bezel.fold(left, right)))
  expect bezel.part_with(bends, 4).errors.any(error => error.code == :bends_cross)
}

// How many holes each of a row of tabs has on the fold's line.
type Piercings = Int where 0 <= it <= 2
type Tabs = List<Piercings> where 1 <= it.size <= 4

// All the bends that reach the slot are in line, so rounding may pair them in any way.
test "a fold over a row of tabs is good, unless another crosses it between any two" (
  tabs: Tabs,
  degrees: Degrees,
  seed: u64,
) {
  var rng = random.new(seed), on_tabs = List<Segment>()
  top = Mm(60 * tabs.size + 40)
  var slot: List<(Coordinate, Coordinate)> = [(30, top), (70, top), (70, 10), (30, 10)]
  for i, holes in tabs {
    bottom = Mm(60 * i + 40)
    slot.extend([(30, bottom), (65, bottom), (65, bottom + 30), (30, bottom + 30)])
    var from = bottom
    for _ in 0..holes {
      on_tabs.append(rectangle(39, from + 9, 41, from + 11) + [bend(40, from, 40, from + 9)])
      from += 11
    }

    on_tabs.push(bend(40, from, 40, bottom + 30))
  }

  segments = rectangle(0, 0, 100, top + 10)
    + polygon(slot)
    + on_tabs
    + [bend(40, 0, 40, 10), bend(40, top, 40, top + 10)]
  expect only_part(jumbled(turned(segments, radians(degrees)), edit rng), usual_limits).errors == []

  for gap in 0..=tabs.size {
    y = Mm(60 * gap + 25)
    crossed = turned(segments + [bend(0, y, 30, y), bend(70, y, 100, y)], radians(degrees))
    errors = only_part(jumbled(crossed, edit rng), usual_limits).errors
    expect not errors.is_empty() and errors.all(error => error.code == :bends_cross)
  }
}
