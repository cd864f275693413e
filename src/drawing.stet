// A drawing as the customer sent it, once its coordinates have been rounded.
import ./geometry { Line, Mm, Point }

pub const max_segments = 10_000

pub type Name = Text where 1 <= it.size <= 200
pub type Thickness = Mm where 0.001 <= it <= 1_000
pub type Kind = cut | bend

pub data Segment { kind: Kind, from: Point, to: Point }

pub fn Segment.line(self) -> Line {
  claim result.from == @from and result.to == @to

  Line { from: @from, to: @to }
}

pub type Segments = List<Segment> where 1 <= it.size <= max_segments

// `rounded` counts the coordinates whose value was changed by rounding. It's kept here, and not in
// the report, because a recheck couldn't work it out again.
pub data Drawing { name: Name, thickness: Thickness, segments: Segments, rounded: Size = 0 }

pub fn Drawing.is_rounded(self) -> Bool { @rounded > 0 }

// A segment on its way into a part. Its ends may have been moved, or swapped. `segment` is its
// position in the drawing.
pub data Edge { segment: Size, from: Point, to: Point }

pub fn Edge.line(self) -> Line {
  claim result.from == @from and result.to == @to

  Line { from: @from, to: @to }
}

pub fn Edge.reversed(self) -> Edge { Edge { segment: @segment, from: @to, to: @from } }

// Edges in order, each of which starts where the one before it ends.
pub type Chain = List<Edge> where it.size > 0
