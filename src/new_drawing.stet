// A drawing as it's written in a request. Each coordinate is rounded as it's read.
import ./drawing { Drawing, Kind, Name, Segment, Thickness, max_segments }
import ./geometry { Point }
import ./rounding { Rounded }

pub data NewPoint { x: Rounded, y: Rounded }
pub data NewSegment { kind: Kind, from: NewPoint, to: NewPoint }
pub type NewSegments = List<NewSegment> where 1 <= it.size <= max_segments
pub data NewDrawing { name: Name, thickness: Thickness, segments: NewSegments }

pub fn NewDrawing.to_drawing(self) -> Drawing {
  // No rounding goes uncounted, so none can be accepted without approval.
  claim (result.rounded > 0) == @segments.any(it => {
    it.from.x.is_changed or it.from.y.is_changed or it.to.x.is_changed or it.to.y.is_changed
  })

  Drawing {
    name: @name,
    thickness: @thickness,
    segments: @segments.map(it => Segment {
      kind: it.kind,
      from: it.from.point(),
      to: it.to.point(),
    }),
    rounded: @segments.sum(it => it.from.changes() + it.to.changes()),
  }
}

fn NewPoint.point(self) -> Point { Point { x: @x.value, y: @y.value } }

fn NewPoint.changes(self) -> Int {
  (if @x.is_changed { 1 } else { 0 }) + (if @y.is_changed { 1 } else { 0 })
}
