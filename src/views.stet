// What clients are sent. These types are apart from the stored ones, so that a stored field isn't
// sent by accident.
import json { Json }
import ./drawing { Edge, Kind, Segment }
import ./fault { Code, Fault }
import ./geometry { Mm, Point }
import ./order { Checked, Order }
import ./report { Fate, Move, Part }
import ./shop { Limits }

pub data OrderView {
  id: Text,
  reference: Text,
  customer: Text,
  received_at: Moment,
  drawings: List<DrawingView>,
}

pub OrderView is Json

pub fn order_view(id: Str, order: Order) -> OrderView {
  OrderView {
    id,
    reference: order.reference,
    customer: order.customer,
    received_at: order.received_at,
    drawings: order.drawings.map(checked => drawing_view(checked)),
  }
}

pub data DrawingView {
  name: Text,
  thickness: Mm,
  limits: Limits,
  repairs: RepairsView,
  errors: List<ErrorView>,
  parts: List<PartView>,
  segments: List<SegmentView>,
}

pub data RepairsView { moves: List<Move>, duplicates: List<Size> }

fn drawing_view(checked: Checked) -> DrawingView {
  (drawing, report) = (checked.drawing, checked.report)
  var duplicates = List<Size>()
  for at, fate in report.fates {
    if fate is :duplicate(_) { duplicates.push(at) }
  }

  DrawingView {
    name: drawing.name,
    thickness: drawing.thickness,
    limits: checked.limits,
    repairs: RepairsView { moves: report.moves, duplicates },
    errors: report.errors.map(fault => error_view(fault)),
    parts: report.parts.map(part => part_view(part)),
    segments: List.filled_by(
      drawing.segments.size,
      at => segment_view(drawing.segments[at], report.fates[at]),
    ),
  }
}

pub type PartStatus = good | rejected

pub data PartView {
  status: PartStatus,
  cut_length: Mm,
  errors: List<ErrorView>,
  outline: List<Edge>,
  holes: List<List<Edge>>,
  bends: List<List<Edge>>,
}

fn part_view(part: Part) -> PartView {
  PartView {
    status: if part.is_good() { :good } else { :rejected },
    cut_length: part.cut_length(),
    errors: part.errors.map(fault => error_view(fault)),
    outline: part.shape.outline,
    holes: part.shape.holes.map(hole => copy hole),
    bends: part.bends.map(run => copy run),
  }
}

pub data ErrorView {
  code: Code,
  message: Text,
  at: Point,
  segments: List<Size>,
  measured: Mm?,
  limit: Mm?,
}

fn error_view(fault: Fault) -> ErrorView {
  Fault { code, at, segments, measured, limit } = fault
  ErrorView { code, message: code.message, at, segments, measured, limit }
}

pub type SegmentStatus = used | duplicate | faulty

// The segment as it was sent, and the one of the last three fields that goes with its status.
pub data SegmentView {
  kind: Kind,
  from: Point,
  to: Point,
  status: SegmentStatus,
  part: Size? = none,
  duplicate_of: Size? = none,
  error: Size? = none,
}

fn segment_view(segment: Segment, fate: Fate) -> SegmentView {
  Segment { kind, from, to } = segment
  match fate {
    :used(part) => SegmentView { kind, from, to, status: :used, part }
    :duplicate(original) => SegmentView {
      kind,
      from,
      to,
      status: :duplicate,
      duplicate_of: original,
    }
    :faulty(error) => SegmentView { kind, from, to, status: :faulty, error }
  }
}
