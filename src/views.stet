// What clients are sent. These types are apart from the stored ones, so that a stored field isn't
// sent by accident.
import json { Json }
import ./drawing { Edge, Kind, Segment }
import ./fault { Code, Fault }
import ./geometry { Mm, Point }
import ./order { Order, PartId, PartStatus, Status, Summary }
import ./report { Fate, Move, Part, Trim }
import ./shop { Limits }

pub data SummaryView {
  id: Text,
  reference: Text,
  customer: Text,
  received_at: Moment,
  status: Status,
  revision: Int,
  drawing_count: Size,
  segment_count: Size,
}

pub SummaryView is Json

pub fn summary_view(id: Str, summary: Summary) -> SummaryView {
  Summary { reference, customer, received_at, status, revision, drawings, segments } = summary
  SummaryView {
    id,
    reference,
    customer,
    received_at,
    status,
    revision,
    drawing_count: drawings,
    segment_count: segments,
  }
}

pub data OrderView {
  id: Text,
  reference: Text,
  customer: Text,
  received_at: Moment,
  status: Status,
  revision: Int,
  decision: DecisionView?,
  drawings: List<DrawingView>,
}

pub OrderView is Json

pub fn order_view(id: Str, order: Order) -> OrderView {
  OrderView {
    id,
    reference: order.reference,
    customer: order.customer,
    received_at: order.received_at,
    status: order.status(),
    revision: order.revision,
    decision: decision_view(order),
    drawings: List.filled_by(order.drawings.size, at => drawing_view(order, at)),
  }
}

pub data DecisionView {
  estimator: Text,
  decided_at: Moment,
  accepted_parts: Size,
  accepted_cut_length: Mm,
  note: Text?,
}

pub DecisionView is Json

pub fn decision_view(order: Order) -> DecisionView? {
  decision = try order.decision
  DecisionView {
    estimator: decision.estimator,
    decided_at: decision.decided_at,
    accepted_parts: decision.accepted.size,
    accepted_cut_length: order.accepted_cut_length(),
    note: decision.note,
  }
}

pub data DrawingView {
  name: Text,
  thickness: Mm,
  limits: Limits,
  repairs: RepairsView,
  errors: List<ErrorView>,
  parts: List<PartView>,
  segments: List<SegmentView>,
}

pub data RepairsView {
  moves: List<Move>,
  duplicates: List<Size>,
  trims: List<Trim>,
  rounded: Size,
  approved: Bool,
}

fn drawing_view(order: Order, position: Size) -> DrawingView {
  spec stored = order.drawings[position]

  // What's shown is what was audited.
  claim result.repairs.moves == stored.report.moves
    and result.repairs.duplicates == stored.report.duplicates
    and result.repairs.trims == stored.report.trims
    and result.repairs.rounded == stored.drawing.rounded
  claim result.segments.size == stored.drawing.segments.size
    and every at, shown in result.segments {
      shows_segment(shown, stored.drawing.segments[at], stored.report.fates[at])
    }

  claim result.parts.size == stored.report.parts.size and every at, shown in result.parts {
    shows_part(shown, stored.report.parts[at])
      and (shown.status == :accepted)
        == (order.decision is some(decision)
          and decision.accepted.has(PartId { drawing: position, part: at }))
  }

  checked = order.drawings[position]
  (drawing, report) = (checked.drawing, checked.report)
  DrawingView {
    name: drawing.name,
    thickness: drawing.thickness,
    limits: checked.limits,
    repairs: RepairsView {
      moves: report.moves,
      duplicates: report.duplicates,
      trims: report.trims,
      rounded: drawing.rounded,
      approved: order.decision is some(decision) and decision.approved_drawings.has(position),
    },
    errors: report.errors.map(fault => error_view(fault)),
    parts: List.filled_by(
      report.parts.size,
      at => part_view(report.parts[at], order.part_status(PartId { drawing: position, part: at })),
    ),
    segments: List.filled_by(
      drawing.segments.size,
      at => segment_view(drawing.segments[at], report.fates[at]),
    ),
  }
}

spec fn shows_segment(shown: SegmentView, sent: Segment, fate: Fate) -> Bool {
  (shown.kind, shown.from, shown.to) == (sent.kind, sent.from, sent.to) and match fate {
    :used(part) => shown.status == :used and shown.part == part
    :duplicate(original) => shown.status == :duplicate and shown.duplicate_of == original
    :faulty(error) => shown.status == :faulty and shown.error == error
  }
}

spec fn shows_part(shown: PartView, part: Part) -> Bool {
  shown.outline == part.shape.outline
    and shown.holes.size == part.shape.holes.size
    and (every at, hole in shown.holes { hole == part.shape.holes[at] })
    and shown.bends.size == part.bends.size
    and (every at, run in shown.bends { run == part.bends[at] })
    and shown.errors.size == part.errors.size
    and (shown.status == :rejected) == (part.errors.size > 0)
}

pub data PartView {
  status: PartStatus,
  cut_length: Mm,
  errors: List<ErrorView>,
  outline: List<Edge>,
  holes: List<List<Edge>>,
  bends: List<List<Edge>>,
}

fn part_view(part: Part, status: PartStatus) -> PartView {
  PartView {
    status,
    cut_length: part.cut_length(),
    errors: part.errors.map(fault => error_view(fault)),
    outline: part.shape.outline,
    holes: part.shape.holes.map(hole => copy hole),
    bends: part.bends.map(run => copy run),
  }
}

pub data ErrorView {
  code: Code,
  message: Text,
  at: Point,
  segments: List<Size>,
  measured: Mm?,
  limit: Mm?,
}

fn error_view(fault: Fault) -> ErrorView {
  Fault { code, at, segments, measured, limit } = fault
  ErrorView { code, message: code.message, at, segments, measured, limit }
}

pub type SegmentStatus = used | duplicate | faulty

// The segment as it was sent, and the one of the last three fields that goes with its status.
pub data SegmentView {
  kind: Kind,
  from: Point,
  to: Point,
  status: SegmentStatus,
  part: Size? = none,
  duplicate_of: Size? = none,
  error: Size? = none,
}

fn segment_view(segment: Segment, fate: Fate) -> SegmentView {
  Segment { kind, from, to } = segment
  match fate {
    :used(part) => SegmentView { kind, from, to, status: :used, part }
    :duplicate(original) => SegmentView {
      kind,
      from,
      to,
      status: :duplicate,
      duplicate_of: original,
    }
    :faulty(error) => SegmentView { kind, from, to, status: :faulty, error }
  }
}
