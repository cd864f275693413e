// An order, from the time that it's received.
import server/store
import ./audit
import ./drawing { Drawing, Name }
import ./inspection { inspect }
import ./report { Report }
import ./shop { Limits, Shop }

// A drawing, with what came of it under these limits. Only `Checked.new` can make one.
pub type Checked {
  pub readonly drawing: Drawing,
  pub readonly limits: Limits,
  pub readonly report: Report,
}

pub Checked is store.Row
pub Checked is Equal

pub fn Checked.new(take drawing: Drawing, shop: Shop) -> Checked {
  claim result.drawing == old drawing and result.limits == shop.limits_for(result.drawing.thickness)
  claim audit.passes(result.report, result.drawing.segments, result.limits)

  limits = shop.limits_for(drawing.thickness)
  report = inspect(drawing.segments, limits)
  Checked { drawing, limits, report }
}

pub data Order { reference: Name, customer: Text, received_at: Moment, drawings: List<Checked> }
