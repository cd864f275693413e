// An order, from the time that it's received.
import server/store
import ./audit
import ./drawing { Drawing, Name }
import ./geometry { Mm }
import ./inspection { inspect }
import ./job { Job }
import ./report { Report }
import ./rules
import ./shop { Limits, Shop }

// A drawing, with what came of it under these limits and rules. Only `Checked.new` can make one.
pub type Checked {
  pub readonly drawing: Drawing,
  pub readonly limits: Limits,
  pub readonly report: Report,
  pub readonly rules_version: Int = 0,  // 0 is every release that didn't save one
}

pub Checked is store.Row
pub Checked is Equal

pub fn Checked.new(take drawing: Drawing, shop: Shop) -> Checked {
  claim result.drawing == old drawing and result.limits == shop.limits_for(result.drawing.thickness)
  claim result.rules_version == inspection.rules_version
  claim audit.passes(result.report, result.job())
  claim rules.hold(result.report, result.job())

  limits = shop.limits_for(drawing.thickness)
  report = inspect(Job(drawing, limits))
  Checked { drawing, limits, report, rules_version: inspection.rules_version }
}

// What the report was made from.
spec fn Checked.job(self) -> Job { Job(@drawing, @limits) }

// Whether the report was made under today's rules and limits.
pub fn Checked.is_current(self, shop: Shop) -> Bool {
  claim if result { @rules_version == inspection.rules_version }
  claim if result {
    @limits.tolerance == shop.tolerance
      and @limits.trim == shop.trim
      and if @limits.sheet is some(sheet) {
        shop.sheets.has(sheet) and sheet.thickness == @drawing.thickness
      } else {
        true
      }
  }

  @has_limits_of(shop) and @rules_version == inspection.rules_version
}

fn Checked.has_limits_of(self, shop: Shop) -> Bool {
  @limits == shop.limits_for(@drawing.thickness)
}

fn Checked.has_repairs(self) -> Bool { @drawing.is_rounded() or @report.has_repairs() }

// Positions in the order's drawings, and in that drawing's parts.
pub data PartId { drawing: Size, part: Size }

// An estimator's answer to a whole order. A good part that isn't accepted is declined.
pub data Decision {
  estimator: Text,
  decided_at: Moment,
  approved_drawings: Set<Size>,  // whose repairs are approved
  accepted: Set<PartId>,
  note: Text?,
}

pub type Order {
  pub readonly reference: Name,
  pub readonly customer: Text,
  pub readonly received_at: Moment,
  pub readonly drawings: List<Checked>,
  pub readonly revision: Int = 1,  // goes up each time that the drawings are checked again
  pub readonly decision: Decision? = none,
}
  // No accepted part has an error, or repairs that weren't approved.
  claim if @decision is some(decision) {
    every id in decision.accepted {
      id.drawing < @drawings.size
        and id.part < @drawings[id.drawing].report.parts.size
        and @drawings[id.drawing].report.parts[id.part].errors.size == 0
        and (decision.approved_drawings.has(id.drawing)
          or (@drawings[id.drawing].drawing.rounded == 0
            and @drawings[id.drawing].report.moves.size == 0
            and @drawings[id.drawing].report.duplicates.size == 0
            and @drawings[id.drawing].report.trims.size == 0))
    }
  }
  // Rounding may move a point by 0.0007 mm, and no repair may move one beyond the tolerance.
  claim every checked in @drawings {
    checked.drawing.rounded == 0 or checked.limits.tolerance >= 0.001
  }

pub Order is store.Row
pub Order is Equal

pub fn Order.new(
  reference: Name,
  customer: Str,
  received_at: Moment,
  take drawings: List<Checked>,
) -> Order {
  confirm_rounding(drawings)
  Order { reference, customer, received_at, drawings }
}

fn confirm_rounding(drawings: [Checked]) {
  for at, checked in drawings {
    if checked.drawing.is_rounded() and checked.limits.tolerance == 0 {
      fail Refusal.rounding_beyond_tolerance(at)
    }
  }
}

pub type Refusal =
  | already_decided
  | revision_changed
  | no_such_drawing(Size)
  | no_such_part(PartId)
  | part_rejected(PartId)
  | repairs_not_approved(drawing: Size)
  | limits_changed(drawing: Size)
  | rules_changed(drawing: Size)
  | rounding_beyond_tolerance(drawing: Size)

// Whether this is what the customer sent as the other order, whatever has been made of it since.
pub fn Order.is_sent_as(self, other: Order) -> Bool {
  @reference == other.reference
    and @customer == other.customer
    and @received_at == other.received_at
    and @drawings.size == other.drawings.size
    and every at, checked in @drawings { checked.drawing == other.drawings[at].drawing }
}

pub fn Order.is_revision_of(self, earlier: Order) -> Bool {
  @is_sent_as(earlier) and @revision > earlier.revision and @decision is none
}

// The same order, held to the rules and the shop's limits as they are now.
pub fn Order.rechecked(self, shop: Shop) -> Order {
  claim fails
    == (@decision is not none
      or (shop.tolerance == 0 and @drawings.any(checked => checked.drawing.is_rounded())))
  claim if succeeds {
    result.is_sent_as(self) and result.revision == @revision + 1 and result.decision is none
  }

  claim if succeeds {
    every checked in result.drawings {
      checked.is_current(shop) and rules.hold(checked.report, checked.job())
    }
  }

  if @decision is not none { fail Refusal.already_decided }
  drawings = @drawings.map(checked => Checked(checked.drawing, shop))
  confirm_rounding(drawings)
  Order {
    reference: @reference,
    customer: @customer,
    received_at: @received_at,
    drawings,
    revision: @revision + 1,
  }
}

// Fails unless the order is still as it was when that revision was read.
pub fn Order.confirm_unchanged(self, revision: Int) {
  if @decision is not none { fail Refusal.already_decided }
  if @revision != revision { fail Refusal.revision_changed }
}

// `revision` is the one that the estimator looked at, so they can't approve repairs that they
// haven't seen.
pub fn Order.decide(edit self, revision: Int, take decision: Decision, shop: Shop) {
  claim if fails { identical(self, old self) }
  claim if succeeds {
    (old @decision) is none and identical(@decision, some(old decision))
  }

  claim if succeeds { revision == old @revision }
  claim @drawings == old @drawings and @revision == old @revision and @is_sent_as(old self)
  claim if succeeds {
    every id in (old decision).accepted { @drawings[id.drawing].is_current(shop) }
  }

  // Nothing else stands in an estimator's way.
  claim if (old @decision) is none
      and revision == old @revision
      and (every drawing in (old decision).approved_drawings { drawing < @drawings.size })
      and (every id in (old decision).accepted {
        may_accept(old @drawings, id, (old decision).approved_drawings, shop)
      }) {
    succeeds
  }

  @confirm_unchanged(revision)
  for drawing in decision.approved_drawings {
    if drawing >= @drawings.size { fail Refusal.no_such_drawing(drawing) }
  }

  for id in decision.accepted {
    if @refusal_of(id, decision, shop) is some(refusal) { fail refusal }
  }

  @decision = decision
}

spec fn may_accept(drawings: [Checked], id: PartId, approved: Set<Size>, shop: Shop) -> Bool {
  drawings.get(id.drawing) is some(checked)
    and checked.is_current(shop)
    and checked.report.parts.get(id.part) is some(part)
    and part.errors.size == 0
    and (approved.has(id.drawing)
      or (checked.drawing.rounded == 0
        and checked.report.moves.size + checked.report.duplicates.size + checked.report.trims.size
          == 0))
}

fn Order.refusal_of(self, id: PartId, decision: Decision, shop: Shop) -> Refusal? {
  checked = @drawings.get(id.drawing) else return :no_such_drawing(id.drawing)
  part = checked.report.parts.get(id.part) else return :no_such_part(id)
  if not checked.has_limits_of(shop) { return :limits_changed(id.drawing) }
  if not checked.is_current(shop) { return :rules_changed(id.drawing) }
  if not part.is_good() { return :part_rejected(id) }
  if not decision.approved_drawings.has(id.drawing) and checked.has_repairs() {
    return :repairs_not_approved(id.drawing)
  }

  none
}

// Whether each accepted part, if there are any, was checked under today's rules and this shop's
// limits.
pub fn Order.is_accepted_under(self, shop: Shop?) -> Bool {
  decision = @decision else return true
  decision.accepted.all(id => shop is some(it) and @drawings[id.drawing].is_current(it))
}

pub type Status = waiting | decided

pub fn Order.status(self) -> Status {
  if @decision is none { :waiting } else { :decided }
}

pub type PartStatus = good | rejected | accepted | declined

pub fn Order.part_status(self, id: PartId) -> PartStatus {
  claim (result is :accepted) == (@decision is some(decision) and decision.accepted.has(id))

  if not @drawings[id.drawing].report.parts[id.part].is_good() { return :rejected }
  decision = @decision else return :good
  if decision.accepted.has(id) { :accepted } else { :declined }
}

pub fn Order.accepted_cut_length(self) -> Mm {
  decision = @decision else return 0
  decision.accepted.keys().sum(id => @drawings[id.drawing].report.parts[id.part].cut_length())
}

// What a list shows of an order. It's stored as well, so that a list needn't read any drawings.
pub data Summary {
  reference: Text,
  customer: Text,
  received_at: Moment,
  status: Status,
  revision: Int,
  drawings: Size,
  segments: Size,
}

pub fn Order.summary(self) -> Summary {
  Summary {
    reference: @reference,
    customer: @customer,
    received_at: @received_at,
    status: @status(),
    revision: @revision,
    drawings: @drawings.size,
    segments: @drawings.sum(checked => checked.drawing.segments.size),
  }
}
