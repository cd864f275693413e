import ./sketch { plate, usual_sheet }

// The same order, as a release with that version of the rules would have saved it.
pub fn judged_under(version: Int, take order: Order) -> Order {
  for edit checked in order.drawings { checked.rules_version = version }
  order
}

pub const usual_shop = Shop { tolerance: 0.1, sheets: [usual_sheet] }
pub const plate_drawing = Drawing { name: "plate", thickness: 2, segments: plate }

// The plate, and then one that was rounded to it.
fn two_plates(shop: Shop) -> Order {
  drawings =
    [plate_drawing, Drawing { ..plate_drawing, rounded: 1 }].map(drawing => Checked(drawing, shop))
  Order("job", "ann", Moment.epoch(), drawings)
}

fn accept(take order: Order, drawing: Size, approved: [Size]) -> Status {
  decision = Decision {
    estimator: "ed",
    decided_at: Moment.epoch(),
    approved_drawings: Set.of(approved),
    accepted: Set.of([PartId { drawing, part: 0 }]),
    note: none,
  }

  order.decide(order.revision, decision, usual_shop)
  order.status()
}

test "a drawing that was rounded needs its own approval, after a recheck as well" {
  sent = two_plates(usual_shop)
  order = if each(false, true) { sent.rechecked(usual_shop) } else { sent }
  expect accept(order, 1, [0]) fails Refusal.repairs_not_approved(1)
  expect accept(order, 1, [1]) == :decided and accept(order, 0, []) == :decided
}
