// These tests break each rule in `State.rules` on purpose. The routes never do, so nothing else
// would notice if a rule were weakened or removed.
import ./access { customer_role, estimator_role, owner_role }
import ./drawing { Drawing }
import ./inspection { rules_version }
import ./order { Checked, Decision, PartId, judged_under, plate_drawing, usual_shop }
import ./sketch { rectangle }

const other_shop = Shop { ..usual_shop, tolerance: 0.2 }

// The first rule that the change breaks, or "" if it's allowed.
fn broken_by(before: State, user_id: Str, role: Int, make_edit: fn(edit State)) -> Text {
  var after = copy before, tx = saved_state.fake_tx(user_id, Moment.epoch(), role)
  make_edit(edit after)
  saved_state.run_rules(before, after, edit tx)
  tx.broken_rule?.text() else ""
}

fn order_of(drawings: [Drawing], shop: Shop = usual_shop) -> Order {
  Order("job", "ann", Moment.epoch(), drawings.map(drawing => Checked(drawing, shop)))
}

fn waiting() -> Order { order_of([plate_drawing]) }

fn rechecked(order: Order) -> Order {
  order.rechecked(other_shop) catch _ { panic("a waiting order can be rechecked") }
}

// The same order with its plate accepted.
fn decided(take order: Order, note: Str = "yes", shop: Shop = usual_shop) -> Order {
  decision = Decision {
    estimator: "ed",
    decided_at: Moment.epoch(),
    approved_drawings: Set(),
    accepted: Set.of([PartId { drawing: 0, part: 0 }]),
    note: copy note,
  }

  order.decide(order.revision, decision, shop) catch _ { panic("a good part can be accepted") }
  order
}

fn with_anns(order: Order?, shop: Shop = usual_shop) -> State {
  var state = State { shop }
  if order is some(it) { state.save_order("1", "ann", it) }
  state
}

fn broken_by_saving(
  before: State,
  user_id: Str,
  role: Int,
  order: Order,
  owner: Str = "ann",
) -> Text {
  broken_by(before, user_id, role, state => state.save_order("1", owner, order))
}

fn broken_by_removing(before: State, user_id: Str, role: Int) -> Text {
  broken_by(before, user_id, role, state => state.remove_order("1"))
}

test "an order belongs to the customer who sent it" {
  expect broken_by_saving(with_anns(none), "ann", customer_role, waiting()) == ""
  expect broken_by_saving(with_anns(none), "bo", customer_role, waiting())
    == "an order belongs to the customer who sent it"
}

test "a customer changes only their own orders" {
  (before, rule) = (with_anns(waiting()), "a customer changes only their own orders")
  expect broken_by_removing(before, "ann", customer_role) == ""
  expect broken_by_removing(before, "bo", customer_role) == rule
  expect broken_by_saving(before, "bo", customer_role, waiting(), owner: "bo") == rule
}

test "only an estimator decides an order" {
  expect broken_by_saving(with_anns(waiting()), "ed", estimator_role, decided(waiting())) == ""
  for before in [with_anns(none), with_anns(waiting())] {
    expect broken_by_saving(before, "ann", customer_role, decided(waiting()))
      == "only an estimator decides an order"
  }
}

test "a decided order is never changed or removed" {
  (before, rule) = (with_anns(decided(waiting())), "a decided order is never changed or removed")
  expect broken_by_saving(before, "olga", owner_role, decided(waiting(), "no")) == rule
  expect broken_by_saving(before, "olga", owner_role, waiting()) == rule
  expect broken_by_removing(before, "ann", customer_role) == rule
}

test "not even an estimator or the owner can remove a customer's order" {
  expect broken_by_removing(with_anns(waiting()), "ed", each(estimator_role, owner_role))
    == "only its customer removes an order"
}

test "an order can't be rewritten or taken over" {
  (before, rule) = (with_anns(waiting()), "an order stays as it was sent, and with its customer")
  drawings = waiting().drawings
  for rewritten in [
    order_of([]),
    order_of([plate_drawing, plate_drawing]),
    order_of([Drawing { ..plate_drawing, segments: rectangle(0, 0, 100, 50.001) }]),
    order_of([Drawing { ..plate_drawing, thickness: 3 }]),
    order_of([Drawing { ..plate_drawing, name: "lid" }]),
    order_of([Drawing { ..plate_drawing, rounded: 1 }]),
    Order("other job", "ann", Moment.epoch(), drawings),
    Order("job", "bo", Moment.epoch(), drawings),
    Order("job", "ann", Moment.epoch() + 1s, drawings),
  ] {
    expect broken_by_saving(before, "ed", estimator_role, rechecked(rewritten)) == rule
  }

  expect broken_by_saving(before, "ed", estimator_role, waiting(), owner: "ed") == rule
}

test "a report only changes when an estimator makes a new revision" {
  before = with_anns(waiting(), other_shop)
  rule = "a report only changes when an estimator makes a new revision"
  expect broken_by_saving(before, "ed", estimator_role, rechecked(waiting())) == ""
  expect broken_by_saving(before, "ann", customer_role, rechecked(waiting())) == rule
  expect broken_by_saving(before, "ed", estimator_role, order_of([plate_drawing], other_shop))
    == rule
  expect broken_by_saving(with_anns(rechecked(waiting())), "ed", estimator_role, waiting()) == rule
  unseen = decided(rechecked(waiting()), shop: other_shop)
  expect broken_by_saving(before, "ed", estimator_role, unseen) == rule
}

test "a part is only accepted under the shop's present limits" {
  expect broken_by_saving(
    with_anns(waiting(), other_shop),
    "ed",
    estimator_role,
    decided(waiting()),
  ) == "a part is only accepted under the present rules and limits"
  expect broken_by(with_anns(decided(waiting())), "olga", owner_role, state => {
    state.shop = other_shop
  }) == ""
}

test "a part is only accepted on a report of this release's rules, not earlier or later ones" {
  version = each(0, rules_version + 1)
  (before, after) = (judged_under(version, waiting()), judged_under(version, decided(waiting())))
  expect broken_by_saving(with_anns(before), "ed", estimator_role, after)
    == "a part is only accepted under the present rules and limits"
}

fn spoil_summaries(edit state: State, way: Int) {
  match way {
    0 => state.orders.put("2", Private("ann", waiting()))
    1 => state.orders.put("1", Private("ann", decided(waiting())))
    2 => state.orders.remove("1")
    3 => state.summaries.put("2", Private("ann", waiting().summary()))
    4 => state.summaries.put("1", Private("bo", waiting().summary()))
    5 => state.summaries.put("1", Private("ann", Summary { ..waiting().summary(), segments: 0 }))
    else => state.summaries.remove("1")
  }
}

test "each order has its own summary, and there are no others" {
  way = each(0..7)
  expect broken_by(
    with_anns(waiting()),
    "ann",
    estimator_role,
    state => spoil_summaries(edit state, way),
  ) == "each order has its own summary, and there are no others"
}

test "only the owner sets the shop's limits" {
  expect broken_by(State {}, "olga", owner_role, state => { state.shop = usual_shop }) == ""
  expect broken_by(State {}, "ed", estimator_role, state => { state.shop = usual_shop })
    == "only the owner sets the shop's limits"
}

// The quota reads only the summaries. They're there before the change, so they need no orders.
fn with_summaries(count: Int, segments: Size, status: Status) -> State {
  var state = State {}
  summary = Summary { ..waiting().summary(), segments, status }
  for i in 0..count { state.summaries.put("old {i}", Private("ann", summary)) }
  state
}

test "a customer's waiting orders are limited, and decided ones don't count" {
  too_much = "You have too much waiting for a decision. Withdraw an order first."

  // The new order has four segments.
  for (count, segments, refusal) in [
    (999, 500, ""),
    (1, 499_996, ""),
    (1_000, 1, too_much),
    (1, 499_997, too_much),
  ] {
    expect broken_by_saving(
      with_summaries(count, segments, :waiting),
      "ann",
      customer_role,
      waiting(),
    ) == refusal
    expect broken_by_saving(
      with_summaries(count, segments, :decided),
      "ann",
      customer_role,
      waiting(),
    ) == ""
  }
}
