// These tests break each rule in `State.rules` on purpose. The routes never do, so nothing else
// would notice if a rule were weakened or removed.
import ./access { customer_role, estimator_role, owner_role }
import ./order { Decision }

const any_shop = Shop { tolerance: 5, sheets: [] }

fn is_allowed(before: State, user_id: Str, role: Int, make_edit: fn(edit State)) -> Bool {
  var after = copy before, tx = saved_state.fake_tx(user_id, Moment.epoch(), role)
  make_edit(edit after)
  saved_state.run_rules(before, after, edit tx)
  tx.broken_rule is none
}

fn put_waiting(edit state: State, owner: Str) {
  state.orders.put("1", Private(owner, Order("job", owner, Moment.epoch(), [])))
}

fn put_decided(edit state: State, note: Str) {
  var order = Order("job", "ann", Moment.epoch(), [])
  order.decide(
    1,
    Decision {
      estimator: "ed",
      decided_at: Moment.epoch(),
      approved_drawings: Set(),
      accepted: Set(),
      note: copy note,
    },
    any_shop,
  ) catch _ {
    panic("an empty decision is allowed")
  }

  state.orders.put("1", Private("ann", order))
}

fn with_anns_order() -> State {
  var state = State {}
  put_waiting(edit state, "ann")
  state
}

test "an order belongs to the customer who sent it" {
  expect is_allowed(State {}, "ann", customer_role, state => put_waiting(edit state, "ann"))
  expect not is_allowed(State {}, "bo", customer_role, state => put_waiting(edit state, "ann"))
}

test "a customer changes only their own orders" {
  expect is_allowed(with_anns_order(), "ann", customer_role, state => state.orders.remove("1"))
  expect not is_allowed(with_anns_order(), "bo", customer_role, state => state.orders.remove("1"))
  expect not is_allowed(
    with_anns_order(),
    "bo",
    customer_role,
    state => put_waiting(edit state, "bo"),
  )
}

test "only an estimator decides an order" {
  expect is_allowed(with_anns_order(), "ed", estimator_role, state => put_decided(edit state, "no"))
  for before in [State {}, with_anns_order()] {
    expect not is_allowed(before, "ann", customer_role, state => put_decided(edit state, "yes"))
  }
}

test "a decided order is never changed or removed" {
  var decided = State {}
  put_decided(edit decided, "no")
  expect not is_allowed(decided, "olga", owner_role, state => put_decided(edit state, "yes"))
  expect not is_allowed(decided, "olga", owner_role, state => put_waiting(edit state, "ann"))
  expect not is_allowed(decided, "ann", customer_role, state => state.orders.remove("1"))
}

test "only the owner sets the shop's limits" {
  expect is_allowed(State {}, "olga", owner_role, state => { state.shop = any_shop })
  expect not is_allowed(State {}, "ed", estimator_role, state => { state.shop = any_shop })
}

fn add_summaries(edit state: State, count: Int, segments: Size, status: Status) {
  summary = Summary { ..Order("job", "ann", Moment.epoch(), []).summary(), segments, status }
  for i in 0..count { state.summaries.put("{i}", Private("ann", summary)) }
}

test "a customer's waiting orders are limited, and decided ones don't count" {
  for (count, segments, is_within) in [(1_000, 500, true), (1_001, 1, false), (1, 500_001, false)] {
    expect is_allowed(
      State {},
      "ann",
      customer_role,
      state => add_summaries(edit state, count, segments, :waiting),
    ) == is_within
    expect is_allowed(
      State {},
      "ann",
      customer_role,
      state => add_summaries(edit state, count, segments, :decided),
    )
  }
}
