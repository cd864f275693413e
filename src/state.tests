// These tests break each rule in `State.rules` on purpose. The routes never do, so nothing else
// would notice if a rule were weakened or removed.

fn is_allowed(before: State, user_id: Str, role: Int, make_edit: fn(edit State)) -> Bool {
  var after = copy before, tx = saved_state.fake_tx(user_id, Moment.epoch(), role)
  make_edit(edit after)
  saved_state.run_rules(before, after, edit tx)
  tx.broken_rule is none
}

test "an order belongs to the customer who sent it" {
  row = Private("ann", Order {
    reference: "job",
    customer: "ann",
    received_at: Moment.epoch(),
    drawings: [],
  })

  expect is_allowed(State {}, "ann", 0, state => state.orders.insert("1", row))
  expect not is_allowed(State {}, "bo", 0, state => state.orders.insert("1", row))
}

test "only the owner sets the shop's limits" {
  shop = Shop { tolerance: 5, sheets: [] }
  expect is_allowed(State {}, "olga", access.owner_role, state => { state.shop = shop })
  expect not is_allowed(State {}, "ed", access.estimator_role, state => { state.shop = shop })
}
