// These tests break each rule in `State.rules` on purpose. The routes never do, so nothing else
// would notice if a rule were weakened or removed.

fn is_allowed(before: State, user_id: Str, make_edit: fn(edit State)) -> Bool {
  var after = copy before, tx = saved_state.fake_tx(user_id, Moment.epoch())
  make_edit(edit after)
  saved_state.run_rules(before, after, edit tx)
  tx.broken_rule is none
}

test "an order belongs to the customer who sent it" {
  row = Private("ann", Order { reference: "job", received_at: Moment.epoch(), drawings: [] })
  expect is_allowed(State {}, "ann", state => state.orders.insert("1", row))
  expect not is_allowed(State {}, "bo", state => state.orders.insert("1", row))
}
