// The stored data, and the rules that every change to it has to pass.
import server/private_rows { Private }
import server/saved_state { Tx }
import server/store
import ./access
import ./order { Order, Status, Summary }
import ./shop { Shop }

pub type State {
  pub shop: Shop? = none,  // none until the owner has set the limits

  // By id. A row's owner is the customer. Orders are large and are kept for good, so they're on
  // disk.
  pub readonly orders: store.Table<Text, Private<Order>, store.OnDisk> = store.Table(),
  pub readonly summaries: store.Table<Text, Private<Summary>, store.InMemory, SummaryIndexes> =
    store.Table(),
}

pub State is store.Tables

pub data SummaryIndexes { lists: store.Index<(Text, Text)>, waiting_segments: store.Index<Text> }

pub SummaryIndexes is store.Indexes<Text, Private<Summary>> {
  fn add_keys(edit self, _id: Text, row: Private<Summary>) {
    status = row.read_for_index(@lists).status
    for key in [
      list_key(none, none),
      list_key(none, status),
      list_key(row.owner, none),
      list_key(row.owner, status),
    ] {
      @lists.add(key)
    }

    if status == :waiting {
      @waiting_segments.add_amount(row.owner, row.read_for_index(@waiting_segments).segments)
    }
  }
}

// The index key for one customer's orders or everyone's, with one status or any.
pub fn list_key(customer_id: Str?, status: Status?) -> (Text, Text) {
  (customer_id else "", status?.name else "")
}

pub fn State.add_order(edit self, id: Str, customer_id: Str, take order: Order) {
  @summaries.insert(id, Private(customer_id, order.summary()))
  @orders.insert(id, Private(customer_id, order))
}

pub fn State.save_order(edit self, id: Str, customer_id: Str, take order: Order) {
  @summaries.put(id, Private(customer_id, order.summary()))
  @orders.put(id, Private(customer_id, order))
}

pub fn State.remove_order(edit self, id: Str) {
  @summaries.remove(id)
  @orders.remove(id)
}

// Only an estimator can take an order out of these counts and keep it, so they bound what a
// stranger can store.
const max_waiting_orders = 1_000
const max_waiting_segments = 500_000

pub const database = saved_state.Database<State>.new()

pub State is saved_state.Stored {
  keeps_members = true

  // Each rule but the last is proved for every route, including any that's added later.
  fn rules(before: State, after: State, edit tx: Tx) {
    // A new table won't compile until it's listed here.
    State { shop, orders, summaries } = after

    only_owner = shop == before.shop or tx.role >= access.owner_role
    kept_only_owner = tx.keeps_rule("only the owner sets the shop's limits", only_owner)
    proved require kept_only_owner

    true_owner = orders.all_new_values(before.orders, row => row.owner, id => id == tx.user_id)
    kept_true_owner = tx.keeps_rule("an order belongs to the customer who sent it", true_owner)
    proved require kept_true_owner

    is_estimator = tx.role >= access.estimator_role
    only_own = orders.all_old_rows(before.orders, row => row.owner == tx.user_id or is_estimator)
    kept_only_own = tx.keeps_rule("a customer changes only their own orders", only_own)
    proved require kept_only_own

    is_final = orders.all_old_rows(before.orders, row => opened(row).decision is none)
    kept_is_final = tx.keeps_rule("a decided order is never changed or removed", is_final)
    proved require kept_is_final

    only_estimators = orders.all_new_values(
      before.orders,
      row => opened(row).status(),
      status => status == :waiting or is_estimator,
    )
    kept_only_estimators = tx.keeps_rule("only an estimator decides an order", only_estimators)
    proved require kept_only_estimators

    only_withdrawn = orders.all_changes(
      before.orders,
      (_, was, now) => now is not none or was?.owner == tx.user_id,
    )
    kept_only_withdrawn = tx.keeps_rule("only its customer removes an order", only_withdrawn)
    proved require kept_only_withdrawn

    as_sent = all_edits(
      before,
      after,
      (was, now) => now.owner == was.owner and opened(now).is_sent_as(opened(was)),
    )
    kept_as_sent = tx.keeps_rule("an order stays as it was sent, and with its customer", as_sent)
    proved require kept_as_sent

    // An estimator names the revision that they approve, so a report can't change within one.
    revised = all_edits(
      before,
      after,
      (was, now) => has_same_reports(opened(now), opened(was))
        or (is_estimator and opened(now).is_revision_of(opened(was))),
    )
    kept_revised =
      tx.keeps_rule("a report only changes when an estimator makes a new revision", revised)
    proved require kept_revised

    is_current = orders.all_changes(
      before.orders,
      (_, _, now) => opened(now else return true).is_accepted_under(shop),
    )
    kept_is_current =
      tx.keeps_rule("a part is only accepted under the present rules and limits", is_current)
    proved require kept_is_current

    is_summed_up = summaries_keep_up(before, after)
    kept_is_summed_up =
      tx.keeps_rule("each order has its own summary, and there are no others", is_summed_up)
    proved require kept_is_summed_up

    within_quota = summaries.count_by(it => it.lists, list_key(tx.user_id, :waiting))
        <= max_waiting_orders
      and summaries.sum_by(it => it.waiting_segments, tx.user_id) <= max_waiting_segments
    tx.guard_rule(
      "a customer's waiting orders are limited",
      within_quota,
      message: "You have too much waiting for a decision. Withdraw an order first.",
    )
  }
}

// Only the rules may call this (main.stet).
fn opened<T>(row: Private<T>) -> read T {
  row.read(private_rows.read_as(row.owner)) else panic("an owner can read their row")
}

// Tests each order that was there before and still is, if it has changed.
fn all_edits(
  before: State,
  after: State,
  holds: fn(Private<Order>, Private<Order>) -> Bool,
) -> Bool {
  after.orders.all_changes(
    before.orders,
    (_, was, now) => holds(was else return true, now else return true),
  )
}

fn has_same_reports(a: Order, b: Order) -> Bool {
  a.revision == b.revision and a.drawings == b.drawings
}

fn summaries_keep_up(before: State, after: State) -> Bool {
  State { orders, summaries, .. } = after
  orders.all_changes(before.orders, (id, _, order) => sums_up(summaries.get(id), order))
    and summaries.all_changes(
      before.summaries,
      (id, _, summary) => sums_up(summary, orders.get(id)),
    )
}

fn sums_up(summary: Private<Summary>?, order: Private<Order>?) -> Bool {
  summary == order.map(row => Private(row.owner, opened(row).summary()))
}
