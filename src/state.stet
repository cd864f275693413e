// The stored data, and the rules that every change to it has to pass.
import server/private_rows { Private }
import server/saved_state { Tx }
import server/store
import ./access
import ./order { Order }
import ./shop { Shop }

pub type State {
  pub shop: Shop? = none,  // none until the owner has set the limits

  // By id. A row's owner is the customer. Orders are large and are kept for good, so they're on
  // disk.
  pub orders: store.Table<Text, Private<Order>, store.OnDisk> = store.Table(),
}

pub State is store.Tables

pub const database = saved_state.Database<State>.new()

pub State is saved_state.Stored {
  keeps_members = true

  fn rules(before: State, after: State, edit tx: Tx) {
    // A new table won't compile until it's listed here.
    State { shop, orders } = after

    tx.guard_rule(
      "only the owner sets the shop's limits",
      shop == before.shop or tx.role >= access.owner_role,
    )

    true_owner = orders.all_new_values(before.orders, row => row.owner, id => id == tx.user_id)
    tx.guard_rule("an order belongs to the customer who sent it", true_owner)

    is_estimator = tx.role >= access.estimator_role
    only_own = orders.all_old_rows(before.orders, row => row.owner == tx.user_id or is_estimator)
    tx.guard_rule("a customer changes only their own orders", only_own)

    is_final = orders.all_old_rows(
      before.orders,
      row => row.read(private_rows.read_as(row.owner)) is some(order) and order.decision is none,
    )
    tx.guard_rule("a decided order is never changed or removed", is_final)

    only_estimators = orders.all_new_values(
      before.orders,
      row => row.read(private_rows.read_as(row.owner))?.status(),
      status => status == :waiting or is_estimator,
    )
    tx.guard_rule("only an estimator decides an order", only_estimators)
  }
}
