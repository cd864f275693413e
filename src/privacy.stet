// The proof that one customer can't learn about another's order by asking for it. Nothing calls it.
import error
import server/http { SignedIn }
import ./access
import ./order { Order }
import ./order_routes { find }
import ./state { State }

// Whatever another customer sends or withdraws, a customer who asks for any id gets the same order
// or the same refusal. Every route that takes an order's id begins with `find`.
pub fn others_orders_are_hidden(
  edit state: State,
  caller: SignedIn<Text>,
  asked_id: Str,
  id: Str,
  other_customer: Str,
  take sent: Order?,
) -> ProofOnly<Bool> fails nothing {
  claim result

  is_callers = other_customer == caller.id or state.orders.get(id)?.owner == caller.id
  if is_callers or caller.role >= access.estimator_role { return proof_only(true) }

  before = answer(state, caller, asked_id)
  match take sent {
    some(order) => state.save_order(id, other_customer, order)
    none => state.remove_order(id)
  }

  after = answer(state, caller, asked_id)
  proof_only(identical(before, after))
}

type Answer = found((Text, Order)) | refused(error.Error)

fn answer(state: State, caller: SignedIn<Text>, id: Str) -> Answer {
  :found(find(state, caller, id) catch refusal { return :refused(refusal) })
}
