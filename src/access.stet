// Who may do what. Anyone who signs up is a customer, and each role includes those below it.
import error
import server/http { SignedIn }
import server/private_rows { Private }
import server/saved_state { Tx }
import server/verbs

pub const customer_role = 0
pub const estimator_role = 1
pub const owner_role = 2

pub type Estimator = verbs.HasRole<Text, estimator_role>
pub type Owner = verbs.HasRole<Text, owner_role>

// A customer sees their own rows, and an estimator sees everyone's.
pub fn read_row<T>(caller: SignedIn<Text>, stored: Private<T>) -> read T? {
  claim (result is not none) == (stored.owner == caller.id or caller.role >= estimator_role)

  stored.read(
    private_rows.read_as(if caller.role >= estimator_role { stored.owner } else { caller.id })
  )
}

// The one customer whose orders the caller may list, or none for everyone's.
pub fn listed_customer(caller: SignedIn<Text>) -> Text? {
  if caller.role >= estimator_role { none } else { caller.id }
}

// A route has already tested the caller's role, but the proofs of `State.rules` only know what a
// change itself has tested.
pub fn confirm_role(tx: Tx, role: Int) {
  if tx.role < role { fail error.forbidden() }
}

// An estimator declines an order instead, so that its customer gets an answer.
pub fn permit_withdrawal(tx: Tx, customer_id: Str) {
  if tx.user_id != customer_id {
    fail error.forbidden("only its customer can withdraw an order")
  }
}
